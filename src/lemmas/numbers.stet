// Proves that renumbering in a mirror is the mirror image of renumbering.
part of numbers

// The dancer in the mirror who holds the partner of this dancer's number.
pub spec fn twin(dancer: Dancer, held: Numbers, image_held: Numbers) -> Dancer {
  image_held.holder(partner(held.held_by(dancer)))
}

pub proof fn empty_places_mirror(
  spots: [Point],
  images: [Point],
  held: Numbers,
  image_held: Numbers,
) {
  require spots.size == 6, images.size == 6
  require every dancer: Dancer {
    images[twin(dancer, held, image_held) - 1] == spots[dancer - 1].mirrored()
  }

  claim has_empty_place(images) == has_empty_place(spots)

  prove every dancer: Dancer {
    spots[twin(dancer, image_held, held) - 1] == images[dancer - 1].mirrored()
  } by {
    prove twin(twin(dancer, image_held, held), held, image_held) == dancer
  }

  emptiness_mirrors(spots, images, held, image_held)
  emptiness_mirrors(images, spots, image_held, held)
}

proof fn emptiness_mirrors(spots: [Point], images: [Point], held: Numbers, image_held: Numbers) {
  require spots.size == 6, images.size == 6
  require every dancer: Dancer {
    images[twin(dancer, held, image_held) - 1] == spots[dancer - 1].mirrored()
  }

  claim if has_empty_place(images) { has_empty_place(spots) }

  prove every place: Number, dancer: Dancer {
    if is_empty_place(place, images) { not is_at(spots[dancer - 1], partner(place)) }
  }
}

pub proof fn taken_numbers_mirror(
  spots: [Point],
  images: [Point],
  taken: Numbers,
  image_taken: Numbers,
  dancer: Dancer,
  other: Dancer,
) {
  require spots.size == 6, images.size == 6, images[other - 1] == spots[dancer - 1].mirrored()
  require taken.match_places(spots), image_taken.match_places(images)

  claim twin(dancer, taken, image_taken) == other

  places_are_apart(images)
  nearness_mirrors(spots[dancer - 1], images[other - 1], taken.held_by(dancer))
  prove is_at(images[other - 1], image_taken.held_by(other))
}

proof fn places_are_apart(spots: [Point]) {
  claim every spot in spots {
    every a: Number, b: Number {
      if is_at(spot, a) and is_at(spot, b) { a == b }
    }
  }
}

proof fn nearness_mirrors(spot: Point, image: Point, place: Number) {
  require image.x == -spot.x, image.y == spot.y

  claim is_at(image, partner(place)) == is_at(spot, place)
}
