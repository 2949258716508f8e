// What the feet do on one beat, and which foot that leaves free.
import ./floor { Hand }

// `step` and `caper` use whichever foot is free, while `left` and `right` insist on one. `jump`,
// `together` and `stand` end on both feet, and `hold` leaves the weight where it is.
pub type Footfall = step | left | right | caper | hop | jump | together | stand | hold

pub table Footfall.mirrored(self) -> Footfall {
  :left  => :right
  :right => :left
  else   => self
}

// Returns the foot that's free afterwards. None, here and in `free`, means that the weight is on
// both feet. From there a dancer steps off with the `lead` foot, or hops so as to free it.
pub fn Footfall.frees(self, free: Hand?, lead: Hand) -> Hand? {
  match self {
    :step | :caper => (free else lead).other()
    :left => :right
    :right => :left
    :hop => free else lead
    :jump | :together | :stand => none
    :hold => free
  }
}

// A mirrored footfall frees the mirror image of the foot that the original frees.
pub proof fn feet_mirror(footfall: Footfall, free: Hand?, lead: Hand) {
  claim footfall.mirrored().frees(free.map(foot => foot.other()), lead.other())
    == footfall.frees(free, lead).map(foot => foot.other())
}

// Returns the foot that this footfall steps onto, if the dancer is already standing on it.
pub fn Footfall.wrong_foot(self, free: Hand?) -> Hand? {
  // Any step that isn't flagged really does change feet.
  claim every lead: Hand {
    (result is not none) == (self is :step | :caper | :left | :right and @frees(free, lead) == free)
  }

  match (self, free) {
    (:left, some(:right)) => :left
    (:right, some(:left)) => :right
    else => none
  }
}

test "a double step from both feet starts on the lead foot, and frees the other" {
  lead = each(Hand.all)
  var free: Hand? = none, freed = List<Hand?>()
  for footfall in [Footfall.step, :step, :step, :hop, :hold, :jump, :hop] {
    free = footfall.frees(free, lead)
    freed.push(free)
  }

  other = lead.other()
  expect freed == [other, lead, other, other, other, none, lead]
}
