# Three dances, and two sides who step them differently. The sides and their ways are made up.

step double: step step step hop "hands down and up"
step backstep: step hop
step sidestep: step step step hop "wave the leading hand"
step plain caper: caper hold
step feet together jump: together hold jump hold

figure foot up: partners mirror:
  double x2, facing up, forward 2
  backstep x2, to home
  feet together jump, half turn left
  double x2, forward 2
  backstep x2, to home
  feet together jump, quarter turn left

figure pass and fall back: partners:
  double x2, facing partner, forward 3, passing right
  backstep x2, to home, passing right
  feet together jump

figure half gip:
  pass and fall back
  mirrored: pass and fall back

figure round your partner: partners:
  double x2, facing partner, forward 2, passing right
  backstep x2, to home, passing left
  feet together jump

figure back to back:
  round your partner
  mirrored: round your partner

figure rounds:
  together:
    odds: double x2, facing up, half round the set clockwise
    evens: double x2, facing down, half round the set clockwise
  backstep x2, half turn left
  feet together jump
  double x2, half round the set anticlockwise
  backstep x2, facing in
  feet together jump

# This is written for the odd side. A number stays with its dancer, wherever she has got to.
figure hey: partners mirror:
  together:
    1:
      double, facing down, to place 3, passing left
      double, to place 5, passing right
      double, half turn right
    3:
      double, facing up, to place 1, passing left
      double, half turn left
      double, to home, passing left
    5:
      double, facing up
      double, to place 3, passing right
      double, to place 1, passing left
  feet together jump, facing in
  together:
    1:
      double, facing up, to place 3, passing right
      double, to home, passing left
      double, half turn left
    3:
      double, facing down, to place 5, passing right
      double, half turn right
      double, to home, passing right
    5:
      double, facing down
      double, to place 3, passing left
      double, to home, passing right
  feet together jump, facing in

figure cross over: sidestep x2, facing opposite, to opposite, passing right
figure cross back: sidestep x2, facing home, to home, passing right

figure first corners over: together:
  first corners: cross over
  others stand

figure first corners back: together:
  first corners: cross back
  others stand

# In a mirror, the first corners are the second corners.
figure corners:
  first corners over
  mirrored: first corners over
  together:
    middles: cross over
    others stand
  first corners back
  mirrored: first corners back
  together:
    middles: cross back
    ends: plain caper x4, facing in

# Each pair crosses once, so the next figure is danced from the other end of the set.
figure corners change:
  first corners over
  mirrored: first corners over
  together:
    middles: cross over
    others stand
  backstep x2, facing up
  feet together jump
  renumber

tune Vale Jig:
  Once to yourself: 2 bars
  A: 8 bars
  B: 12 bars
  C: 8 bars

dance Practice:
  tune: Vale Jig
  A: foot up
  A: half gip

dance Vale Corners:
  tune: Vale Jig
  Once to yourself:
    stand x4
    feet together jump
  A: foot up
  B: corners
  A: back to back
  B: corners
  A: hey
  A: rounds

dance Changing Corners:
  tune: Vale Jig
  Once to yourself:
    stand x4
    feet together jump
  A: foot up
  C: corners change
  A: half gip
  C: corners change
  A: back to back
  C: corners change
  A: hey
  C: corners change

side Upper Vale:
  dancers: Ann, Bea, Cat, Dot, Eve, Fay

side Nether Vale:
  lead: right
  step double: step hop step hop "circle the hands"
  step sidestep: step step step together
