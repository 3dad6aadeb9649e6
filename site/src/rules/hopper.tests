test "each beat comes a little sooner than the last" {
  var hopper = Hopper(:gentle), beats = List<Int>()
  for ms in 1..=11_000 {
    if hopper.tick() { beats.push(ms) }
  }

  expect beats == [3600, 3600 + 3540, 3600 + 3540 + 3483]
}

test "only beads that have dropped can be taken, and they come in order" {
  var hopper = Hopper(:gentle)
  hopper.drop_bead()
  hopper.load([Bead.star, Bead.heart])
  expect hopper.take_front() is none
  hopper.drop_bead()
  expect hopper.take_front() == Bead.star
  expect hopper.take_front() is none
}
