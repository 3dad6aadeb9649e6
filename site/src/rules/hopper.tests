test "each beat comes a little sooner than the last" {
  var hopper = Hopper(:gentle), beats = List<Int>()
  for ms in 1..=11_000 {
    if hopper.tick() { beats.push(ms) }
  }

  expect beats == [3600, 3600 + 3540, 3600 + 3540 + 3483]
}

test "only beads that have dropped can be taken, and they come in order" {
  var hopper = Hopper(:gentle)
  hopper.drop_bead()
  hopper.load([Bead.star, Bead.heart])
  expect hopper.take_front() is none
  hopper.drop_bead()
  expect hopper.take_front() == Bead.star
  expect hopper.take_front() is none
}

// A game has 69 beads, so this goes well past the end of one.
test "the beats keep quickening, until they're 0.6 s apart" {
  (pace, expected) = each(
    (Pace.gentle, [3600, 2700, 2160, 1800, 1440, 1200]),
    (Pace.brisk, [2400, 1800, 1440, 1200, 960, 800]),
    (Pace.frantic, [1500, 1125, 900, 750, 600, 600]),
  )
  var hopper = Hopper(pace), gaps = List<Int>()
  for _ in 0..=120 {
    var gap = 1
    while not hopper.tick() { gap += 1 }
    gaps.push(gap)
  }

  expect [0, 20, 40, 60, 90, 120].map(beat => gaps[beat]) == expected
}

test "a new pace starts its beat afresh" {
  var hopper = Hopper(:gentle)
  for _ in 0..1800 { _ = hopper.tick() }
  expect hopper.beat_progress() == 0.5
  hopper.set_pace(:frantic)
  expect hopper.beat_progress() == 0.0 and hopper.beat_length() == 1500
}

test "the wait for a bead counts the rest of this beat, and the quicker ones that follow" {
  var hopper = Hopper(:gentle)
  hopper.load([Bead.star, Bead.heart, Bead.star, Bead.heart])
  hopper.drop_bead()
  for _ in 0..100 { _ = hopper.tick() }
  expect [0, 1, 2, 3].map(position => hopper.ms_until_drop(position))
    == [0, 3500, 3500 + 3540, 3500 + 3540 + 3483]
}
