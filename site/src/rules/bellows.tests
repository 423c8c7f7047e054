const c_and_d = Button { row: :inner, place: 2, push: 60, pull: 62 }
const e_and_f = Button { row: :inner, place: 3, push: 64, pull: 65 }
const pushing = Arm { toward: 0, pressure: 50 }
const pulling = Arm { toward: travel, pressure: 50 }

test "a button has one note on the push and another on the pull" {
  expect squeeze(100_000, Hands { buttons: [c_and_d], arm: pushing }, 10).sound.pitches == [60]
  expect squeeze(100_000, Hands { buttons: [c_and_d], arm: pulling }, 10).sound.pitches == [62]
}

test "two notes use twice the travel of one" {
  expect squeeze(0, Hands { buttons: [c_and_d], arm: pulling }, 1000).to == 50_000
  expect squeeze(0, Hands { buttons: [c_and_d, e_and_f], arm: pulling }, 1000).to == 100_000
}

test "the sound stops when the air runs out" {
  hands = Hands { buttons: [c_and_d], arm: pushing }
  expect squeeze(100, hands, 1000).to == 0
  expect squeeze(0, hands, 1000) == Motion.still(0)
}

test "the valve crosses the whole travel in a second, in silence" {
  motion = squeeze(0, Hands { is_valve_open: true, arm: pulling }, 1000)
  expect motion.to == travel and motion.sound.pitches.is_empty()
}

test "the further the strap is stretched, the higher the pressure" {
  expect drag(100_000, 101_000).pressure == 0
  expect drag(100_000, 109_000) == Arm { toward: 109_000, pressure: 20 }
  expect drag(100_000, 77_500) == Arm { toward: 77_500, pressure: 50 }
  expect drag(100_000, 900_000) == Arm { toward: travel, pressure: 100 }
}

test "the bellows come to rest under a hand that has stopped" {
  var motion = Motion.still(100_000)
  for _ in 0..90 {
    motion = squeeze(motion.to, Hands { buttons: [c_and_d], arm: drag(motion.to, 130_000) }, 16)
  }

  expect motion.direction() is none and motion.to > 126_000
}
