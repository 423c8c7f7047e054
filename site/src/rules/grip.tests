import ./helpers { slow_tune }
import ./tuning { Tuning }

fn ways(chord: Str) -> List<Text> {
  grips = grips_for(Tuning.g_c.buttons(), slow_tune(chord)[0].pitches())
  grips.map(grip => "{grip.direction.name} {grip.caps()}")
}

test "some notes have one button, and others a choice of row or direction" {
  expect ways("F4") == ["pull F"]
  expect ways("C4") == ["push D", "pull R"]
  expect ways("G4") == ["push G", "push Y"]
  expect ways("C#4").is_empty()
}

test "a chord may cross rows, but not directions" {
  expect ways("C2+C4+E4") == ["push Z D F"]
  expect ways("F4+G4").is_empty()
}

test "every button that has a note is among its ways" (tuning: Tuning, direction: Direction) {
  box = tuning.buttons()
  for button in box {
    expect grips_for(box, [button.pitch(direction)]).has(Grip { direction, buttons: [button] })
  }
}
