import ./tuning { Tuning }

test "keys are known by their position" {
  expect Control.for_key("KeyD") == :button("D")
  expect Control.for_key("Semicolon") == :button(";")
  expect Control.for_key(each("KeyM", "Enter", "")) is none
}

test "a button that's held twice is one button, and stays down until both let go" {
  var controls = Controls()
  controls.press(:button("D"), :key)
  controls.press(:button("D"), :pointer(7))
  expect controls.hands(Tuning.g_c.buttons(), :medium).buttons.size == 1
  controls.release(:button("D"), :key)
  expect controls.is_down(:button("D"))
  controls.release_all(:pointer(7))
  expect not controls.is_down(:button("D"))
}

test "the newer arrow wins, even while the older repeats" {
  var controls = Controls()
  controls.press(:arm(:push), :key)
  controls.press(:arm(:pull), :key)
  controls.press(:arm(:push), :key)
  expect controls.direction() == :pull
  controls.release(:arm(:pull), :key)
  expect controls.direction() == :push
}
