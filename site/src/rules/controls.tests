const leader = at(100.0, 100.0)

fn looking_at(x: F64) -> Camera {
  Camera { center: at(x, 0.0), zoom: 1.0, screen: at(0.0, 0.0) }
}

fn aim_of(edit controls: Controls, camera_x: F64 = 0.0) -> Vector? {
  controls.next_order(leader, looking_at(camera_x)).aim
}

test "keys add up, and opposite ones cancel" {
  var controls = Controls()
  controls.press_key("KeyD")
  controls.press_key("ArrowUp")
  expect aim_of(edit controls) == at(300.0, -100.0)
  controls.release_key("ArrowUp")
  controls.press_key("ArrowLeft")
  expect aim_of(edit controls) is none
}

test "a held pointer follows the camera, and a lifted one leaves its mark on the ground" {
  var controls = Controls()
  controls.press_pointer(1, at(400.0, 0.0), looking_at(0.0))
  expect aim_of(edit controls, camera_x: 50.0) == at(450.0, 0.0)
  controls.release_pointer(1)
  controls.move_pointer(1, at(0.0, 0.0), looking_at(50.0))
  expect aim_of(edit controls, camera_x: 90.0) == at(450.0, 0.0)
}

test "the newest finger steers, and lifting the other changes nothing" {
  var controls = Controls()
  controls.press_pointer(1, at(400.0, 0.0), looking_at(0.0))
  controls.press_pointer(2, at(0.0, 400.0), looking_at(0.0))
  controls.move_pointer(1, at(500.0, 0.0), looking_at(0.0))
  controls.release_pointer(1)
  expect aim_of(edit controls, camera_x: 10.0) == at(10.0, 400.0)
}

test "an arrow cancels a destination, but a rumble doesn't" {
  var controls = Controls()
  controls.press_pointer(1, at(400.0, 0.0), looking_at(0.0))
  controls.press_key("Space")
  expect controls.next_order(leader, looking_at(0.0))
    == Order { aim: at(400.0, 0.0), is_rumbling: true }
  controls.press_key("ArrowDown")
  controls.release_key("ArrowDown")
  expect aim_of(edit controls) is none
}

test "a destination is forgotten once she's there" {
  var controls = Controls()
  controls.press_pointer(1, at(120.0, 100.0), looking_at(0.0))
  controls.release_pointer(1)
  expect aim_of(edit controls) is none
}
