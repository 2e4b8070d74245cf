const leader = at(100.0, 100.0)

fn looking_at(x: F64) -> Camera {
  Camera { center: at(x, 0.0), zoom: 1.0, screen: at(0.0, 0.0) }
}

fn aim_of(edit controls: Controls, camera_x: F64 = 0.0) -> Vector? {
  controls.next_order(leader, looking_at(camera_x)).aim
}

test "keys add up, and opposite ones cancel" {
  var controls = Controls()
  controls.press_key("KeyD")
  controls.press_key("ArrowUp")
  expect aim_of(edit controls) == at(300.0, -100.0)
  controls.release_key("ArrowUp")
  controls.press_key("ArrowLeft")
  expect aim_of(edit controls) is none
}

test "a held pointer follows the camera, and a lifted one leaves its mark on the ground" {
  var controls = Controls()
  controls.press_pointer(1, at(400.0, 0.0), looking_at(0.0))
  expect aim_of(edit controls, camera_x: 50.0) == at(450.0, 0.0)
  controls.release_pointer(1)
  controls.move_pointer(1, at(0.0, 0.0), looking_at(50.0))
  expect aim_of(edit controls, camera_x: 90.0) == at(450.0, 0.0)
}

test "the newest finger steers, and lifting the other changes nothing" {
  var controls = Controls()
  controls.press_pointer(1, at(400.0, 0.0), looking_at(0.0))
  controls.press_pointer(2, at(0.0, 400.0), looking_at(0.0))
  controls.move_pointer(1, at(500.0, 0.0), looking_at(0.0))
  controls.release_pointer(1)
  expect aim_of(edit controls, camera_x: 10.0) == at(10.0, 400.0)
}

test "an arrow cancels a destination, but a rumble doesn't" {
  var controls = Controls()
  controls.press_pointer(1, at(400.0, 0.0), looking_at(0.0))
  controls.press_key("Space")
  expect controls.next_order(leader, looking_at(0.0))
    == Order { aim: at(400.0, 0.0), is_rumbling: true }
  controls.press_key("ArrowDown")
  controls.release_key("ArrowDown")
  expect aim_of(edit controls) is none
}

test "a destination is forgotten once she's there" {
  var controls = Controls()
  controls.press_pointer(1, at(120.0, 100.0), looking_at(0.0))
  controls.release_pointer(1)
  expect aim_of(edit controls) is none
}

type Finger = Int where 1 <= it <= 3
type Touch = down(Finger, u8) | slide(Finger, u8) | lift(Finger) | frame(u8)

// What the player knows of one finger. Pixels and places are all along one line.
data Known { down_since: Int? = none, pixel: F64 = 0.0 }

test "the newest finger on the ground steers, and the last to lift leaves its mark" (
  touches: List<Touch>,
) {
  var controls = Controls(), fingers = List.filled(4, Known {}), camera_x = 0.0
  var mark: Vector? = none
  for time, touch in touches + [:frame(7)] {
    match touch {
      :down(finger, x) => {
        controls.press_pointer(finger, at(F64(x), 0.0), looking_at(camera_x))
        fingers[finger] = Known { down_since: time, pixel: F64(x) }
      }
      :slide(finger, x) => {
        controls.move_pointer(finger, at(F64(x), 0.0), looking_at(camera_x))
        fingers[finger].pixel = F64(x)
      }
      :lift(finger) => {
        controls.release_pointer(finger)
        if fingers[finger].down_since.take() is not none {
          mark = at(camera_x + fingers[finger].pixel, 0.0)
        }
      }
      :frame(x) => {
        camera_x = F64(x)
        held = fingers.filter(finger => finger.down_since is not none)
        newest = held.max_by(finger => finger.down_since else 0)
        expected = if newest is some(finger) {
          some(at(camera_x + finger.pixel, 0.0))
        } else {
          mark
        }

        expect aim_of(edit controls, camera_x: camera_x) == expected
      }
    }
  }
}

test "an early press does nothing, unless it's still held when it's heeded" {
  var controls = Controls()
  controls.press_pointer(1, at(400.0, 0.0), looking_at(0.0), is_early: true)
  controls.press_pointer(2, at(0.0, 400.0), looking_at(0.0), is_early: true)
  controls.press_rumble(3, is_early: true)
  controls.press_rumble(4, is_early: true)
  controls.move_pointer(1, at(500.0, 0.0), looking_at(0.0))
  controls.press_key("ArrowDown")
  controls.release_key("ArrowDown")
  for pointer in [2, 4] { controls.release_pointer(pointer) }
  expect controls.next_order(leader, looking_at(0.0)) == Order {}
  controls.heed_early_presses()
  expect controls.next_order(leader, looking_at(0.0))
    == Order { aim: at(500.0, 0.0), is_rumbling: true }
  controls.release_pointer(3)
  expect not controls.next_order(leader, looking_at(0.0)).is_rumbling
}
