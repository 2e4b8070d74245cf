// Turns the keys and the pointer into orders for the leader.
import ./camera { Camera }
import ./following { arrival_range }
import ./trip { Order }
import ./vector { Vector, at }

// Keys are named by their place on the keyboard, so WASD works in any layout.
table direction_of(code: Str) -> Vector? {
  "ArrowLeft" or "KeyA"  => at(-1.0, 0.0)
  "ArrowRight" or "KeyD" => at(1.0, 0.0)
  "ArrowUp" or "KeyW"    => at(0.0, -1.0)
  "ArrowDown" or "KeyS"  => at(0.0, 1.0)
  else                   => none
}

const rumble_key = "Space"

pub fn is_game_key(code: Str) -> Bool { code == rumble_key or direction_of(code) is not none }

// A finger or a mouse button that's down, and where on the screen it is.
data Grip { pointer: Int, pixel: Vector }

// `destination` is on the ground, and stays there after the pointer is lifted.
pub type Controls {
  pub readonly destination: Vector? = none,
  grip: Grip? = none,
  held_keys: Set<Text> = Set(),
  is_button_held: Bool = false,
}

pub fn Controls.new() -> Controls { Controls {} }

pub fn Controls.press_key(edit self, code: Str) {
  @held_keys.add(code)
  if direction_of(code) is none { return }
  @destination = none
  @grip = none
}

pub fn Controls.release_key(edit self, code: Str) { @held_keys.swap_remove(code) }

pub fn Controls.hold_rumble_button(edit self, is_held: Bool) { @is_button_held = is_held }

pub fn Controls.press_pointer(edit self, pointer: Int, pixel: Vector, camera: Camera) {
  @grip = Grip { pointer, pixel }
  @destination = camera.to_ground(pixel)
}

pub fn Controls.move_pointer(edit self, pointer: Int, pixel: Vector, camera: Camera) {
  if @grip?.pointer == pointer { @press_pointer(pointer, pixel, camera) }
}

pub fn Controls.release_pointer(edit self, pointer: Int) {
  if @grip?.pointer == pointer { @grip = none }
}

pub fn Controls.next_order(edit self, leader: Vector, camera: Camera) -> Order {
  // The ground slides under a pointer that's held still.
  if @grip is some(grip) {
    @destination = camera.to_ground(grip.pixel)
  } else if @destination is some(place) and place.distance_to(leader) < arrival_range {
    @destination = none
  }

  var direction = Vector {}
  for code in @held_keys { direction += direction_of(code) else Vector {} }
  aim = if direction == Vector {} { @destination } else { leader + direction * 200.0 }
  Order { aim, is_rumbling: @is_button_held or @held_keys.has(rumble_key) }
}
