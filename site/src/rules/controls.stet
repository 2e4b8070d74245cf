// Turns the keys and the pointer into orders for the leader.
import ./camera { Camera }
import ./following { arrival_range }
import ./trip { Order }
import ./vector { Vector, at }

// Keys are named by their place on the keyboard, so WASD works in any layout.
table direction_of(code: Str) -> Vector? {
  "ArrowLeft" or "KeyA"  => at(-1.0, 0.0)
  "ArrowRight" or "KeyD" => at(1.0, 0.0)
  "ArrowUp" or "KeyW"    => at(0.0, -1.0)
  "ArrowDown" or "KeyS"  => at(0.0, 1.0)
  else                   => none
}

const rumble_key = "Space"

pub fn is_game_key(code: Str) -> Bool { code == rumble_key or direction_of(code) is not none }

// A finger or a mouse button that's down, where on the screen it is, and the ground that's under
// it.
data Grip { pointer: Int, pixel: Vector, place: Vector }

// The last of `grips` is the newest, and steers. `destination` is on the ground, and stays there
// after the last pointer is lifted. A pointer that's `early`, on the ground or on Rumble, does
// nothing until it's heeded.
pub type Controls {
  pub readonly destination: Vector? = none,
  grips: List<Grip> = [],
  held_keys: Set<Text> = Set(),
  on_rumble: Set<Int> = Set(),
  early: Set<Int> = Set(),
}

pub fn Controls.new() -> Controls { Controls {} }

pub fn Controls.press_key(edit self, code: Str) {
  @held_keys.add(code)
  if direction_of(code) is none { return }
  @destination = none
  @grips.retain(grip => @early.has(grip.pointer))
}

pub fn Controls.release_key(edit self, code: Str) { @held_keys.swap_remove(code) }

pub fn Controls.press_rumble(edit self, pointer: Int, is_early: Bool = false) {
  @on_rumble.add(pointer)
  if is_early { @early.add(pointer) }
}

pub fn Controls.press_pointer(
  edit self,
  pointer: Int,
  pixel: Vector,
  camera: Camera,
  is_early: Bool = false,
) {
  @release_pointer(pointer)
  @grips.push(Grip { pointer, pixel, place: camera.to_ground(pixel) })
  if is_early { @early.add(pointer) }
  @follow_the_newest()
}

pub fn Controls.move_pointer(edit self, pointer: Int, pixel: Vector, camera: Camera) {
  for edit grip in @grips {
    if grip.pointer == pointer {
      grip = Grip { ..grip, pixel, place: camera.to_ground(pixel) }
    }
  }

  @follow_the_newest()
}

pub fn Controls.release_pointer(edit self, pointer: Int) {
  @on_rumble.swap_remove(pointer)
  @early.swap_remove(pointer)
  @grips.retain(grip => grip.pointer != pointer)
  @follow_the_newest()
}

pub fn Controls.heed_early_presses(edit self) {
  @early.clear()
  @follow_the_newest()
}

fn Controls.follow_the_newest(edit self) {
  newest = @grips.last_where(grip => not @early.has(grip.pointer)) else return
  @destination = newest.place
}

pub fn Controls.next_order(edit self, leader: Vector, camera: Camera) -> Order {
  if @destination is some(place) and place.distance_to(leader) < arrival_range {
    @destination = none
  }

  // The ground slides under a pointer that's held still.
  for edit grip in @grips { grip.place = camera.to_ground(grip.pixel) }
  @follow_the_newest()

  var direction = Vector {}
  for code in @held_keys { direction += direction_of(code) else Vector {} }
  aim = if direction == Vector {} { @destination } else { leader + direction * 200.0 }
  is_rumble_pressed = @on_rumble.any(pointer => not @early.has(pointer))
  Order { aim, is_rumbling: is_rumble_pressed or @held_keys.has(rumble_key) }
}
