// Turns the keys and the pointer into orders for the leader.
import ./camera { Camera }
import ./following { arrival_range }
import ./trip { Order }
import ./vector { Vector, at }

// Keys are named by their place on the keyboard, so WASD works in any layout.
table direction_of(code: Str) -> Vector? {
  "ArrowLeft" or "KeyA"  => at(-1.0, 0.0)
  "ArrowRight" or "KeyD" => at(1.0, 0.0)
  "ArrowUp" or "KeyW"    => at(0.0, -1.0)
  "ArrowDown" or "KeyS"  => at(0.0, 1.0)
  else                   => none
}

const rumble_key = "Space"

pub fn is_game_key(code: Str) -> Bool { code == rumble_key or direction_of(code) is not none }

// A finger or a mouse button that's down, where on the screen it is, and the ground that's under
// it.
data Grip { pointer: Int, pixel: Vector, place: Vector, is_early: Bool }

// The last of `grips` is the newest, and steers. `destination` is on the ground, and stays there
// after the last pointer is lifted. An early press does nothing until it's heeded.
pub type Controls {
  pub readonly destination: Vector? = none,
  grips: List<Grip> = [],
  held_keys: Set<Text> = Set(),
  on_rumble: Set<Int> = Set(),
  early_on_rumble: Set<Int> = Set(),
}

pub fn Controls.new() -> Controls { Controls {} }

pub fn Controls.press_key(edit self, code: Str) {
  @held_keys.add(code)
  if direction_of(code) is none { return }
  @destination = none
  @grips.retain(grip => grip.is_early)
}

pub fn Controls.release_key(edit self, code: Str) { @held_keys.swap_remove(code) }

pub fn Controls.press_rumble(edit self, pointer: Int, is_early: Bool = false) {
  if is_early { @early_on_rumble.add(pointer) } else { @on_rumble.add(pointer) }
}

pub fn Controls.press_pointer(
  edit self,
  pointer: Int,
  pixel: Vector,
  camera: Camera,
  is_early: Bool = false,
) {
  @release_pointer(pointer)
  @grips.push(Grip { pointer, pixel, place: camera.to_ground(pixel), is_early })
  @follow_the_newest()
}

pub fn Controls.move_pointer(edit self, pointer: Int, pixel: Vector, camera: Camera) {
  for edit grip in @grips {
    if grip.pointer == pointer {
      grip = Grip { ..grip, pixel, place: camera.to_ground(pixel) }
    }
  }

  @follow_the_newest()
}

pub fn Controls.release_pointer(edit self, pointer: Int) {
  @on_rumble.swap_remove(pointer)
  @early_on_rumble.swap_remove(pointer)
  @grips.retain(grip => grip.pointer != pointer)
  @follow_the_newest()
}

pub fn Controls.heed_early_presses(edit self) {
  for pointer in @early_on_rumble { @on_rumble.add(pointer) }
  @early_on_rumble.clear()
  for edit grip in @grips { grip.is_early = false }
  @follow_the_newest()
}

fn Controls.follow_the_newest(edit self) {
  if @grips.last_where(grip => not grip.is_early) is some(newest) { @destination = newest.place }
}

pub fn Controls.next_order(edit self, leader: Vector, camera: Camera) -> Order {
  if @destination is some(place) and place.distance_to(leader) < arrival_range {
    @destination = none
  }

  // The ground slides under a pointer that's held still.
  for edit grip in @grips { grip.place = camera.to_ground(grip.pixel) }
  @follow_the_newest()

  var direction = Vector {}
  for code in @held_keys { direction += direction_of(code) else Vector {} }
  aim = if direction == Vector {} { @destination } else { leader + direction * 200.0 }
  Order { aim, is_rumbling: not @on_rumble.is_empty() or @held_keys.has(rumble_key) }
}
