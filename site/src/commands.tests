// A page test's keyboard is always QWERTY, so these make their own events.
fn action_on(phase: Phase, key: Str, code: Str) -> Action? {
  var keys = Listener()
  action_for(KeyEvent { key, code }, phase, edit keys)
}

test "on Colemak, the key that steers south doesn't start the trip again, except in a pause" {
  expect action_on(:walking, "r", "KeyS") is none
  expect action_on(:paused, "r", "KeyS") == :start_again
}

test "in any layout, no key that steers or rumbles runs a command on the way, but others do" {
  command = all[each(0..all.size)]
  key = if command.keys == "escape" { "Escape" } else { "{command.keys}" }
  for code in [
    "KeyW", "KeyA", "KeyS", "KeyD", "ArrowUp", "ArrowLeft", "ArrowDown", "ArrowRight", "Space",
  ] {
    expect action_on(:walking, key, code) is none
  }

  expect action_on(:walking, key, "KeyK") == command.id
}
