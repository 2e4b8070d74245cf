// A page test's keyboard is always QWERTY, so these make their own events.
fn action_on(phase: Phase, key: Str, code: Str) -> Action? {
  var keys = Listener()
  action_for(KeyEvent { key, code }, phase, edit keys)
}

test "on Colemak, the key that steers south doesn't start the trip again, except in a pause" {
  expect action_on(:walking, "r", "KeyS") is none
  expect action_on(:paused, "r", "KeyS") == :start_again
}
