// A page test can only type in one layout, so these make up the events of others.

test "on a Colemak keyboard, walking south doesn't start the field over" {
  expect shortcut_for(KeyEvent { key: "r", code: "KeyR" }, all) == :start_over
  expect shortcut_for(KeyEvent { key: "r", code: "KeyS" }, all) is none
}
