// A page test can only type in one layout, so these make up the events of others.

test "on a Colemak keyboard, walking south doesn't start the field over" {
  expect shortcut_for(KeyEvent { key: "r", code: "KeyR" }, all) == :start_over
  expect shortcut_for(KeyEvent { key: "r", code: "KeyS" }, all) is none
}

test "in any layout, a key that steers does nothing else, and any other goes by its letter" (
  shift: Bool,
) {
  command = each(all)
  key = if command.keys == "space" { " " } else { command.keys }
  for code in ["KeyW", "KeyA", "KeyS", "KeyD"] {
    expect shortcut_for(KeyEvent { key, code, shift }, all) is none
  }

  for code in ["KeyE", "KeyO", "KeyR", "Semicolon"] {
    expect shortcut_for(KeyEvent { key, code, shift }, all) == command.id
  }
}
