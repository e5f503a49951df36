// A page test can only type in one layout, so these make up the events of others.

test "on a Colemak keyboard, walking south doesn't start the field over" {
  expect shortcut_for(KeyEvent { key: "r", code: "KeyR" }, all) == :start_over
  expect shortcut_for(KeyEvent { key: "r", code: "KeyS" }, all) is none
}

test "in any layout, a key that steers does nothing else, and any other goes by its letter" (
  shift: Bool,
) {
  command = each(all)
  key = if command.keys == "space" { " " } else { command.keys }
  for code in ["KeyW", "KeyA", "KeyS", "KeyD"] {
    expect shortcut_for(KeyEvent { key, code, shift }, all) is none
  }

  for code in ["KeyE", "KeyO", "KeyR", "Semicolon"] {
    expect shortcut_for(KeyEvent { key, code, shift }, all) == command.id
  }
}

test "1 to 4 choose a side whatever they type, as with Shift held or on an AZERTY keyboard" (
  shift: Bool,
) {
  (digit, side, signs) = each(
    (1, Side.face, ["!", "&", "End"]),
    (2, Side.left, ["@", "é", "ArrowDown"]),
    (3, Side.right, ["£", "\"", "PageDown"]),
    (4, Side.rump, ["$", "'", "ArrowLeft"]),
  )
  for code in ["Digit{digit}", "Numpad{digit}"] {
    for key in signs {
      expect shortcut_for(KeyEvent { key, code, shift }, all) == :choose(side)
      expect shortcut_for(KeyEvent { key, code, shift, ctrl: true }, all) is none
    }
  }
}
