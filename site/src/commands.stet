// The keys that do something once, as opposed to those that are held to steer.
import widgets/shortcuts { Command }
import ./controls
import ./game
import ./rules/suit { Side }
import ./sound

pub type Shortcut =
  | bite
  | unpick
  | darn
  | bleat
  | choose(Side)
  | keep_facing
  | pause
  | start_over
  | mute

pub const all: List<Command<Shortcut>> = [
  Command { id: :bite, label: "Bite the thread", keys: "space" },
  Command { id: :unpick, label: "Unpick the chosen side", keys: "q" },
  Command { id: :darn, label: "Turn darning on or off", keys: "e" },
  Command { id: :bleat, label: "Bleat to call the strays", keys: "b" },
  Command { id: :choose(:face), label: "Choose the hood", keys: "1" },
  Command { id: :choose(:left), label: "Choose the left flank", keys: "2" },
  Command { id: :choose(:right), label: "Choose the right flank", keys: "3" },
  Command { id: :choose(:rump), label: "Choose the rump", keys: "4" },
  Command { id: :keep_facing, label: "Keep facing, without holding Shift", keys: "f" },
  Command { id: :pause, label: "Pause, or go back to work", keys: "p" },
  Command { id: :start_over, label: "Start the field over", keys: "r" },
  Command { id: :mute, label: "Turn the sound off or on", keys: "m" },
]

// While a card shows, Space belongs to its buttons.
live available = match game.phase {
  :playing => all
  :paused | :counted => all.filter(command => command.id is :pause | :start_over | :mute)
  :briefing => all.filter(command => command.id == :mute)
}

// Shift turns a digit into some other sign, so these go by their place on the keyboard.
table digit_at(code: Str) -> Str? {
  "Digit1" or "Numpad1" => "1"
  "Digit2" or "Numpad2" => "2"
  "Digit3" or "Numpad3" => "3"
  "Digit4" or "Numpad4" => "4"
  else                  => none
}

fn shortcut_for(event: KeyEvent, commands: [Command<Shortcut>]) -> Shortcut? {
  // Steering goes by a key's place and a shortcut by its letter, so some layouts put both on one
  // key.
  if controls.steers(event) { return none }

  // Shift is held for sidling, and mustn't change what another key does.
  unshifted = KeyEvent {
    ..event,
    shift: false,
    key: digit_at(event.code) else event.key.lower_ascii(),
  }

  // Every shortcut is a single key, so a listener has nothing to remember.
  var listener = shortcuts.Listener()
  listener.press(unshifted, commands)
}

pub fn press_key(event: KeyEvent) {
  // A card's button takes the focus as it appears, and a key that was already down mustn't press
  // it.
  if event.repeat and event.key is " " | "Enter" { event.prevent_default() }

  shortcut = shortcut_for(event, @available) else return
  if event.repeat { return }
  match shortcut {
    :bite => game.bite()
    :unpick => game.unpick()
    :darn => game.toggle_darning()
    :bleat => game.bleat()
    :choose(side) => game.choose(side)
    :keep_facing => controls.toggle_facing_lock()
    :pause => if game.phase == :paused { game.play() } else { game.pause() }
    :start_over => game.start_over()
    :mute => sound.toggle()
  }
}
