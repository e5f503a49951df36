// A wolf in a knitted sheep suit works a week as a shepherd.
import widgets/shortcuts { Command }
import ./cards
import ./controls
import ./game
import ./header { Header }
import ./panel { Panel }
import ./stage { Stage }

type Shortcut = bite | keep_facing | pause | start_over

const commands: List<Command<Shortcut>> = [
  Command { id: :bite, label: "Bite the thread", keys: "space" },
  Command { id: :keep_facing, label: "Keep facing, without holding Shift", keys: "f" },
  Command { id: :pause, label: "Pause, or go back to work", keys: "p" },
  Command { id: :start_over, label: "Start the field over", keys: "r" },
]

var listener = shortcuts.Listener()

// While a card shows, Space belongs to its buttons.
live commands_now = match game.phase {
  :playing => commands
  :paused | :counted => commands.filter(command => command.id is :pause | :start_over)
  :briefing => []
}

fn press_key(event: KeyEvent) {
  if game.phase == :playing { controls.press_key(event) }

  // Shift is held for sidling, and mustn't change what another key does.
  shortcut = @listener.press(
    KeyEvent { ..event, shift: false, key: event.key.lower_ascii() },
    @commands_now,
  ) else return
  if event.repeat { return }
  match shortcut {
    :bite => game.bite()
    :keep_facing => controls.toggle_facing_lock()
    :pause => if game.phase == :paused { game.play() } else { game.pause() }
    :start_over => game.start_over()
  }
}

view Page() {
  <main class="game light" on.keydown={press_key(event)} on.keyup={controls.release_key(event)}>
    <Header/>
    <div class="stage">
      <Stage/>
      if game.phase != :playing {
        <div class="veil" key={game.day.name}>
          match game.phase {
            :briefing => <cards.Briefing/>
            :counted => <cards.HeadCount outcome={game.pasture.outcome()}/>
            else => <cards.Paused/>
          }
        </div>
      }
    </div>
    <Panel/>
  </main>
}
