// A wolf in a knitted sheep suit works a week as a shepherd.
import ./cards
import ./commands
import ./controls
import ./double_press
import ./game
import ./header { Header }
import ./panel { Panel }
import ./rules/advice { advice }
import ./stage { Stage }

fn press_key(event: KeyEvent) {
  if game.phase == :playing { controls.press_key(event) }
  commands.press_key(event)
}

view Page() {
  <main
    class="game light"
    class.playing={game.phase == :playing}
    on.mount={double_press.stop_stray_presses()}
    on.keydown={press_key(event)}
    on.keyup={controls.release_key(event)}
  >
    <Header/>
    <div class="stage">
      <Stage/>
      if game.phase != :playing {
        // Each card opens at its top, though its last row takes the focus.
        <div
          id="veil"
          class="veil"
          key={(game.day, game.phase)}
          on.mount={Window.scroll("veil", 0, 0)}
        >
          match game.phase {
            :briefing => <cards.Briefing/>
            :counted => <cards.HeadCount outcome={game.pasture.outcome()}/>
            else => <cards.Paused/>
          }
        </div>
      }
    </div>
    <Panel/>
    <p class="advice" role="status">
      if game.phase is :briefing | :playing { {advice(game.pasture, game.job)} }
    </p>
  </main>
}
