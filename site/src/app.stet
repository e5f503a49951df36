// A wolf in a knitted sheep suit works a week as a shepherd.
import ./controls
import ./game
import ./stage { Stage }

view Page() {
  <main
    class="game"
    on.keydown={if game.phase == :playing { controls.press_key(event) }}
    on.keyup={controls.release_key(event)}
  >
    <header><h1>"The Unraveling Sheep Suit"</h1></header>
    <div class="stage"><Stage/></div>
    if game.phase != :playing {
      <button autofocus on.click={game.play()}>"Start work"</button>
    }
  </main>
}
