// A wolf in a knitted sheep suit works a week as a shepherd.
import ./stage { Stage }

view Page() {
  <main class="game">
    <header><h1>"The Unraveling Sheep Suit"</h1></header>
    <div class="stage"><Stage/></div>
  </main>
}
