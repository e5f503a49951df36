// The bar across the top, and the dialogs that it opens.
import icons { Icon }
import widgets/dialog
import widgets/tooltips
import ./album_view { Gallery }
import ./awards_view { Badges }
import ./game
import ./help { Help }
import ./rules/week { Day }
import ./sound

pub type Leaflet = album | help

var open_leaflet: Leaflet? = none

pub fn show(leaflet: Leaflet) {
  game.pause()
  @open_leaflet = leaflet
}

pub view Header() {
  <header>
    <h1>"The Unraveling Sheep Suit"</h1>
    <nav class="week" aria-label="The week">
      for day in Day.all { <DayButton day={day}/> }
    </nav>
    <div class="tools">
      <button
        class="icon"
        aria-label="Sound"
        data-tip="Sound"
        aria-pressed={sound.is_on}
        on.click={sound.toggle()}
      >
        <Icon name={if sound.is_on { icons.volume_2 } else { icons.volume_x }}/>
      </button>
      <button class="icon" aria-label="Album" data-tip="Album" on.click={show(:album)}>
        <Icon name={icons.images}/>
      </button>
      <button class="icon" aria-label="How to play" data-tip="How to play" on.click={show(:help)}>
        <Icon name={icons.circle_question_mark}/>
      </button>
    </div>
  </header>
  <tooltips.Tooltips/>
  if @open_leaflet == :album { <Sheet title="The staff album"><Gallery/></Sheet> }
  if @open_leaflet == :help { <Sheet title="How to pass for a sheep"><Help/></Sheet> }
}

view DayButton(day: Day) {
  live won = game.album.awards(day)

  <button
    class="plain"
    aria-label="{day.label}, {@won.size} of 3 buttons"
    aria-current={if day == game.day { some("true") } else { none }}
    data-tip={day.job().title}
    on.click={game.open_day(day)}
  >
    {day.label.first_bytes(3)}
    <Badges won={@won}/>
  </button>
}

view Sheet(title: Str, children: view()) {
  <dialog.Dialog class="leaflet" aria-label={title} on.close={@open_leaflet = none}>
    <header>
      <h2>{title}</h2>
      <button class="icon ghost" aria-label="Close" on.click={@open_leaflet = none}>
        <Icon name={icons.x}/>
      </button>
    </header>
    children()
  </dialog.Dialog>
}
