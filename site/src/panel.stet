// The tallies and the buttons beside the field.
import icons { Icon }
import ./awards_view { clock_text }
import ./controls
import ./game
import ./rules/clock { ticks_per_second }
import ./rules/pasture { daylight_ticks }
import ./rules/suit { Side, original_stitches, stitches_per_side }

pub view Panel() {
  <aside class="panel" aria-label="How it's going">
    <Tallies/>
    <SuitGauges/>
    <Buttons/>
  </aside>
}

view Tallies() {
  live seconds_left = daylight_ticks / ticks_per_second - game.pasture.seconds()

  <dl class="tallies">
    <div>
      <dt>"In the pen"</dt>
      <dd class="penned">
        "{game.pasture.head_count()}" <small>" of {game.pasture.flock.size}"</small>
      </dd>
    </div>
    <div>
      <dt>"Kept"</dt>
      <dd class="kept-count">"{game.pasture.wool.suit.total_kept()}"</dd>
      <dd class="target">"target {game.job.targets.stitches}"</dd>
    </div>
    <div class.late={@seconds_left <= 30}>
      <dt>
        if @seconds_left <= 30 { "Sunset in" } else { "Time" }
      </dt>
      <dd class="time">
        {clock_text(if @seconds_left <= 30 { @seconds_left } else { game.pasture.seconds() })}
      </dd>
      // The countdown takes the time's place, so the time moves down beside its target.
      <dd class="target">
        if @seconds_left <= 30 { "{clock_text(game.pasture.seconds())} of " } else { "target " }
        {clock_text(game.job.targets.seconds)}
      </dd>
    </div>
  </dl>
}

view SuitGauges() {
  live suit = game.pasture.wool.suit

  <ul class="gauges">
    for side in Side.all { <Gauge side={side}/> }
  </ul>
  <p class="ledger">
    <span><b>"{@suit.total()}"</b>" on the suit"</span>
    <i>" + "</i>
    <span><b>"{game.pasture.wool.ground.size}"</b>" on the ground"</span>
    <i>" = "</i>
    <span><b>"{original_stitches}"</b>" stitches"</span>
  </p>
}

fn percent(stitches: Int) -> Int { stitches * 100 / stitches_per_side }

view Gauge(side: Side) {
  live suit = game.pasture.wool.suit

  <li class.bare={not @suit.is_woolly(side)} class.running={game.pasture.wool.thread?.side == side}>
    <PressButton
      class="plain"
      aria-pressed={game.pasture.chosen == side}
      disabled={game.phase != :playing}
      takes_any_button
      on.press={game.choose(side)}
    >
      <b>{side.label}</b>
      <span class="count">
        " {@suit.stitches(side)}, " if @suit.is_woolly(side) { "woolly" } else { "wolf" }
        if @suit.darned(side) > 0 { <small>", {@suit.darned(side)} darned"</small> }
      </span>
      <span class="gauge">
        <span class="kept" style.width="{percent(@suit.kept(side))}%"></span>
        <span class="darned" style.width="{percent(@suit.darned(side))}%"></span>
      </span>
    </PressButton>
  </li>
}

view Buttons() {
  live is_playing = game.phase == :playing
  live can_bite = @is_playing and game.pasture.can_bite()

  <div class="buttons">
    <PressButton
      class.primary={@can_bite}
      disabled={not @can_bite}
      takes_any_button
      on.press={game.bite()}
    >
      <Icon name={icons.scissors}/>"Bite thread" <kbd aria-hidden="true">"Space"</kbd>
    </PressButton>
    <PressButton
      disabled={not (@is_playing and game.pasture.can_unpick())}
      on.press={game.unpick()}
    >
      <Icon name={icons.spline}/>"Unpick" <kbd aria-hidden="true">"Q"</kbd>
    </PressButton>
    <PressButton
      aria-pressed={game.pasture.is_darning()}
      disabled={not (@is_playing and game.pasture.can_darn())}
      is_toggle
      on.press={game.toggle_darning()}
    >
      <Icon name={icons.spool}/>"Darn" <kbd aria-hidden="true">"E"</kbd>
    </PressButton>
    <PressButton disabled={not (@is_playing and game.pasture.can_bleat())} on.press={game.bleat()}>
      <Icon name={icons.megaphone}/>"Bleat" <kbd aria-hidden="true">"B"</kbd>
    </PressButton>
    <button
      aria-pressed={controls.is_sidling}
      disabled={not @is_playing}
      on.click={controls.toggle_facing_lock()}
    >
      <Icon name={icons.eye}/>"Keep facing" <kbd aria-hidden="true">"Shift"</kbd>
    </button>
    <button disabled={not @is_playing} on.click={game.pause()}>
      <Icon name={icons.pause}/>"Pause" <kbd aria-hidden="true">"P"</kbd>
    </button>
    <button disabled={game.phase is :briefing | :counted} on.click={game.count_heads()}>
      <Icon name={icons.clipboard_check}/>"Count heads"
    </button>
  </div>
}

// A second finger doesn't make a click, so this acts as soon as it's pressed, by a finger or by the
// mouse's main button. It acts on a click too, since that's all that a key makes.
view PressButton(
  children: view(),
  on.press,
  takes_any_button: Bool = false,  // The mouse's other buttons press it too.
  is_toggle: Bool = false,         // Acting twice would undo it, so a pointer's click is ignored.
  ...button,
) {
  <button
    on.pointerdown={if event.button == 0 or takes_any_button { on.press() }}
    // A mouse would take the focus from the field, and an ignored click wouldn't hand it back.
    on.mousedown={if is_toggle { event.prevent_default() }}
    on.click={if event.click_count == 0 or not is_toggle { on.press() }}
    ...
  >
    children()
  </button>
}
