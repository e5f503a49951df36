// The tallies and the buttons beside the field.
import icons { Icon }
import ./awards_view { clock_text }
import ./controls
import ./game
import ./rules/clock { ticks_per_second }
import ./rules/pasture { daylight_ticks }
import ./rules/suit { Side, original_stitches, stitches_per_side }

pub view Panel() {
  <aside class="panel" aria-label="How it's going">
    <Tallies/>
    <SuitGauges/>
    <Buttons/>
  </aside>
}

view Tallies() {
  live seconds_left = daylight_ticks / ticks_per_second - game.pasture.seconds()

  <dl class="tallies">
    <div>
      <dt>"In the pen"</dt>
      <dd class="penned">
        "{game.pasture.head_count()}" <small>" of {game.pasture.flock.size}"</small>
      </dd>
    </div>
    <div class.late={@seconds_left <= 30}>
      <dt>
        if @seconds_left <= 30 { "Sunset in" } else { "Time" }
      </dt>
      <dd class="time">
        {clock_text(if @seconds_left <= 30 { @seconds_left } else { game.pasture.seconds() })}
      </dd>
    </div>
  </dl>
}

view SuitGauges() {
  live suit = game.pasture.wool.suit
  live running_side = game.pasture.wool.thread?.side

  <ul class="gauges">
    for side in Side.all {
      <li class.bare={not @suit.is_woolly(side)} class.running={@running_side == side}>
        <b>{side.label}</b>
        <span>
          " {@suit.stitches(side)}, " if @suit.is_woolly(side) { "woolly" } else { "wolf" }
        </span>
        <div class="gauge">
          <div style.width="{@suit.stitches(side) * 100 / stitches_per_side}%"></div>
        </div>
      </li>
    }
  </ul>
  <p class="ledger">
    <span><b>"{@suit.total()}"</b>" on the suit"</span>
    <i>" + "</i>
    <span><b>"{game.pasture.wool.ground.size}"</b>" on the ground"</span>
    <i>" = "</i>
    <span><b>"{original_stitches}"</b>" stitches"</span>
  </p>
}

view Buttons() {
  live is_playing = game.phase == :playing
  live can_bite = @is_playing and game.pasture.can_bite()

  <div class="buttons">
    // A second finger doesn't make a click, so he bites as soon as the button is pressed.
    <button
      class.primary={@can_bite}
      disabled={not @can_bite}
      on.pointerdown={game.bite()}
      on.click={game.bite()}
    >
      <Icon name={icons.scissors}/>"Bite thread" <kbd aria-hidden="true">"Space"</kbd>
    </button>
    <button
      aria-pressed={controls.is_sidling}
      disabled={not @is_playing}
      on.click={controls.toggle_facing_lock()}
    >
      <Icon name={icons.eye}/>"Keep facing" <kbd aria-hidden="true">"Shift"</kbd>
    </button>
    <button disabled={not @is_playing} on.click={game.pause()}>
      <Icon name={icons.pause}/>"Pause" <kbd aria-hidden="true">"P"</kbd>
    </button>
    <button disabled={game.phase is :briefing | :counted} on.click={game.count_heads()}>
      <Icon name={icons.clipboard_check}/>"Count heads"
    </button>
  </div>
}
