// The cards that lie over the field whenever it isn't being played.
import icons { Icon }
import ./awards_view { Goals, clock_text }
import ./double_press
import ./game
import ./header
import ./portrait_view { Portrait }
import ./rules/captions { farmers_remark }
import ./rules/outcome { Outcome }

fn play(click: PointerEvent) {
  double_press.note_start(click)
  game.play()
}

fn start_over(click: PointerEvent) {
  double_press.note_start(click)
  game.start_over()
}

pub view Briefing() {
  <section class="sampler" aria-label="Today's work">
    <Portrait outcome={game.pasture.outcome()}/>
    <div class="words">
      <hgroup><p>{game.day.label}</p><h2>{game.job.title}</h2></hgroup>
      <blockquote>"“{game.job.note}”" <cite>"The farmer"</cite></blockquote>
      <p class="tip">{game.job.tip}</p>
      <Goals targets={game.job.targets} won={game.album.awards(game.day)}/>
      <div class="row">
        <button class="primary" autofocus on.click={play(event)}>"Start work"</button>
      </div>
    </div>
  </section>
}

pub view Paused() {
  <section class="sampler brief" aria-label="Paused">
    <div class="words">
      <h2>"Tea break"</h2>
      <Goals targets={game.job.targets} won={game.album.awards(game.day)}/>
      <div class="row">
        <button class="primary" autofocus on.click={play(event)}>"Back to work"</button>
        <button on.click={start_over(event)}>"Start over"</button>
      </div>
    </div>
  </section>
}

pub view HeadCount(outcome: Outcome) {
  <section class="sampler" aria-label="Head count">
    <Portrait id="sitting" outcome={outcome}/>
    <div class="words">
      <hgroup>
        <p>"{game.day.label}'s head count, after {clock_text(outcome.seconds)}"</p>
        <h2>"{outcome.penned} of {outcome.flock_size} in the pen"</h2>
      </hgroup>
      <Heads outcome={outcome}/>
      <blockquote>"“{farmers_remark(outcome)}”" <cite>"The farmer"</cite></blockquote>
      <p class="remains">
        "Stitches: {outcome.suit.total_kept()} kept, {outcome.suit.total_darned()} darned and {outcome.stitches_lost()} on the ground."
      </p>
      <Goals targets={game.job.targets} won={outcome.awards(game.job.targets)}/>
      <WhatNext is_full_flock={outcome.is_full_flock()}/>
    </div>
  </section>
}

view Heads(outcome: Outcome) {
  <div class="heads" aria-hidden="true">
    for number in 1..=outcome.flock_size {
      <span class.missing={number > outcome.penned} style.animation-delay="{number * 70}ms">
        if number > outcome.penned { "?" } else { "{number}" }
      </span>
    }
  </div>
}

view WhatNext(is_full_flock: Bool) {
  <div class="row">
    if game.day.next() is some(next) {
      <button
        class.primary={is_full_flock}
        autofocus={is_full_flock}
        on.click={game.open_day(next)}
      >
        "On to {next.label}" <Icon name={icons.arrow_right}/>
      </button>
    } else {
      <button
        class.primary={is_full_flock}
        autofocus={is_full_flock}
        on.click={header.show(:album)}
      >
        "See the week's album"
      </button>
    }
    <button
      class.primary={not is_full_flock}
      autofocus={not is_full_flock}
      on.click={start_over(event)}
    >
      "Try again"
    </button>
    <button
      class="icon"
      aria-label="Save the portrait"
      data-tip="Save the portrait"
      on.click={portrait_view.save_portrait("sheep-suit-{game.day.name}.png")}
    >
      <Icon name={icons.download}/>
    </button>
  </div>
}
