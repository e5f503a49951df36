// The day that's being played, and the loop that plays it.
import storage
import ./controls
import ./rules/album { Album }
import ./rules/clock { tick_seconds }
import ./rules/cues { Tally, cues_between }
import ./rules/pasture { Pasture }
import ./rules/suit { Side }
import ./rules/week { Day }
import ./rules/wolf { Steering }
import ./sound

// After a longer gap between frames than this, the game slows down and doesn't jump ahead.
const longest_frame_seconds = 0.2

pub type Phase = briefing | playing | paused | counted

live saved = storage.slot("album", Album {})
pub live album = @saved.value

pub var day = @album.first_unfinished()
pub var phase = Phase.briefing
pub var pasture = @day.job().begin()

pub live job = @day.job()

pub fn open_day(chosen: Day) {
  @day = chosen
  @pasture = chosen.job().begin()
  @phase = :briefing
  controls.reset()
}

pub fn play() {
  if @phase is :briefing | :paused {
    @phase = :playing
    Window.focus("field")
  }
}

pub fn start_over() {
  open_day(@day)
  play()
}

pub fn pause() {
  if @phase == :playing { @phase = :paused }
  controls.let_go()
}

fn change_aloud(change: fn(edit Pasture)) {
  before = Tally.of(@pasture)
  change(edit @pasture)
  for cue in cues_between(before, Tally.of(@pasture)) { sound.play(cue) }
}

fn command(change: fn(edit Pasture)) {
  if @phase != :playing { return }
  change_aloud(change)

  // The button may soon be disabled, and would then keep the keys from the page.
  Window.focus("field")
}

pub fn bite() { command(it => it.start_biting()) }

pub fn choose(side: Side) { command(it => it.choose(side)) }

pub fn unpick() { command(it => it.unpick()) }

pub fn toggle_darning() { command(it => it.toggle_darning()) }

pub fn bleat() { command(it => it.bleat()) }

pub fn count_heads() {
  if @phase is :briefing | :counted { return }
  @phase = :counted
  (today, outcome, targets) = (@day, @pasture.outcome(), @job.targets)
  @saved.change(it => it.record(today, outcome, targets))
}

// The day waits for his first step, so that there's time to look the field over. A bite or a
// bleat takes time, so those start it too.
fn is_waiting_to_start(steering: Steering) -> Bool {
  @pasture.ticks == 0
    and steering.heading.length() == 0.0
    and not @pasture.is_biting()
    and @pasture.last_bleat is none
}

fn tick() {
  steering = controls.steering(@pasture.wolf.pose.place)
  if not is_waiting_to_start(steering) { change_aloud(it => it.tick(steering)) }
}

task run_day {
  run while @phase == :playing

  var last_frame = await Window.next_frame()
  var seconds_owed = 0.0
  while not @pasture.is_over() {
    now = await Window.next_frame()
    seconds_owed += min((now - last_frame) / 1000.0, longest_frame_seconds)
    last_frame = now

    // Rounding to the nearest tick keeps a 60 Hz screen from getting two in one frame and none in
    // the next.
    while seconds_owed > tick_seconds / 2.0 {
      tick()
      seconds_owed -= tick_seconds
    }
  }

  count_heads()
}

task pause_when_away {
  loop {
    await Window.wait_for(["blur", "visibilitychange"])
    pause()
  }
}
