// The three awards of a field, which are shown as coat buttons.
import ./rules/outcome { Award, Targets }

pub fn clock_text(seconds: Int) -> Text { "{seconds / 60}:{(seconds % 60).zero_pad(2)}" }

fn goal_text(award: Award, targets: Targets) -> Text {
  match award {
    :full_flock => "Pen the whole flock"
    :tidy_suit => "…with {targets.stitches} stitches kept"
    :brisk_work => "…in {clock_text(targets.seconds)} or less"
  }
}

view Badge(award: Award, is_won: Bool) {
  <span class="award award-{award.name}" class.won={is_won}></span>
}

pub view Badges(won: List<Award>) {
  <span class="awards">
    for award in Award.all { <Badge award={award} is_won={won.has(award)}/> }
  </span>
}

pub view Goals(targets: Targets, won: List<Award>) {
  <ul class="goals">
    for award in Award.all {
      <li class.won={won.has(award)}>
        <Badge award={award} is_won={won.has(award)}/>
        {goal_text(award, targets)}
        if won.has(award) { <span class="sr-only">" (won)"</span> }
      </li>
    }
  </ul>
}
