// The week's portraits, side by side.
import ./awards_view { Badges }
import ./game
import ./portrait_view { Portrait }
import ./rules/outcome { Award }
import ./rules/week { Day }

pub view Gallery() {
  <p class="award-count">
    "{game.album.award_count()} of {Day.all.size * Award.all.size} buttons sewn on"
  </p>
  <div class="gallery">
    for day in Day.all {
      <figure>
        if game.album.portrait(day) is some(outcome) {
          <Portrait outcome={outcome}/>
          <figcaption>
            <b>"{day.label} "</b>
            "{outcome.penned} of {outcome.flock_size} sheep, {outcome.suit.total().with_noun("stitch", "stitches")}"
            if outcome.suit.total_darned() > 0 {
              "," <span>" {outcome.suit.total_darned()} of them darned"</span>
            }
            <Badges won={game.album.awards(day)}/>
          </figcaption>
        } else {
          <div class="empty-hoop"></div>
          <figcaption><b>"{day.label} "</b>"Not worked yet"</figcaption>
        }
      </figure>
    }
  </div>
}
