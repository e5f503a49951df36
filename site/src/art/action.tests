import test_tabs { TestColor }
import ../helpers { Twins, break_wednesdays_fence }
import ../rules/sheep { Sheep }

with test_tabs

fn is_like(color: TestColor, r: Int, g: Int, b: Int) -> Bool {
  color.a > 200 and (color.r - r).abs() + (color.g - g).abs() + (color.b - b).abs() < 40
}

// The mood that a player would read from what's over a sheep: a pink heart, a yellow alarm or
// nothing.
fn mood_shown(twins: Twins, sheep: Sheep) -> Mood {
  color = twins.color_at(sheep.pose.place + vec(2.8, -24.5))
  if is_like(color, 232, 100, 138) { return :following }
  if is_like(color, 255, 210, 63) { :fleeing } else { :grazing }
}

test "every sheep is drawn where it stands, with a heart if it follows and an alarm if it flees" {
  twins = break_wednesdays_fence()
  flock = twins.pasture.flock
  moods = flock.map(sheep => twins.pasture.mood_of(sheep))
  expect Mood.all.all(mood => moods.has(mood))
  expect flock.map(sheep => mood_shown(twins, sheep)) == moods

  // A fleece is white with gray curls, where yarn is cream.
  for sheep in flock {
    fleece = twins.color_at(sheep.pose.place)
    expect fleece.a == 255 and fleece.b > 200 and fleece.r - fleece.b < 10
  }
}
