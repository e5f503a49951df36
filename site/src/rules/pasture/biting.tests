import ../geometry { circle, vec }
import ../helpers { brushing_past, east, open_field, pasture_in, run, sheep_at, stand, start }
import ../week { Day }

test "with no thread, there's nothing to bite" {
  var pasture = pasture_in(open_field)
  pasture.start_biting()
  expect not pasture.is_biting()
}

test "biting holds him still for a moment, and then the suit stops unraveling" {
  var pasture = brushing_past()
  began_at = pasture.wolf.pose.place
  pasture.start_biting()
  run(edit pasture, east, 36)
  expect pasture.wool.thread is not none and distance(pasture.wolf.pose.place, began_at) < 10.0

  // A second bite doesn't start the first one over.
  pasture.start_biting()
  run(edit pasture, east, 6)
  expect pasture.wool.thread is none
  kept = pasture.wool.suit
  run(edit pasture, east, 60)
  expect pasture.wool.suit == kept
}

test "he can bite himself free among thorns, and they leave him be until he moves" {
  var pasture = pasture_in(Field { ..open_field, brambles: [circle(160.0, 300.0, 30.0)] })
  run(edit pasture, east, 18)
  expect pasture.can_bite()
  pasture.start_biting()
  stand(edit pasture, 120)
  expect pasture.wool.thread is none
  run(edit pasture, east, 6)
  expect pasture.wool.thread is not none
}

// One of these walks leaves the thread a hair's breadth short of pulling out another stitch.
test "once he has all but stopped, a bite costs nothing, however taut the thread is" {
  for hundredths in 0..800 {
    var wool = Wool()
    wool.snag(:rump, start.place - east * F64(hundredths) / 100.0)
    var pasture = Pasture(open_field, start, wool, [sheep_at(850.0, 520.0)])
    run(edit pasture, east, 12)
    stand(edit pasture, 18)
    suit = pasture.wool.suit
    pasture.start_biting()
    stand(edit pasture, 60)
    expect pasture.wool.thread is none and pasture.wool.suit == suit
  }
}

data Spot { day: Day, place: Vec }

// The places on every field where he'd be among thorns and up against something.
fn find_tight_spots() -> List<Spot> {
  var spots = List<Spot>()
  for day in Day.all {
    field = day.job().field
    for x in 30..=930 by 20 {
      for y in 30..=570 by 20 {
        place = clear_of(field.barriers(), vec(F64(x), F64(y)), wolf_radius)
        if place != vec(F64(x), F64(y)) and field.thorn_touching(place, wolf_radius) is not none {
          spots.push(Spot { day, place })
        }
      }
    }
  }

  spots
}

const tight_spots = find_tight_spots()

// Generated numbers lean small, and the spots are in the order of their days. So this strides
// through them, or Monday's and Tuesday's would get most of the turns. A prime stride leaves none
// of them out.
const spot_stride = 37
expect tight_spots.size % spot_stride != 0

fn tight_spot(generated: u16) -> Spot {
  tight_spots[Int(generated) * spot_stride % tight_spots.size]
}

fn Spot.begin(self) -> Pasture {
  job = @day.job()
  Pasture(job.field, Pose { ..job.start, place: @place }, Wool(), job.flock[..1].list())
}

// From a spot, the player points at a place or holds keys, and then leaves it at that.
type Errand { degrees: u16, reach: Reach, by_keys: Bool, is_sidling: Bool }
type Reach = Int where 13 <= it <= 150

fn Errand.pursue(self, spot: Spot, edit pasture: Pasture, ticks: Int) {
  way = from_angle(F64(@degrees).to_radians())
  target = spot.place + way * F64(@reach)
  for _ in 0..ticks {
    to_go = target - pasture.wolf.pose.place
    heading = if @by_keys {
      way.map(F64.round)
    } else if to_go.length() < 12.0 {
      Vec.zero()
    } else {
      to_go / 40.0
    }

    pasture.tick(Steering { heading, is_sidling: @is_sidling })
  }
}

// He bites after the first second in which he has hardly moved, if there is one.
fn expect_a_free_bite(spot: Spot, errand: Errand) {
  var pasture = spot.begin()
  for _ in 0..6 {
    from = pasture.wolf.pose.place
    errand.pursue(spot, edit pasture, 60)
    if distance(from, pasture.wolf.pose.place) > 1.0 { continue }

    suit = pasture.wool.suit
    pasture.start_biting()
    errand.pursue(spot, edit pasture, 180)
    expect pasture.wool.thread is none and pasture.wool.suit == suit
    return
  }
}

test "whatever has brought him to a halt, one bite frees him for good and costs nothing" (
  errands: [(u16, Errand); 10],
) {
  set_time_limit(120s)
  for (number, errand) in errands { expect_a_free_bite(tight_spot(number), errand) }
}

// Two rails push at him here, and he'd slip round a little if he only eased off.
test "a bite costs nothing when he's wedged at the corner of Sunday's pen" {
  corner = Spot { day: :sunday, place: vec(590.0, 443.0) }
  expect tight_spots.has(corner)
  expect_a_free_bite(corner, Errand { degrees: 345, reach: 150, by_keys: false, is_sidling: false })
}

test "if he bites on his way, he carries on as any wolf would from there, and is caught as he goes" (
  number: u16,
  errand: Errand,
  bites_after: u8,
) {
  set_time_limit(120s)
  spot = tight_spot(number)
  var biter = spot.begin()
  errand.pursue(spot, edit biter, Int(bites_after) % 60)
  if not biter.can_bite() { return }
  biter.start_biting()
  errand.pursue(spot, edit biter, 40)
  from = biter.wolf.pose
  var fresh = Pasture(biter.field, from, Wool(), biter.flock)
  errand.pursue(spot, edit fresh, 15)
  if distance(from.place, fresh.wolf.pose.place) < 2.0 { return }  // He wasn't getting anywhere.

  for _ in 0..300 {
    before = biter.wolf.pose.place
    errand.pursue(spot, edit biter, 1)
    is_among_thorns = biter.field.thorn_touching(before, wolf_radius) is not none
    if is_among_thorns and distance(before, biter.wolf.pose.place) > 0.2 {
      expect biter.wool.thread is not none or biter.wool.suit.total() == 0
    }
  }

  errand.pursue(spot, edit fresh, 285)
  expect distance(biter.wolf.pose.place, fresh.wolf.pose.place) < 1.0
}
