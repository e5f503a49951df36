// The seven fields, and who stands where in each when the day begins.
import ./field { Field }
import ./geometry { Vec, capsule, circle, from_angle, vec }
import ./outcome { Targets }
import ./pen { Pen }
import ./sheep { Breed, Sheep }
import ./sight { Pose }
import ./week { Job, Mishap }

fn facing_east(x: F64, y: F64) -> Pose { Pose { place: vec(x, y), facing: vec(1.0, 0.0) } }

// Sheep that stand in a loose spiral around one place.
fn huddle(breed: Breed, count: Size, x: F64, y: F64) -> List<Sheep> {
  List.filled_by(count, i => {
    place = vec(x, y) + from_angle(F64(i) * 2.4) * 30.0 * F64(i).sqrt() * 1.2
    Sheep { pose: Pose { place, facing: from_angle(x + F64(i) * 1.7) }, breed }
  })
}

pub fn home_meadow() -> Job {
  Job {
    title: "Home Meadow",
    note: "Welcome! We've never had a sheep apply before. Just walk the girls into the pen, and mind your coat on the brambles.",
    tip: "You're a wolf, but sheep follow wool. Trot past them, and lead them in through the gate.",
    targets: Targets { stitches: 200, seconds: 15 },
    field: Field {
      pen: Pen { west: 700.0, north: 195.0, east: 930.0, south: 405.0, gate: :west },
      brambles: [
        circle(520.0, 215.0, 36.0),
        capsule(470.0, 455.0, 560.0, 425.0, 30.0),
        circle(130.0, 520.0, 34.0),
      ],
      ponds: [capsule(770.0, 92.0, 850.0, 84.0, 40.0)],
    },
    start: facing_east(90.0, 300.0),
    flock: huddle(:ewe, 3, 320.0, 130.0) + huddle(:ewe, 3, 350.0, 440.0),
  }
}

fn path(places: [(F64, F64)]) -> List<Vec> { places.map(((x, y)) => vec(x, y)) }

pub fn long_hedge() -> Job {
  Job {
    title: "The Long Hedge",
    note: "There's no way round the hedge, I'm afraid. Push on through, and they'll come after you. A real sheep never minds a few thorns.",
    tip: "Cross where it's thinnest. Then bite the thread at once, before your rump shows.",
    targets: Targets { stitches: 150, seconds: 20 },
    field: Field {
      pen: Pen { west: 700.0, north: 30.0, east: 930.0, south: 270.0, gate: :south },
      brambles: [
        capsule(440.0, 20.0, 470.0, 200.0, 36.0),
        capsule(470.0, 200.0, 430.0, 400.0, 20.0),
        capsule(430.0, 400.0, 480.0, 580.0, 36.0),
        circle(690.0, 530.0, 34.0),
      ],
    },
    start: facing_east(80.0, 90.0),
    flock: huddle(:ewe, 4, 280.0, 230.0) + huddle(:ewe, 4, 170.0, 470.0),
  }
}

pub fn washing_day() -> Job {
  Job {
    title: "Washing Day",
    note: "You look thinner. Did something shrink in the wash? And who has strung all this yarn across my drying green?",
    tip: "Sheep flee wolf. Get behind them and walk them along the yarn, gently, since it snaps.",
    targets: Targets { stitches: 50, seconds: 25 },
    field: Field {
      pen: Pen { west: 710.0, north: 195.0, east: 930.0, south: 405.0, gate: :west },
      brambles: [
        circle(320.0, 70.0, 30.0), circle(320.0, 530.0, 30.0), circle(830.0, 90.0, 36.0),
        circle(820.0, 515.0, 32.0),
      ],
    },
    start: facing_east(70.0, 300.0),
    flock: huddle(:ewe, 4, 350.0, 230.0) + huddle(:ewe, 4, 370.0, 380.0),
    mishaps: [
      Mishap { side: :left, path: path([(334.0, 80.0), (520.0, 140.0), (706.0, 246.0)]) },
      Mishap { side: :right, path: path([(334.0, 520.0), (520.0, 460.0), (706.0, 354.0)]) },
      Mishap {
        side: :face,
        path: path([(310.0, 80.0), (130.0, 110.0), (110.0, 60.0), (220.0, 40.0), (290.0, 50.0)]),
      },
    ],
  }
}

pub fn mill_pond() -> Job {
  Job {
    title: "The Mill Pond",
    note: "The lambs are out, and they startle at anything. By the way, there's something gray and bushy stuck to your behind.",
    tip: "Your rump is bare. Face the flock, use Keep facing, and lead them by walking backward.",
    targets: Targets { stitches: 150, seconds: 25 },
    field: Field {
      pen: Pen { west: 730.0, north: 360.0, east: 930.0, south: 570.0, gate: :north },
      brambles: [
        circle(60.0, 60.0, 30.0), circle(660.0, 60.0, 34.0), circle(560.0, 540.0, 34.0),
        circle(900.0, 70.0, 36.0),
      ],
      ponds: [capsule(450.0, 290.0, 530.0, 370.0, 92.0)],
    },
    start: facing_east(250.0, 80.0),
    flock: huddle(:lamb, 4, 150.0, 330.0)
      + huddle(:ewe, 2, 260.0, 490.0)
      + huddle(:lamb, 3, 110.0, 500.0),
    mishaps: [
      Mishap {
        side: :rump,
        path: path([
          (70.0, 64.0), (130.0, 120.0), (170.0, 50.0), (100.0, 40.0), (100.0, 110.0), (230.0, 80.0),
        ]),
      },
    ],
  }
}

pub fn rams_walk() -> Job {
  Job {
    title: "The Rams' Walk",
    note: "The old boys won't be hurried by any sheep alive. The only time I ever saw them run was when they smelled a wolf.",
    tip: "Rams dawdle after wool, but they bolt from wolf. You can be tidy or you can be quick.",
    targets: Targets { stitches: 200, seconds: 30 },
    field: Field {
      pen: Pen { west: 730.0, north: 30.0, east: 930.0, south: 250.0, gate: :south },
      brambles: [
        circle(70.0, 70.0, 34.0), circle(330.0, 405.0, 30.0), circle(640.0, 200.0, 30.0),
        circle(880.0, 540.0, 34.0),
      ],
      walls: [
        capsule(330.0, 8.0, 330.0, 390.0, 10.0),
        capsule(640.0, 8.0, 640.0, 190.0, 10.0),
        capsule(540.0, 592.0, 540.0, 420.0, 10.0),
      ],
    },
    start: facing_east(160.0, 70.0),
    flock: huddle(:ram, 5, 170.0, 330.0),
  }
}

pub fn blackberry_wood() -> Job {
  Job {
    title: "Blackberry Wood",
    note: "They've gone berrying, and they're all over the place. Do bring everyone home. I'd hate to think of a wolf about.",
    tip: "Pick your way. Sheep in the pen will follow you out again, unless you show them some wolf.",
    targets: Targets { stitches: 175, seconds: 30 },
    field: Field {
      pen: Pen { west: 30.0, north: 190.0, east: 250.0, south: 410.0, gate: :east },
      brambles: [
        capsule(390.0, 30.0, 400.0, 150.0, 34.0),
        circle(420.0, 300.0, 42.0),
        capsule(370.0, 470.0, 430.0, 560.0, 34.0),
        circle(560.0, 170.0, 38.0),
        capsule(560.0, 400.0, 610.0, 440.0, 36.0),
        circle(680.0, 290.0, 36.0),
        capsule(690.0, 30.0, 720.0, 110.0, 32.0),
        circle(740.0, 540.0, 38.0),
        capsule(820.0, 220.0, 930.0, 200.0, 30.0),
        circle(830.0, 400.0, 34.0),
      ],
    },
    start: facing_east(190.0, 300.0),
    flock: huddle(:ewe, 2, 540.0, 70.0)
      + huddle(:lamb, 3, 850.0, 90.0)
      + huddle(:ewe, 3, 870.0, 510.0)
      + huddle(:lamb, 2, 570.0, 530.0)
      + huddle(:ewe, 2, 800.0, 310.0),
  }
}

pub fn county_show() -> Job {
  Job {
    title: "The County Show",
    note: "The whole flock, and the whole county watching. I've known since Monday, you know. You're the best shepherd I ever had.",
    tip: "Two hedges. Sidle through one of them sideways, and it's your flanks that pay.",
    targets: Targets { stitches: 90, seconds: 45 },
    field: Field {
      pen: Pen { west: 490.0, north: 180.0, east: 740.0, south: 420.0, gate: :east },
      brambles: [
        capsule(290.0, 20.0, 320.0, 300.0, 30.0),
        capsule(320.0, 300.0, 290.0, 580.0, 30.0),
        capsule(640.0, 20.0, 620.0, 150.0, 20.0),
        capsule(620.0, 450.0, 640.0, 580.0, 20.0),
      ],
    },
    start: facing_east(70.0, 300.0),
    flock: huddle(:ewe, 5, 150.0, 90.0)
      + huddle(:lamb, 5, 150.0, 510.0)
      + huddle(:ram, 2, 830.0, 490.0)
      + huddle(:ewe, 4, 440.0, 510.0),
  }
}
