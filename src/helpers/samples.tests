// Helpers that build plans for the tests. Their distances are in metres.
import random
import ../cable { Course }
import ../geometry { Point, metre }
import ../loops { Loops, Side }
import ../plan { AnchorId, BoxId, JunctionBox, Number, Plan, Plug, Year }

pub fn at(east: Int, north: Int) -> Point { Point { east: east * metre, north: north * metre } }

pub fn plug(box: Number, socket: Number) -> Plug { Plug { box: BoxId { number: box }, socket } }

pub fn box_at(point: Point, sockets: Number = 12) -> JunctionBox {
  JunctionBox { at: point, radius: 10 * metre, sockets }
}

// The boxes are numbered from 1.
pub fn with_boxes(points: [Point]) -> Plan {
  var built = Plan.new()
  for i, point in points { built.add_box(BoxId { number: i + 1 }, box_at(point)) }
  built
}

// Adds an anchor with the next number, and returns its turn.
pub fn add_anchor(edit built: Plan, point: Point, year: Year = 2027) -> Size {
  built.add_anchor(AnchorId { number: built.anchors.size + 1 }, point, 10 * metre, year)
}

pub fn through(bends: [Point]) -> Course {
  Course { bends: copy bends, loops: List.filled(bends.size + 1, Loops {}) }
}

pub fn names(built: Plan) -> Text { built.anchors.map(anchor => "{anchor.id}").join(" ") }

// Adds an anchor at the last point, on a cable of 10 km from a box through the others.
pub fn add_cabled(edit built: Plan, box: Number, points: [Point], year: Year = 2027) {
  add_measured(edit built, box, points, 10_000, year)
}

// A3 lies on A1, and A1 lies on A2. A4 has no cable.
pub fn chain() -> Plan {
  var built = with_boxes([at(0, 0), at(40, -40), at(70, -40)])
  for (point, year) in [
    (at(100, 0), 2028),
    (at(40, 40), 2027),
    (at(70, 40), 2028),
    (at(0, 60), 2029),
  ] {
    _ = add_anchor(edit built, point, year)
  }

  built.connect(0, plug(2, 1), 80 * metre, Course {})
  built.connect(1, plug(1, 5), 100 * metre, Course {})
  built.connect(2, plug(3, 1), 120 * metre, through([at(85, -20), at(85, 20)]))
  built
}

// Each cable has a bend and loops, and little is at its default, so that an edit has much to lose.
pub fn looped() -> Plan {
  var built = Plan.new()
  built.add_box(BoxId { number: 1 }, JunctionBox { at: at(0, 0), radius: 7 * metre, sockets: 5 })
  built.add_box(BoxId { number: 2 }, JunctionBox { at: at(0, 100), radius: 8 * metre, sockets: 6 })
  for (number, end, year, socket, bend) in [
    (1, at(100, 0), 2030, plug(1, 3), at(50, -20)),
    (2, at(100, 100), 2030, plug(2, 2), at(50, 120)),
    (3, at(100, 50), 2031, plug(1, 4), at(40, 40)),
  ] {
    turn = built.add_anchor(AnchorId { number }, end, (3 + number) * metre, year)
    course = Course { bends: [bend], loops: [Loops { count: 3 }, Loops { count: 1, side: :right }] }
    built.connect(turn, socket, (160 + number) * metre, course)
  }

  built
}

// Adds an anchor at the last point, on a cable of this length from a box through the others.
pub fn add_measured(edit built: Plan, box: Number, points: [Point], length: Int, year: Year) {
  turn = add_anchor(edit built, points[points.size - 1], year)
  free = built.free_plug(BoxId { number: box }) else panic("that box is full")
  built.connect(turn, free, length * metre, through(points[..points.size - 1]))
}

// A1 and A2 leave J1, and run within a centimetre of each other for 100 m.
pub fn side_by_side() -> Plan {
  var built = with_boxes([at(0, 0)])
  add_measured(edit built, 1, [at(100, 0), at(100, 30)], 130, 2027)
  add_measured(edit built, 1, [Point { east: 100 * metre, north: -1 }, at(100, -30)], 130, 2028)
  built
}

// A2 dips toward the middle of A1, and has its bend this many centimetres north of it.
pub fn dipping(north: Int) -> Plan {
  var built = with_boxes([at(0, 0), at(20, 40)])
  add_measured(edit built, 1, [at(100, 0)], 100, 2027)
  add_measured(edit built, 2, [Point { east: 50 * metre, north }, at(80, 40)], 101, 2028)
  built
}

// A2 nearly misses A1, which lies on A3.
pub fn dipping_over_another() -> Plan {
  var built = dipping(98)
  built.add_box(BoxId { number: 3 }, box_at(at(15, -40)))
  add_measured(edit built, 3, [at(15, 15)], 55, 2026)
  built
}

// The plan that's in example/.
pub fn example() -> Plan {
  var built = with_boxes([at(0, 0), at(0, -90)])
  for (end, year, socket, length, count, side) in [
    (at(90, 40), 2027, plug(1, 1), 120, 3, Side.left),
    (at(180, 0), 2027, plug(1, 2), 220, 4, Side.right),
    (at(90, -130), 2027, plug(2, 1), 120, 3, Side.right),
    (at(120, -40), 2028, plug(2, 2), 150, 3, Side.left),
    (at(210, 60), 2028, plug(2, 3), 300, 3, Side.right),
    (at(230, -110), 2029, plug(1, 3), 290, 4, Side.left),
  ] {
    turn = add_anchor(edit built, end, year)
    var course = through(if turn == 4 { [at(140, -75)] } else { [] })
    course.loops[0] = Loops { count, side }
    built.connect(turn, socket, length * metre, course)
  }

  built
}

pub fn sailed(take built: Plan, voyages: Size = 1) -> Plan {
  for _ in 0..voyages { built.sail() }
  built
}

// A generated plan. Its seabed is so small that cables often cross, touch or run together.
pub type Cramped = Int where 0 <= it <= 7
pub type Few = Int where 1 <= it <= 3
pub data Spot { east: Cramped, north: Cramped }
pub data SiteSketch { at: Spot, radius: Few }
pub data CableSketch { box: Few, bends: List<Spot> }
pub data AnchorSketch { site: SiteSketch, voyage: Few, cable: CableSketch? }
pub data Sketch { boxes: [SiteSketch; 3], anchors: List<AnchorSketch> }

pub fn Spot.point(self) -> Point { at(@east, @north) }

pub fn Sketch.plan(self) -> Plan {
  var built = Plan.new()
  for i, SiteSketch { at: spot, radius } in @boxes {
    box = JunctionBox { at: spot.point(), radius: radius * metre, sockets: 8 }
    built.add_box(BoxId { number: i + 1 }, box)
  }

  for i, AnchorSketch { site, voyage, cable } in @anchors.first_items(8) {
    id = AnchorId { number: i + 1 }
    turn = built.add_anchor(id, site.at.point(), site.radius * metre, 2026 + voyage)
    CableSketch { box, bends } = cable else continue
    course = through(bends.first_items(5).map(spot => spot.point()))
    built.connect(turn, plug(box, i + 1), 100 * metre, course)
  }

  built
}

// The anchors that would stop a voyage are left out.
pub fn Sketch.sailed_to(self, year: Year) -> Plan {
  var built = @plan()
  for turn in reverse 0..built.anchors.size {
    if built.anchors[turn].year <= year and built.anchors[turn].link is none {
      built.remove_anchor(turn)
    }
  }

  built.sail_to(year)
  built
}

// Four cables from two boxes, in a strip that's 30 m by 6 m. Some have loops.
pub fn crowded_plan(seed: u32) -> Plan {
  var rng = random.new(seed)
  points = List.filled_by(10, _ => Point { east: rng.below(3000), north: rng.below(600) })
  var built = with_boxes(points[..2])
  for i, ends in points[2..].chunks(2) {
    (box, turn) = (rng.below(2), add_anchor(edit built, ends[1]))
    var course = through(ends[..rng.below(2)])
    course.loops[0].count = rng.below(2)
    legs = cable.segments(course.corners(points[box], ends[1]))
    length = legs.sum(leg => geometry.distance(leg.from, leg.to)) + 1 + rng.below(100)
    built.connect(turn, plug(box + 1, i + 1), length, course)
  }

  built
}
