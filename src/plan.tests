import ./helpers/samples { add_anchor, at, box_at, names, plug, through, with_boxes }

const j1 = BoxId { number: 1 }
const a1 = AnchorId { number: 1 }

// A1 is on a cable of 60 m from socket 3, and A2 has no cable.
fn two_anchors() -> Plan {
  var built = with_boxes([at(0, 0)])
  _ = add_anchor(edit built, at(50, 0))
  _ = add_anchor(edit built, at(0, 50))
  built.connect(0, plug(1, 3), 6000, Course {})
  built
}

test "a socket takes one cable" {
  var built = two_anchors()
  expect built.connect(1, plug(1, 3), 6000, Course {}) fails :socket_taken(plug(1, 3), a1)
  expect built.connect(1, plug(1, 13), 6000, Course {}) fails :no_such_socket(_)
  expect built.connect(1, plug(2, 1), 6000, Course {}) fails :no_such_box(_)

  // Moving A1 to another socket frees its old one.
  built.connect(0, plug(1, 12), 6000, Course {})
  built.connect(1, plug(1, 3), 6000, Course {})
  expect built.holder_of(plug(1, 3)) == 1
}

test "a course that's too long is refused" {
  var built = two_anchors()
  expect built.connect(0, plug(1, 3), 6000, through([at(50, 120)])) fails :too_short(
    _,
    6000,
    25_000,
  )
  expect built.anchors == two_anchors().anchors
}

test "a box moves as far as its cables reach" {
  var built = two_anchors()
  built.set_box(j1, box_at(at(-10, 0)))
  expect built.anchors[0].link?.cable.start() == at(-10, 0)
  expect built.set_box(j1, box_at(at(-11, 0))) fails :too_short(_, 6000, 6100)
}

test "a box keeps the sockets that are in use" {
  var built = two_anchors()
  built.set_box(j1, box_at(at(0, 0), sockets: 3))
  expect built.set_box(j1, box_at(at(0, 0), sockets: 2)) fails :socket_taken(_, _)
}

test "a new anchor is the last of its voyage" {
  var built = Plan.new()
  for year in [2029, 2027, 2028, 2027] { _ = add_anchor(edit built, at(0, 0), year) }
  expect names(built) == "A2 A4 A3 A1"
  expect built.add_anchor(a1, at(0, 0), 1, 2030) fails :anchor_exists(_)
}

test "an anchor moves as far as its cable reaches" {
  var built = two_anchors()
  built.move_anchor(0, at(0, -60))
  expect built.anchors[0].link?.cable.end() == at(0, -60)
  expect built.move_anchor(0, at(0, -61)) fails :too_short(_, 6000, 6100)

  built.disconnect(0)
  built.move_anchor(0, at(0, -61))
}

test "anchors change voyage, and change places only within one" {
  var built = Plan.new()
  for year in [2027, 2027, 2028] { _ = add_anchor(edit built, at(0, 0), year) }
  built.set_year(0, 2027)
  expect names(built) == "A1 A2 A3"
  built.set_year(0, 2028)
  expect names(built) == "A2 A3 A1"
  built.lay_earlier(2)
  expect names(built) == "A2 A1 A3"
  built.lay_later(1)
  expect names(built) == "A2 A3 A1"

  expect built.lay_earlier(each(0, 1)) fails :first_of_voyage(_)
  expect built.lay_later(each(0, 2)) fails :last_of_voyage(_)
}

test "a box can be removed once it has no cables" {
  var built = two_anchors()
  expect built.remove_box(j1) fails :box_in_use(_)
  built.remove_anchor(0)
  built.remove_box(j1)
  expect built.boxes.is_empty() and names(built) == "A2"
}

test "the lowest free numbers and sockets are used first" {
  var built = two_anchors()
  expect "{built.unused_box_id()} {built.unused_anchor_id()}" == "J2 A3"
  built.connect(0, plug(1, 1), 6000, Course {})
  expect built.free_plug(j1) == plug(1, 2)
  built.set_box(j1, box_at(at(0, 0), sockets: 1))
  expect built.free_plug(j1) is none

  built.remove_anchor(0)
  expect built.unused_anchor_id() == a1
}

test "voyages sail in order and are taken back in order, skipping years that have no anchor" {
  var built = with_boxes([at(0, 0)])
  expect built.sail() fails :nothing_planned
  for year in [2031, 2027, 2027] { samples.add_cabled(edit built, 1, [at(50, 0)], year) }

  for year in [2027, 2031] {
    built.sail()
    expect built.last_sailed == year
  }

  expect built.sail() fails :nothing_planned
  built.take_back_sailing()
  expect built.last_sailed == 2027
  built.take_back_sailing()
  expect built.take_back_sailing() fails :nothing_sailed
}

test "an anchor with no cable stops only its own voyage" {
  var built = two_anchors()
  expect built.sail() fails :sails_without_cable(AnchorId { number: 2 }, 2027)
  built.set_year(1, 2028)
  built.sail()
  expect built.last_sailed == 2027
}

test "nothing that's laid can be changed" {
  laid = samples.sailed(samples.example())
  var built = copy laid
  expect built.move_anchor(0, at(90, 41)) fails :anchor_laid(a1)
  expect built.set_landing_radius(0, 500) fails :anchor_laid(a1)
  expect built.set_year(0, 2028) fails :anchor_laid(a1)
  expect built.connect(0, plug(1, 1), 12_000, Course {}) fails :anchor_laid(a1)
  expect built.disconnect(0) fails :anchor_laid(a1)
  expect built.remove_anchor(0) fails :anchor_laid(a1)
  expect built.lay_later(0) fails :anchor_laid(a1)
  expect built.lay_earlier(1) fails :anchor_laid(_)
  expect built.set_box(j1, box_at(at(each(1, 900), 0))) fails :box_laid(j1)
  expect built == laid
}

test "no anchor joins the last sailed year or an earlier one" {
  var built = samples.sailed(samples.example())
  year = each(2026, 2027)
  expect built.set_year(3, year) fails :already_sailed(2027)
  expect add_anchor(edit built, at(0, 0), year) fails :already_sailed(2027)
}
