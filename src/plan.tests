import ./samples { add_anchor, at, box_at, names, plug, through, with_boxes }

const j1 = BoxId { number: 1 }
const a1 = AnchorId { number: 1 }

// A1 is on a cable of 60 m from socket 3, and A2 has no cable.
fn two_anchors() -> Plan {
  var built = with_boxes([at(0, 0)])
  _ = add_anchor(edit built, at(50, 0))
  _ = add_anchor(edit built, at(0, 50))
  built.connect(0, plug(1, 3), 6000, Course {})
  built
}

test "a socket takes one cable" {
  var built = two_anchors()
  expect built.connect(1, plug(1, 3), 6000, Course {}) fails :socket_taken(plug(1, 3), a1)
  expect built.connect(1, plug(1, 13), 6000, Course {}) fails :no_such_socket(_)
  expect built.connect(1, plug(2, 1), 6000, Course {}) fails :no_such_box(_)

  // Moving A1 to another socket frees its old one.
  built.connect(0, plug(1, 12), 6000, Course {})
  built.connect(1, plug(1, 3), 6000, Course {})
  expect built.holder_of(plug(1, 3)) == 1
}

test "a course that's too long is refused" {
  var built = two_anchors()
  expect built.connect(0, plug(1, 3), 6000, through([at(50, 120)])) fails :too_short(
    _,
    6000,
    25_000,
  )
  expect built.anchors == two_anchors().anchors
}

test "a box moves as far as its cables reach" {
  var built = two_anchors()
  built.set_box(j1, box_at(at(-10, 0)))
  expect built.anchors[0].link?.cable.start() == at(-10, 0)
  expect built.set_box(j1, box_at(at(-11, 0))) fails :too_short(_, 6000, 6100)
}

test "a box keeps the sockets that are in use" {
  var built = two_anchors()
  built.set_box(j1, box_at(at(0, 0), sockets: 3))
  expect built.set_box(j1, box_at(at(0, 0), sockets: 2)) fails :socket_taken(_, _)
}

test "a new anchor is the last of its voyage" {
  var built = Plan.new()
  for year in [2029, 2027, 2028, 2027] { _ = add_anchor(edit built, at(0, 0), year) }
  expect names(built) == "A2 A4 A3 A1"
  expect built.add_anchor(a1, at(0, 0), 1, 2030) fails :anchor_exists(_)
}
