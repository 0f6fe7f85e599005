// A helper that says what an edit has changed, of all that the engineer chooses.
import ../geometry { Point }
import ../metres
import ../plan { Anchor, Link, Plan }
import ./samples { names }

// The choices that are new or different, and then the subject of each that has gone.
pub fn changes(before: Plan, after: Plan) -> Text {
  (was, now) = (choices_in(before), choices_in(after))
  gone = was[1..].map(subject).filter(name => not now.map(subject).has(name))
  (now.filter(line => not was.has(line)) + gone.map(name => "no {name}")).join("; ")
}

// One line for each thing that the engineer has chosen.
fn choices_in(plan: Plan) -> List<Text> {
  var lines: List<Text> = ["order {names(plan)}"]
  for id, box in plan.boxes {
    lines += ["{id} at {place(box.at)}", "{id} radius {box.radius}", "{id} sockets {box.sockets}"]
  }

  for Anchor { id, at: point, radius, year, link } in plan.anchors {
    lines += ["{id} at {place(point)}", "{id} radius {radius}", "{id} year {year}"]
    Link { plug, cable } = link else continue
    loops = cable.course.loops.map(leg => "{leg.count} {leg.side.name}").join(", ")
    lines += [
      "{id} plug {plug.box}/{plug.socket}",
      "{id} length {cable.length}",
      "{id} bends [{cable.course.bends.map(place).join(" ")}]",
      "{id} loops {loops}",
    ]
  }

  lines
}

fn place(point: Point) -> Text { "{metres.text(point.east)},{metres.text(point.north)}" }

fn subject(line: Text) -> Text { line.words().list()[..2].join(" ") }
