// The plan as JSON. The file holds only what the engineer chose. Someone may have edited it, so
// it's read by making each of those choices again, under the same rules.
import json { Json }
import ./cable { Course }
import ./geometry { Distance, Point }
import ./plan { AnchorId, BoxId, JunctionBox, Number, Plan, Plug, Year }

data SavedBox { number: Number, at: Point, landing_radius_cm: Distance, sockets: Number }
data SavedCable { box: Number, socket: Number, length_cm: Distance, course: Course }

data SavedAnchor {
  number: Number,
  at: Point,
  landing_radius_cm: Distance,
  year: Year,
  cable: SavedCable? = none,
}

// Each voyage's anchors are in laying order.
data SavedPlan { boxes: List<SavedBox>, anchors: List<SavedAnchor> }
SavedPlan is Json { is_saved = true }

pub fn encode(plan: Plan) -> Text {
  boxes = plan.boxes.map((id, box) => SavedBox {
    number: id.number,
    at: box.at,
    landing_radius_cm: box.radius,
    sockets: box.sockets,
  })

  anchors = plan.anchors.map(anchor => SavedAnchor {
    number: anchor.id.number,
    at: anchor.at,
    landing_radius_cm: anchor.radius,
    year: anchor.year,
    cable: anchor.link.map(link => SavedCable {
      box: link.plug.box.number,
      socket: link.plug.socket,
      length_cm: link.cable.length,
      course: link.cable.course,
    }),
  })

  json.pretty(json.encode(SavedPlan { boxes, anchors })) + "\n"
}

// An unknown field is refused, since the next save would drop it.
pub fn decode(bytes: [u8]) -> Plan {
  SavedPlan { boxes, anchors } = json.decode_saved<SavedPlan>(bytes)
  var loaded = Plan.new()
  for SavedBox { number, at, landing_radius_cm, sockets } in boxes {
    loaded.add_box(BoxId { number }, JunctionBox { at, radius: landing_radius_cm, sockets })
  }

  for SavedAnchor { number, at, landing_radius_cm, year, cable } in anchors {
    turn = loaded.add_anchor(AnchorId { number }, at, landing_radius_cm, year)
    if cable is some(SavedCable { box, socket, length_cm, course }) {
      loaded.connect(turn, Plug { box: BoxId { number: box }, socket }, length_cm, course)
    }
  }

  loaded
}
