// The plan as JSON. The file holds only what the engineer chose. Someone may have edited it, so
// it's read by making each of those choices again, under the same rules.
import json { Json }
import ./cable { Course }
import ./geometry { Distance, Point }
import ./plan { Anchor, AnchorId, BoxId, JunctionBox, Number, Plan, Plug, Year }

data SavedBox { number: Number, at: Point, landing_radius_cm: Distance, sockets: Number }
data SavedCable { box: Number, socket: Number, length_cm: Distance, course: Course }

data SavedAnchor {
  number: Number,
  at: Point,
  landing_radius_cm: Distance,
  year: Year,
  cable: SavedCable? = none,
}

// Each voyage's anchors are in laying order.
data SavedPlan { boxes: List<SavedBox>, anchors: List<SavedAnchor>, last_sailed_year: Year? = none }
SavedPlan is Json { is_saved = true }

// Whether the file's contents have every choice in the plan, and nothing else.
spec fn SavedPlan.records(self, plan: Plan) -> Bool {
  entries = plan.boxes.entry_list()
  @boxes.size == entries.size
    and @anchors.size == plan.anchors.size
    and @last_sailed_year == plan.last_sailed
    and (every i in 0..@boxes.size { @boxes[i].records(entries[i].key, entries[i].value) })
    and every i in 0..@anchors.size { @anchors[i].records(plan.anchors[i]) }
}

spec fn SavedBox.records(self, id: BoxId, box: JunctionBox) -> Bool {
  id.number == @number
    and box == JunctionBox { at: @at, radius: @landing_radius_cm, sockets: @sockets }
}

spec fn SavedAnchor.records(self, anchor: Anchor) -> Bool {
  id = AnchorId { number: @number }
  anchor.has_site_of(Anchor { id, at: @at, radius: @landing_radius_cm, year: @year })
    and match @cable {
      some(SavedCable { box, socket, length_cm, course }) =>
        anchor.is_cabled(Plug { box: BoxId { number: box }, socket }, length_cm, course)
      none => anchor.link is none
    }
}

// Whether the plans have the same sites, cables, bends and loops, in the same order, and have
// sailed as far.
pub spec fn has_same_choices(a: Plan, b: Plan) -> Bool {
  a.boxes.entry_list() == b.boxes.entry_list()
    and a.has_anchors_of(b)
    and a.last_sailed == b.last_sailed
}

// **A saved plan can always be read, and comes back as it was.**
pub fn read_back(plan: Plan) -> Plan {
  claim succeeds and has_same_choices(result, plan)

  decode(encode(plan))
}

pub fn encode(plan: Plan) -> Text { json.pretty(json.encode(to_saved(plan))) + "\n" }

// An unknown field is refused, since the next save would drop it.
pub fn decode(bytes: [u8]) -> Plan { restore(json.decode_saved<SavedPlan>(bytes)) }

fn to_saved(plan: Plan) -> SavedPlan {
  claim result.records(plan)

  boxes = plan.boxes.map((id, box) => SavedBox {
    number: id.number,
    at: box.at,
    landing_radius_cm: box.radius,
    sockets: box.sockets,
  })

  anchors = plan.anchors.map(anchor => SavedAnchor {
    number: anchor.id.number,
    at: anchor.at,
    landing_radius_cm: anchor.radius,
    year: anchor.year,
    cable: anchor.link.map(link => SavedCable {
      box: link.plug.box.number,
      socket: link.plug.socket,
      length_cm: link.cable.length,
      course: link.cable.course,
    }),
  })

  SavedPlan { boxes, anchors, last_sailed_year: plan.last_sailed }
}

fn restore(saved: SavedPlan) -> Plan {
  claim every plan: Plan {
    if saved.records(plan) { succeeds and has_same_choices(result, plan) }
  }

  var loaded = Plan.new()
  for done, SavedBox { number, at, landing_radius_cm, sockets } in saved.boxes {
    invariant loaded.anchors.is_empty()
    invariant every plan: Plan {
      if saved.records(plan) { loaded.boxes.entry_list() == plan.boxes.entry_list()[..done] }
    }

    loaded.add_box(BoxId { number }, JunctionBox { at, radius: landing_radius_cm, sockets })
  }

  for done, SavedAnchor { number, at, landing_radius_cm, year, cable } in saved.anchors {
    invariant loaded.anchors.size == done
    invariant every plan: Plan {
      if saved.records(plan) { loaded.boxes.entry_list() == plan.boxes.entry_list() }
    }

    invariant every plan: Plan {
      if saved.records(plan) {
        every i in 0..done { saved.anchors[i].records(loaded.anchors[i]) }
      }
    }

    turn = loaded.add_anchor(AnchorId { number }, at, landing_radius_cm, year)
    if cable is some(SavedCable { box, socket, length_cm, course }) {
      loaded.connect(turn, Plug { box: BoxId { number: box }, socket }, length_cm, course)
    }
  }

  if saved.last_sailed_year is some(year) { loaded.sail_to(year) }
  loaded
}
