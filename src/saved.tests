import ./loops { Loops }
import ./plan { Refusal }
import ./helpers/samples { Few, add_anchor, at, box_at, plug, with_boxes }

// This is written out, so that a change to the format shows up here.
const example = `
  {"boxes":[{"number":1,"at":{"east_cm":0,"north_cm":0},"landing_radius_cm":1000,"sockets":4}],
   "anchors":[
    {"number":7,"at":{"east_cm":5000,"north_cm":0},"landing_radius_cm":800,"year":2028,
     "cable":{"box":1,"socket":2,"length_cm":6000,
              "course":{"bends":[],"loops":[{"count":1,"side":"right"}]}}},
    {"number":8,"at":{"east_cm":0,"north_cm":4000},"landing_radius_cm":800,"year":2027,
     "cable":{"box":1,"socket":3,"length_cm":4000,"course":{}}}]}
  `

test "a file is read, and its voyages are put in order" {
  loaded = decode(example)
  expect samples.names(loaded) == "A8 A7"
  expect loaded.anchors[1].link is some(link)
    and link.plug == plug(1, 2)
    and link.cable.spare() < 10
}

test "a file that breaks a rule is refused" {
  expect decode(example.replace(`"socket":3`, `"socket":2`)) fails Refusal.socket_taken(_, _)
  expect decode(example.replace(`"socket":3`, `"socket":5`)) fails Refusal.no_such_socket(_)
  expect decode(example.replace(`"length_cm":4000`, `"length_cm":3999`)) fails Refusal.too_short(
    _, _, _,
  )
  expect decode(example.replace(`"number":8`, `"number":7`)) fails Refusal.anchor_exists(_)
  box = `{"number":1,"at":{"east_cm":0,"north_cm":0},"landing_radius_cm":1000,"sockets":4}`
  expect decode(example.replace(box, "{box},{box}")) fails Refusal.box_exists(_)
  expect decode(example.replace(`"box":1`, `"box":2`)) fails Refusal.no_such_box(_)
  expect decode(example.replace(`"year":2027`, `"year":2027,"year":2026`)) fails json.Error { .. }
  expect decode(example.replace(`"course":{}`, `"course":{"loops":[]}`)) fails json.Error { .. }
  expect decode(example.replace(`"year":2027`, `"year":2027,"note":"x"`)) fails json.Error { .. }
}

fn sailed_to(year: Int, file: Str) -> Text {
  file.replace(`"anchors":`, "\"last_sailed_year\":{year},\"anchors\":")
}

test "a file has a last sailed year only if something has sailed" {
  expect decode(example).last_sailed is none and not encode(decode(example)).contains("sailed")

  // That year needn't have an anchor.
  year = each(2026..2030)
  expect read_back(decode(sailed_to(year, example))).last_sailed == year
}

test "a file in which a laid anchor has no cable is refused" {
  file = encode(samples.chain())
  expect decode(sailed_to(2028, file)).last_sailed == 2028
  expect decode(sailed_to(each(2029, 2030), file)) fails Refusal.sails_without_cable(_, 2029)
}

type Place = Int where -50 <= it <= 50

type Step =
  | put_box(Few, Place, Place, sockets: Few)
  | add(Place, Place, voyage: Few)
  | connect(u8, box: Few, socket: Few, bend: (Place, Place), loops: Loops)
  | move(u8, Place, Place)
  | set_year(u8, Few)
  | lay_later(u8)
  | remove_box(Few)
  | sail
  | take_back_sailing

fn apply(edit built: Plan, step: Step) {
  count = built.anchors.size
  match step {
    :put_box(number, east, north, sockets) =>
      built.set_box(BoxId { number }, box_at(at(east, north), sockets))
    :add(east, north, voyage) => _ = add_anchor(edit built, at(east, north), 2026 + voyage)
    :connect(pick, box, socket, bend, loops) => {
      course = Course { bends: [at(bend.0, bend.1)], loops: [loops, Loops {}] }
      built.connect(pick % count, plug(box, socket), 12_000, course)
    }
    :move(pick, east, north) => built.move_anchor(pick % count, at(east, north))
    :set_year(pick, voyage) => built.set_year(pick % count, 2026 + voyage)
    :lay_later(pick) => built.lay_later(pick % count)
    :remove_box(number) => built.remove_box(BoxId { number })
    :sail => built.sail()
    :take_back_sailing => built.take_back_sailing()
  }
}

test "a plan comes back as it was, whatever was done to it" (steps: List<Step>) {
  var built = with_boxes([at(0, 0)])
  _ = add_anchor(edit built, at(40, 0))
  for step in steps {
    apply(edit built, step) catch Refusal(_) {}
  }

  loaded = read_back(built)
  expect loaded.boxes.entry_list() == built.boxes.entry_list() and loaded.anchors == built.anchors
  expect loaded.last_sailed == built.last_sailed
}
