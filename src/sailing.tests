// Marking a voyage as sailed, what that stops the engineer from changing, and recovering cables.
import server/scenarios { read_file }
import ./exports
import ./geometry { Point }
import ./plan { Anchor, Plan }
import ./survey { Survey }
import ./helpers/choices { changes }
import ./helpers/desks { Desk, one_cable }
import ./helpers/keyboard { all_keys, back_tab, left, select_a1 }
import ./helpers/samples { add_cabled, at, looped, with_boxes }
import ./helpers/scenes { plan_on_disk, press, reopen, scene, shows, start_example }
import ./helpers/table_files { warns_after }

fn sailed_example() -> Plan { samples.sailed(samples.example()) }

test "s marks a voyage as sailed and S takes it back, each as one edit" {
  var desk = Desk.new(samples.example())
  expect not desk.screen().lines()[0].contains("sail")
  expect desk.press("S").contains("No voyage is marked as sailed.")
  expect desk.press("s").lines()[0].contains("  sailed to 2027  ━ 2027")
  for (key, year) in [("s", 2028), ("S", 2027), ("u", 2028), ("U", 2027)] {
    expect desk.press(key).lines()[0].contains("sailed to {year}")
  }

  expect desk.press("S").contains("Took back the mark on 2027.")
  expect desk.app.survey.plan == samples.example() and desk.app.past.size == 4
}

test "sailing is saved, and makes the tables out of date" with scenarios {
  scene(() => {
    var program = start_example()
    expect warns_after(program, "sws") and shows(program, "sailed to 2028")
    program = reopen(program)
    expect warns_after(program, "") and shows(program, "sailed to 2028")
    expect warns_after(program, "wS") and shows(program, "sailed to 2027")
    expect plan_on_disk().last_sailed == 2027
    expect not warns_after(program, "u") and shows(program, "sailed to 2028")
  })
}

test "a new anchor joins the next voyage if its year has sailed" {
  var desk = Desk.new(samples.example())
  screen = desk.press("s{select_a1}g300\t200\ra")
  expect screen.contains("Anchor A7") and screen.contains("Voyage 2028, planned no. 3")
  expect desk.press("s").contains("2028 can't have sailed, as A7 has no cable.")
  expect desk.press("dss").contains(" 0 problems  sailed to 2029")
  expect desk.press("s").contains("Nothing is planned")
  expect desk.press("a").contains("Voyage 2030, planned no. 1")
}

test "the last sailed year stays when every anchor has gone" {
  var desk = one_cable()
  expect desk.press("srd").contains("0 anchors, 0 crossings, 0 problems  sailed to 2027")
  expect desk.press("a").contains("Voyage 2028, planned no. 1")
  expect not desk.press("S").contains("sailed to")
}

test "there's no voyage after 9999" {
  var desk = one_cable()
  expect desk.press("e\t\t\t9999\rs{each("a", "r")}").contains("There can't be another voyage")
}

test "each edit of a laid anchor or cable is refused, and says why" {
  typed = each(
    "m",
    "d",
    "C",
    "l",
    "L",
    "f",
    "[",
    "]",
    "<",
    ">",
    "b",
    "x",
    "g90\t-10\rb",
    "e179\r",
    "e900\r",
    "e\t\t9\r",
    "e\t\t\t2028\r",
    "c2\r",
    "c\t5\r",
    "c\t1\r",
    "c\t\t230\r",
    "v<",
    "v>",
    "v[",
    "v]",
  )

  var desk = Desk.new(sailed_example())
  _ = desk.select("A2")
  expect desk.press(typed).contains("A2 and its cable are laid, so they can't be changed.")
  expect desk.app.survey.plan == sailed_example()
  expect desk.app.past.is_empty() and desk.app.move is none
}

test "a laid box isn't moved, and no anchor joins a year that has sailed" {
  (site, typed, message) = each(
    ("J1", "m", "J1 is laid, so it can't be moved."),
    ("J1", "e1\t\t\t16\r", "J1 is laid, so it can't be moved."),
    ("J1", "d", "J1 still has cables plugged into it."),
    ("A4", "[", "The voyages up to 2027 are laid"),
    ("A4", "e121\t\t\t2026\r", "The voyages up to 2027 are laid"),
  )

  var desk = Desk.new(sailed_example())
  _ = desk.select(site)
  expect desk.press(typed).contains(message) and desk.app.survey.plan == sailed_example()
  expect desk.app.past.is_empty() and desk.app.move is none
}

test "a laid cable's bends can be visited, and its forms accepted as they're offered" {
  var desk = Desk.new(samples.sailed(looped()))
  _ = desk.press(each("\te\r", "{select_a1}e\r", "{select_a1}c\r", "{select_a1}n"))
  expect desk.app.mode is :browsing and desk.app.notice is none and desk.app.past.is_empty()
}

test "a laid box takes new cables, and a new radius and number of sockets" {
  var desk = Desk.new(sailed_example())
  _ = desk.press("\te\t\t12\t16\r")
  _ = desk.select("A4")
  _ = desk.press("c1\t4\r")
  expect changes(sailed_example(), desk.app.survey.plan)
    == "J1 radius 1200; J1 sockets 16; A4 plug J1/4"
  expect desk.app.survey.plan.anchors[..3] == sailed_example().anchors[..3]
}

test "a planned site has the problem where it meets something that's laid" {
  var desk = Desk.new(Plan.new())
  _ = desk.press("jg100\rac\t\t105\rg50\t5\ra]")
  expect desk.app.survey.problems.map(problem => "{problem.site}") == ["A1", "A1", "A2"]
  expect desk.press("s").contains(" 2 problems ")
  expect exports.waypoints(desk.app.survey.value).lines()[1..] == [
    "2027,1,A1,J1,1,1,box,0,0,0,",
    "2027,1,A1,J1,1,2,anchor,100,0,100,",
    "2028,1,A2,,,1,anchor,50,5,,has no cable; would land on A1's cable",
  ]

  screen = desk.press("g110\t10\rj")
  expect screen.contains("Junction box J2") and screen.contains("! overlaps A1's landing area")
  expect desk.app.survey.problems.map(problem => "{problem.site}") == ["A2", "A2", "J2"]
}

test "the panel says what's laid and what's planned" {
  var desk = Desk.new(samples.sailed(samples.dipping(98)))
  for (site, words) in [
    ("J1", "Junction box J1, laid"),
    ("J1", "A1 (2027) laid"),
    ("J2", "Junction box J2, planned"),
    ("J2", "A2 (2028) planned"),
    ("A1", "Voyage 2027, laid no. 1"),
    ("A2", "Voyage 2028, planned no. 1"),
  ] {
    expect desk.select(site).contains(words)
  }
}

test "the laying order says which cables are laid, and which have a check list" {
  var desk = Desk.new(samples.sailed(samples.dipping_over_another(), 2))
  words = desk.press("v").words().list().join(" ")
  expect words.contains("State Voyage No. Anchor Socket Cable Check Lift first")
  expect words.contains("laid 2026 1 A3 J3/1 55 m yes A1 │")
  expect words.contains("laid 2027 1 A1 J1/1 100 m yes │")
  expect words.contains("planned 2028 1 A2 J2/1 101 m │")
}

test "a laid cable's panel has today's lists, and then the whole plan's if they differ" {
  (a5, a6) = ("A5 (2028) directly", "A6 (2029) directly")
  later = "Once the whole plan is laid, first lift 1. {a6} 2. {a5}"
  var desk = Desk.new(sailed_example())
  _ = desk.select("A1")
  expect desk.recovery_advice() == "Free to lift now"
  _ = desk.select("A2")
  expect desk.recovery_advice() == "Free to lift now {later}"
  _ = desk.press("s")
  expect desk.recovery_advice() == "To recover it now, lift 1. {a5} {later}"
  _ = desk.press("s")
  expect desk.recovery_advice() == "To recover it now, lift 1. {a6} 2. {a5}"
}

test "a cable that a laid one nearly misses isn't free to lift now" {
  var desk = Desk.new(samples.dipping(98))
  _ = desk.press("s{select_a1}")
  expect desk.recovery_advice()
    == "Free to lift now Once the whole plan is laid, check these near misses A2"
  _ = desk.press("s")
  expect desk.recovery_advice() == "Near misses to check now A2"
}

test "r is refused unless a laid anchor is selected" {
  var desk = Desk.new(samples.example())
  expect desk.press("\tr").contains("Select an anchor first")
  expect desk.press("\t\tr").contains("A1 is only planned, so it can't be recovered.")
  expect desk.press("\tr").contains("A2 is only planned") and desk.app.past.is_empty()
}

test "a near miss doesn't stop a recovery, which may free a box" {
  var desk = Desk.new(samples.dipping(98))
  expect desk.press("{back_tab}c\t\t99\r{back_tab}s").contains(" 1 problem ")
  expect desk.press("s").contains(" 0 problems ")
  expect desk.press("r")
    .contains("Recovered A1, to be laid again in 2029. Check the near misses: A2.")
  expect exports.recovery_rows(desk.app.survey.plan) == "A2,2028,0,,A1,yes,, A1,2029,0,,,no,,"
  expect desk.screen().contains(" 1 problem ")
    and desk.screen().contains("! passes within 1 m of A2")
  expect desk.press("\te1\r").contains("│E 1  N 0")
  expect desk.press("\tm").contains("J2 is laid")
}

test "a recovery's message has the whole of a long check-now list" {
  var built = with_boxes(List.filled_by(21, i => Point { east: i * 3000, north: min(i, 1) * 50 }))
  add_cabled(edit built, 1, [at(1000, 0)])
  for box in 2..=21 { add_cabled(edit built, box, [at(30 * box, 40)]) }

  var desk = Desk.new(samples.sailed(built))
  _ = desk.select("A1")
  to_check = List.filled_by(20, i => "A{21 - i}").join(", ")
  expect desk.press("r").words().list().join(" ").contains("near misses: {to_check}.")
}

// Each cable's rows in waypoints.csv, without its voyage, its order or its problems.
fn exported_routes() -> Set<Text> {
  rows = read_file("site/waypoints.csv") else panic("it's missing")
  Set.of(rows.lines().map(row => row.split(',').list()[2..10].join(",")))
}

test "cables are recovered uppermost first, and laid again on the next voyage" with scenarios {
  (a2, a5, a6) = ("g180\t0\r\r", "g210\t60\r\r", "g230\t-110\r\r")
  scene(() => {
    var program = start_example()
    press(program, "wsss{a2}r")
    routes = exported_routes()
    expect shows(program, "A2 is pinned down. Recover A6 first.")

    press(program, "{a6}r{a5}r{a2}rw")
    expect exported_routes() == routes
    expect shows(program, "5 crossings") and shows(program, "Lies on A6, A5")
    expect (read_file("site/recovery.csv") else "").lines()[3..] == [
      "A4,2028,3,A2 A5 A6,,yes,,",
      "A6,2030,2,A2 A5,,no,,",
      "A5,2030,1,A2,,no,,",
      "A2,2030,0,,,no,,",
    ]

    program = reopen(program)
    press(program, "{a6}[")
    expect shows(program, "sailed to 2029") and shows(program, "The voyages up to 2029 are laid")
    press(program, "S[")
    expect shows(program, "sailed to 2028") and shows(program, "Voyage 2029")
  })
}

// The three rules on what's laid, for one key.
fn check_seabed(before: Survey, after: Survey) {
  (was, now) = (laid_in(before.plan), laid_in(after.plan))
  expect was.filter(a => now.any(b => a.id == b.id)) == now.filter(a => was.any(b => a.id == b.id))
  for upper, beneath in after.pile.beneath {
    expect upper >= now.size or beneath.all(crossing => now.has(after.plan.anchors[crossing.lower]))
  }

  // Whatever stops being laid is still in the plan, and had nothing on it that's still laid.
  for turn, anchor in was {
    if now.has(anchor) { continue }
    expect after.plan.anchors.any(other => other == Anchor { ..anchor, year: other.year })
    for upper, other in was {
      expect not (now.has(other) and before.pile.lies_on(upper, turn))
    }
  }
}

fn laid_in(plan: Plan) -> List<Anchor> {
  plan.anchors.filter(anchor => anchor.year <= (plan.last_sailed else 0))
}

test "no run of keys disturbs what's laid" (voyages: samples.Few, choices: List<u16>) {
  keys = all_keys + ["r", "\tr", "{back_tab}r", "e1\r", "c\t\t400\r", "m{left}\r"]
  var desk = Desk.new(samples.sailed(samples.example(), voyages))
  _ = desk.select("A2")
  for choice in choices.first_items(60) {
    before = copy desk.app.survey
    _ = desk.press(keys[choice % keys.size])
    check_seabed(before.value, desk.app.survey.value)
  }
}
