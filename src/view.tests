import ./choices { changes }
import ./desks { Desk, cramped_cable, one_cable }
import ./exports
import ./geometry { Point }
import ./keyboard { all_keys, back_tab, down, escape, far_right, left, right, select_a1, up }
import ./plan { Anchor, Plan }
import ./samples { Spot, add_cabled, at, chain, looped, with_boxes }

test "the whole plan is on the first screen" {
  var desk = Desk.new(chain())
  screen = desk.screen()
  expect screen.contains("4 anchors, 2 crossings, 2 problems  ━ 2027  ━ 2028  ━ 2029")
  expect screen.count("●") == 4 and screen.count("■") == 3 and screen.count("×") == 2
}

test "arrows move the cursor by a cell at each zoom" {
  var desk = Desk.new(Plan.new())
  expect desk.press("{right}{up}{far_right}").contains("E 30  N 10")
  expect desk.press("-{left}{down}").contains("E 20  N 0")
  expect desk.press("+++{left}").contains("E 18  N 0")
}

test "a refusal is shown until the next key" {
  var desk = Desk.new(chain())
  expect desk.press("]").contains("Select an anchor first")
  expect desk.press("\td").contains("J1 still has cables plugged into it.")
  expect not desk.press(up).contains("still has") and desk.app.past.is_empty()
}

test "a bend is dragged until the cable is taut, as one change" {
  var desk = one_cable()
  expect desk.press("g50\t10\rbm{up}{up}{up}").contains("that route takes 128.07 m")
  _ = desk.press("\r")
  expect desk.bends() == [at(50, 30)] and desk.app.viewport.cursor == at(50, 30)
  _ = desk.press("u")
  expect desk.bends() == [at(50, 10)]
}

test "a site is dragged with its cable, and Esc puts it back" {
  var desk = one_cable()
  before = copy desk.app.survey.plan
  expect desk.press("{up}m{right}{right}").contains("120 m, 10 m spare")
  expect desk.press(escape).contains("120 m, 20 m spare") and desk.app.survey.plan == before
  expect desk.press("\tm{left}m\t").contains("120 m, 15 m spare")
}

test "the first plan in README.md ends with one problem" {
  var desk = Desk.new(Plan.new())
  expect desk.press("jg100\rac\t\t140\rg50\ra]{back_tab}").contains("! runs through A2's")
  screen = desk.press("g50\t-20\rb{right}llfp")
  expect screen.contains("1 problem ") and screen.contains("A2 has no cable")
}

test "m moves the selected anchor, and not a bend that its mark hides" {
  var desk = one_cable()
  _ = desk.press("g100\t3\rb\t\tm{left}\r")
  expect desk.bends() == [at(100, 3)] and desk.app.survey.plan.anchors[0].at == at(95, 0)
}

test "m picks up what the cursor has been put on" (end: Spot, bends: List<Spot>, zoom: i8) {
  var desk = cramped_cable(end, bends, zoom)
  for place in desk.bends() + [end.point()] {
    desk.app.viewport.move_to(place)
    _ = desk.press("m")
    move = desk.app.move else panic("nothing was picked up")
    held = if move.grip is :bend(_, bend) { desk.bends()[bend] } else { end.point() }
    expect held == place and (move.grip is :bend(_, _)) == desk.bends().has(place)
    _ = desk.press(escape)
  }
}

fn sailed_example() -> Plan { samples.sailed(samples.example()) }

test "s marks a voyage as sailed and S takes it back, each as one edit" {
  var desk = Desk.new(samples.example())
  expect not desk.screen().lines()[0].contains("sail")
  expect desk.press("S").contains("No voyage is marked as sailed.")
  expect desk.press("s").lines()[0].contains("  sailed to 2027  ━ 2027")
  for (key, year) in [("s", 2028), ("S", 2027), ("u", 2028), ("U", 2027)] {
    expect desk.press(key).lines()[0].contains("sailed to {year}")
  }

  expect desk.press("S").contains("Took back the mark on 2027.")
  expect desk.app.survey.plan == samples.example() and desk.app.past.size == 4
}

test "each edit of a laid anchor or cable is refused, and says why" {
  typed = each(
    "m",
    "d",
    "C",
    "l",
    "L",
    "f",
    "[",
    "]",
    "<",
    ">",
    "b",
    "x",
    "g90\t-10\rb",
    "e179\r",
    "e900\r",
    "e\t\t9\r",
    "e\t\t\t2028\r",
    "c2\r",
    "c\t5\r",
    "c\t1\r",
    "c\t\t230\r",
    "v<",
    "v>",
    "v[",
    "v]",
  )

  var desk = Desk.new(sailed_example())
  _ = desk.select("A2")
  expect desk.press(typed).contains("A2 and its cable are laid, so they can't be changed.")
  expect desk.app.survey.plan == sailed_example()
  expect desk.app.past.is_empty() and desk.app.move is none
}

test "a laid box isn't moved, and no anchor joins a year that has sailed" {
  (site, typed, message) = each(
    ("J1", "m", "J1 is laid, so it can't be moved."),
    ("J1", "e1\t\t\t16\r", "J1 is laid, so it can't be moved."),
    ("J1", "d", "J1 still has cables plugged into it."),
    ("A4", "[", "The voyages up to 2027 are laid"),
    ("A4", "e121\t\t\t2026\r", "The voyages up to 2027 are laid"),
  )

  var desk = Desk.new(sailed_example())
  _ = desk.select(site)
  expect desk.press(typed).contains(message) and desk.app.survey.plan == sailed_example()
  expect desk.app.past.is_empty() and desk.app.move is none
}

test "a laid cable's bends can be visited, and its forms accepted as they're offered" {
  var desk = Desk.new(samples.sailed(looped()))
  _ = desk.press(each("\te\r", "{select_a1}e\r", "{select_a1}c\r", "{select_a1}n"))
  expect desk.app.mode is :browsing and desk.app.notice is none and desk.app.past.is_empty()
}

test "a laid box takes new cables, and a new radius and number of sockets" {
  var desk = Desk.new(sailed_example())
  _ = desk.press("\te\t\t12\t16\r")
  _ = desk.select("A4")
  _ = desk.press("c1\t4\r")
  expect changes(sailed_example(), desk.app.survey.plan)
    == "J1 radius 1200; J1 sockets 16; A4 plug J1/4"
  expect desk.app.survey.plan.anchors[..3] == sailed_example().anchors[..3]
}

test "a new anchor joins the next voyage if its year has sailed" {
  var desk = Desk.new(samples.example())
  screen = desk.press("s{select_a1}g300\t200\ra")
  expect screen.contains("Anchor A7") and screen.contains("Voyage 2028, planned no. 3")
  expect desk.press("s").contains("2028 can't have sailed, as A7 has no cable.")
  expect desk.press("dss").contains(" 0 problems  sailed to 2029")
  expect desk.press("s").contains("Nothing is planned")
  expect desk.press("a").contains("Voyage 2030, planned no. 1")
}

test "the last sailed year stays when every anchor has gone" {
  var desk = one_cable()
  expect desk.press("srd").contains("0 anchors, 0 crossings, 0 problems  sailed to 2027")
  expect desk.press("a").contains("Voyage 2028, planned no. 1")
  expect not desk.press("S").contains("sailed to")
}

test "there's no voyage after 9999" {
  var desk = one_cable()
  expect desk.press("e\t\t\t9999\rs{each("a", "r")}").contains("There can't be another voyage")
}

test "the top line keeps its status, however little room the counts leave" {
  var built = with_boxes(List.filled(50, at(0, 0)))
  for box in 1..=50 { add_cabled(edit built, box, [at(box, 5)], 2027 + box) }

  var desk = Desk.new(samples.sailed(built))
  desk.app.exported = :other
  for columns in 70..100 {
    desk.session = ui.Session.new((columns, 24))
    line = copy desk.screen().lines()[0]
    expect line.starts_with("50 anchors, 1,225 crossings, ")
    expect line.contains("  sailed to 2028  exports out of date")
  }
}

test "a laid cable's panel has today's lists, and then the whole plan's if they differ" {
  (a5, a6) = ("A5 (2028) directly", "A6 (2029) directly")
  later = "Once the whole plan is laid, first lift 1. {a6} 2. {a5}"
  var desk = Desk.new(sailed_example())
  _ = desk.select("A1")
  expect desk.recovery_advice() == "Free to lift now"
  _ = desk.select("A2")
  expect desk.recovery_advice() == "Free to lift now {later}"
  _ = desk.press("s")
  expect desk.recovery_advice() == "To recover it now, lift 1. {a5} {later}"
  _ = desk.press("s")
  expect desk.recovery_advice() == "To recover it now, lift 1. {a6} 2. {a5}"
}

test "a cable that a laid one nearly misses isn't free to lift now" {
  var desk = Desk.new(samples.dipping(98))
  _ = desk.press("s{select_a1}")
  expect desk.recovery_advice()
    == "Free to lift now Once the whole plan is laid, check these near misses A2"
  _ = desk.press("s")
  expect desk.recovery_advice() == "Near misses to check now A2"
}

test "r is refused unless a laid anchor is selected" {
  var desk = Desk.new(samples.example())
  expect desk.press("\tr").contains("Select an anchor first")
  expect desk.press("\t\tr").contains("A1 is only planned, so it can't be recovered.")
  expect desk.press("\tr").contains("A2 is only planned") and desk.app.past.is_empty()
}

test "a near miss doesn't stop a recovery, which may free a box" {
  var desk = Desk.new(samples.dipping(98))
  expect desk.press("{back_tab}c\t\t99\r{back_tab}s").contains(" 1 problem ")
  expect desk.press("s").contains(" 0 problems ")
  expect desk.press("r")
    .contains("Recovered A1, to be laid again in 2029. Check the near misses: A2.")
  expect exports.recovery_rows(desk.app.survey.plan) == "A2,2028,0,,A1,yes,, A1,2029,0,,,no,,"
  expect desk.screen().contains(" 1 problem ")
    and desk.screen().contains("! passes within 1 m of A2")
  expect desk.press("\te1\r").contains("│E 1  N 0")
  expect desk.press("\tm").contains("J2 is laid")
}

test "a recovery's message has the whole of a long check-now list" {
  var built = with_boxes(List.filled_by(21, i => Point { east: i * 3000, north: min(i, 1) * 50 }))
  add_cabled(edit built, 1, [at(1000, 0)])
  for box in 2..=21 { add_cabled(edit built, box, [at(30 * box, 40)]) }

  var desk = Desk.new(samples.sailed(built))
  _ = desk.select("A1")
  to_check = List.filled_by(20, i => "A{21 - i}").join(", ")
  expect desk.press("r").words().list().join(" ").contains("near misses: {to_check}.")
}

// The three rules on what's laid, for one key.
fn check_seabed(before: Survey, after: Survey) {
  (was, now) = (laid_in(before.plan), laid_in(after.plan))
  expect was.filter(a => now.any(b => a.id == b.id)) == now.filter(a => was.any(b => a.id == b.id))
  for upper, beneath in after.pile.beneath {
    expect upper >= now.size or beneath.all(crossing => now.has(after.plan.anchors[crossing.lower]))
  }

  // Whatever stops being laid is still in the plan, and had nothing on it that's still laid.
  for turn, anchor in was {
    if now.has(anchor) { continue }
    expect after.plan.anchors.any(other => other == Anchor { ..anchor, year: other.year })
    for upper, other in was {
      expect not (now.has(other) and before.pile.lies_on(upper, turn))
    }
  }
}

fn laid_in(plan: Plan) -> List<Anchor> {
  plan.anchors.filter(anchor => anchor.year <= (plan.last_sailed else 0))
}

test "no run of keys disturbs what's laid" (voyages: samples.Few, choices: List<u16>) {
  keys = all_keys + ["r", "\tr", "{back_tab}r", "e1\r", "c\t\t400\r", "m{left}\r"]
  var desk = Desk.new(samples.sailed(samples.example(), voyages))
  _ = desk.select("A2")
  for choice in choices.first_items(60) {
    before = copy desk.app.survey
    _ = desk.press(keys[choice % keys.size])
    check_seabed(before.value, desk.app.survey.value)
  }
}

test "a planned site has the problem where it meets something that's laid" {
  var desk = Desk.new(Plan.new())
  _ = desk.press("jg100\rac\t\t105\rg50\t5\ra]")
  expect desk.app.survey.problems.map(problem => "{problem.site}") == ["A1", "A1", "A2"]
  expect desk.press("s").contains(" 2 problems ")
  expect exports.waypoints(desk.app.survey.value).lines()[1..] == [
    "2027,1,A1,J1,1,1,box,0,0,0,",
    "2027,1,A1,J1,1,2,anchor,100,0,100,",
    "2028,1,A2,,,1,anchor,50,5,,has no cable; would land on A1's cable",
  ]

  screen = desk.press("g110\t10\rj")
  expect screen.contains("Junction box J2") and screen.contains("! overlaps A1's landing area")
  expect desk.app.survey.problems.map(problem => "{problem.site}") == ["A2", "A2", "J2"]
}

test "the panel says what's laid and what's planned" {
  var desk = Desk.new(samples.sailed(samples.dipping(98)))
  for (site, words) in [
    ("J1", "Junction box J1, laid"),
    ("J1", "A1 (2027) laid"),
    ("J2", "Junction box J2, planned"),
    ("J2", "A2 (2028) planned"),
    ("A1", "Voyage 2027, laid no. 1"),
    ("A2", "Voyage 2028, planned no. 1"),
  ] {
    expect desk.select(site).contains(words)
  }
}

test "the laying order says which cables are laid, and which have a check list" {
  var desk = Desk.new(samples.sailed(samples.dipping_over_another(), 2))
  words = desk.press("v").words().list().join(" ")
  expect words.contains("State Voyage No. Anchor Socket Cable Check Lift first")
  expect words.contains("laid 2026 1 A3 J3/1 55 m yes A1 │")
  expect words.contains("laid 2027 1 A1 J1/1 100 m yes │")
  expect words.contains("planned 2028 1 A2 J2/1 101 m │")
}
