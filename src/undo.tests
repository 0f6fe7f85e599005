// Undo and redo, and which keys make a step for them.
import ./app { App }
import ./plan { Plan }
import ./helpers/choices { changes }
import ./helpers/desks { Desk }
import ./helpers/keyboard { all_keys, back_tab, escape, select_a1 }
import ./helpers/samples { chain, looped, names }

test "changes are undone and redone, until another is made" {
  var desk = Desk.new(chain())
  expect desk.press("{back_tab}d").contains("Removed A4") and desk.app.selected is none
  _ = desk.press("{back_tab}d")
  expect names(desk.app.survey.plan) == "A2 A1"
  expect desk.press("uuu").contains("nothing to undo") and desk.app.survey.plan == chain()
  _ = desk.press("U")
  expect names(desk.app.survey.plan) == "A2 A1 A3"
  expect desk.press("jU").contains("nothing to redo")
}

test "a box that's deleted comes back with undo" {
  var desk = Desk.new(looped())
  _ = desk.press("{select_a1}\tC")
  before = copy desk.app.survey.plan
  expect desk.press("{escape}\t\td").contains("Removed J2.")
  expect changes(before, desk.app.survey.plan) == "no J2 at; no J2 radius; no J2 sockets"
  _ = desk.press("u")
  expect desk.app.survey.plan == before
}

test "whatever is pressed, undo leads back to the first plan" (choices: List<u8>) {
  var desk = Desk.new(chain())
  _ = desk.press("\t\t\t\t\t\t")
  for choice in choices.first_items(60) {
    events = desk.session.active_events().filter(event => event is not :key(:char('q'), _))
    desk.session.send_event(events[choice % events.size])
    _ = desk.screen()
    expect (desk.app.selected is none) == (desk.app.selected_site() is none)
  }

  _ = desk.press(escape + "u".repeat(desk.app.past.size))
  expect desk.app.survey.plan == chain()
}

fn may_edit(app: App, key: Str) -> Bool {
  if app.move is not none { return key.starts_with(escape) }  // The arrows do too.
  match app.mode {
    :browsing => "jadCbxlLf[]<>sSruU".contains(key)
    :listing_voyages => "[]<>uU".contains(key)
    :filling_in(form) => key == "\r" and form.purpose is not :go_to
    :listing_problems(_) | :reading_details | :reading_help => false
  }
}

// Only edits change the plan, and undo and redo agree with a plain list of its versions.
fn check_history(typed: [Text]) {
  var desk = Desk.new(looped()), versions: List<Plan> = [looped()], current = 0

  // It starts with something to undo and something to redo.
  for key in ["{select_a1}l", "f"] {
    _ = desk.press(key)
    versions.push(desk.app.survey.plan)
  }

  _ = desk.press("u")
  current = 1
  for key in typed {
    before = copy desk.app
    _ = desk.press(key)
    plan = desk.app.survey.plan
    if not may_edit(before, key) or desk.app.notice?.is_warning == true {
      expect plan == before.survey.plan
    }

    if desk.app.move is not none {
      expect desk.app.settled().plan == versions[current]
      continue
    }

    if before.mode is :browsing | :listing_voyages and (key == "u" or key == "U") {
      current = (current + if key == "u" { -1 } else { 1 }).clamp(0, versions.size - 1)
    } else if key != escape and plan != versions[current] {
      versions = versions[..=current] + [plan]
      current += 1
    }

    expect plan == versions[current]
    expect desk.app.past.map(survey => survey.plan) == versions[..current]
    expect desk.app.undone.map(survey => survey.plan).reversed() == versions[current + 1..]
  }
}

test "each key, on each screen, keeps the history right" {
  opening = each("0", "s", "m", "e", "c", "g", "v", "p", "i", "?")
  for key in all_keys { check_history([opening, key]) }
}

test "any run of keys keeps the history right" (choices: List<u16>) {
  check_history(choices.first_items(60).map(choice => all_keys[choice % all_keys.size]))
}
