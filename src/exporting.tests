// What w and W do to the folder. What the tables say is in exports.tests, and the top line's
// warning is in out_of_date.tests.
import server/scenarios { power_loss, read_file, remove_file }
import ./helpers/endings { leave }
import ./helpers/keyboard { left, select_a1 }
import ./helpers/samples
import ./helpers/scenes {
  last_words, plan_on_disk, press, reopen, scene, screen_of, shows, start_example, start_on,
  start_showing,
}
import ./helpers/table_files {
  file_name, has_only_tables_of, plan_tables, read_table, read_tables, tables_of, warns_after,
}
import ./helpers/troubles { cause, mend }

with scenarios

test "w exports three tables, and says if there are problems" {
  scene(() => {
    program = start_showing("0 anchors,")
    program.type_text("w")
    expect shows(program, "Exported waypoints.csv, crossings.csv and recovery.csv.")
    program.type_text("aw")
    expect shows(program, "Exported, but the plan still has 1 problem.")
    expect read_file("site/waypoints.csv") is some(rows) and rows.contains(",A1,,,1,anchor,0,0,,")
    expect read_file("site/crossings.csv") is some(rows) and rows.starts_with("on_top,")
    expect read_file("site/recovery.csv") is some(rows) and rows.starts_with("cable,")
  })
}

test "each export is of the plan as it stands, and replaces the last" {
  scene(() => {
    program = start_on(samples.chain())
    press(program, "w\t\t\t\t\t>w")
    expect read_file("site/recovery.csv")
      == "cable,voyage,lifts,lift_first,check_first,laid,lift_now,check_now\n"
        + "A2,2027,1,A1,,no,,\nA3,2028,1,A1,,no,,\nA1,2028,0,,,no,,\n"

    expect read_tables() == tables_of(plan_on_disk(), plan_tables)
  })
}

test "W exports the next voyage whatever is selected, and isn't a step for undo" {
  scene(() => {
    program = start_example()
    expect not warns_after(program, "\x1b[ZW") and shows(program, "Anchor A6")
    expect shows(program, "Exported the voyage of 2027 to voyage.csv.")
    expect read_tables() == tables_of(samples.example(), [:voyage])
    expect read_table(:voyage)?.lines().size == 244
    press(program, "u")
    expect shows(program, "nothing to undo") and plan_on_disk() == samples.example()

    // A5 has a problem.
    press(program, "sW")
    expect shows(program, "Exported the voyage of 2028 to voyage.csv.")
    expect read_tables() == tables_of(plan_on_disk(), [:voyage])
    expect read_table(:voyage)?.lines().size == 148
  })
}

test "w is refused during a move, which goes on" {
  scene(() => {
    program = start_example()
    press(program, "{select_a1}]m{left}w")
    expect read_tables().is_empty()
    expect shows(program, "Put it down first") and shows(program, "Esc put back")
    press(program, "{left}\rw")
    expect read_file("site/waypoints.csv") is some(rows) and rows.contains(",anchor,70,40,")
  })
}

test "W writes nothing during a move, or in a form or a list" {
  keys = each("{select_a1}m{left}", "g", "v", "p", "i", "?")
  scene(() => {
    press(start_example(), "{keys}W")
    expect read_table(:voyage) is none
  })
}

test "W is refused if nothing is planned, until a cable is recovered" {
  scene(() => {
    var program = start_example()
    press(program, "sssW")
    expect shows(program, "Nothing is planned, so there's no voyage to export.")
    expect read_tables().is_empty()
    expect leave(program, :quit) == 0

    program = start_showing("6 anchors,")
    press(program, "g230\t-110\r\rrg210\t60\r\rrW")
    expect shows(program, "voyage of 2030") and read_table(:voyage)?.lines().size == 172
  })
}

test "an export keeps the other key's tables if they're this plan's, and else removes them" {
  scene(() => {
    program = start_example()
    for keys in ["wW", "w"] {
      expect not warns_after(program, keys) and not screen_of(program).contains("Removed")
      expect read_tables() == tables_of(plan_on_disk())
    }

    expect warns_after(program, "s") and not warns_after(program, "w")
    expect read_table(:voyage) is none and shows(program, "Removed as out of date: voyage.csv.")

    expect warns_after(program, "s") and not warns_after(program, "W")
    expect read_tables().keys() == [:voyage]
    expect shows(program, "Removed as out of date:") and shows(program, "recovery.csv.")

    // Nothing is planned now, so there's no ship's table to compare the old one with.
    expect warns_after(program, "sW") and read_table(:voyage) is not none
    expect not warns_after(reopen(program), "w") and read_table(:voyage) is none
  })
}

test "W leaves what there is of this plan's other tables, which still aren't complete" {
  scene(() => {
    program = start_example()
    press(program, "w")
    remove_file("site/crossings.csv")
    before = read_tables(plan_tables)
    expect warns_after(program, "W") and read_tables(plan_tables) == before
  })
}

test "it says so if any one of the tables can't be written" {
  table = each(plan_tables)
  scene(() => {
    cause(:folder_in_its_place, file_name(table))
    program = start_showing("0 anchors,")
    program.type_text("w")
    expect shows(program, "The export is incomplete")
  })
}

test "a ship's table that can't be written is a failed export, until one succeeds" {
  (keys, exit_code) = each(("", 1), ("sssW", 1), ("W", 0), ("w", 0))
  scene(() => {
    program = start_example()
    press(program, "w")
    cause(:denied, "voyage.csv")
    press(program, "W")
    expect shows(program, "The export is incomplete")
    expect read_tables() == tables_of(samples.example(), plan_tables)

    mend(:denied, "voyage.csv")
    program.type_text("{keys}q")
    expect program.wait_for_exit(1s) == exit_code
    expect last_words(program).contains("voyage.csv") == (exit_code == 1)
  })
}

test "an export that fails midway doesn't leave an old recovery list beside new waypoints" {
  scene(() => {
    program = start_on(samples.chain())
    press(program, "w\t\t\t\t\t>")
    earlier = ["waypoints", "recovery"].map(name => read_file("site/{name}.csv"))
    cause(:denied, "crossings.csv")
    press(program, "w")
    expect shows(program, "The export is incomplete")
    expect read_file("site/waypoints.csv") is none
      or read_file("site/waypoints.csv") == earlier[0]
      or read_file("site/recovery.csv") != earlier[1]
  })
}

test "an export fails before it writes anything if another plan's tables can't be removed" {
  (keys, blocked) = each(("Wsw", "voyage"), ("wsW", "crossings"))
  scene(() => {
    program = start_example()
    press(program, keys[..2])
    cause(:denied, "{blocked}.csv")
    expect warns_after(program, keys[2..]) and shows(program, "The export is incomplete")
    expect has_only_tables_of(samples.example())
  })
}

test "whatever fails during an export, the tables that are left are all of one plan" {
  key = each("w", "W")
  scene(() => {
    program = start_on(samples.chain())
    press(program, "wW\t\t\t\t\t>[")
    edited = plan_on_disk()
    expect tables_of(edited, [:voyage]) != tables_of(samples.chain(), [:voyage])
    simulate(() => press(program, key))
    expect has_only_tables_of(samples.chain()) or has_only_tables_of(edited)
    power_loss()
    expect has_only_tables_of(samples.chain()) or has_only_tables_of(edited)
  })
}
