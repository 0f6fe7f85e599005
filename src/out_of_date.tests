// When the top line says `exports out of date`.
import server/scenarios { main_host, remove_file, write_file }
import ./exports { Table }
import ./plan { Plan }
import ./saved
import ./helpers/keyboard { left, select_a1, select_a2 }
import ./helpers/samples { add_anchor }
import ./helpers/scenes {
  plan_on_disk, press, reopen, scene, shows, start_example, start_on, start_showing,
}
import ./helpers/table_files {
  file_name, has_only_tables_of, plan_tables, read_table, read_tables, tables_of, warns_after,
}
import ./helpers/troubles { cause, mend }

with scenarios

test "the top line says when the tables are of another plan, even after reopening" {
  scene(() => {
    var program = start_example()
    for keys in ["", "a", "u", "w"] { expect not warns_after(program, keys) }
    exported = read_tables()
    expect warns_after(program, "{select_a2}]")
    expect not warns_after(program, "u") and warns_after(program, "U")

    program = reopen(program)
    expect warns_after(program, "") and read_tables() == exported
    expect not warns_after(program, "w")

    program = reopen(program)
    expect not warns_after(program, "")
    expect warns_after(program, "a") and not warns_after(program, "u")
  })
}

test "the top line says when the ship's table is of another plan, even after reopening" {
  scene(() => {
    var program = start_example()
    expect warns_after(program, "Ws") and not warns_after(program, "u")
    program = reopen(program)
    expect not warns_after(program, "") and warns_after(program, "s")
    expect warns_after(reopen(program), "")
  })
}

test "a move makes the tables out of date once it's put down" {
  scene(() => {
    program = start_example()
    expect not warns_after(program, "w{select_a1}m{left}") and warns_after(program, "\r")
  })
}

// The boxes' order is the order of a cable's problems, though it makes no difference to `==`.
test "the tables are out of date after a box is deleted and placed again" {
  var built = samples.with_boxes([samples.at(30, 0), samples.at(60, 0), samples.at(0, 0)])
  samples.add_cabled(edit built, 3, [samples.at(100, 0)])
  scene(() => {
    program = start_on(built)
    expect warns_after(program, "w\tdj")
    expect plan_on_disk() == built and read_tables() != tables_of(plan_on_disk(), plan_tables)
  })
}

test "a table that's missing, changed, unreadable or of the old kind is out of date" {
  damage = each(0..6)
  scene(() => {
    program = start_example()
    press(program, "wq")
    crossings = read_table(:crossings) else panic("it was exported")
    recovery = read_table(:recovery) else panic("it was exported")
    match damage {
      0 => remove_file("site/crossings.csv")
      1 => write_file("site/crossings.csv", crossings.replace("A6", "A5"))
      2 => write_file("site/crossings.csv", crossings + "A6,2029,A3,2027,0,0\n")
      3 => write_file(
        "site/recovery.csv",
        recovery.replace(",laid,lift_now,check_now", "").replace(",no,,\n", "\n"),
      )
      4 => cause(:denied, "crossings.csv")
      else => cause(:folder_in_its_place, "crossings.csv")
    }

    expect warns_after(start_showing("6 anchors,"), "")
  })
}

test "the warning shows on every screen, however many voyages there are" {
  var built = Plan.new()
  for i in 0..20 {
    _ = samples.add_anchor(edit built, samples.at(i, 0), 2027 + i)
  }

  keys = each("", "\tm", "g", "v", "p", "i", "?")
  scene(() => {
    write_file("site/plan.json", saved.encode(built))
    write_file("site/recovery.csv", "")
    expect warns_after(start_showing("20 anchors,"), keys)
  })
}

test "undo clears the warning after a failed export that left the tables alone" {
  scene(() => {
    program = start_example()
    press(program, "w{select_a2}]")
    main_host().edit_disk((edit disk) => disk.failing_changes = [0])
    press(program, "w")
    expect shows(program, "The export is incomplete") and warns_after(program, "")
    expect not warns_after(program, "u")
  })
}

test "whatever fails during an export, tables that aren't the plan's are out of date" {
  operations = each(0..24)
  scene(() => {
    program = start_on(samples.chain())
    press(program, "w\t\t\t\t\t>")
    cause(:failing_after(operations), optional: true)
    press(program, "w")
    mend(:failing_after(operations))
    for keys in ["", "u", "U"] {
      expect warns_after(program, keys)
        or read_tables().is_empty()
        or read_tables() == tables_of(plan_on_disk(), plan_tables)
    }
  })
}

test "whatever fails with the ship's table in the folder, old tables are out of date" {
  (key, operations) = (each("w", "W"), each(0..32))
  scene(() => {
    program = start_on(samples.chain())
    press(program, "wWs")
    cause(:failing_after(operations), optional: true)
    press(program, key)
    mend(:failing_after(operations))
    for keys in ["", "u", "U"] {
      expect warns_after(program, keys) or has_only_tables_of(plan_on_disk())
    }
  })
}

type Action =
  | later_voyage
  | earlier_voyage
  | add_anchor
  | move
  | undo
  | redo
  | export
  | export_to_full_disk
  | export_voyage
  | export_voyage_to_full_disk
  | sail
  | reopen
  | reopen_without(Table)
  | reopen_with_edited(Table)

test "in any session, the top line says whether the tables are the plan's" (actions: List<Action>) {
  scene(() => {
    var program = start_on(samples.chain())

    // The plan as it was when the program last wrote or read the tables.
    var compared = samples.chain()
    for action in [Action.export] + actions.first_items(8) {
      match action {
        :later_voyage => program.type_text("\t]")
        :earlier_voyage => program.type_text("\x1b[Z[")
        :add_anchor => program.type_text("a")
        :move => program.type_text("\tm{left}\r")
        :undo => program.type_text("u")
        :redo => program.type_text("U")
        :export => program.type_text("w")
        :export_voyage => program.type_text("W")
        :export_to_full_disk | :export_voyage_to_full_disk => {
          cause(:disk_full)
          press(program, if action is :export_to_full_disk { "w" } else { "W" })
          mend(:disk_full)
        }
        :sail => program.type_text("s")
        :reopen => program = reopen(program)
        :reopen_without(table) => {
          cause(:removed, file_name(table))
          program = reopen(program)
        }
        :reopen_with_edited(table) => {
          rows = read_table(table) else ""
          edited = if table is :voyage { "{rows}\n" } else { rows.replace("2028", "2029") }
          write_file("site/{file_name(table)}", edited)
          program = reopen(program)
        }
      }

      warns = warns_after(program, "")
      (plan, found) = (plan_on_disk(), read_tables(plan_tables))
      is_export = action is :export or (action is :export_voyage and tables_of(plan).has(:voyage))
      is_reopening = action is :reopen | :reopen_without(_) | :reopen_with_edited(_)
      if is_export or is_reopening { compared = copy plan }
      if is_export { expect has_only_tables_of(plan) }

      if read_tables().is_empty() {
        expect not warns
      } else if not has_only_tables_of(plan)
          or (not found.is_empty() and found != tables_of(plan, plan_tables)) {
        expect warns
      } else if plan == compared {
        expect not warns
      }
    }
  })
}
