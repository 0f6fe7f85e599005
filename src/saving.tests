// Autosaves. The final save is in ending.tests.
import server/scenarios { power_loss, read_file, remove_file, wait, write_file }
import ./helpers/endings { leave }
import ./helpers/keyboard { add_a7 }
import ./helpers/samples { looped }
import ./helpers/scenes {
  example_file, example_with_a7, folder_contents, plan_on_disk, press, says_not_saved, scene, shows,
  start_example, start_on, start_showing,
}
import ./helpers/troubles { Trouble, cause, mend }

with scenarios

test "looking at a plan and exporting it don't rewrite its file" {
  scene(() => {
    contents = saved.encode(samples.looped()).replace("\n", "")
    write_file("site/plan.json", contents)
    program = start_showing("3 anchors,")
    press(program, "\t\t\tnm\rvqpqiq?qwWq")
    expect program.wait_for_exit(1s) == 0 and read_file("site/plan.json") == contents
  })
}

test "saves don't wait for a pause in the typing, or for a form to close" {
  scene(() => {
    program = start_showing("0 anchors,")
    program.type_text("jg")
    for _ in 0..10 {
      program.type_text("1")
      wait(50ms)
    }

    expect plan_on_disk().boxes.size == 1
  })
}

test "an edit that has been saved is taken back in the file too" {
  // These are undo, undo in the list of voyages, and undo of a move of an anchor and of a box.
  (change, take_back) =
    each(("\t\t\t\td", "u"), ("v]", "u"), ("\t\t\t\tm\x1b[B\r", "u"), ("\tm\x1b[C\r", "u"))

  scene(() => {
    program = start_on(samples.chain())
    press(program, change)
    expect plan_on_disk() != samples.chain()
    press(program, take_back)
    power_loss()
    expect plan_on_disk() == samples.chain()
  })
}

test "an edit that's redone is saved again" {
  scene(() => {
    program = start_showing("0 anchors,")
    for (key, anchors) in [("a", 1), ("u", 0), ("U", 1)] {
      press(program, key)
      expect plan_on_disk().anchors.size == anchors
    }
  })
}

test "a save is tried again after the disk fails, and outlasts a power cut" {
  scene(() => {
    program = start_showing("0 anchors,")
    cause(:disk_full)
    program.type_text("aaw")
    expect shows(program, "Not saved") and shows(program, "The export is incomplete")

    mend(:disk_full)
    wait(1s)
    expect not shows(program, "Not saved")
    power_loss()
    _ = start_showing("2 anchors,")
  })
}

test "whatever fails during a save, the file has a whole plan from before or after the edit" {
  scene(() => {
    write_file("site/plan.json", saved.encode(samples.chain()))
    var edited = samples.chain()
    edited.remove_anchor(3)
    program = start_showing("4 anchors,")
    simulate(() => {
      press(program, "\x1b[Zd")
      press(program, "q")
    })

    exit_code = program.wait_for_exit(1m)
    power_loss()
    expect plan_on_disk() == edited or (exit_code != 0 and plan_on_disk() == samples.chain())
  })
}

// A save that fails may still have replaced the file, so the old plan has to be written again.
test "an edit whose save failed at any point can be undone in the file" {
  operations = each(0..8)
  scene(() => {
    program = start_on(samples.chain())
    cause(:failing_after(operations), optional: true)
    press(program, "\x1b[Zd")
    mend(:failing_after(operations))
    press(program, "uq")
    expect program.wait_for_exit(1s) == 0 and plan_on_disk() == samples.chain()
  })
}

test "what a run of failed saves has left isn't taken for another program's file" {
  (first, second) = (each(0..3), each(0..3))
  scene(() => {
    program = start_showing("0 anchors,")
    press(program, "a")
    for operations in [first, second] {
      cause(:failing_after(operations), optional: true)
      press(program, "a")
    }

    mend(:failing_after(second))
    press(program, "aq")
    expect program.wait_for_exit(1s) == 0 and plan_on_disk().anchors.size == 4
  })
}

test "a plan that's copied in while the program is open isn't saved over" {
  scene(() => {
    program = start_showing("0 anchors,")
    press(program, "j")
    write_file("site/plan.json", saved.encode(samples.chain()))
    press(program, "a")
    expect plan_on_disk() == samples.chain()
  })
}

test "no save replaces what another program has put in plan.json" {
  (plain, looped) = (saved.encode(samples.chain()), saved.encode(samples.looped()))
  (has_file, earlier_keys) = each((false, ""), (false, "j"), (true, ""), (true, "j"), (true, "ju"))
  theirs = each(looped, plain + " ", "<<<<<<< HEAD", "")
  ending = each("", "q", "\x03")
  scene(() => {
    if has_file { write_file("site/plan.json", plain) }
    program = start_showing("anchors,")
    press(program, earlier_keys)
    write_file("site/plan.json", theirs)
    press(program, "a{ending}")
    expect read_file("site/plan.json") == theirs

    // Nor is the engineer's own edit lost.
    if ending == "" { expect shows(program, "Not saved") }
    if ending != "" {
      expect program.wait_for_exit(1s) == 1
      expect program.terminal_output().contains(`"year": `)
    }
  })
}

test "saves wait until an older or unreadable plan.json is out of the way" {
  is_readable = each(true, false)
  scene(() => {
    program = start_on(samples.chain())
    press(program, "a")
    write_file("site/plan.json", saved.encode(samples.chain()))
    if not is_readable { cause(:denied) }
    press(program, "a")
    expect shows(program, if is_readable { "has to be moved away first" } else { "is denied" })
    expect plan_on_disk() == samples.chain()

    mend(:denied)
    remove_file("site/plan.json")
    wait(1s)
    expect not shows(program, "Not saved") and plan_on_disk().anchors.size == 6
  })
}

test "saves resume by themselves when the folder comes back untouched" {
  scene(() => {
    program = start_example()
    cause(:folder_away)
    press(program, add_a7)
    expect says_not_saved(program)

    mend(:folder_away)
    wait(2s)
    expect not says_not_saved(program) and plan_on_disk() == example_with_a7()
    expect leave(program, :quit) == 0 and folder_contents().keys() == ["plan.json"]
  })
}

test "a folder that comes back with another plan.json keeps it" {
  scene(() => {
    program = start_example()
    cause(:folder_away)
    press(program, add_a7)
    write_file("away/plan.json", example_file() + " ")
    mend(:folder_away)
    wait(2s)
    expect says_not_saved(program) and leave(program, :quit) == 1
    expect read_file("site/plan.json") == example_file() + " "
    expect read_file("site/unsaved-1.json") == saved.encode(example_with_a7())
  })
}

// A save makes so few syncs that it would never meet a later failure.
type Outage = Trouble where not it.changes_file() and it is not :failing_after(3..)

// Adds an anchor during each outage, which lasts for one try at saving it.
fn check_saves_resume(outages: [Outage]) {
  scene(() => {
    program = start_example()
    for outage in outages {
      cause(outage, optional: true)
      program.type_text("a")
      wait(save_interval + 10ms)
      mend(outage)
    }

    wait(1s)
    expect not says_not_saved(program) and plan_on_disk().anchors.size == 6 + outages.size
  })
}

test "after any run of outages, saves resume if nobody has changed the file" (run: List<Outage>) {
  check_saves_resume(run.first_items(6))
}

test "a save that replaced the file and then failed is still known after the folder's been away" {
  check_saves_resume([:failing_after(1), :folder_away, :folder_away])
}
