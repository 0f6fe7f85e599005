// The final save, unsaved plans, exit codes and what is printed at the end. Ending on a stalled
// terminal is in output.tests.
import server/scenarios {
  power_loss, read_file, remove_file, set_disk_fault, start_command, wait, write_file,
}
import ./exports { Table }
import ./saved
import ./saving { save_interval }
import ./helpers/endings { OrderlyEnding, ask_to_end, leave, orderly_endings, signal_endings }
import ./helpers/keyboard { add_a7, left, select_a1, select_a2 }
import ./helpers/samples { Few }
import ./helpers/scenes {
  example_file, example_with_a7, folder_contents, last_words, plan_on_disk, press, scene, shows,
  start_example, start_showing,
}
import ./helpers/table_files { file_name }
import ./helpers/troubles { Trouble, cause, mend }

with scenarios

test "however it ends, the last change is saved and the terminal is put back" {
  ending = each(orderly_endings)
  scene(() => {
    program = start_showing("0 anchors,")
    program.type_text("ja")
    wait(10ms)
    expect leave(program, ending) == ending.exit_code
    expect program.terminal_output().contains("\x1b[?1049l")
    _ = start_showing("1 anchor,")
  })
}

test "quitting writes a missing plan.json again, but nothing if there was no edit" {
  scene(() => {
    var program = start_example()
    press(program, add_a7)
    remove_file("site/plan.json")
    contents = saved.encode(example_with_a7())
    expect leave(program, :quit) == 0
    expect folder_contents() == Map.of_pairs([("plan.json", contents)])

    program = start_showing("7 anchors,")
    write_file("site/plan.json", contents + " ")
    expect leave(program, :quit) == 0
    expect folder_contents() == Map.of_pairs([("plan.json", contents + " ")])
  })
}

test "quitting fails if plan.json was replaced after the last edit was saved" {
  scene(() => {
    program = start_example()
    press(program, add_a7)
    write_file("site/plan.json", example_file())
    expect leave(program, :quit) == 1 and read_file("site/plan.json") == example_file()
    expect last_words(program).replace("\r", "").contains(saved.encode(example_with_a7()))
    expect last_words(program).contains("unsaved-1.json")

    write_file("other/plan.json", read_file("site/unsaved-1.json") else panic("it's missing"))
    expect shows(start_command("other", has_terminal: true), "7 anchors,")
  })
}

test "whatever became of plan.json, an edited plan ends up there or its save fails" {
  // The first two make no edit.
  keys = each("", "{select_a1}m{left}\x1b\x1b", add_a7, "{add_a7}u")
  trouble: Trouble? = each(none, :removed, :replaced, :disk_full)
  ending = each(orderly_endings)
  scene(() => {
    program = start_example()
    press(program, keys)
    mine = read_file("site/plan.json")
    if trouble is some(kind) { cause(kind, optional: true) }

    (is_edited, before) = (keys.starts_with(add_a7), read_file("site/plan.json"))
    is_unsaved = is_edited and trouble is some(:replaced)
    expect leave(program, ending) == if is_unsaved { ending.failure_code } else { ending.exit_code }
    expect read_file("site/plan.json") == if is_edited and not is_unsaved { mine } else { before }
    expect last_words(program).contains("can't save the plan") == is_unsaved
  })
}

test "a signal during a save doesn't lose the plan" {
  (keys, signal) = (each("q", "\x03", ""), each(signal_endings))
  file = each("plan.json", "unsaved-1.json")
  scene(() => {
    program = start_example()
    if file != "plan.json" { cause(:replaced) }
    set_disk_fault(:slow(100ms))
    program.type_text("{add_a7}{keys}")
    wait(if keys == "" { save_interval + 50ms } else { 50ms })
    ask_to_end(program, signal)
    expect program.wait_for_exit(10s) == signal.exit_code
    expect read_file("site/{file}") == saved.encode(example_with_a7())
  })
}

test "a plan that can't be saved is printed at the end" {
  scene(() => {
    program = start_showing("0 anchors,")
    cause(:disk_full)
    program.type_text("aq")
    expect program.wait_for_exit(1s) == 1
    expect program.terminal_output().contains(`"landing_radius_cm": 1000`)
  })
}

test "a plan that can't be saved is printed without a move that's half made" {
  scene(() => {
    program = start_showing("0 anchors,")
    cause(:disk_full)
    program.type_text("am{left}\x03")
    expect program.wait_for_exit(1s) == 1
    expect program.terminal_output().contains(`"east_cm": 0`)
  })
}

// Ends a session in which nothing can be saved. `taken` has the numbers of earlier unsaved plans.
fn check_plan_is_kept(trouble: Trouble, ending: OrderlyEnding, taken: [Int]) {
  scene(() => {
    for number in taken { write_file("site/unsaved-{number}.json", "mine") }
    program = start_example()
    var wanted = folder_contents()
    cause(trouble)
    if trouble.changes_file() { wanted = folder_contents() }
    press(program, add_a7)
    expect leave(program, ending) == ending.failure_code

    (mine, words) = (saved.encode(example_with_a7()), last_words(program).replace("\r", ""))
    expect words.contains(mine) and words.contains("can't save the plan")
    var number = 1
    while taken.has(number) { number += 1 }
    is_folder_writable = trouble is not :disk_full | :folder_away
    if is_folder_writable { wanted["unsaved-{number}.json"] = mine }
    expect words.contains("kept as unsaved-{number}.json") == is_folder_writable

    if not trouble.changes_file() { mend(trouble) }
    power_loss()
    expect folder_contents() == wanted
  })
}

test "however it ends, a plan that can't be saved is kept in its folder if that can be written" {
  trouble = each(Trouble.replaced, :denied, :folder_in_its_place, :disk_full, :folder_away)
  check_plan_is_kept(trouble, each(orderly_endings), [])
}

test "an unsaved plan takes the lowest free number, and changes no other" (taken: List<Few>) {
  check_plan_is_kept(:replaced, :quit, taken.map(number => Int(number)))
}

test "closing the terminal while saves fail keeps the plan under the lowest free number" {
  scene(() => {
    for number in [1, 3] { write_file("site/unsaved-{number}.json", "mine") }
    program = start_example()
    write_file("site/plan.json", example_file() + " ")
    press(program, "{add_a7}{select_a1}m{left}")
    expect shows(program, "Anchor A1") and shows(program, "E 80  N 40")

    _ = leave(program, :closed_terminal)
    expect folder_contents() == Map.of_pairs([
      ("plan.json", example_file() + " "),
      ("unsaved-1.json", "mine"),
      ("unsaved-2.json", saved.encode(example_with_a7())),
      ("unsaved-3.json", "mine"),
    ])
  })
}

test "a later session leaves an unsaved plan alone" {
  scene(() => {
    write_file("site/unsaved-1.json", "mine")
    program = start_example()
    press(program, "{add_a7}wW")
    expect leave(program, :quit) == 0 and read_file("site/unsaved-1.json") == "mine"
  })
}

test "quitting after a failed export saves the plan, prints the reason and exits with 1" {
  is_mended = each(false, true)
  scene(() => {
    program = start_example()
    press(program, "w")
    cause(:folder_in_its_place, "crossings.csv")
    press(program, "{select_a2}]w{left}")
    if is_mended {
      mend(:folder_in_its_place, "crossings.csv")
      press(program, "w")
    }

    expect leave(program, :quit) == if is_mended { 0 } else { 1 }
    expect last_words(program).contains("crossings.csv") == not is_mended
    expect plan_on_disk().anchors.any(anchor => anchor.id.number == 2 and anchor.year == 2028)
  })
}

type PlanTable = Table where it is not :voyage
type ExportTrouble = Trouble where it is :denied | :disk_full

// One press of w.
type Attempt = works | refused_in_move | meets(ExportTrouble, PlanTable)

test "the end reports the last export and the last save, whichever failed" (
  attempts: List<Attempt>,
  is_save_blocked: Bool,
  ending: OrderlyEnding,
) {
  scene(() => {
    program = start_showing("0 anchors,")
    press(program, "a")
    var reasons = List<Text>()
    for attempt in attempts.first_items(4) {
      match attempt {
        :works => reasons = []
        :refused_in_move => program.type_text("m")
        :meets(trouble, table) => {
          file = file_name(table)
          cause(trouble, file)
          reasons = [
            if trouble is :denied { "{file}\": access is denied" } else { "the disk is full" },
          ]
        }
      }

      press(program, "w\r")
      if attempt is :meets(trouble, table) { mend(trouble, file_name(table)) }
    }

    if is_save_blocked {
      write_file("site/plan.json", "")
      reasons.push("another program changed plan.json")
    }

    program.type_text("a")
    wait(10ms)
    expect leave(program, ending)
      == if reasons.is_empty() { ending.exit_code } else { ending.failure_code }
    expect reasons.all(reason => last_words(program).contains(reason))
    expect last_words(program).contains("seabed: ") == not reasons.is_empty()
    expect is_save_blocked or plan_on_disk().anchors.size == 2
  })
}
