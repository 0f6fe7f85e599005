import tasks
import server/scenarios {
  HostProcess, main_host, move_clock, read_file, remove_file, run_command, wait, write_file,
}
import ./endings { Ending, KeyEnding, SignalEnding, ask_to_end, leave }
import ./exports { Table }
import ./keyboard { add_a7, down, escape, left, select_a1, select_a2 }
import ./samples { add_anchor }
import ./scenes {
  example_with_a7, folder_contents, plan_on_disk, press, reopen, scene, screen_of, shows,
  start_example, start_on, start_showing,
}
import ./table_files {
  file_name, has_only_tables_of, plan_tables, read_table, read_tables, tables_of, warns_after,
}
import ./troubles { cause, mend }

with scenarios

test "it says so if there's no terminal" {
  scene(() => {
    outcome = run_command("site")
    expect outcome.exit_code == 1 and outcome.stderr.contains("can't use the terminal")
  })
}

test "a file that isn't a plan is left alone" {
  contents = each("shopping list", "", "\{}")
  scene(() => {
    write_file("site/plan.json", contents)
    program = start_showing("plan.json isn't a valid plan")
    expect program.wait_for_exit(1s) == 1 and read_file("site/plan.json") == contents
  })
}

test "a plan that can't be read is left alone" {
  scene(() => {
    contents = saved.encode(samples.chain())
    write_file("site/plan.json", contents)
    cause(:denied)
    program = start_showing("can't open the plan")
    expect program.wait_for_exit(1s) == 1
    mend(:denied)
    expect read_file("site/plan.json") == contents
  })
}

test "the first anchor is laid this year" {
  scene(() => {
    move_clock(366 * 24h)  // A test's clock starts in March 2027.
    press(start_showing("0 anchors,"), "a")
    expect plan_on_disk().anchors[0].year == 2028
  })
}

test "a second copy can't open the same plan" {
  scene(() => {
    first = start_showing("0 anchors,")
    first.type_text("a")
    expect start_showing("open in another window").wait_for_exit(1s) == 1

    first.type_text("aq")
    expect first.wait_for_exit(1s) == 0
    _ = start_showing("2 anchors,")
  })
}

test "Ctrl-C keeps a move only if it has been put down" {
  (last_key, east) = each(("", 90), ("\r", 80))
  scene(() => {
    program = start_example()
    program.type_text("{select_a1}]m{left}{last_key}\x03")
    expect program.wait_for_exit(1s) == 130
    a1 = plan_on_disk().anchors[4]
    expect (a1.id.number, a1.at, a1.year) == (1, samples.at(east, 40), 2028)
  })
}

// The keys that lead to it from J1.
table Hold | selected_by: Str {
  box      | ""
  anchor   | "\t\t"
  bend     | "\t\tn"
}

type KeyInMove = left | down | zoom | export | export_voyage | undo | quit | pause

// With no ending, the move is put back.
test "whatever is pressed in a move, and however it's cut short, the files don't have it" (
  hold: Hold,
  keys: List<KeyInMove>,
  ending: Ending?,
) {
  var edited = samples.looped()
  edited.set_year(2, 2032)
  scene(() => {
    program = start_on(samples.looped())
    press(program, "w")

    // This edit is still waiting to be saved when the move begins.
    program.type_text("\x1b[Z]\t{hold.selected_by}m{left}")
    for key in keys.first_items(6) {
      match key {
        :left => program.type_text(left)
        :down => program.type_text("\x1b[B")
        :zoom => program.type_text("+")
        :export => program.type_text("w")
        :export_voyage => program.type_text("W")
        :undo => program.type_text("u")
        :quit => program.type_text("q")
        :pause => {
          wait(1s)
          expect plan_on_disk() == edited
        }
      }
    }

    wait(if ending?.is_orderly() == false { 1s } else { 10ms })
    if ending is some(how) { ask_to_end(program, how) } else { press(program, escape) }
    wait(1s)
    expect plan_on_disk() == edited
    expect read_tables() == tables_of(samples.looped(), plan_tables)
  })
}

test "the top line says when the tables are of another plan, even after reopening" {
  scene(() => {
    var program = start_example()
    for keys in ["", "a", "u", "w"] { expect not warns_after(program, keys) }
    exported = read_tables()
    expect warns_after(program, "{select_a2}]")
    expect not warns_after(program, "u") and warns_after(program, "U")

    program = reopen(program)
    expect warns_after(program, "") and read_tables() == exported
    expect not warns_after(program, "w")

    program = reopen(program)
    expect not warns_after(program, "")
    expect warns_after(program, "a") and not warns_after(program, "u")
  })
}

type Action =
  | later_voyage
  | earlier_voyage
  | add_anchor
  | move
  | undo
  | redo
  | export
  | export_to_full_disk
  | export_voyage
  | export_voyage_to_full_disk
  | sail
  | reopen
  | reopen_without(Table)
  | reopen_with_edited(Table)

test "in any session, the top line says whether the tables are the plan's" (actions: List<Action>) {
  scene(() => {
    var program = start_on(samples.chain())

    // The plan as it was when the program last wrote or read the tables.
    var compared = samples.chain()
    for action in [Action.export] + actions.first_items(8) {
      match action {
        :later_voyage => program.type_text("\t]")
        :earlier_voyage => program.type_text("\x1b[Z[")
        :add_anchor => program.type_text("a")
        :move => program.type_text("\tm{left}\r")
        :undo => program.type_text("u")
        :redo => program.type_text("U")
        :export => program.type_text("w")
        :export_voyage => program.type_text("W")
        :export_to_full_disk | :export_voyage_to_full_disk => {
          cause(:disk_full)
          press(program, if action is :export_to_full_disk { "w" } else { "W" })
          mend(:disk_full)
        }
        :sail => program.type_text("s")
        :reopen => program = reopen(program)
        :reopen_without(table) => {
          cause(:removed, file_name(table))
          program = reopen(program)
        }
        :reopen_with_edited(table) => {
          rows = read_table(table) else ""
          edited = if table is :voyage { "{rows}\n" } else { rows.replace("2028", "2029") }
          write_file("site/{file_name(table)}", edited)
          program = reopen(program)
        }
      }

      warns = warns_after(program, "")
      (plan, found) = (plan_on_disk(), read_tables(plan_tables))
      is_export = action is :export or (action is :export_voyage and tables_of(plan).has(:voyage))
      is_reopening = action is :reopen | :reopen_without(_) | :reopen_with_edited(_)
      if is_export or is_reopening { compared = copy plan }
      if is_export { expect has_only_tables_of(plan) }

      if read_tables().is_empty() {
        expect not warns
      } else if not has_only_tables_of(plan)
          or (not found.is_empty() and found != tables_of(plan, plan_tables)) {
        expect warns
      } else if plan == compared {
        expect not warns
      }
    }
  })
}

test "whatever fails during an export, tables that aren't the plan's are out of date" {
  operations = each(0..24)
  scene(() => {
    program = start_on(samples.chain())
    press(program, "w\t\t\t\t\t>")
    cause(:failing_after(operations), optional: true)
    press(program, "w")
    mend(:failing_after(operations))
    for keys in ["", "u", "U"] {
      expect warns_after(program, keys)
        or read_tables().is_empty()
        or read_tables() == tables_of(plan_on_disk(), plan_tables)
    }
  })
}

test "whatever fails with the ship's table in the folder, old tables are out of date" {
  (key, operations) = (each("w", "W"), each(0..32))
  scene(() => {
    program = start_on(samples.chain())
    press(program, "wWs")
    cause(:failing_after(operations), optional: true)
    press(program, key)
    mend(:failing_after(operations))
    for keys in ["", "u", "U"] {
      expect warns_after(program, keys) or has_only_tables_of(plan_on_disk())
    }
  })
}

test "a table that's missing, changed, unreadable or of the old kind is out of date" {
  damage = each(0..6)
  scene(() => {
    program = start_example()
    press(program, "wq")
    crossings = read_table(:crossings) else panic("it was exported")
    recovery = read_table(:recovery) else panic("it was exported")
    match damage {
      0 => remove_file("site/crossings.csv")
      1 => write_file("site/crossings.csv", crossings.replace("A6", "A5"))
      2 => write_file("site/crossings.csv", crossings + "A6,2029,A3,2027,0,0\n")
      3 => write_file(
        "site/recovery.csv",
        recovery.replace(",laid,lift_now,check_now", "").replace(",no,,\n", "\n"),
      )
      4 => cause(:denied, "crossings.csv")
      else => cause(:folder_in_its_place, "crossings.csv")
    }

    expect warns_after(start_showing("6 anchors,"), "")
  })
}

test "a move makes the tables out of date once it's put down" {
  scene(() => {
    program = start_example()
    expect not warns_after(program, "w{select_a1}m{left}") and warns_after(program, "\r")
  })
}

test "undo clears the warning after a failed export that left the tables alone" {
  scene(() => {
    program = start_example()
    press(program, "w{select_a2}]")
    main_host().edit_disk((edit disk) => disk.failing_changes = [0])
    press(program, "w")
    expect shows(program, "The export is incomplete") and warns_after(program, "")
    expect not warns_after(program, "u")
  })
}

// The boxes' order is the order of a cable's problems, though it makes no difference to `==`.
test "the tables are out of date after a box is deleted and placed again" {
  var built = samples.with_boxes([samples.at(30, 0), samples.at(60, 0), samples.at(0, 0)])
  samples.add_cabled(edit built, 3, [samples.at(100, 0)])
  scene(() => {
    program = start_on(built)
    expect warns_after(program, "w\tdj")
    expect plan_on_disk() == built and read_tables() != tables_of(plan_on_disk(), plan_tables)
  })
}

test "the warning shows on every screen, however many voyages there are" {
  var built = Plan.new()
  for i in 0..20 {
    _ = samples.add_anchor(edit built, samples.at(i, 0), 2027 + i)
  }

  keys = each("", "\tm", "g", "v", "p", "i", "?")
  scene(() => {
    write_file("site/plan.json", saved.encode(built))
    write_file("site/recovery.csv", "")
    expect warns_after(start_showing("20 anchors,"), keys)
  })
}

test "sailing is saved, and makes the tables out of date" {
  scene(() => {
    var program = start_example()
    expect warns_after(program, "sws") and shows(program, "sailed to 2028")
    program = reopen(program)
    expect warns_after(program, "") and shows(program, "sailed to 2028")
    expect warns_after(program, "wS") and shows(program, "sailed to 2027")
    expect plan_on_disk().last_sailed == 2027
    expect not warns_after(program, "u") and shows(program, "sailed to 2028")
  })
}

// Each cable's rows in waypoints.csv, without its voyage, its order or its problems.
fn exported_routes() -> Set<Text> {
  rows = read_file("site/waypoints.csv") else panic("it's missing")
  Set.of(rows.lines().map(row => row.split(',').list()[2..10].join(",")))
}

test "cables are recovered uppermost first, and laid again on the next voyage" {
  (a2, a5, a6) = ("g180\t0\r\r", "g210\t60\r\r", "g230\t-110\r\r")
  scene(() => {
    var program = start_example()
    press(program, "wsss{a2}r")
    routes = exported_routes()
    expect shows(program, "A2 is pinned down. Recover A6 first.")

    press(program, "{a6}r{a5}r{a2}rw")
    expect exported_routes() == routes
    expect shows(program, "5 crossings") and shows(program, "Lies on A6, A5")
    expect (read_file("site/recovery.csv") else "").lines()[3..] == [
      "A4,2028,3,A2 A5 A6,,yes,,",
      "A6,2030,2,A2 A5,,no,,",
      "A5,2030,1,A2,,no,,",
      "A2,2030,0,,,no,,",
    ]

    program = reopen(program)
    press(program, "{a6}[")
    expect shows(program, "sailed to 2029") and shows(program, "The voyages up to 2029 are laid")
    press(program, "S[")
    expect shows(program, "sailed to 2028") and shows(program, "Voyage 2029")
  })
}

test "the top line says when the ship's table is of another plan, even after reopening" {
  scene(() => {
    var program = start_example()
    expect warns_after(program, "Ws") and not warns_after(program, "u")
    program = reopen(program)
    expect not warns_after(program, "") and warns_after(program, "s")
    expect warns_after(reopen(program), "")
  })
}

// How many more bytes the terminal will take, or none while it takes them all.
shared port Line = Flow { set_room, pass }

type Flow { room: Size? = none }

fn Flow.set_room(edit self, room: Size?) { @room = room }

// Returns how many of the bytes get through.
fn Flow.pass(edit self, count: Size) -> Size {
  room = @room else return count
  passed = min(count, room)
  @room = room - passed
  passed
}

type StallingTerminal {}

StallingTerminal is Stdout {
  forward flush

  // A real write would block the whole program until it was killed.
  fn write(self, data: [u8]) {
    if Line.pass(data.size) < data.size { tasks.quit(137) }
    Stdout.write(data)
  }

  fn write_unbuffered(self, data: [u8], more_ms: Int) -> Stdout.write_unbuffered {
    var written = 0
    send_slowly(data, edit written)
    if written == 0 and not data.is_empty() { return :canceled }
    if more_ms > 0 {
      tasks.uncanceled(Duration.from_ms(more_ms), () => send_slowly(data, edit written))
    }

    if written == data.size { :done } else { :torn(written) }
  }
}

fn send_slowly(data: [u8], edit written: Int) {
  while not tasks.is_canceled() {
    count = Line.pass(data.size - written)
    Stdout.write(data[written..written + count])
    written += count
    if written == data.size or tasks.sleep(100ms) is not :woke { return }
  }
}

with Line = Flow {}

fn scene_with_stalls(steps: fn()) {
  scenarios.run(() => with Stdout = StallingTerminal {} { main() }, autostart: false, steps)
}

type Room = Int where 0 <= it <= 2000
type ControlKey = u8 where it < 32

// None of these edits the plan.
type Nudge =
  | end(KeyEnding)
  | ctrl_l
  | ctrl_z
  | control(ControlKey)
  | zoom
  | resize
  | continued
  | pause
  | stall_after(Room)

fn nudge(program: HostProcess, how: Nudge) {
  match how {
    :end(ending) => ask_to_end(program, ending)
    :ctrl_l => program.type_text("\x0c")
    :ctrl_z => program.type_text("\x1a")
    :control(key) => program.type_bytes([key])
    :zoom => program.type_text("-")
    :resize => program.resize(80, 24)
    :continued => program.signal(:cont)
    :pause => wait(1s)
    :stall_after(room) => Line.set_room(room)
  }
}

// Adds A7 and then ends the program by a signal, with the terminal stalling on the way.
fn check_stall_loses_nothing(nudges: [Nudge], is_save_blocked: Bool, signal: SignalEnding) {
  scene_with_stalls(() => {
    program = start_example()
    if is_save_blocked { cause(:replaced) }
    write_file("site/unsaved-1.json", "mine")
    var wanted = folder_contents()
    file = if is_save_blocked { "unsaved-2.json" } else { "plan.json" }
    wanted[file] = saved.encode(example_with_a7())

    program.type_text(add_a7)
    for how in nudges {
      wait(10ms)
      nudge(program, how)
    }

    wait(10ms)
    ask_to_end(program, signal)
    expect program.wait_for_exit(1m) is not none and folder_contents() == wanted
  })
}

test "a signal keeps the plan, whatever the program is writing when the terminal stalls" {
  how = each(Nudge.end(:quit), :end(:ctrl_c), :ctrl_l, :ctrl_z, :zoom, :resize, :continued)
  check_stall_loses_nothing([:stall_after(each(0, 1, 20, 200)), how], each(false, true), :sigterm)
}

test "a signal keeps the plan after any run of stalls and keys" (
  room: Room,
  nudges: List<Nudge>,
  is_save_blocked: Bool,
  signal: SignalEnding,
) {
  check_stall_loses_nothing(
    [Nudge.stall_after(room)] + nudges.first_items(8),
    is_save_blocked,
    signal,
  )
}

test "once a stall is over, the screen is right and quitting is as usual" (
  room: Room,
  nudges: List<Nudge>,
) {
  scene_with_stalls(() => {
    program = start_example()
    cause(:replaced)
    press(program, add_a7)
    Line.set_room(room)
    for how in nudges.first_items(8) {
      if how is not :end(_) | :control(_) { nudge(program, how) }
      wait(10ms)
    }

    Line.set_room(none)
    wait(10s)
    shown = screen_of(program)
    press(program, "\x0c")
    expect shown.contains("7 anchors,") and shown == screen_of(program)
    expect leave(program, :quit) == 1
    expect folder_contents().keys().sorted() == ["plan.json", "unsaved-1.json"]
  })
}

test "the last save goes by the folder as it is when a stalled quit ends" {
  (is_signaled, is_replaced) = (each(false, true), each(false, true))
  scene_with_stalls(() => {
    program = start_example()
    if not is_replaced { cause(:folder_away) }
    press(program, add_a7)
    Line.set_room(0)
    press(program, "q")
    if is_replaced { cause(:replaced) } else { mend(:folder_away) }
    Line.set_room(none)
    if is_signaled { ask_to_end(program, :sigterm) }

    expect program.wait_for_exit(1s) == if is_signaled { 143 } else if is_replaced { 1 } else { 0 }
    mine = saved.encode(example_with_a7())
    expect folder_contents() == Map.of_pairs(
      if is_replaced {
        [("plan.json", "theirs"), ("unsaved-1.json", mine)]
      } else {
        [("plan.json", mine)]
      }
    )
  })
}

test "an edit just before quitting is saved without waiting for a stalled terminal" {
  key = each("q", "\x03")
  scene_with_stalls(() => {
    program = start_example()
    Line.set_room(0)
    press(program, "{add_a7}{key}")
    expect program.exit_code() is none and plan_on_disk() == example_with_a7()
  })
}

test "a write that a signal cuts short is finished if the terminal comes back" {
  how = each(Nudge.zoom, :end(:quit))
  scene_with_stalls(() => {
    var outputs = List<Text>()
    for is_stalled in [false, true] {
      program = start_example()
      if is_stalled { Line.set_room(3) }
      nudge(program, how)
      wait(50ms)  // The signal has to come before the write's next try.
      Line.set_room(none)
      ask_to_end(program, :sigterm)
      expect program.wait_for_exit(1s) is not none
      outputs.push(program.terminal_output())
    }

    expect outputs[0] == outputs[1]
  })
}

// A simulated program that stops itself goes on again a second later.
test "Ctrl-Z leaves the screen once and then stops, however long a stall holds that up" {
  (room, stall) = each((0, 0s), (0, 5s), (20, 5s))
  scene_with_stalls(() => {
    program = start_example()
    for round in 1..=2 {
      Line.set_room(room)
      program.type_text("\x1a")
      wait(stall)
      Line.set_room(none)
      wait(500ms)
      output = program.terminal_output()
      expect output.ends_with("\x1b[?1049l")
      expect (output.count("\x1b[?1049h"), output.count("\x1b[?1049l")) == (round, round)

      wait(1s)
      press(program, "a")
      expect plan_on_disk().anchors.size == 6 + round
    }
  })
}
