// The program on a terminal that stops taking output.
import server/scenarios { HostProcess, wait, write_file }
import ./saved
import ./helpers/endings { KeyEnding, SignalEnding, ask_to_end, leave }
import ./helpers/keyboard { add_a7 }
import ./helpers/scenes {
  example_with_a7, folder_contents, plan_on_disk, press, screen_of, start_example,
}
import ./helpers/stalls { Flow, Line, scene_with_stalls }
import ./helpers/troubles { cause, mend }

with scenarios
with Line = Flow {}

type Room = Int where 0 <= it <= 2000
type ControlKey = u8 where it < 32

// None of these edits the plan.
type Nudge =
  | end(KeyEnding)
  | ctrl_l
  | ctrl_z
  | control(ControlKey)
  | zoom
  | resize
  | continued
  | pause
  | stall_after(Room)

fn nudge(program: HostProcess, how: Nudge) {
  match how {
    :end(ending) => ask_to_end(program, ending)
    :ctrl_l => program.type_text("\x0c")
    :ctrl_z => program.type_text("\x1a")
    :control(key) => program.type_bytes([key])
    :zoom => program.type_text("-")
    :resize => program.resize(80, 24)
    :continued => program.signal(:cont)
    :pause => wait(1s)
    :stall_after(room) => Line.set_room(room)
  }
}

// Adds A7 and then ends the program by a signal, with the terminal stalling on the way.
fn check_stall_loses_nothing(nudges: [Nudge], is_save_blocked: Bool, signal: SignalEnding) {
  scene_with_stalls(() => {
    program = start_example()
    if is_save_blocked { cause(:replaced) }
    write_file("site/unsaved-1.json", "mine")
    var wanted = folder_contents()
    file = if is_save_blocked { "unsaved-2.json" } else { "plan.json" }
    wanted[file] = saved.encode(example_with_a7())

    program.type_text(add_a7)
    for how in nudges {
      wait(10ms)
      nudge(program, how)
    }

    wait(10ms)
    ask_to_end(program, signal)
    expect program.wait_for_exit(1m) is not none and folder_contents() == wanted
  })
}

test "a signal keeps the plan, whatever the program is writing when the terminal stalls" {
  how = each(Nudge.end(:quit), :end(:ctrl_c), :ctrl_l, :ctrl_z, :zoom, :resize, :continued)
  check_stall_loses_nothing([:stall_after(each(0, 1, 20, 200)), how], each(false, true), :sigterm)
}

test "a signal keeps the plan after any run of stalls and keys" (
  room: Room,
  nudges: List<Nudge>,
  is_save_blocked: Bool,
  signal: SignalEnding,
) {
  check_stall_loses_nothing(
    [Nudge.stall_after(room)] + nudges.first_items(8),
    is_save_blocked,
    signal,
  )
}

test "once a stall is over, the screen is right and quitting is as usual" (
  room: Room,
  nudges: List<Nudge>,
) {
  scene_with_stalls(() => {
    program = start_example()
    cause(:replaced)
    press(program, add_a7)
    Line.set_room(room)
    for how in nudges.first_items(8) {
      if how is not :end(_) | :control(_) { nudge(program, how) }
      wait(10ms)
    }

    Line.set_room(none)
    wait(10s)
    shown = screen_of(program)
    press(program, "\x0c")
    expect shown.contains("7 anchors,") and shown == screen_of(program)
    expect leave(program, :quit) == 1
    expect folder_contents().keys().sorted() == ["plan.json", "unsaved-1.json"]
  })
}

test "the last save goes by the folder as it is when a stalled quit ends" {
  (is_signaled, is_replaced) = (each(false, true), each(false, true))
  scene_with_stalls(() => {
    program = start_example()
    if not is_replaced { cause(:folder_away) }
    press(program, add_a7)
    Line.set_room(0)
    press(program, "q")
    if is_replaced { cause(:replaced) } else { mend(:folder_away) }
    Line.set_room(none)
    if is_signaled { ask_to_end(program, :sigterm) }

    expect program.wait_for_exit(1s) == if is_signaled { 143 } else if is_replaced { 1 } else { 0 }
    mine = saved.encode(example_with_a7())
    expect folder_contents() == Map.of_pairs(
      if is_replaced {
        [("plan.json", "theirs"), ("unsaved-1.json", mine)]
      } else {
        [("plan.json", mine)]
      }
    )
  })
}

test "an edit just before quitting is saved without waiting for a stalled terminal" {
  key = each("q", "\x03")
  scene_with_stalls(() => {
    program = start_example()
    Line.set_room(0)
    press(program, "{add_a7}{key}")
    expect program.exit_code() is none and plan_on_disk() == example_with_a7()
  })
}

test "a write that a signal cuts short is finished if the terminal comes back" {
  how = each(Nudge.zoom, :end(:quit))
  scene_with_stalls(() => {
    var outputs = List<Text>()
    for is_stalled in [false, true] {
      program = start_example()
      if is_stalled { Line.set_room(3) }
      nudge(program, how)
      wait(50ms)  // The signal has to come before the write's next try.
      Line.set_room(none)
      ask_to_end(program, :sigterm)
      expect program.wait_for_exit(1s) is not none
      outputs.push(program.terminal_output())
    }

    expect outputs[0] == outputs[1]
  })
}
