import server/scenarios { wait }
import ./helpers/scenes { plan_on_disk, press, start_example }
import ./helpers/stalls { Flow, Line, scene_with_stalls }

with scenarios
with Line = Flow {}

// A simulated program that stops itself goes on again a second later.
test "Ctrl-Z leaves the screen once and then stops, however long a stall holds that up" {
  (room, stall) = each((0, 0s), (0, 5s), (20, 5s))
  scene_with_stalls(() => {
    program = start_example()
    for round in 1..=2 {
      Line.set_room(room)
      program.type_text("\x1a")
      wait(stall)
      Line.set_room(none)
      wait(500ms)
      output = program.terminal_output()
      expect output.ends_with("\x1b[?1049l")
      expect (output.count("\x1b[?1049h"), output.count("\x1b[?1049l")) == (round, round)

      wait(1s)
      press(program, "a")
      expect plan_on_disk().anchors.size == 6 + round
    }
  })
}
