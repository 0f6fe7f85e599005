// Helpers for the tests that run the real main on a simulated machine, where waiting takes no time.
// The plan's folder there is site/.
import extra/tui
import server/scenarios {
  HostProcess, becomes_true, main_host, read_file, start_command, wait, write_file,
}
import ../main
import ../plan { Plan }
import ../saved
import ./endings { leave }
import ./samples

pub fn scene(steps: fn()) { scenarios.run(main.main, autostart: false, steps) }

// Starts the program on the folder as it is, and expects it to show this text.
pub fn start_showing(text: Str) -> HostProcess {
  program = start_command("site", has_terminal: true)
  expect shows(program, text)
  program
}

pub fn start_on(plan: Plan) -> HostProcess {
  write_file("site/plan.json", saved.encode(plan))
  start_showing("{plan.anchors.size.with_noun("anchor", "anchors")},")
}

pub fn start_example() -> HostProcess { start_on(samples.example()) }

pub fn reopen(program: HostProcess) -> HostProcess {
  expect leave(program, :quit) is not none
  start_showing("crossing")
}

// Types the keys, and leaves time for a save.
pub fn press(program: HostProcess, keys: Str) {
  program.type_text(keys)
  wait(1s)
}

pub fn screen_of(program: HostProcess) -> Text {
  var pane = tui.Pane.new(80, 24, 0)
  _ = pane.push(program.terminal_output().bytes)
  pane.frame(0).text()
}

pub fn shows(program: HostProcess, text: Str) -> Bool {
  becomes_true(2s, () => screen_of(program).contains(text))
}

pub fn says_not_saved(program: HostProcess) -> Bool { screen_of(program).contains("Not saved") }

// Returns what was printed after the screen closed.
pub fn last_words(program: HostProcess) -> Text {
  program.terminal_output().cut_text("\x1b[?1049l").1 else panic("the screen is still open")
}

pub fn plan_on_disk() -> Plan {
  saved.decode(read_file("site/plan.json") else panic("it's missing"))
}

// Every file in the plan's folder, by its name.
pub fn folder_contents() -> Map<Text, Text> {
  paths = main_host().edit_disk((edit disk) => disk.files.keys())
  names = paths.filter_map(path => path.strip_prefix("site/"))
  Map.of(names, name => (Text(name), read_file("site/{name}") else panic("it's listed")))
}

pub fn example_file() -> Text { saved.encode(samples.example()) }

pub fn example_with_a7() -> Plan {
  var built = samples.example()
  _ = samples.add_anchor(edit built, samples.at(300, 0), 2029)
  built
}
