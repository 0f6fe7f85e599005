// seabed FOLDER
//
// Plans the anchors and cables of a deep-sea telescope. The plan is saved in FOLDER as it changes.
import cli
import io
import screen_io { ScreenIo }
import system
import terminal
import time
import extra/term_ui as ui
import ./app { App }
import ./exporting
import ./exports { Export }
import ./folder
import ./output
import ./pile
import ./plan { Plan, Year }
import ./saved
import ./saving { PlanFile, save_interval }
import ./view

// Plans a telescope's anchors and cables. FOLDER holds the plan and its exports, and is created if
// it's missing.
data Options { folder: cli.File }

Options is cli.Cli { folder as "FOLDER" }

// How long the program has to finish after a signal such as SIGTERM.
const time_to_stop = 5s

// **A file that can't be read is never overwritten.**
claim before folder.save(_, _, _) { folder.open returned _ }

claim never uses files except [
  folder.open,
  folder.save,
  folder.has_plan,
  folder.keep_unsaved,
  folder.export,
  folder.find_tables,
]

// It would wait for ever on a named pipe.
claim never uses io.read

// **A signal doesn't cut a save short,** since signals are caught while the screen is open.
claim before folder.save(_, _, _) inside terminal.full_screen { true }
claim before folder.keep_unsaved(_, _) inside terminal.full_screen { true }

// **A cable is never recorded as recovered while a laid cable lies on it.**
claim before Plan.recover(held, turn) { not pile.is_under_laid_cable(held, turn) }

type Failure { message: Text }

type State {
  app: App,
  file: PlanFile,
  // Why the last export failed, until one succeeds.
  export_error: Text? = none,
}
  // **A change is never taken to have been saved when it hasn't.**
  claim @file.keeps_track_of(@app)

// Work goes on after a save fails, and the save is tried again.
fn show(edit state: State, path: Path) {
  claim if state.app.move is not none { folder.export never called }

  // A failed export is remembered until one succeeds.
  claim if folder.export failed _ { state.export_error is not none }
  claim state.export_error is not none or old state.export_error is none or folder.export returned _

  view.show(edit state.app)
  (wants_plan, wants_voyage) = (ui.is_pressed(:char('w')), ui.is_pressed(:char('W')))
  if wants_plan or wants_voyage {
    kind = if wants_plan { Export.whole_plan } else { :next_voyage }
    exporting.export(edit state.app, path, kind, edit state.export_error)
  }

  if not state.file.is_saved(state.app) and ui.every("save", save_interval) {
    state.app.autosave_error = none
    state.file.save(path, state.app) catch e { state.app.autosave_error = "{e}" }
  }
}

// The final save is made before the screen closes. After that a signal would end the program at
// once, and closing the screen waits for a terminal that may have stopped.
fn run_and_save(edit state: State, path: Path) -> ui.Ending {
  claim after ui.run returned _ { PlanFile.make_final_save called }

  options = ui.Options { uses_mouse: false, uses_alt: false }
  ending = ui.run(edit state, options, (edit draft, edit provider) => with ui.View = edit provider {
    show(edit draft, path)
  })

  // A stalled terminal may hold up the end for long. So a new edit is saved first, and the final
  // save comes after, when the folder may have changed. Only that one's failure is reported.
  if not state.file.is_saved(state.app) {
    state.file.save(path, state.app) catch _ {}
  }

  _ = output.wait_until_sent()
  as_cleanup(() => state.file.make_final_save(path, state.app))
  ending
}

// **No output blocks the program before the final save,** since this list has no Stdout.write,
// Stdout.flush or Console. What's logged is held back until the screen closes.
fn run_with_backlog(edit state: State, path: Path, screen: terminal.Screen) -> ui.Ending
    uses Stdout.write_unbuffered, Stdout.implement, Terminal, Terminal.set_input_mode,
      Terminal.implement, ScreenIo.implement, output.Backlog, Stdin, Signals.received, Clock, Timer,
      Log, Random, files, settings, tasks {
  with Stdout = output.NeverBlocking {}, Terminal = output.StopSecondTime {} {
    with ScreenIo = screen.io(), ScreenIo = output.SuspendTwice {} {
      run_and_save(edit state, path)
    }
  }
}

// Takes over the terminal, runs the view until it ends, and then puts the terminal back.
fn run_on_screen(edit state: State, path: Path) -> ui.Ending {
  (ending, received) = terminal.full_screen(time_to_stop, screen => {
    with output.Backlog = output.Unsent.new() {
      output.send_during(() => run_with_backlog(edit state, path, screen))
    }
  })

  // If a signal stopped the program, it exits by that signal once main has returned.
  if received is some(signal) { Signals.exit_with_signal(signal) }
  ending
}

fn run(path: Path) -> ui.Ending {
  // However the screen closes, what has failed is reported afterwards.
  claim after run_on_screen(_, _) returned _ { finish called }
  claim after run_on_screen(_, _) failed _ { finish called }
  claim if succeeds { finish never failed }

  // It succeeds only if the final save was made, and didn't fail.
  claim if succeeds {
    any PlanFile.make_final_save(ended, _, _) returned _ { ended.final_save_error is none }
  }

  year = Year.of(time.date(Clock.now()).year) else fail Failure { message: "the clock is wrong" }
  (_lock, loaded, expected) = folder.open(path) catch e { fail Failure { message: "{e}" } }
  spec on_disk = loaded
  var app = App.new(loaded, year)
  app.exported = folder.find_tables(path, [app.survey])
  var state = State { file: PlanFile.new(expected, proof_only(on_disk), app), app }
  ending = run_on_screen(edit state, path) catch e {
    finish(state)
    fail Failure { message: "can't use the terminal: {e}" }
  }

  finish(state)
  ending
}

// Fails if the final save or the last export did.
fn finish(state: State) {
  claim fails == (state.file.final_save_error is not none or state.export_error is not none)
  claim state.file.final_save_error is none or Console.print called

  var reasons = List<Text>()
  if state.file.final_save_error is some(reason) {
    Console.print(saved.encode(state.app.settled().plan))
    reasons.push(reason)
  }

  if state.export_error is some(reason) { reasons.push(reason) }
  if not reasons.is_empty() { fail Failure { message: reasons.join("; ") } }
}

fn main() -> u8 {
  options = cli.read<Options>("seabed") catch e { return cli.report(e) }
  ending = run(options.folder.path()) catch failure {
    return io.report(1, "seabed: {system.unquoted_line(failure.message)}")
  }

  match ending {
    :quit => 0
    :interrupted => 130  // as a shell reports Ctrl-C
  }
}
