// The program's time on the terminal, from its first frame to its final save.
import screen_io { ScreenIo }
import terminal
import extra/term_ui as ui
import ./app { App }
import ./exporting
import ./exports { Export }
import ./folder
import ./output
import ./saving { PlanFile, save_interval }
import ./suspending
import ./view

// How long the program has to finish after a signal such as SIGTERM.
const time_to_stop = 5s

// All that the keys can change.
pub type State {
  pub readonly app: App,
  pub readonly file: PlanFile,
  // Why the last export failed, until one succeeds.
  pub readonly export_error: Text? = none,
}
  // **A change is never taken to have been saved when it hasn't.**
  claim @file.keeps_track_of(@app)

pub fn State.new(take app: App, take file: PlanFile) -> State {
  proved require file.keeps_track_of(app)

  State { app, file }
}

// Takes over the terminal, runs the view until it ends, and then puts the terminal back.
pub fn take_over_terminal(edit state: State, path: Path) -> ui.Ending {
  (ending, received) = terminal.full_screen(time_to_stop, screen => {
    with output.Backlog = output.Unsent.new() {
      output.send_during(() => guard_against_stalls(edit state, path, screen))
    }
  })

  // If a signal stopped the program, it exits by that signal once main has returned.
  if received is some(signal) { Signals.exit_with_signal(signal) }
  ending
}

// **No output blocks the program before the final save,** since this list has no Stdout.write,
// Stdout.flush or Console. What's logged is held back until the screen closes.
fn guard_against_stalls(edit state: State, path: Path, screen: terminal.Screen) -> ui.Ending
    uses Stdout.write_unbuffered, Stdout.implement, Terminal, Terminal.set_input_mode,
      Terminal.implement, ScreenIo.implement, output.Backlog, Stdin, Signals.received, Clock, Timer,
      Log, Random, files, settings, tasks {
  with Stdout = output.NeverBlocking {}, suspending.Progress = suspending.Suspension.new() {
    with Stdout = suspending.DropBetweenStops {}, Terminal = suspending.RefuseFirstStop {} {
      with ScreenIo = screen.io(), ScreenIo = suspending.CallTwice {} {
        handle_keys_then_save(edit state, path)
      }
    }
  }
}

// The final save is made before the screen closes. After that a signal would end the program at
// once, and closing the screen waits for a terminal that may have stopped.
fn handle_keys_then_save(edit state: State, path: Path) -> ui.Ending {
  claim after ui.run returned _ { PlanFile.make_final_save called }
  claim if succeeds {
    any PlanFile.make_final_save(_, _, given) returned _ { identical(given, state.app) }
  }

  options = ui.Options { uses_mouse: false, uses_alt: false }
  ending = ui.run(edit state, options, (edit draft, edit provider) => with ui.View = edit provider {
    show(edit draft, path)
  })

  // A stalled terminal may hold up the end for long. So a new edit is saved first, and the final
  // save comes after, when the folder may have changed. Only that one's failure is reported.
  if not state.file.is_saved(state.app) {
    state.file.save(path, state.app) catch _ {}
  }

  _ = output.wait_until_sent()
  as_cleanup(() => state.file.make_final_save(path, state.app))
  ending
}

// Work goes on after a save fails, and the save is tried again.
fn show(edit state: State, path: Path) {
  claim if state.app.move is not none { folder.export never called }

  // A failed export is remembered until one succeeds.
  claim if folder.export failed _ { state.export_error is not none }
  claim state.export_error is not none or old state.export_error is none or folder.export returned _

  view.show(edit state.app)
  (wants_plan, wants_voyage) = (ui.is_pressed(:char('w')), ui.is_pressed(:char('W')))
  if wants_plan or wants_voyage {
    kind = if wants_plan { Export.whole_plan } else { :next_voyage }
    exporting.export(edit state.app, path, kind, edit state.export_error)
  }

  if not state.file.is_saved(state.app) and ui.every("save", save_interval) {
    state.app.autosave_error = none
    state.file.save(path, state.app) catch e { state.app.autosave_error = "{e}" }
  }
}
