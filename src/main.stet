// seabed FOLDER
//
// Plans the anchors and cables of a deep-sea telescope. The plan is saved in FOLDER as it changes.
import cli
import io
import screen_io { ScreenIo }
import system
import terminal
import time
import extra/term_ui as ui
import ./app { App }
import ./exporting
import ./exports { Export }
import ./folder
import ./output
import ./pile
import ./plan { Plan, Year }
import ./saved
import ./view

// Plans a telescope's anchors and cables. FOLDER holds the plan and its exports, and is created if
// it's missing.
data Options { folder: cli.File }

Options is cli.Cli { folder as "FOLDER" }

// How long the program has to finish after a signal such as SIGTERM.
const time_to_stop = 5s
pub const save_interval = 250ms

// **A file that can't be read is never overwritten.**
claim before folder.save(_, _, _) { folder.open returned _ }

claim never uses files except [
  folder.open,
  folder.save,
  folder.has_plan,
  folder.keep_unsaved,
  folder.export,
  folder.find_tables,
]

// It would wait for ever on a named pipe.
claim never uses io.read

// **A signal doesn't cut a save short,** since signals are caught while the screen is open.
claim before folder.save(_, _, _) inside terminal.full_screen { true }
claim before folder.keep_unsaved(_, _) inside terminal.full_screen { true }

// **A cable is never recorded as recovered while a laid cable lies on it.**
claim before Plan.recover(held, turn) { not pile.is_under_laid_cable(held, turn) }

type Failure { message: Text }

// `saved_plan` is the plan that was last read or saved, and `saved_revision` is its revision.
type State {
  app: App,
  expected: folder.Expected,
  saved_revision: Size,
  saved_plan: ProofOnly<Plan>,
  // Why the last export failed, until one succeeds.
  export_error: Text? = none,
  // Why the save at the end failed, and where the plan is instead.
  last_save_error: Text? = none,
}
  // **A change is never taken to have been saved when it hasn't.**
  claim @saved_revision <= @app.revision
  claim if @saved_revision == @app.revision { identical(@saved_plan, @app.settled().plan) }

fn State.is_saved(self) -> Bool { @saved_revision == @app.revision }

// Once the plan has been edited, this looks at the file too, since another program may have
// replaced or removed it after the last save.
fn State.needs_last_save(self, path: Path) -> Bool {
  if not @is_saved() { return true }
  @app.revision > 0 and not folder.has_plan(path, @app.settled().plan)
}

fn State.save(edit self, path: Path) {
  claim if succeeds { identical(@saved_plan, @app.settled().plan) }
  claim identical(@app.settled(), (old @app).settled())
  claim identical(@saved_plan, old @saved_plan)
    or any folder.save(_, written, _) returned _ { identical(written, @saved_plan) }

  folder.save(path, @app.settled().plan, edit @expected)
  (@saved_revision, @saved_plan) = (@app.revision, proof_only(@app.settled().plan))
  @app.save_error = none
}

// If this save fails, the plan is kept in a file of its own.
fn State.save_at_end(edit self, path: Path) {
  spec plan = (old @app).settled().plan
  claim identical(@app.settled(), (old @app).settled()) and @export_error == old @export_error
  claim @last_save_error is not none or identical(@saved_plan, plan)

  // **An edited plan is in the file at the end,** whatever was saved earlier.
  claim if @last_save_error is none and old @app.revision > 0 {
    (any folder.save(_, written, _) returned _ { identical(written, plan) })
      or any folder.read_regular(_, _) returned found { found == saved.encode(plan).bytes }
  }

  claim after folder.save(_, _, _) failed _ { folder.keep_unsaved called }
  claim before folder.keep_unsaved(_, kept) { identical(kept, plan) and folder.save failed _ }

  // A plan that was only looked at isn't written.
  claim if old @app.revision == 0 { folder.save never called }

  if not @needs_last_save(path) { return }
  @save(path) catch e {
    kept = (" and kept as {folder.keep_unsaved(path, @app.settled().plan)}") catch _ { "" }
    @last_save_error = "can't save the plan, so it's printed above{kept}: {e}"
  }
}

// Work goes on after a save fails, and the save is tried again.
fn show(edit state: State, path: Path) {
  claim if state.app.move is not none { folder.export never called }

  // A failed export is remembered until one succeeds.
  claim if folder.export failed _ { state.export_error is not none }
  claim state.export_error is not none or old state.export_error is none or folder.export returned _

  view.show(edit state.app)
  (wants_plan, wants_voyage) = (ui.is_pressed(:char('w')), ui.is_pressed(:char('W')))
  if wants_plan or wants_voyage {
    kind = if wants_plan { Export.whole_plan } else { :next_voyage }
    exporting.export(edit state.app, path, kind, edit state.export_error)
  }

  if not state.is_saved() and ui.every("save", save_interval) {
    state.save(path) catch e { state.app.save_error = "{e}" }
  }
}

// The last save is made before the screen closes. After that a signal would end the program at
// once, and closing the screen waits for a terminal that may have stopped.
fn run_and_save(edit state: State, path: Path) -> ui.Ending {
  claim after ui.run returned _ { State.save_at_end called }

  options = ui.Options { uses_mouse: false, uses_alt: false }
  ending = ui.run(edit state, options, (edit draft, edit provider) => with ui.View = edit provider {
    show(edit draft, path)
  })

  // A stalled terminal may hold up the end for long. So a new edit is saved first, and the last
  // save comes after, when the folder may have changed. Only that one's failure is reported.
  if not state.is_saved() {
    state.save(path) catch _ {}
  }

  _ = output.wait_until_sent()
  as_cleanup(() => state.save_at_end(path))
  ending
}

// **No output blocks the program before the last save,** since this list has no Stdout.write,
// Stdout.flush or Console. What's logged is held back until the screen closes.
fn run_with_backlog(edit state: State, path: Path, screen: terminal.Screen) -> ui.Ending
    uses Stdout.write_unbuffered, Stdout.implement, Terminal, Terminal.set_input_mode,
      Terminal.implement, ScreenIo.implement, output.Backlog, Stdin, Signals.received, Clock, Timer,
      Log, Random, files, settings, tasks {
  with Stdout = output.NeverBlocking {}, Terminal = output.StopSecondTime {} {
    with ScreenIo = screen.io(), ScreenIo = output.SuspendTwice {} {
      run_and_save(edit state, path)
    }
  }
}

// Takes over the terminal, runs the view until it ends, and then puts the terminal back.
fn run_on_screen(edit state: State, path: Path) -> ui.Ending {
  (ending, received) = terminal.full_screen(time_to_stop, screen => {
    with output.Backlog = output.Unsent.new() {
      output.send_during(() => run_with_backlog(edit state, path, screen))
    }
  })

  // If a signal stopped the program, it exits by that signal once main has returned.
  if received is some(signal) { Signals.exit_with_signal(signal) }
  ending
}

fn run(path: Path) -> ui.Ending {
  // However the screen closes, what has failed is reported afterwards.
  claim after run_on_screen(_, _) returned _ { finish called }
  claim after run_on_screen(_, _) failed _ { finish called }
  claim if succeeds { finish never failed }

  // It succeeds only if the last save was made, and didn't fail.
  claim if succeeds {
    any State.save_at_end(ended, _) returned _ { ended.last_save_error is none }
  }

  year = Year.of(time.date(Clock.now()).year) else fail Failure { message: "the clock is wrong" }
  (_lock, loaded, expected) = folder.open(path) catch e { fail Failure { message: "{e}" } }
  spec on_disk = loaded
  var app = App.new(loaded, year)
  app.exported = folder.find_tables(path, [app.survey])
  var state = State { saved_revision: app.revision, saved_plan: proof_only(on_disk), app, expected }
  ending = run_on_screen(edit state, path) catch e {
    finish(state)
    fail Failure { message: "can't use the terminal: {e}" }
  }

  finish(state)
  ending
}

// Fails if the last save or the last export did.
fn finish(state: State) {
  claim fails == (state.last_save_error is not none or state.export_error is not none)
  claim state.last_save_error is none or Console.print called

  var reasons = List<Text>()
  if state.last_save_error is some(reason) {
    Console.print(saved.encode(state.app.settled().plan))
    reasons.push(reason)
  }

  if state.export_error is some(reason) { reasons.push(reason) }
  if not reasons.is_empty() { fail Failure { message: reasons.join("; ") } }
}

fn main() -> u8 {
  options = cli.read<Options>("seabed") catch e { return cli.report(e) }
  ending = run(options.folder.path()) catch failure {
    return io.report(1, "seabed: {system.unquoted_line(failure.message)}")
  }

  match ending {
    :quit => 0
    :interrupted => 130  // as a shell reports Ctrl-C
  }
}
