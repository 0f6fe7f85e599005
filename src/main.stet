// seabed FOLDER
//
// Plans the anchors and cables of a deep-sea telescope. The plan is saved in FOLDER as it changes.
import cli
import io
import system
import terminal
import time
import extra/term_ui as ui
import ./app { App }
import ./folder
import ./pile
import ./plan { Plan, Year }
import ./saved
import ./saving { PlanFile }
import ./window { State }

// Plans a telescope's anchors and cables. FOLDER holds the plan and its exports, and is created if
// it's missing.
data Options { folder: cli.File }

Options is cli.Cli { folder as "FOLDER" }

// **A file that can't be read is never overwritten.**
claim before folder.save(_, _, _) { folder.open returned _ }

claim never uses files except [
  folder.open,
  folder.save,
  folder.has_plan,
  folder.keep_unsaved,
  folder.export,
  folder.find_tables,
]

// It would wait for ever on a named pipe.
claim never uses io.read

// **A signal doesn't cut a save short,** since signals are caught while the screen is open.
claim before folder.save(_, _, _) inside terminal.full_screen { true }
claim before folder.keep_unsaved(_, _) inside terminal.full_screen { true }

// **A cable is never recorded as recovered while a laid cable lies on it.**
claim before Plan.recover(held, turn) { not pile.is_under_laid_cable(held, turn) }

type Failure { message: Text }

// Opens the plan in this folder, gives it to the engineer, and reports what has failed at the end.
fn edit_plan_in(path: Path) -> ui.Ending {
  // However the screen closes, what has failed is reported afterwards.
  claim after window.take_over_terminal(_, _) returned _ { report_failures called }
  claim after window.take_over_terminal(_, _) failed _ { report_failures called }
  claim if succeeds { report_failures never failed }

  // It succeeds only if the final save was made, and didn't fail.
  claim if succeeds {
    any PlanFile.make_final_save(ended, _, _) returned _ { ended.final_save_error is none }
  }

  year = Year.of(time.date(Clock.now()).year) else fail Failure { message: "the clock is wrong" }
  (_lock, loaded, expected) = folder.open(path) catch e { fail Failure { message: "{e}" } }
  spec on_disk = loaded
  var app = App.new(loaded, year)
  app.exported = folder.find_tables(path, [app.survey])
  file = PlanFile.new(expected, proof_only(on_disk), app)
  var state = State.new(app, file)
  ending = window.take_over_terminal(edit state, path) catch e {
    report_failures(state)
    fail Failure { message: "can't use the terminal: {e}" }
  }

  report_failures(state)
  ending
}

// Fails if the final save or the last export did.
fn report_failures(state: State) {
  claim fails == (state.file.final_save_error is not none or state.export_error is not none)
  claim state.file.final_save_error is none or Console.print called

  var reasons = List<Text>()
  if state.file.final_save_error is some(reason) {
    Console.print(saved.encode(state.app.settled().plan))
    reasons.push(reason)
  }

  if state.export_error is some(reason) { reasons.push(reason) }
  if not reasons.is_empty() { fail Failure { message: reasons.join("; ") } }
}

fn main() -> u8 {
  options = cli.read<Options>("seabed") catch e { return cli.report(e) }
  ending = edit_plan_in(options.folder.path()) catch failure {
    return io.report(1, "seabed: {system.unquoted_line(failure.message)}")
  }

  match ending {
    :quit => 0
    :interrupted => 130  // as a shell reports Ctrl-C
  }
}
