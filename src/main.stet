// seabed FOLDER
//
// Plans the anchors and cables of a deep-sea telescope. The plan is in FOLDER/plan.json.
import cli
import io
import screen_io { ScreenIo }
import system
import terminal
import time
import extra/term_ui as ui
import ./app { App }
import ./plan { Plan, Year }
import ./saved
import ./view

// Plans a telescope's anchors and cables. FOLDER holds the plan and its exports, and is created if
// it's missing.
data Options { folder: cli.File }

Options is cli.Cli { folder as "FOLDER" }

// How long the program has to finish after a signal such as SIGTERM.
const time_to_stop = 5s

type Failure { message: Text }

fn load(folder: Path) -> Plan {
  bytes = io.read("{folder}/plan.json") catch e {
    if e.reason is :missing { return Plan.new() }
    fail Failure { message: "can't read the plan: {e}" }
  }

  saved.decode(bytes) catch e {
    fail Failure { message: "plan.json isn't a valid plan: {e}" }
  }
}

// Takes over the terminal, runs the view until it ends, and then puts the terminal back.
fn run_on_screen(edit app: App) -> ui.Ending {
  options = ui.Options { uses_mouse: false, uses_alt: false }
  (ending, received) = terminal.full_screen(time_to_stop, screen => with ScreenIo = screen.io() {
    ui.run(edit app, options, (edit draft, edit provider) => with ui.View = edit provider {
      view.show(edit draft)
    })
  })

  // If a signal stopped the program, it exits by that signal once main has returned.
  if received is some(signal) { Signals.exit_with_signal(signal) }
  ending
}

fn run(folder: Path) -> ui.Ending {
  year = Year.of(time.date(Clock.now()).year) else fail Failure { message: "the clock is wrong" }
  var app = App.new(load(folder), year)
  run_on_screen(edit app) catch e { fail Failure { message: "can't use the terminal: {e}" } }
}

fn main() -> u8 {
  options = cli.read<Options>("seabed") catch e { return cli.report(e) }
  ending = run(options.folder.path()) catch failure {
    return io.report(1, "seabed: {system.unquoted_line(failure.message)}")
  }

  match ending {
    :quit => 0
    :interrupted => 130  // as a shell reports Ctrl-C
  }
}
