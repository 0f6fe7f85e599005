// The ways in which a test can end the program.
import unix
import server/scenarios { HostProcess, power_loss }

pub type Means = key(Str) | signal(unix.SignalKind) | closed_input | power_cut

// `failure_code` is the exit code if the final save or the last export has failed. An ending with
// no exit code leaves the program no time to save.
pub table Ending  | means: Means   | exit_code: Int? | failure_code: Int? {
  quit            | :key("q")      | 0               | 1
  ctrl_c          | :key("\x03")   | 130             | 1
  closed_terminal | :closed_input  | 130             | 1
  sigterm         | :signal(:term) | 143             | 143
  sighup          | :signal(:hup)  | 129             | 129
  sigint          | :signal(:int)  | 130             | 130
  sigquit         | :signal(:quit) | 131             | 131
  sigkill         | :signal(:kill) | none            | none
  power_cut       | :power_cut     | none            | none
}

pub fn Ending.is_orderly(self) -> Bool { @exit_code is not none }
fn Ending.is_key(self) -> Bool { @means is :key(_) }
fn Ending.is_caught_signal(self) -> Bool { @means is :signal(_) and @is_orderly() }

// These are for a test's parameters, and the lists below are for `each`.
pub type OrderlyEnding = Ending where it.is_orderly()
pub type KeyEnding = Ending where it.is_key()
pub type SignalEnding = Ending where it.is_caught_signal()

pub const orderly_endings = Ending.all.filter(ending => ending.is_orderly())
pub const signal_endings = Ending.all.filter(ending => ending.is_caught_signal())

// This doesn't wait for the program to end.
pub fn ask_to_end(program: HostProcess, ending: Ending) {
  match ending.means {
    :key(key) => program.type_text(key)
    :signal(kind) => program.signal(kind)
    :closed_input => program.close_input()
    :power_cut => power_loss()
  }
}

// Returns the exit code.
pub fn leave(program: HostProcess, ending: Ending) -> Int? {
  ask_to_end(program, ending)
  program.wait_for_exit(1s)
}
