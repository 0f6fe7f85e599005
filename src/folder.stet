// The folder that holds a plan and its exports. No other module uses files.
import io
import ./exports
import ./plan { Plan }
import ./saved
import ./survey { Survey }

pub type OpenError = in_use | unreadable(Text) | invalid(Text)

pub OpenError is Shown {
  fn text(self) -> Text {
    match self {
      :in_use => "that plan is open in another window"
      :unreadable(reason) => "can't open the plan: {reason}"
      :invalid(reason) => "plan.json isn't a valid plan: {reason}"
    }
  }
}

// Creates the folder if it's missing. Two copies of the program would overwrite each other's work,
// so hold the lock for as long as the plan may be saved.
pub fn open(folder: Path) -> (io.Lock, Plan) {
  // It starts a new plan only if there's no file, and never because one couldn't be read.
  claim if succeeds {
    (any io.read(_, _) returned contents { identical(saved.decode(contents), result.1) })
      or any io.read(_, _) failed error { error.reason is :missing }
  }

  claim never uses files except [files.read, io.make_folders, io.lock]

  io.make_folders(folder) catch e { fail OpenError.unreadable("{e}") }
  lock = io.lock("{folder}/", 0s) catch e {
    fail if e.reason is :busy { OpenError.in_use } else { OpenError.unreadable("{e}") }
  }

  bytes = io.read("{folder}/plan.json") catch e {
    if e.reason is :missing { return (lock, Plan.new()) }
    fail OpenError.unreadable("{e}")
  }

  (lock, saved.decode(bytes) catch e { fail OpenError.invalid("{e}") })
}

pub fn save(folder: Path, plan: Plan) {
  claim before io.save(_, contents, is_durable) {
    is_durable and contents == saved.encode(plan).bytes
  }

  claim if succeeds { io.save returned _ }
  claim never uses files except [io.save]

  io.save("{folder}/plan.json", saved.encode(plan))
}

// The old tables all go first, so that if this stops midway, none is left to be taken for a new
// one.
pub fn export(folder: Path, survey: Survey) {
  tables = [
    ("waypoints", exports.waypoints(survey)),
    ("crossings", exports.crossings(survey)),
    ("recovery", exports.recovery(survey)),
  ]

  for (name, _) in tables { io.remove("{folder}/{name}.csv") }
  for (name, rows) in tables { io.save("{folder}/{name}.csv", rows) }
}
