// The folder that holds a plan and its exports. No other module uses files.
import file_details
import io
import system
import ./exports { Export, Exported, Table }
import ./plan { Plan }
import ./saved
import ./survey { Survey }

pub type OpenError = in_use | unreadable(Text) | invalid(Text)

pub OpenError is Shown {
  fn text(self) -> Text {
    match self {
      :in_use => "that plan is open in another window"
      :unreadable(reason) => "can't open the plan: {reason}"
      :invalid(reason) => "plan.json isn't a valid plan: {reason}"
    }
  }
}

// The contents that plan.json may have if no other program has touched it. A save that fails may or
// may not have replaced the file, so each adds one, until the file is next read.
pub type Expected { versions: List<Frozen<List<u8>>> = [] }

fn Expected.has(self, contents: [u8]) -> Bool {
  @versions.any(version => version.value == contents)
}

pub type Replaced {}

pub Replaced is Shown {
  fn text(self) -> Text {
    "another program changed plan.json, which has to be moved away first"
  }
}

// Creates the folder if it's missing. Two copies of the program would get in each other's way, so
// hold the lock for as long as the plan may be saved.
pub fn open(folder: Path) -> (io.Lock, Plan, Expected) {
  // It starts a new plan only if there's no file, and never because one couldn't be read.
  claim if succeeds {
    (any read_regular(_, _) returned contents { identical(saved.decode(contents), result.1) })
      or any read_regular(_, _) failed error { error.reason is :missing }
  }

  claim if succeeds {
    every contents: List<u8> {
      if result.2.has(contents) {
        any read_regular(_, _) returned found { found == contents }
      }
    }
  }

  claim never uses files except [files.read, io.make_folders, io.lock]

  io.make_folders(folder) catch e { fail OpenError.unreadable("{e}") }
  lock = io.lock("{folder}/", 0s) catch e {
    fail if e.reason is :busy { OpenError.in_use } else { OpenError.unreadable("{e}") }
  }

  bytes = read_regular("{folder}/plan.json") catch e {
    if e.reason is :missing { return (lock, Plan.new(), Expected {}) }
    fail OpenError.unreadable("{e}")
  }

  plan = saved.decode(bytes) catch e { fail OpenError.invalid("{e}") }
  (lock, plan, Expected { versions: [Frozen.of(bytes)] })
}

pub fn save(folder: Path, plan: Plan, edit expected: Expected) {
  claim before io.save(_, contents, is_durable) {
    is_durable and contents == saved.encode(plan).bytes
  }

  // **What another program has put in the file is never overwritten.**
  claim before io.save(path, contents, _) {
    (any read_regular(from, _) returned found {
      from == path and (found == contents or (old expected).has(found))
    }) or any read_regular(from, _) failed error { from == path and error.reason is :missing }
  }

  // So that check can't be passed by coming to expect what another program wrote.
  claim every contents: List<u8> {
    if expected.has(contents) {
      (old expected).has(contents) or contents == saved.encode(plan).bytes
    }
  }

  // **This program's own file is never taken for another's.** A save that fails forgets nothing,
  // unless it has seen what the file holds, and then it still expects that.
  claim every contents: List<u8> {
    if fails and (old expected).has(contents) {
      expected.has(contents) or any read_regular(_, _) returned found { found != contents }
    }
  }

  claim if io.save called { expected.has(saved.encode(plan)) }
  claim if fails Replaced(_) {
    any read_regular(_, _) returned found { not (old expected).has(found) }
  }

  claim if succeeds { io.save returned _ }
  claim never uses files except [files.read, io.save]

  contents = Frozen.of(saved.encode(plan).into_bytes())
  file: Path = "{folder}/plan.json"
  found: List<u8>? = read_regular(file) catch io.Error { reason: :missing, .. } { none }

  // A missing file rules nothing out, since it may come back with its folder.
  if found is some(bytes) {
    if bytes != contents.value and not expected.has(bytes) { fail Replaced {} }
    expected.versions = [Frozen.of(bytes)]
  }

  if not expected.has(contents.value) { expected.versions.push(contents) }
  io.save(file, contents.value)
  expected.versions = [contents]
}

// Writes a plan that couldn't be saved to a file of its own, and returns that file's name.
pub fn keep_unsaved(folder: Path, plan: Plan) -> Text {
  claim before io.save_new(_, contents, _) { contents == saved.encode(plan).bytes }
  claim if succeeds { io.save_new returned _ }

  // **No earlier unsaved plan is overwritten.**
  claim never uses files except [io.save_new]

  contents = saved.encode(plan)
  var number = 0
  loop {
    number += 1
    name = "unsaved-{number}.json"
    io.save_new("{folder}/{name}", contents) catch io.Error { reason: :exists, .. } { continue }
    return name
  }
}

// Whether plan.json is just what a save of this plan would write.
pub fn has_plan(folder: Path, plan: Plan) -> Bool {
  claim never uses files except [files.read]

  holds("{folder}/plan.json", saved.encode(plan))
}

// What a folder has of one export's tables: none, all or just some of a plan's, or one that isn't
// that plan's.
pub type Found = nothing | complete | incomplete | out_of_date

// The old tables all go first, so that one can't be taken for a new one if this stops midway. The
// counterpart's go with them if they're out of date. Returns what was found of those.
pub fn export(folder: Path, survey: Survey, kind: Export) -> Found {
  tables = kind.tables().map(table => (file_of(folder, table), table.rows(survey)))
  counterpart = look_for(folder, survey, kind.counterpart)
  old_tables: [Table] = if counterpart is :out_of_date { Table.all } else { kind.tables() }
  for table in old_tables { io.remove(file_of(folder, table)) }
  for (file, rows) in tables { io.save(file, rows) }
  counterpart
}

fn file_of(folder: Path, table: Table) -> Path { "{folder}/{table.name}.csv" }

// Looks at the folder's tables, to see whether they're just those of one of these plans.
pub fn find_tables(folder: Path, candidates: [Frozen<Survey>]) -> Exported {
  claim never uses files except [files.read]

  if Table.all.all(table => is_missing(file_of(folder, table))) { return :nothing }
  for survey in candidates {
    if Export.all.all(kind => look_for(folder, survey.value, kind) is :nothing | :complete) {
      return :tables_of(survey)
    }
  }

  :out_of_date
}

fn look_for(folder: Path, survey: Survey, kind: Export) -> Found {
  present = kind.tables().filter(table => not is_missing(file_of(folder, table)))
  if present.is_empty() { return :nothing }
  for table in present {
    // With nothing planned, any voyage.csv is of another plan.
    rows = table.rows(survey) catch _ { return :out_of_date }
    if not holds(file_of(folder, table), rows) { return :out_of_date }
  }

  if present == kind.tables() { :complete } else { :incomplete }
}

fn is_missing(file: Path) -> Bool {
  (io.stat(file) catch _ { return false }) is none
}

fn holds(file: Path, contents: [u8]) -> Bool {
  (read_regular(file, max_bytes: contents.size) == contents) catch _ { false }
}

// Unlike `io.read`, this refuses a named pipe, which it would otherwise wait on for ever.
fn read_regular(file: Path, max_bytes: Int = system.no_limit) -> List<u8> {
  claim before file_details.open_regular_file(opened) { opened == file }
  claim if succeeds {
    any io.File.read_all(_, _) returned contents { contents == result }
  }

  claim if fails io.Error { reason: :missing, .. } {
    (any file_details.open_regular_file(_) failed error { error.reason is :missing })
      or any io.File.read_all(_, _) failed error { error.reason is :missing }
  }

  file_details.open_regular_file(file).read_all(max_bytes)
}
