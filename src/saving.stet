// Keeping plan.json in step with the open plan, by *autosaves* as the engineer works, and one
// *final save* as the program ends.
import ./app { App }
import ./folder
import ./plan { Plan }
import ./saved

pub const save_interval = 250ms

// What's known of plan.json. `saved_plan` is the plan that was last read or saved, and
// `saved_revision` is its revision.
pub type PlanFile {
  expected: folder.Expected,
  pub readonly saved_revision: Size,
  pub readonly saved_plan: ProofOnly<Plan>,
  // Why the final save failed, and where the plan is instead. This is printed at the end.
  pub readonly final_save_error: Text? = none,
}

// Whether the revisions can be trusted to say if this app's plan has been saved.
pub spec fn PlanFile.keeps_track_of(self, app: App) -> Bool {
  @saved_revision <= app.revision
    and if @saved_revision == app.revision { identical(@saved_plan, app.settled().plan) }
}

// `on_disk` is the plan that has just been read, and `app` has been opened on it.
pub fn PlanFile.new(
  take expected: folder.Expected,
  on_disk: ProofOnly<Plan>,
  app: App,
) -> PlanFile {
  proved require identical(on_disk, app.settled().plan)

  claim result.keeps_track_of(app)

  PlanFile { expected, saved_revision: app.revision, saved_plan: on_disk }
}

pub fn PlanFile.is_saved(self, app: App) -> Bool { @saved_revision == app.revision }

pub fn PlanFile.save(edit self, path: Path, app: App) {
  claim if (old self).keeps_track_of(app) { @keeps_track_of(app) }
  claim if succeeds { identical(@saved_plan, app.settled().plan) }
  claim identical(@saved_plan, old @saved_plan)
    or any folder.save(_, written, _) returned _ { identical(written, @saved_plan) }

  folder.save(path, app.settled().plan, edit @expected)
  (@saved_revision, @saved_plan) = (app.revision, proof_only(app.settled().plan))
}

// Once the plan has been edited, this looks at the file too, since another program may have
// replaced or removed it after the latest autosave.
fn PlanFile.needs_final_save(self, path: Path, app: App) -> Bool {
  if not @is_saved(app) { return true }
  app.revision > 0 and not folder.has_plan(path, app.settled().plan)
}

// If this save fails, the plan is kept in a file of its own.
pub fn PlanFile.make_final_save(edit self, path: Path, app: App) {
  proved require @keeps_track_of(app)

  spec plan = app.settled().plan
  claim @keeps_track_of(app)
  claim @final_save_error is not none or identical(@saved_plan, plan)

  // **An edited plan is in the file at the end,** whatever was saved earlier.
  claim if @final_save_error is none and app.revision > 0 {
    (any folder.save(_, written, _) returned _ { identical(written, plan) })
      or any folder.read_regular(_, _) returned found { found == saved.encode(plan).bytes }
  }

  claim after folder.save(_, _, _) failed _ { folder.keep_unsaved called }
  claim before folder.keep_unsaved(_, kept) { identical(kept, plan) and folder.save failed _ }

  // A plan that was only looked at isn't written.
  claim if app.revision == 0 { folder.save never called }

  if not @needs_final_save(path, app) { return }
  @save(path, app) catch e {
    kept = (" and kept as {folder.keep_unsaved(path, app.settled().plan)}") catch _ { "" }
    @final_save_error = "can't save the plan, so it's printed above{kept}: {e}"
  }
}
