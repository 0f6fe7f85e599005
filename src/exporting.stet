// The export command, and the message that it leaves.
import ./app { App, Notice }
import ./exports { Export }
import ./folder
import ./survey { Survey }

// `error` is why the last export failed, until one succeeds.
pub fn export(edit app: App, path: Path, kind: Export, edit error: Text?) {
  claim app.follows(old app)

  // **Exporting never changes the plan, and is never a step for undo.**
  claim identical(app.survey, old app.survey) and app.has_history_of(old app)
  claim identical(app.move, old app.move) and app.revision == old app.revision

  // Only a move, or W with nothing planned, stops it. That doesn't count as an export.
  spec plan = old app.survey.plan
  spec is_refused = old app.move is not none
    or (kind is :next_voyage and every anchor in plan.anchors { plan.has_sailed(anchor.year) })
  claim if is_refused {
    folder.export never called and error == old error
  } else {
    folder.export called
  }

  claim before folder.export(_, survey, written) {
    identical(survey.plan, plan) and written == kind
  }

  if app.move is not none {
    return app.warn("put it down first with Enter, or put it back with Esc")
  }

  if kind is :next_voyage and app.survey.plan.first_planned_year() is none {
    return app.warn("nothing is planned, so there's no voyage to export")
  }

  counterpart = folder.export(path, app.survey.value, kind) catch e {
    // It may have failed before it touched the old tables, or after it wrote all of the new ones.
    var candidates: List<Frozen<Survey>> = [app.survey]
    if app.exported is :tables_of(earlier) { candidates.push(earlier) }
    app.exported = folder.find_tables(path, candidates)

    message = "the export is incomplete: {e}"
    error = message
    return app.warn(message)
  }

  app.exported = if counterpart is :incomplete { :out_of_date } else { :tables_of(app.survey) }
  error = none
  app.notice =
    export_notice(app.survey.value, kind, removed_counterpart: counterpart is :out_of_date)
}

fn export_notice(survey: Survey, kind: Export, removed_counterpart: Bool) -> Notice {
  problems = survey.problems.size
  is_warning = kind is :whole_plan and problems > 0
  var text = match kind {
    :next_voyage => {
      year = survey.plan.first_planned_year() else panic("a voyage was exported")
      "exported the voyage of {year} to voyage.csv"
    }
    _ if is_warning =>
      "exported, but the plan still has {problems.with_noun("problem", "problems")}"
    :whole_plan => "exported waypoints.csv, crossings.csv and recovery.csv"
  }

  if removed_counterpart {
    removed = kind.counterpart.tables().map(table => "{table.name}.csv").join(", ")
    text.add(". Removed as out of date: {removed}")
  }

  Notice { text, is_warning, wraps: true }
}
