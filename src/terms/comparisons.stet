// How one dossier may differ from another, for the rules in proved.stet that compare two reports.

part of terms

pub spec fn only_adds_changes(before: Dossier, after: Dossier) -> Bool {
  after == Dossier { ..before, as_of: after.as_of, changes: after.changes }
    and every change in before.changes { after.changes.has(change) }
}

pub spec fn only_adds_dependencies(before: Dossier, after: Dossier) -> Bool {
  after == Dossier { ..before, dependencies: after.dependencies }
    and every dependency in before.dependencies { after.dependencies.has(dependency) }
}

pub spec fn differs_only_in_reserved_tests(before: Dossier, after: Dossier) -> Bool {
  after == Dossier { ..before, reserved_tests: after.reserved_tests }
}

// Whether all that's new is passes, each dated after the earlier dossier.
pub spec fn only_adds_passes(before: Dossier, after: Dossier) -> Bool {
  after == Dossier { ..before, as_of: after.as_of, runs: after.runs }
    and (every run in before.runs { after.runs.has(run) })
    and every run in after.runs {
      before.runs.has(run) or (run.outcome is :passed and run.started_at > before.as_of)
    }
}

// Whether each of the reruns has been run after `moment`.
pub spec fn has_rerun(dossier: Dossier, reruns: [Rerun], moment: Moment) -> Bool {
  every rerun in reruns {
    any run in dossier.runs { run.test == rerun.test and run.started_at > moment }
  }
}
