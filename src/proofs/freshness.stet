// Why a stale run names the changes that the terms call for.

part of freshness

spec fn are_ids_making_stale(ids: [Text], run: Run, test: Test, changes: LastChanges) -> Bool {
  every id: Text {
    ids.has(id) == any component in test.components {
      change_making_stale(run, component, changes) is some(change) and change.id == id
    }
  }
}

proof fn stale_state_names_its_changes(
  dossier: Dossier,
  changes: LastChanges,
  test: Test,
  deciding: Run?,
  state: TestState,
) {
  require changes.is_for(dossier)
  require if state is :stale(_, ids) and deciding is some(run) {
    are_ids_making_stale(ids, run, test, changes)
  }

  claim if state is :stale(_, ids) and deciding is some(run) {
    terms.are_changes_making_stale(dossier, test, run, ids)
  }

  :stale(_, ids) = state else return
  run = deciding else return
  if run.outcome is :failed {
    prove every component in test.components {
      if changes.made_to(component) is some(last) {
        dossier.changes.has(last)
          and last.component == component
          and terms.is_latest_direct_change(dossier, last)
          and if last.made_at > run.started_at { ids.has(last.id) }
      }
    }
  }
}
