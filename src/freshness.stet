// Works out which test results still say something about today's software.

part proofs/freshness

import ./changes { LastChanges }
import ./dossier { Change, Dossier, Run, Test }
import ./report { TestState }
import ./runs { deciding_runs }
import ./terms {
  has_distinct_tests, has_fresh_run, has_standing_failure, has_state, is_failing, is_valid_evidence,
}

// Whether each of these states says what the dossier does.
pub spec fn are_states_of(states: Map<Text, TestState>, dossier: Dossier) -> Bool {
  every id, state in states {
    state.is_standing_failure() == has_standing_failure(dossier, id)
      and (state is :passed) == is_valid_evidence(dossier, id)
      and (state is :failed) == is_failing(dossier, id)
  }
}

// Returns each test's state, by its id.
pub fn test_states(dossier: Dossier, changes: LastChanges) -> Map<Text, TestState> {
  proved require has_distinct_tests(dossier), changes.is_for(dossier)
  claim every test in dossier.tests { result.has(test.id) }
  claim are_states_of(result, dossier)
  claim result.size == dossier.tests.size and every i, entry in result.entry_list() {
    entry.key == dossier.tests[i].id and has_state(dossier, dossier.tests[i], entry.value)
  }

  runs = deciding_runs(dossier)
  var states = Map<Text, TestState>()
  for done, test in dossier.tests {
    invariant states.size == done and every i, entry in states.entry_list() {
      entry.key == dossier.tests[i].id and has_state(dossier, dossier.tests[i], entry.value)
    }

    state = state_of(test, runs[done], changes)
    prove if not state.is_standing_failure() {
      (state is :passed) == has_fresh_run(dossier, test, :passed)
    }

    prove if state.is_standing_failure() {
      (state is :failed) == has_fresh_run(dossier, test, :failed)
    }

    proof stale_state_names_its_changes(dossier, changes, test, runs[done], state)
    states[test.id] = state
  }

  states
}

// For a pass or an approval, a tie counts as stale, since nothing shows that it saw the change.
pub fn makes_pass_or_approval_stale(change: Change, evidence_at: Moment) -> Bool {
  change.made_at >= evidence_at
}

// For a failure it doesn't, since a change at that moment may be the very one that broke the test.
fn makes_failure_stale(change: Change, failed_at: Moment) -> Bool { change.made_at > failed_at }

fn state_of(test: Test, deciding: Run?, changes: LastChanges) -> TestState {
  claim result.is_standing_failure() == (deciding is some(last) and last.outcome == :failed)
  claim (result is :passed | :failed)
    == (deciding is some(last) and every component in test.components {
      change_making_stale(last, component, changes) is none
    })

  claim (result is :never_run) == (deciding is none)
  claim if result is :stale(_, ids) and deciding is some(last) {
    not ids.is_empty() and are_ids_making_stale(ids, last, test, changes)
  }

  run = deciding else return :never_run
  var later = Set<Text>()
  for i, component in test.components {
    invariant every id: Text {
      later.has(id) == any done in test.components[..i] {
        change_making_stale(run, done, changes) is some(made) and made.id == id
      }
    }

    if change_making_stale(run, component, changes) is some(change) { later.add(change.id) }
  }

  if not later.is_empty() { return :stale(run.outcome, later.into_list()) }
  if run.outcome == :passed { :passed } else { :failed }
}

// Returns the component's last change, if that makes the run stale.
fn change_making_stale(run: Run, component: Str, changes: LastChanges) -> read Change? {
  match run.outcome {
    :passed => {
      change = try changes.reaching(component)
      if makes_pass_or_approval_stale(change, run.started_at) { change } else { none }
    }
    // Only a direct change counts, or any change to shared code would buy another try.
    :failed => {
      change = try changes.made_to(component)
      if makes_failure_stale(change, run.started_at) { change } else { none }
    }
  }
}
