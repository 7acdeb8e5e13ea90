// What the runs of a test say about today's software.

part of terms

// Whether no change was made to one of these components strictly after `moment`. This is what keeps
// a failure fresh, so dependencies don't count, and nor does a change at that very moment.
pub spec fn is_unchanged_after(dossier: Dossier, components: [Text], moment: Moment) -> Bool {
  every change in dossier.changes {
    if components.has(change.component) { change.made_at <= moment }
  }
}

// Whether every change that reaches one of these components came strictly before `moment`. This is
// what keeps a pass fresh, so dependencies count, and so does a change at that very moment.
pub spec fn is_unreached_at_or_after(dossier: Dossier, components: [Text], moment: Moment) -> Bool {
  every change in dossier.changes {
    if reaches_any(dossier.dependencies, change.component, components) { change.made_at < moment }
  }
}

pub spec fn covers(dossier: Dossier, id: Str, component: Str) -> Bool {
  any test in dossier.tests { test.id == id and test.components.has(component) }
}

// Whether the change is to something that the failed test covers, strictly after the failure, and
// the test has passed strictly after it.
pub spec fn answers(dossier: Dossier, change: Change, failure: Run) -> Bool {
  covers(dossier, failure.test, change.component)
    and failure.started_at < change.made_at
    and any run in dossier.runs {
      run.test == failure.test and run.outcome == :passed and change.made_at < run.started_at
    }
}

pub spec fn is_standing_failure(dossier: Dossier, run: Run) -> Bool {
  run.outcome == :failed and every change in dossier.changes { not answers(dossier, change, run) }
}

pub spec fn has_standing_failure(dossier: Dossier, test: Str) -> Bool {
  any run in dossier.runs { run.test == test and is_standing_failure(dossier, run) }
}

// Whether the test has had this outcome since the last change to anything that it covers. Only a
// pass is affected by dependencies, or by a change at its own moment.
pub spec fn has_fresh_run(dossier: Dossier, test: Test, outcome: Outcome) -> Bool {
  any run in dossier.runs {
    run.test == test.id and run.outcome == outcome and match outcome {
      :passed => is_unreached_at_or_after(dossier, test.components, run.started_at)
      :failed => is_unchanged_after(dossier, test.components, run.started_at)
    }
  }
}

// Whether the test with this id may support the release.
pub spec fn is_valid_evidence(dossier: Dossier, id: Str) -> Bool {
  not has_standing_failure(dossier, id)
    and any test in dossier.tests { test.id == id and has_fresh_run(dossier, test, :passed) }
}

// Whether the test with this id fails on today's software.
pub spec fn is_failing(dossier: Dossier, id: Str) -> Bool {
  has_standing_failure(dossier, id)
    and any test in dossier.tests { test.id == id and has_fresh_run(dossier, test, :failed) }
}

pub spec fn names_test(requirement: Requirement, test: Str) -> Bool {
  any criterion in requirement.criteria { criterion.tests.has(test) }
}

// Whether the test has a standing failure, and no criterion names it.
pub spec fn is_unnamed_failure(dossier: Dossier, test: Str) -> Bool {
  has_standing_failure(dossier, test)
    and every requirement in dossier.requirements { not names_test(requirement, test) }
}

// The ids of the tests that have such a failure, in the dossier's order.
pub spec fn unnamed_failures_of(dossier: Dossier) -> [Text] {
  dossier.tests.filter(test => is_unnamed_failure(dossier, test.id)).map(test => test.id)
}

// Whether these are all of the requirement's tests that are valid evidence, and no others.
pub spec fn are_supporting_tests(
  dossier: Dossier,
  requirement: Requirement,
  tests: [Text],
) -> Bool {
  (every test in tests {
    names_test(requirement, test) and is_valid_evidence(dossier, test)
  })
    and every criterion in requirement.criteria {
      every test in criterion.tests {
        if is_valid_evidence(dossier, test) { tests.has(test) }
      }
    }
}

// Whether each criterion has valid evidence, and no failure is left unanswered.
pub spec fn is_tested(dossier: Dossier, requirement: Requirement) -> Bool {
  every criterion in requirement.criteria {
    (any test in criterion.tests { is_valid_evidence(dossier, test) })
      and every test in criterion.tests { not has_standing_failure(dossier, test) }
  }
}

pub spec fn has_failing_test(dossier: Dossier, requirement: Requirement) -> Bool {
  any criterion in requirement.criteria {
    any test in criterion.tests { is_failing(dossier, test) }
  }
}

// Whether there's a finding for each test, in the dossier's order, with the state that it has.
pub spec fn are_test_findings(dossier: Dossier, findings: [TestFinding]) -> Bool {
  findings.size == dossier.tests.size and every i, finding in findings {
    finding.test == dossier.tests[i].id and has_state(dossier, dossier.tests[i], finding.state)
  }
}

pub spec fn has_state(dossier: Dossier, test: Test, state: TestState) -> Bool {
  match state {
    :never_run => every run in dossier.runs { run.test != test.id }
    :passed => is_valid_evidence(dossier, test.id)
    :failed => is_failing(dossier, test.id)
    :stale(outcome, ids) => (outcome is :failed) == has_standing_failure(dossier, test.id)
      and not ids.is_empty()
      and any run in dossier.runs {
        run.outcome == outcome
          and is_last_with_its_outcome(dossier, test, run)
          and are_changes_making_stale(dossier, test, run, ids)
      }
  }
}

pub spec fn is_last_with_its_outcome(dossier: Dossier, test: Test, last: Run) -> Bool {
  last.test == test.id and every run in dossier.runs {
    if run.test == test.id and run.outcome == last.outcome { run.started_at <= last.started_at }
  }
}

// Whether these are the changes that the run has to name, if it's stale.
pub spec fn are_changes_making_stale(dossier: Dossier, test: Test, run: Run, ids: [Text]) -> Bool {
  match run.outcome {
    :passed => are_reaching_changes_at_or_after(dossier, test, run.started_at, ids)
    :failed => are_direct_changes_after(dossier, test, run.started_at, ids)
  }
}

// Whether the ids name just the last change of each covered component that's been reached at or
// after `moment`.
spec fn are_reaching_changes_at_or_after(
  dossier: Dossier,
  test: Test,
  moment: Moment,
  ids: [Text],
) -> Bool {
  (every id in ids {
    any last in dossier.changes {
      last.id == id
        and last.made_at >= moment
        and any component in test.components { is_last_to_reach(dossier, last, component) }
    }
  })
    and every component in test.components {
      every change in dossier.changes {
        if reaches(dossier.dependencies, change.component, component) and change.made_at >= moment {
          any last in dossier.changes {
            is_last_to_reach(dossier, last, component) and ids.has(last.id)
          }
        }
      }
    }
}

// Whether the ids name just the latest change to each covered component that changed after
// `moment`.
spec fn are_direct_changes_after(
  dossier: Dossier,
  test: Test,
  moment: Moment,
  ids: [Text],
) -> Bool {
  (every id in ids {
    any last in dossier.changes {
      last.id == id
        and is_direct_change_after(last, test, moment)
        and is_latest_direct_change(dossier, last)
    }
  })
    and every change in dossier.changes {
      if is_direct_change_after(change, test, moment) {
        any last in dossier.changes {
          last.component == change.component
            and is_latest_direct_change(dossier, last)
            and ids.has(last.id)
        }
      }
    }
}

spec fn is_direct_change_after(change: Change, test: Test, moment: Moment) -> Bool {
  test.components.has(change.component) and change.made_at > moment
}

// Whether no later change was made to the same component.
pub spec fn is_latest_direct_change(dossier: Dossier, last: Change) -> Bool {
  every change in dossier.changes {
    if change.component == last.component { change.made_at <= last.made_at }
  }
}
