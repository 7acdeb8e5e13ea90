// Judges a requirement's criteria by the states of their tests. Every test has to have a state.

import ./dossier { Criterion, Requirement }
import ./freshness { is_open_failure }
import ./report { Gap, TestState }

// Returns the requirement's tests that are valid evidence.
pub fn supporting_tests(requirement: Requirement, states: Map<Text, TestState>) -> List<Text> {
  claim every test in result { states.get(test) is some(:passed) }

  requirement.tests().filter(test => states[test] is :passed)
}

// Returns what's wrong with the requirement's test evidence.
pub fn gaps(requirement: Requirement, states: Map<Text, TestState>) -> List<Gap> {
  claim result.is_empty() == every criterion in requirement.criteria {
    criterion.tests.any(test => states.get(test) is some(:passed))
      and every test in criterion.tests {
        states.get(test) is some(state) and not is_open_failure(state)
      }
  }

  claim result.any(gap => gap.is_failure()) == any criterion in requirement.criteria {
    criterion.tests.any(test => states.get(test) is some(:failed))
  }

  claim every gap in result { gap is not :failure_below(_) }

  failures(requirement.tests(), states) + untested(requirement.criteria, states)
}

fn failures(tests: [Text], states: Map<Text, TestState>) -> List<Gap> {
  claim every test in tests { states.has(test) }
  claim result.is_empty() == every test in tests { not is_open_failure(states[test]) }
  claim result.any(gap => gap.is_failure()) == any test in tests { states[test] is :failed }

  tests.filter_map(test => failure_gap(test, states[test]))
}

fn untested(criteria: [Criterion], states: Map<Text, TestState>) -> List<Gap> {
  claim result.is_empty() == every criterion in criteria { not is_untested(criterion, states) }
  claim every gap in result { not gap.is_failure() }

  criteria
    .filter(criterion => is_untested(criterion, states))
    .map(criterion => Gap.untested(criterion))
}

// A failure is a gap of its own. That test has to pass anyway, and will then show the criterion.
fn is_untested(criterion: Criterion, states: Map<Text, TestState>) -> Bool {
  criterion.tests.all(test => states[test] is :never_run | :stale(:passed, _))
}

fn failure_gap(test: Str, state: TestState) -> Gap? {
  match state {
    :failed => :test_failed(test)
    :stale(:failed, _) => :failure_not_retested(test)
    :never_run | :passed | :stale(:passed, _) => none
  }
}
