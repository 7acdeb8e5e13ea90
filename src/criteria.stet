// Judges a requirement's criteria by the states of their tests.

part proofs/criteria

import ./dossier { Criterion, Dossier, Requirement }
import ./freshness { are_states_of }
import ./report { Gap, TestState }
import ./terms { has_test_gap, lists_just, names_test }

// Returns the requirement's tests that are valid evidence.
pub fn supporting_tests(requirement: Requirement, states: Map<Text, TestState>) -> List<Text> {
  proved require has_states(requirement, states)
  claim are_passed_tests(result, requirement, states)

  requirement.tests().filter(test => states[test] is :passed)
}

pub spec fn are_passed_tests(
  tests: [Text],
  requirement: Requirement,
  states: Map<Text, TestState>,
) -> Bool {
  (every test in tests {
    names_test(requirement, test) and states.get(test) is some(:passed)
  })
    and every criterion in requirement.criteria {
      every test in criterion.tests {
        states.get(test) is some(state) and (state is not :passed or tests.has(test))
      }
    }
}

// Returns what's wrong with the requirement's test evidence.
pub fn gaps(requirement: Requirement, states: Map<Text, TestState>) -> List<Gap> {
  proved require has_states(requirement, states)
  claim are_gaps(result, requirement, states)

  failed = failures(requirement.tests(), states)
  prove every gap: Gap {
    if is_gap(gap, requirement, states) and gap is not :untested(_) { failed.has(gap) }
  }

  failed + untested(requirement.criteria, states)
}

// Whether these are just the gaps that the states of the requirement's tests call for.
pub spec fn are_gaps(found: [Gap], requirement: Requirement, states: Map<Text, TestState>) -> Bool {
  lists_just(found, gap => is_gap(gap, requirement, states))
    and found.is_empty() == (every criterion in requirement.criteria {
      criterion.tests.any(test => states.get(test) is some(:passed))
        and every test in criterion.tests {
          states.get(test) is some(state) and not state.is_standing_failure()
        }
    })
    and found.any(gap => gap.is_failure()) == any criterion in requirement.criteria {
      criterion.tests.any(test => states.get(test) is some(:failed))
    }
}

spec fn is_gap(gap: Gap, requirement: Requirement, states: Map<Text, TestState>) -> Bool {
  match gap {
    :test_failed(test) => names_test(requirement, test) and states.get(test) is some(:failed)
    :failure_not_retested(test) =>
      names_test(requirement, test) and states.get(test) is some(:stale(:failed, _))
    :untested(criterion) => requirement.criteria.has(criterion) and lacks_results(criterion, states)
    else => false
  }
}

spec fn lacks_results(criterion: Criterion, states: Map<Text, TestState>) -> Bool {
  every test in criterion.tests { states.get(test) is some(:never_run | :stale(:passed, _)) }
}

pub spec fn has_states(requirement: Requirement, states: Map<Text, TestState>) -> Bool {
  every criterion in requirement.criteria {
    every test in criterion.tests { states.has(test) }
  }
}

// Returns the tests that have a standing failure but are in no criterion, in the dossier's order.
pub fn unnamed_failures(
  dossier: Dossier,
  named: Set<Text>,
  states: Map<Text, TestState>,
) -> List<Text> {
  proved require are_states_of(states, dossier), every test in dossier.tests { states.has(test.id) }
  proved require are_named_tests(named, dossier.requirements)
  claim result == terms.unnamed_failures_of(dossier)

  dossier.tests
    .filter(test => states[test.id].is_standing_failure() and not named.has(test.id))
    .map(test => test.id)
}

// Returns the tests that any criterion names.
pub fn named_tests(requirements: [Requirement]) -> Set<Text> {
  claim are_named_tests(result, requirements)

  var named = Set<Text>()
  for requirement in requirements { requirement.add_tests_to(edit named) }
  named
}

pub spec fn are_named_tests(named: Set<Text>, requirements: [Requirement]) -> Bool {
  every test: Text {
    named.has(test) == any requirement in requirements { names_test(requirement, test) }
  }
}

fn failures(tests: [Text], states: Map<Text, TestState>) -> List<Gap> {
  proved require every test in tests { states.has(test) }
  claim result.is_empty() == every test in tests { not states[test].is_standing_failure() }
  claim result.any(gap => gap.is_failure()) == any test in tests { states[test] is :failed }
  claim every gap in result {
    any test in tests { failure_gap(test, states[test]) == gap }
  }

  claim every test in tests {
    if failure_gap(test, states[test]) is some(gap) { result.has(gap) }
  }

  tests.filter_map(test => failure_gap(test, states[test]))
}

fn untested(criteria: [Criterion], states: Map<Text, TestState>) -> List<Gap> {
  proved require every criterion in criteria { criterion.tests.all(test => states.has(test)) }
  claim result.is_empty() == every criterion in criteria { not lacks_results(criterion, states) }
  claim every gap in result {
    gap is :untested(criterion) and criteria.has(criterion) and lacks_results(criterion, states)
  }

  claim every criterion in criteria {
    if lacks_results(criterion, states) { result.has(:untested(criterion)) }
  }

  lacking = Set.of(criteria.filter(criterion => is_untested(criterion, states)))
  lacking.map(criterion => Gap.untested(criterion))
}

// A failure is a gap of its own. That test has to pass anyway, and will then show the criterion.
inline fn is_untested(criterion: Criterion, states: Map<Text, TestState>) -> Bool {
  claim result == lacks_results(criterion, states)

  criterion.tests.all(test => states[test] is :never_run | :stale(:passed, _))
}

fn failure_gap(test: Str, state: TestState) -> Gap? {
  match state {
    :failed => :test_failed(test)
    :stale(:failed, _) => :failure_not_retested(test)
    :never_run | :passed | :stale(:passed, _) => none
  }
}
