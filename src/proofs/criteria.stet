// Why going by the tests' states gives the same answers as going by the dossier.

part of criteria

pub proof fn support_follows_the_dossier(
  dossier: Dossier,
  requirement: Requirement,
  states: Map<Text, TestState>,
  tests: [Text],
) {
  require are_states_of(states, dossier), are_passed_tests(tests, requirement, states)
  claim terms.are_supporting_tests(dossier, requirement, tests)
}

pub proof fn gaps_follow_the_dossier(
  dossier: Dossier,
  requirement: Requirement,
  states: Map<Text, TestState>,
) {
  require are_states_of(states, dossier), has_states(requirement, states)
  claim every gap: Gap {
    is_gap(gap, requirement, states) == has_test_gap(dossier, requirement, gap)
  }
}
