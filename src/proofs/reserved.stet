// Lemmas that the terms for tests and findings don't depend on which tests are reserved.

part of terms

pub proof fn state_ignores_reserving(
  before: Dossier,
  after: Dossier,
  test: Test,
  state: TestState,
) {
  require differs_only_in_reserved_tests(before, after)
  claim if has_state(after, test, state) { has_state(before, test, state) }
}

pub proof fn finding_ignores_reserving(before: Dossier, after: Dossier, at: Int, finding: Finding) {
  require differs_only_in_reserved_tests(before, after)
  claim if is_finding_on(after, at, finding) { is_finding_on(before, at, finding) }

  evidence_ignores_reserving(before, after)
  prove every i in 0..before.requirements.size {
    falls_short_within(after, i) == falls_short_within(before, i)
      and fails_within(after, i) == fails_within(before, i)
  }

  prove every gap: Gap { has_own_gap(after, at, gap) == has_own_gap(before, at, gap) }
  prove every gap: Gap { has_gap(after, at, gap) == has_gap(before, at, gap) }
}

proof fn evidence_ignores_reserving(before: Dossier, after: Dossier) {
  require differs_only_in_reserved_tests(before, after)
  claim every test: Text {
    has_standing_failure(after, test) == has_standing_failure(before, test)
      and is_valid_evidence(after, test) == is_valid_evidence(before, test)
      and is_failing(after, test) == is_failing(before, test)
  }

  claim every at in 0..before.requirements.size {
    is_shown(after, at) == is_shown(before, at)
      and is_refuted(after, at) == is_refuted(before, at)
      and has_exception(after, at) == has_exception(before, at)
  }
}
