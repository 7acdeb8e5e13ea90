// Why the gaps and statuses that `judge` works out are the ones that the terms call for.

part of findings

// A requirement's own gaps are those of its tests and of its reviews, or that it has neither.
proof fn own_gaps_are_exact(
  dossier: Dossier,
  at: Int,
  hierarchy: Hierarchy,
  states: Map<Text, TestState>,
  test_gaps: [Gap],
  review_gaps: [Gap],
  gaps: [Gap],
) {
  require 0 <= at < dossier.requirements.size, hierarchy.requirements == dossier.requirements

  spec requirement = dossier.requirements[at]

  require are_states_of(states, dossier), criteria.has_states(requirement, states)
  require criteria.are_gaps(test_gaps, requirement, states)
  require reviews.are_gaps(review_gaps, dossier, at)
  require gaps
    == if has_nothing_to_verify_it(requirement, hierarchy.children[at]) {
      test_gaps + review_gaps + [:nothing_verifies_it]
    } else {
      test_gaps + review_gaps
    }

  claim are_own_gaps(gaps, dossier, at)

  criteria.gaps_follow_the_dossier(dossier, requirement, states)
  prove lists_just(test_gaps, gap => terms.has_test_gap(dossier, requirement, gap))
  prove has_failure(gaps) == is_refuted(dossier, at)
}

// Whether the finding has the status and the gaps that these parts call for.
spec fn is_made_from(
  finding: Finding,
  gaps: [Gap],
  relief: Relief,
  has_excused_below: Bool,
) -> Bool {
  is_status_for(finding.status, gaps, relief)
    and finding.relies_on_exception == (finding.status is :met and has_excused_below)
    and finding.gaps.is_empty() == gaps.is_empty()
    and every gap: Gap {
      finding.gaps.has(gap)
        == (gaps.has(gap) or (finding.status.holds_up_release() and relief.lacks(gap)))
    }
}

// A claim can't call `status_of` on two lists that it has joined, since they have no size limit.
spec fn is_status_for(status: Status, gaps: [Gap], relief: Relief) -> Bool {
  if gaps.is_empty() { return status is :met }
  if relief is :granted(exception) { return status == :excused(exception) }
  if has_failure(gaps) { status is :failed } else { status is :lacking_evidence }
}

// A finding that's put together from exact parts is exact.
proof fn finding_is_exact(
  dossier: Dossier,
  at: Int,
  own: [Gap],
  below: [Gap],
  relief: Relief,
  has_excused_below: Bool,
  finding: Finding,
) {
  require 0 <= at < dossier.requirements.size

  spec requirement = dossier.requirements[at]

  require are_own_gaps(own, dossier, at), are_gaps_below(below, dossier, at)
  require relief.is_for(dossier, requirement.id), finding.requirement == requirement.id
  require terms.are_supporting_tests(dossier, requirement, finding.supported_by)
  require if terms.is_met(dossier, at) {
    has_excused_below == terms.relies_on_exception(dossier, at)
  }

  require is_made_from(finding, own + below, relief, has_excused_below)

  claim is_finding_on(dossier, at, finding)

  terms.own_or_below(dossier, at)
  gaps_add_up(dossier, at, own, below, relief, finding.gaps)
}

proof fn gaps_add_up(
  dossier: Dossier,
  at: Int,
  own: [Gap],
  below: [Gap],
  relief: Relief,
  all: [Gap],
) {
  require 0 <= at < dossier.requirements.size, relief.is_for(dossier, dossier.requirements[at].id)
  require lists_just(own, gap => has_own_gap(dossier, at, gap))
  require every gap: Gap { below.has(gap) == has_gap_below(dossier, at, gap) }
  require every gap: Gap {
    all.has(gap)
      == (own.has(gap) or below.has(gap) or (not terms.is_met(dossier, at) and relief.lacks(gap)))
  }

  claim terms.are_gaps_of(dossier, at, all)
}
