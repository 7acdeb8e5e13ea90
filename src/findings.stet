// Gives each requirement its one status.

part proofs/findings

import ./changes { LastChanges }
import ./criteria
import ./dossier { Dossier, Requirement }
import ./exceptions { Relief }
import ./freshness { are_states_of }
import ./hierarchy { Hierarchy }
import ./report { Finding, Gap, Status, TestState }
import ./reviews
import ./terms {
  fails_within, falls_short_within, has_distinct_tests, has_exception, has_failure,
  has_failure_below, has_gap_below, has_own_gap, is_finding_on, is_refuted, is_shown, is_within,
  lists_just,
}

// Returns a finding for each requirement, in order.
pub fn judge(
  dossier: Dossier,
  hierarchy: Hierarchy,
  changes: LastChanges,
  states: Map<Text, TestState>,
) -> List<Finding> {
  proved require are_states_of(states, dossier), has_distinct_tests(dossier)
  proved require hierarchy.requirements == dossier.requirements, changes.is_for(dossier)
  proved require every requirement in dossier.requirements {
    criteria.has_states(requirement, states)
  }

  claim result.size == dossier.requirements.size
  claim every i, finding in result { is_finding_on(dossier, i, finding) }

  requirements = dossier.requirements
  own = own_gaps(dossier, hierarchy, changes, states)
  reliefs = exceptions.reliefs(dossier)
  statuses = List.filled_by(requirements.size, i => status_of(own[i], reliefs[i]))
  below = gaps_below(dossier, hierarchy, statuses)
  has_excused_below = excused_below(hierarchy, statuses)

  var findings = List<Finding>()
  for i, requirement in requirements {
    invariant findings.size == i and every j, done in findings { is_finding_on(dossier, j, done) }

    finding = finding_on(requirement, own[i] + below[i], reliefs[i], has_excused_below[i], states)
    proof criteria.support_follows_the_dossier(dossier, requirement, states, finding.supported_by)
    proof finding_is_exact(dossier, i, own[i], below[i], reliefs[i], has_excused_below[i], finding)
    findings.push(finding)
  }

  findings
}

fn finding_on(
  requirement: Requirement,
  take gaps: List<Gap>,
  relief: Relief,
  has_excused_below: Bool,
  states: Map<Text, TestState>,
) -> Finding {
  proved require criteria.has_states(requirement, states)
  claim result.requirement == requirement.id
  claim criteria.are_passed_tests(result.supported_by, requirement, states)
  claim is_made_from(result, old gaps, relief, has_excused_below)

  status = status_of(gaps, relief)
  unsigned = if status.holds_up_release() { relief.gaps() } else { [] }
  Finding {
    requirement: requirement.id,
    status,
    supported_by: criteria.supporting_tests(requirement, states),
    gaps: gaps + unsigned,
    relies_on_exception: status is :met and has_excused_below,
  }
}

fn status_of(gaps: [Gap], relief: Relief) -> Status {
  if gaps.is_empty() { return :met }
  if relief is :granted(exception) { return :excused(exception) }
  if gaps.any(gap => gap.is_failure()) { :failed } else { :lacking_evidence }
}

// Returns the gaps in each requirement's own tests and reviews.
fn own_gaps(
  dossier: Dossier,
  hierarchy: Hierarchy,
  changes: LastChanges,
  states: Map<Text, TestState>,
) -> List<List<Gap>> {
  proved require are_states_of(states, dossier), has_distinct_tests(dossier)
  proved require hierarchy.requirements == dossier.requirements, changes.is_for(dossier)
  proved require every requirement in dossier.requirements {
    criteria.has_states(requirement, states)
  }

  claim result.size == dossier.requirements.size
  claim every i, gaps in result { are_own_gaps(gaps, dossier, i) }

  review_gaps = reviews.gaps(dossier, hierarchy, changes)
  var all = List<List<Gap>>()
  for i, requirement in dossier.requirements {
    var gaps = criteria.gaps(requirement, states)
    spec test_gaps = gaps
    gaps += review_gaps[i]
    if has_nothing_to_verify_it(requirement, hierarchy.children[i]) {
      gaps.push(:nothing_verifies_it)
    }

    proof own_gaps_are_exact(dossier, i, hierarchy, states, test_gaps, review_gaps[i], gaps)
    all.push(gaps)
  }

  all
}

fn has_nothing_to_verify_it(requirement: Requirement, children: [Size]) -> Bool {
  requirement.criteria.is_empty() and requirement.reviewers.is_empty() and children.is_empty()
}

spec fn are_own_gaps(gaps: [Gap], dossier: Dossier, at: Int) -> Bool {
  gaps.is_empty() == is_shown(dossier, at)
    and has_failure(gaps) == is_refuted(dossier, at)
    and not has_failure_below(gaps)
    and lists_just(gaps, gap => has_own_gap(dossier, at, gap))
}

// Whether these are the statuses that the requirements would have by their own evidence alone.
spec fn are_own_statuses(own: [Status], dossier: Dossier) -> Bool {
  own.size == dossier.requirements.size and every i, status in own {
    (status is :met) == is_shown(dossier, i)
      and (status is :excused(_)) == (not is_shown(dossier, i) and has_exception(dossier, i))
      and (status is :failed) == (is_refuted(dossier, i) and not has_exception(dossier, i))
  }
}

// Returns the gaps that each requirement gets from its children.
fn gaps_below(dossier: Dossier, hierarchy: Hierarchy, own: [Status]) -> List<List<Gap>> {
  proved require hierarchy.requirements == dossier.requirements, are_own_statuses(own, dossier)
  claim result.size == own.size
  claim every i, gaps in result { are_gaps_below(gaps, dossier, i) }

  worst = hierarchy.carry_up(own, severity)
  prove every i, status in worst { (status is :failed) == fails_within(dossier, i) }
  prove every i, status in worst { (severity(status) > 0) == falls_short_within(dossier, i) }
  hierarchy.children.map(children => gaps_from(children, dossier, worst))
}

spec fn are_gaps_below(gaps: [Gap], dossier: Dossier, at: Int) -> Bool {
  has_failure(gaps) == has_failure_below(gaps)
    and has_failure_below(gaps) == terms.fails_below(dossier, at)
    and gaps.is_empty() == not terms.falls_short_below(dossier, at)
    and every gap: Gap { gaps.has(gap) == has_gap_below(dossier, at, gap) }
}

fn gaps_from(children: [Size], dossier: Dossier, worst: [Status]) -> List<Gap> {
  proved require worst.size == dossier.requirements.size,
    every child in children { child < worst.size }
  claim has_failure(result) == has_failure_below(result)
  claim has_failure_below(result) == any child in children { worst[child] is :failed }
  claim result.is_empty() == every child in children { severity(worst[child]) == 0 }
  claim every gap: Gap {
    result.has(gap) == any child in children {
      gap_from(dossier.requirements[child].id, worst[child]) == gap
    }
  }

  children.filter_map(child => gap_from(dossier.requirements[child].id, worst[child]))
}

fn gap_from(child: Str, worst: Status) -> Gap? {
  match worst {
    :failed => :failure_below(child)
    :lacking_evidence => :evidence_lacking_below(child)
    :met | :excused(_) => none
  }
}

table severity(status: Status) -> Int {
  :met or :excused(_) => 0
  :lacking_evidence   => 1
  :failed             => 2
}

// Returns whether each requirement has an excused one anywhere below it.
fn excused_below(hierarchy: Hierarchy, own: [Status]) -> List<Bool> {
  proved require own.size == hierarchy.parents.size
  claim result.size == own.size
  claim every i, has_excused in result {
    (has_excused or own[i] is :excused(_)) == any lower, status in own {
      is_within(hierarchy.requirements, lower, i) and status is :excused(_)
    }
  }

  // `carry_up` keeps what ranks highest, so an excused status ranks above all the others.
  excused = hierarchy.carry_up(own, status => if status is :excused(_) { 1 } else { 0 })
  prove every i, highest in excused {
    (highest is :excused(_)) == any lower, status in own {
      is_within(hierarchy.requirements, lower, i) and status is :excused(_)
    }
  }

  prove every i, highest in excused {
    (highest is :excused(_))
      == (own[i] is :excused(_)
        or hierarchy.children[i].any(child => excused[child] is :excused(_)))
  } by {
    terms.within_by_children(hierarchy.requirements)
  }

  hierarchy.children.map(children => children.any(child => excused[child] is :excused(_)))
}
