// Gives each requirement its one status.

import ./criteria
import ./dossier { Dossier, Requirement }
import ./freshness { are_states_of }
import ./hierarchy { Hierarchy }
import ./report { Finding, Gap, Status, TestState }
import ./reviews
import ./terms {
  failures_rise, has_distinct_requirements, has_failing_test, has_failure, is_approved, is_child,
  is_rejected, is_tested, is_valid_evidence,
}

// Returns a finding for each requirement, in the dossier's order.
pub fn judge(dossier: Dossier, states: Map<Text, TestState>) -> List<Finding> {
  proved require are_states_of(states, dossier), has_distinct_requirements(dossier)
  claim result.size == dossier.requirements.size
  claim every i, finding in result { finding.requirement == dossier.requirements[i].id }
  claim every finding in result { (finding.status is :met) == finding.gaps.is_empty() }
  claim every finding in result {
    every test in finding.supported_by { is_valid_evidence(dossier, test) }
  }

  claim every i, finding in result {
    if finding.status is :met {
      is_tested(dossier, dossier.requirements[i]) and is_approved(dossier, dossier.requirements[i])
    }
  }

  claim failures_rise(dossier, result)

  requirements = dossier.requirements
  hierarchy = Hierarchy.of(dossier)
  own = own_gaps(dossier, hierarchy, states)
  statuses = own.map(gaps => status_of(gaps))
  prove every i, status in statuses { (status is :failed) == has_failure(own[i]) }
  below = gaps_below(dossier, hierarchy, statuses)
  findings =
    List.filled_by(requirements.size, i => finding_on(requirements[i], own[i], below[i], states))
  prove every i, finding in findings {
    (finding.status is :failed) == (has_failure(own[i]) or has_failure(below[i]))
  }

  prove every child, finding in findings {
    every parent in 0..findings.size {
      if is_child(dossier, child, parent) and finding.status is :failed {
        hierarchy.parents[child] == parent and has_failure(below[parent])
      }
    }
  }

  findings
}

fn finding_on(
  requirement: Requirement,
  own: [Gap],
  below: [Gap],
  states: Map<Text, TestState>,
) -> Finding {
  claim result.requirement == requirement.id
  claim every test in result.supported_by { states.get(test) is some(:passed) }
  claim result.gaps.is_empty() == (own.is_empty() and below.is_empty())
  claim (result.status is :met) == result.gaps.is_empty()
  claim (result.status is :failed) == (has_failure(own) or has_failure(below))

  gaps = own + below
  supported_by = criteria.supporting_tests(requirement, states)
  Finding { requirement: requirement.id, status: status_of(gaps), supported_by, gaps }
}

// Returns the gaps in each requirement's own tests and reviews.
fn own_gaps(
  dossier: Dossier,
  hierarchy: Hierarchy,
  states: Map<Text, TestState>,
) -> List<List<Gap>> {
  proved require are_states_of(states, dossier)
  claim result.size == dossier.requirements.size
  claim every i, gaps in result { are_own_gaps(gaps, dossier, dossier.requirements[i]) }

  review_gaps = reviews.gaps(dossier, hierarchy)
  var all = List<List<Gap>>()
  for i, requirement in dossier.requirements {
    var gaps = criteria.gaps(requirement, states) + review_gaps[i]
    if requirement.criteria.is_empty()
        and requirement.reviewers.is_empty()
        and hierarchy.children[i].is_empty() {
      gaps.push(:nothing_verifies_it)
    }

    prove are_own_gaps(gaps, dossier, requirement)
    all.push(gaps)
  }

  all
}

spec fn are_own_gaps(gaps: [Gap], dossier: Dossier, requirement: Requirement) -> Bool {
  has_failure(gaps) == (has_failing_test(dossier, requirement) or is_rejected(dossier, requirement))
    and if gaps.is_empty() {
      is_tested(dossier, requirement) and is_approved(dossier, requirement)
    }
}

// Returns the gaps that each requirement gets from its children. `own` has the status that each
// would have by its own evidence alone.
fn gaps_below(dossier: Dossier, hierarchy: Hierarchy, own: [Status]) -> List<List<Gap>> {
  claim result.size == own.size
  claim every child, link in hierarchy.parents {
    if link is some(parent) and (own[child] is :failed or has_failure(result[child])) {
      has_failure(result[parent])
    }
  }

  worst = hierarchy.carry_up(own, severity)
  hierarchy.children.map(children => gaps_from(children, dossier, worst))
}

fn gaps_from(children: [Size], dossier: Dossier, worst: [Status]) -> List<Gap> {
  proved require every child in children { child < worst.size }
  claim has_failure(result) == any child in children { worst[child] is :failed }
  claim result.is_empty() == every child in children { severity(worst[child]) == 0 }

  children.filter_map(child => gap_from(dossier.requirements[child].id, worst[child]))
}

fn gap_from(child: Str, worst: Status) -> Gap? {
  match worst {
    :failed => :failure_below(child)
    :lacking_evidence => :evidence_lacking_below(child)
    :met => none
  }
}

table severity(status: Status) -> Int {
  :met              => 0
  :lacking_evidence => 1
  :failed           => 2
}

fn status_of(gaps: [Gap]) -> Status {
  if gaps.is_empty() { return :met }
  if gaps.any(gap => gap.is_failure()) { :failed } else { :lacking_evidence }
}
