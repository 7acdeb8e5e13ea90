// Gives each requirement its one status.

import ./criteria
import ./dossier { Dossier, Requirement }
import ./freshness { are_states_of }
import ./hierarchy { Hierarchy }
import ./report { Finding, Gap, Status, TestState }
import ./terms {
  failures_rise, has_distinct_requirements, has_failing_test, has_failure, is_child, is_tested,
  is_valid_evidence,
}

// Returns a finding for each requirement, in the dossier's order.
pub fn judge(dossier: Dossier, states: Map<Text, TestState>) -> List<Finding> {
  proved require are_states_of(states, dossier), has_distinct_requirements(dossier)
  claim result.size == dossier.requirements.size
  claim every i, finding in result { finding.requirement == dossier.requirements[i].id }
  claim every finding in result { (finding.status is :met) == finding.gaps.is_empty() }
  claim every finding in result {
    every test in finding.supported_by { is_valid_evidence(dossier, test) }
  }

  claim every i, finding in result {
    if finding.status is :met { is_tested(dossier, dossier.requirements[i]) }
  }

  claim failures_rise(dossier, result)

  requirements = dossier.requirements
  hierarchy = Hierarchy.of(dossier)
  own = List.filled_by(
    requirements.size,
    i => own_gaps(requirements[i], hierarchy.children[i], states),
  )
  prove every i, gaps in own {
    has_failure(gaps) == has_failing_test(dossier, requirements[i])
  }

  statuses = own.map(gaps => status_of(gaps))
  prove every i, status in statuses { (status is :failed) == has_failure(own[i]) }
  below = gaps_below(dossier, hierarchy, statuses)
  findings =
    List.filled_by(requirements.size, i => finding_on(requirements[i], own[i], below[i], states))
  prove every i, finding in findings {
    (finding.status is :failed) == (has_failure(own[i]) or has_failure(below[i]))
  }

  prove every child, finding in findings {
    every parent in 0..findings.size {
      if is_child(dossier, child, parent) and finding.status is :failed {
        hierarchy.parents[child] == parent and has_failure(below[parent])
      }
    }
  }

  findings
}

fn finding_on(
  requirement: Requirement,
  own: [Gap],
  below: [Gap],
  states: Map<Text, TestState>,
) -> Finding {
  claim result.requirement == requirement.id
  claim every test in result.supported_by { states.get(test) is some(:passed) }
  claim result.gaps.is_empty() == (own.is_empty() and below.is_empty())
  claim (result.status is :met) == result.gaps.is_empty()
  claim (result.status is :failed) == (has_failure(own) or has_failure(below))

  gaps = own + below
  supported_by = criteria.supporting_tests(requirement, states)
  Finding { requirement: requirement.id, status: status_of(gaps), supported_by, gaps }
}

fn own_gaps(requirement: Requirement, children: [Size], states: Map<Text, TestState>) -> List<Gap> {
  if requirement.criteria.is_empty() and children.is_empty() { return [:nothing_verifies_it] }
  criteria.gaps(requirement, states)
}

// Returns the gaps that each requirement gets from its children. `own` has the status that each
// would have by its own evidence alone.
fn gaps_below(dossier: Dossier, hierarchy: Hierarchy, own: [Status]) -> List<List<Gap>> {
  claim result.size == own.size
  claim every child, link in hierarchy.parents {
    if link is some(parent) and (own[child] is :failed or has_failure(result[child])) {
      has_failure(result[parent])
    }
  }

  is_failed = hierarchy.carry_up(own.map(status => status is :failed))
  is_lacking = hierarchy.carry_up(own.map(status => status is :lacking_evidence))
  hierarchy.children.map(children => gaps_from(children, dossier, is_failed, is_lacking))
}

fn gaps_from(
  children: [Size],
  dossier: Dossier,
  is_failed: [Bool],
  is_lacking: [Bool],
) -> List<Gap> {
  proved require every child in children { child < is_failed.size and child < is_lacking.size }
  claim has_failure(result) == any child in children { is_failed[child] }
  claim result.is_empty()
    == every child in children { not is_failed[child] and not is_lacking[child] }

  children.filter_map(child => {
    id = dossier.requirements[child].id
    if is_failed[child] { return Gap.failure_below(id) }
    if is_lacking[child] { Gap.evidence_lacking_below(id) } else { none }
  })
}

fn status_of(gaps: [Gap]) -> Status {
  if gaps.is_empty() { return :met }
  if gaps.any(gap => gap.is_failure()) { :failed } else { :lacking_evidence }
}
