// Gives each requirement its one status.

import ./criteria
import ./dossier { Dossier, Requirement }
import ./freshness { are_states_of }
import ./report { Finding, Gap, Status, TestState }
import ./terms { has_failing_test, is_tested, is_valid_evidence }

// Returns a finding for each requirement, in the dossier's order.
pub fn judge(dossier: Dossier, states: Map<Text, TestState>) -> List<Finding> {
  proved require are_states_of(states, dossier)
  claim result.size == dossier.requirements.size
  claim every i, finding in result { finding.requirement == dossier.requirements[i].id }
  claim every finding in result { (finding.status is :met) == finding.gaps.is_empty() }
  claim every finding in result {
    every test in finding.supported_by { is_valid_evidence(dossier, test) }
  }

  claim every i, finding in result {
    if finding.status is :met { is_tested(dossier, dossier.requirements[i]) }
  }

  claim every i, finding in result {
    if has_failing_test(dossier, dossier.requirements[i]) { finding.status is :failed }
  }

  dossier.requirements.map(requirement => {
    gaps = own_gaps(requirement, states)
    supported_by = criteria.supporting_tests(requirement, states)
    Finding { requirement: requirement.id, status: status_of(gaps), supported_by, gaps }
  })
}

fn own_gaps(requirement: Requirement, states: Map<Text, TestState>) -> List<Gap> {
  if requirement.criteria.is_empty() { return [:nothing_verifies_it] }
  criteria.gaps(requirement, states)
}

fn status_of(gaps: [Gap]) -> Status {
  if gaps.is_empty() { return :met }
  if gaps.any(gap => gap.is_failure()) { :failed } else { :lacking_evidence }
}
