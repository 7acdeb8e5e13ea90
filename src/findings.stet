// Gives each requirement its one status.

import ./criteria
import ./dossier { Dossier, Requirement }
import ./exceptions { Relief }
import ./freshness { are_states_of }
import ./hierarchy { Hierarchy }
import ./report { Finding, Gap, Status, TestState }
import ./reviews
import ./terms {
  failures_rise, has_distinct_requirements, has_distinct_tests, has_failing_test, has_failure,
  has_failure_below, is_approved, is_child, is_justified, is_rejected, is_tested, passes_failure_up,
}

// Returns a finding for each requirement, in order. The dossier has to have been validated.
pub fn judge(dossier: Dossier, states: Map<Text, TestState>) -> List<Finding> {
  proved require has_distinct_requirements(dossier), has_distinct_tests(dossier)
  proved require are_states_of(states, dossier)
  claim result.size == dossier.requirements.size
  claim every i, finding in result { is_justified(dossier, i, finding) }
  claim failures_rise(dossier, result)

  requirements = dossier.requirements
  hierarchy = Hierarchy.of(dossier)
  own = own_gaps(dossier, hierarchy, states)
  reliefs = exceptions.reliefs(dossier)
  statuses = List.filled_by(requirements.size, i => status_of(own[i], reliefs[i]))

  below = gaps_below(dossier, hierarchy, statuses)
  has_excused_below = excused_below(hierarchy, statuses)
  List.filled_by(
    requirements.size,
    i => finding_on(requirements[i], own[i] + below[i], reliefs[i], has_excused_below[i], states),
  )
}

fn finding_on(
  requirement: Requirement,
  take gaps: List<Gap>,
  relief: Relief,
  has_excused_below: Bool,
  states: Map<Text, TestState>,
) -> Finding {
  claim result.requirement == requirement.id and result.status == status_of(old gaps, relief)
  claim every test in result.supported_by { states.get(test) is some(:passed) }
  claim result.gaps.is_empty() == (old gaps).is_empty()
  claim has_failure_below(result.gaps) == has_failure_below(old gaps)

  status = status_of(gaps, relief)
  unsigned = if status.holds_up_release() { relief.gaps() } else { [] }
  Finding {
    requirement: requirement.id,
    status,
    supported_by: criteria.supporting_tests(requirement, states),
    gaps: gaps + unsigned,
    relies_on_exception: status is :met and has_excused_below,
  }
}

fn status_of(gaps: [Gap], relief: Relief) -> Status {
  if gaps.is_empty() { return :met }
  if relief is :granted(exception) { return :excused(exception) }
  if gaps.any(gap => gap.is_failure()) { :failed } else { :lacking_evidence }
}

// Returns the gaps in each requirement's own tests and reviews.
fn own_gaps(
  dossier: Dossier,
  hierarchy: Hierarchy,
  states: Map<Text, TestState>,
) -> List<List<Gap>> {
  proved require are_states_of(states, dossier), has_distinct_tests(dossier)
  proved require hierarchy.requirements == dossier.requirements
  claim result.size == dossier.requirements.size
  claim every i, gaps in result { are_own_gaps(gaps, dossier, i) }

  review_gaps = reviews.gaps(dossier, hierarchy)
  var all = List<List<Gap>>()
  for i, requirement in dossier.requirements {
    var gaps = criteria.gaps(requirement, states) + review_gaps[i]
    if requirement.criteria.is_empty()
        and requirement.reviewers.is_empty()
        and hierarchy.children[i].is_empty() {
      gaps.push(:nothing_verifies_it)
    }

    prove are_own_gaps(gaps, dossier, i)
    all.push(gaps)
  }

  all
}

spec fn are_own_gaps(gaps: [Gap], dossier: Dossier, at: Int) -> Bool {
  requirement = dossier.requirements.get(at) else return false
  has_failure(gaps) == (has_failing_test(dossier, requirement) or is_rejected(dossier, requirement))
    and not has_failure_below(gaps)
    and if gaps.is_empty() { is_tested(dossier, requirement) and is_approved(dossier, at) }
}

// Returns the gaps that each requirement gets from its children. `own` has the status that each
// would have by its own evidence alone.
fn gaps_below(dossier: Dossier, hierarchy: Hierarchy, own: [Status]) -> List<List<Gap>> {
  claim result.size == own.size
  claim every gaps in result { has_failure(gaps) == has_failure_below(gaps) }
  claim every child, link in hierarchy.parents {
    if link is some(parent) and (own[child] is :failed or has_failure_below(result[child])) {
      has_failure_below(result[parent])
    }
  }

  worst = hierarchy.carry_up(own, severity)
  hierarchy.children.map(children => gaps_from(children, dossier, worst))
}

fn gaps_from(children: [Size], dossier: Dossier, worst: [Status]) -> List<Gap> {
  proved require every child in children { child < worst.size }
  claim has_failure(result) == has_failure_below(result)
  claim has_failure_below(result) == any child in children { worst[child] is :failed }
  claim result.is_empty() == every child in children { severity(worst[child]) == 0 }

  children.filter_map(child => gap_from(dossier.requirements[child].id, worst[child]))
}

fn gap_from(child: Str, worst: Status) -> Gap? {
  match worst {
    :failed => :failure_below(child)
    :lacking_evidence => :evidence_lacking_below(child)
    :met | :excused(_) => none
  }
}

table severity(status: Status) -> Int {
  :met or :excused(_) => 0
  :lacking_evidence   => 1
  :failed             => 2
}

// Returns whether each requirement has an excused one anywhere below it.
fn excused_below(hierarchy: Hierarchy, own: [Status]) -> List<Bool> {
  excused = hierarchy.carry_up(own, status => if status is :excused(_) { 1 } else { 0 })
  hierarchy.children.map(children => children.any(child => excused[child] is :excused(_)))
}
