// Where a requirement stands.

part of terms

// Whether the requirement at this position has no criteria, reviewers or children.
pub spec fn is_unverified(dossier: Dossier, at: Int) -> Bool {
  requirement = dossier.requirements.get(at) else return false
  requirement.criteria.is_empty()
    and requirement.reviewers.is_empty()
    and every child in 0..dossier.requirements.size {
      not is_child(dossier.requirements, child, at)
    }
}

// Whether its own evidence is complete, whatever the state of the requirements below it.
pub spec fn is_shown(dossier: Dossier, at: Int) -> Bool {
  opaque
  requirement = dossier.requirements.get(at) else return false
  is_tested(dossier, requirement) and is_approved(dossier, at) and not is_unverified(dossier, at)
}

// Whether its own evidence is against it.
pub spec fn is_refuted(dossier: Dossier, at: Int) -> Bool {
  opaque
  requirement = dossier.requirements.get(at) else return false
  has_failing_test(dossier, requirement) or is_rejected(dossier, requirement)
}

// Whether it, or a requirement below it, isn't shown and has no exception.
pub spec fn falls_short_within(dossier: Dossier, at: Int) -> Bool {
  any lower in 0..dossier.requirements.size {
    is_within(dossier.requirements, lower, at)
      and not is_shown(dossier, lower)
      and not has_exception(dossier, lower)
  }
}

// Whether it, or a requirement below it, is refuted and has no exception.
pub spec fn fails_within(dossier: Dossier, at: Int) -> Bool {
  any lower in 0..dossier.requirements.size {
    is_within(dossier.requirements, lower, at)
      and is_refuted(dossier, lower)
      and not has_exception(dossier, lower)
  }
}

pub spec fn is_met(dossier: Dossier, at: Int) -> Bool {
  is_shown(dossier, at) and not falls_short_within(dossier, at)
}

// Whether this is the requirement's status. Only one fits, though several exceptions might.
pub spec fn has_status(dossier: Dossier, at: Int, status: Status) -> Bool {
  requirement = dossier.requirements.get(at) else return false
  if is_met(dossier, at) { return status is :met }
  if has_exception(dossier, at) {
    return status is :excused(id) and any exception in dossier.exceptions {
      exception.id == id and excuses(dossier, exception, requirement.id)
    }
  }

  if fails_within(dossier, at) { status is :failed } else { status is :lacking_evidence }
}

// Whether it's met, but wouldn't be if there were no exceptions.
pub spec fn relies_on_exception(dossier: Dossier, at: Int) -> Bool {
  is_met(dossier, at) and any lower in 0..dossier.requirements.size {
    is_within(dossier.requirements, lower, at) and not is_shown(dossier, lower)
  }
}

// Whether the finding says just what the dossier does about the requirement.
pub spec fn is_finding_on(dossier: Dossier, at: Int, finding: Finding) -> Bool {
  requirement = dossier.requirements.get(at) else return false
  finding.requirement == requirement.id
    and has_status(dossier, at, finding.status)
    and finding.gaps.is_empty() == is_met(dossier, at)
    and finding.relies_on_exception == relies_on_exception(dossier, at)
    and are_gaps_of(dossier, at, finding.gaps)
    and are_supporting_tests(dossier, requirement, finding.supported_by)
}

pub spec fn is_ready(dossier: Dossier) -> Bool {
  every at in 0..dossier.requirements.size { is_shown(dossier, at) or has_exception(dossier, at) }
}

pub spec fn are_counts_of(counts: Counts, findings: [Finding]) -> Bool {
  counts.met == findings.count(finding => finding.status is :met)
    and counts.excused == findings.count(finding => finding.status is :excused(_))
    and counts.failed == findings.count(finding => finding.status is :failed)
    and counts.lacking_evidence == findings.count(finding => finding.status is :lacking_evidence)
}

pub spec fn has_failure(gaps: [Gap]) -> Bool {
  any gap in gaps { gap is :test_failed(_) | :rejected_by(_) | :failure_below(_) }
}

// Whether each failure shows in its own requirement and in every one above, excused or not, and
// nothing is met above one that lacks evidence. The only failure that goes no higher is an excused
// requirement's own.
pub spec fn nothing_hides_below(dossier: Dossier, findings: [Finding]) -> Bool {
  findings.size == dossier.requirements.size
    and (every at, requirement in dossier.requirements {
      if has_failing_test(dossier, requirement) or is_rejected(dossier, requirement) {
        findings[at].status is :failed | :excused(_)
      }
    })
    and every upper, above in findings {
      every lower, below in findings {
        if is_within(dossier.requirements, lower, upper) {
          (if passes_failure_up(below) {
            above.status is :failed | :excused(_)
              and (lower == upper or has_failure_below(above.gaps))
          }) and if below.status is :lacking_evidence { above.status is not :met }
        }
      }
    }
}

spec fn passes_failure_up(finding: Finding) -> Bool {
  finding.status is :failed or has_failure_below(finding.gaps)
}

pub spec fn has_failure_below(gaps: [Gap]) -> Bool {
  any gap in gaps { gap is :failure_below(_) }
}
