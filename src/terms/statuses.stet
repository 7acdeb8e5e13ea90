// Where a requirement stands.

part of terms

// Whether the dossier bears out all that the finding says in the requirement's favor.
pub spec fn is_justified(dossier: Dossier, at: Int, finding: Finding) -> Bool {
  requirement = dossier.requirements.get(at) else return false
  finding.requirement == requirement.id
    and (every test in finding.supported_by { is_valid_evidence(dossier, test) })
    and match finding.status {
      :met => is_tested(dossier, requirement) and is_approved(dossier, at)
      :excused(id) => any exception in dossier.exceptions {
        exception.id == id and excuses(dossier, exception, requirement.id)
      }
      :failed | :lacking_evidence => not finding.gaps.is_empty()
    }
}

pub spec fn are_counts_of(counts: Counts, findings: [Finding]) -> Bool {
  counts.met == findings.count(finding => finding.status is :met)
    and counts.excused == findings.count(finding => finding.status is :excused(_))
    and counts.failed == findings.count(finding => finding.status is :failed)
    and counts.lacking_evidence == findings.count(finding => finding.status is :lacking_evidence)
}

pub spec fn has_failure(gaps: [Gap]) -> Bool {
  any gap in gaps { gap is :test_failed(_) | :rejected_by(_) | :failure_below(_) }
}

// Whether each failure shows in its own requirement and in every one above, excused or not. The
// only failure that goes no higher is an excused requirement's own.
pub spec fn failures_rise(dossier: Dossier, findings: [Finding]) -> Bool {
  findings.size == dossier.requirements.size
    and every i, finding in findings {
      if has_failing_test(dossier, dossier.requirements[i])
          or is_rejected(dossier, dossier.requirements[i])
          or any child, below in findings {
            is_child(dossier.requirements, child, i) and passes_failure_up(below)
          } {
        finding.status is :failed | :excused(_)
      }
    }
    and every parent, above in findings {
      every child, below in findings {
        if is_child(dossier.requirements, child, parent) and passes_failure_up(below) {
          has_failure_below(above.gaps)
        }
      }
    }
}

pub spec fn passes_failure_up(finding: Finding) -> Bool {
  finding.status is :failed or has_failure_below(finding.gaps)
}

pub spec fn has_failure_below(gaps: [Gap]) -> Bool {
  any gap in gaps { gap is :failure_below(_) }
}
