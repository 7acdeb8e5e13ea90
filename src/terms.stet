// The terms that the claims use. Each is stated on what the caller passes in or gets back, and
// calls none of the code that it judges.

import ./dossier { Dossier, Exception, Outcome, Requirement, Review, Test }
import ./report { Counts, Finding, Gap, Obstacle, Rerun }

// Whether every change to one of these components came before `moment`.
pub spec fn is_unchanged_since(dossier: Dossier, components: [Text], moment: Moment) -> Bool {
  every change in dossier.changes {
    if components.has(change.component) { change.made_at < moment }
  }
}

// Whether the test has failed, and hasn't passed in a later run.
pub spec fn has_open_failure(dossier: Dossier, test: Str) -> Bool {
  any failure in dossier.runs {
    failure.test == test and failure.outcome == :failed and every run in dossier.runs {
      if run.test == test and run.outcome == :passed { run.started_at <= failure.started_at }
    }
  }
}

// Whether the test has had this outcome since the last change to anything that it covers.
pub spec fn has_fresh_run(dossier: Dossier, test: Test, outcome: Outcome) -> Bool {
  any run in dossier.runs {
    run.test == test.id
      and run.outcome == outcome
      and is_unchanged_since(dossier, test.components, run.started_at)
  }
}

// Whether the test with this id may support the release.
pub spec fn is_valid_evidence(dossier: Dossier, id: Str) -> Bool {
  not has_open_failure(dossier, id)
    and any test in dossier.tests { test.id == id and has_fresh_run(dossier, test, :passed) }
}

// Whether the test with this id fails on today's software.
pub spec fn is_failing(dossier: Dossier, id: Str) -> Bool {
  has_open_failure(dossier, id)
    and any test in dossier.tests { test.id == id and has_fresh_run(dossier, test, :failed) }
}

// Whether each criterion has valid evidence, and no failure is left unanswered.
pub spec fn is_tested(dossier: Dossier, requirement: Requirement) -> Bool {
  every criterion in requirement.criteria {
    (any test in criterion.tests { is_valid_evidence(dossier, test) })
      and every test in criterion.tests { not has_open_failure(dossier, test) }
  }
}

pub spec fn has_failing_test(dossier: Dossier, requirement: Requirement) -> Bool {
  any criterion in requirement.criteria {
    any test in criterion.tests { is_failing(dossier, test) }
  }
}

// Whether one of its reviewers has rejected it, and hasn't approved it later.
pub spec fn is_rejected(dossier: Dossier, requirement: Requirement) -> Bool {
  any rejection in dossier.reviews {
    rejection.requirement == requirement.id
      and requirement.reviewers.has(rejection.reviewer)
      and rejection.decision == :rejected
      and every review in dossier.reviews {
        if is_approval(review, requirement, rejection.reviewer) {
          review.signed_at <= rejection.signed_at
        }
      }
  }
}

// Whether each reviewer's last word is an approval. It doesn't say whether those are stale.
pub spec fn is_approved(dossier: Dossier, requirement: Requirement) -> Bool {
  not is_rejected(dossier, requirement) and every reviewer in requirement.reviewers {
    any review in dossier.reviews { is_approval(review, requirement, reviewer) }
  }
}

spec fn is_approval(review: Review, requirement: Requirement, reviewer: Str) -> Bool {
  review.requirement == requirement.id
    and review.reviewer == reviewer
    and review.decision == :approved
}

// Whether the exception names this requirement and this release, and is fully signed.
pub spec fn excuses(dossier: Dossier, exception: Exception, requirement: Str) -> Bool {
  exception.requirement == requirement
    and exception.release == dossier.release
    and is_signed(exception, dossier.exception_signers)
}

pub spec fn is_signed(exception: Exception, signers: [Text]) -> Bool {
  every signer in signers { exception.signed_by.has(signer) }
}

// Whether the dossier bears out all that the finding says in the requirement's favor.
pub spec fn is_justified(dossier: Dossier, requirement: Requirement, finding: Finding) -> Bool {
  finding.requirement == requirement.id
    and (every test in finding.supported_by { is_valid_evidence(dossier, test) })
    and match finding.status {
      :met => is_tested(dossier, requirement) and is_approved(dossier, requirement)
      :excused(id) => any exception in dossier.exceptions {
        exception.id == id and excuses(dossier, exception, requirement.id)
      }
      :failed | :lacking_evidence => not finding.gaps.is_empty()
    }
}

pub spec fn are_counts_of(counts: Counts, findings: [Finding]) -> Bool {
  counts.met == findings.count(finding => finding.status is :met)
    and counts.excused == findings.count(finding => finding.status is :excused(_))
    and counts.failed == findings.count(finding => finding.status is :failed)
    and counts.lacking_evidence == findings.count(finding => finding.status is :lacking_evidence)
}

// Requirements are named here by their positions in the dossier.
pub spec fn is_child(dossier: Dossier, child: Int, parent: Int) -> Bool {
  0 <= child < dossier.requirements.size
    and 0 <= parent < dossier.requirements.size
    and dossier.requirements[child].parent == dossier.requirements[parent].id
}

pub spec fn has_failure(gaps: [Gap]) -> Bool {
  any gap in gaps { gap is :test_failed(_) | :rejected_by(_) | :failure_below(_) }
}

// Whether each failure shows in its own requirement and in every one above, excused or not. The
// only failure that goes no higher is an excused requirement's own.
pub spec fn failures_rise(dossier: Dossier, findings: [Finding]) -> Bool {
  findings.size == dossier.requirements.size
    and every i, finding in findings {
      if has_failing_test(dossier, dossier.requirements[i])
          or is_rejected(dossier, dossier.requirements[i])
          or any child, below in findings {
            is_child(dossier, child, i) and passes_failure_up(below)
          } {
        finding.status is :failed | :excused(_)
      }
    }
    and every parent, above in findings {
      every child, below in findings {
        if is_child(dossier, child, parent) and passes_failure_up(below) {
          has_failure_below(above.gaps)
        }
      }
    }
}

pub spec fn passes_failure_up(finding: Finding) -> Bool {
  finding.status is :failed or has_failure_below(finding.gaps)
}

pub spec fn has_failure_below(gaps: [Gap]) -> Bool {
  any gap in gaps { gap is :failure_below(_) }
}

// Whether a new pass of the test would close the gap.
pub spec fn can_close(test: Str, gap: Gap) -> Bool {
  match gap {
    :untested(criterion) => criterion.tests.has(test)
    :failure_not_retested(failed) => failed == test
    else => false
  }
}

pub spec fn are_enough(reruns: [Rerun], obstacles: [Obstacle]) -> Bool {
  every obstacle in obstacles {
    if obstacle.gap is :untested(_) | :failure_not_retested(_) {
      any rerun in reruns { can_close(rerun.test, obstacle.gap) }
    }
  }
}

// Whether each rerun's test is the only one of them that closes some gap.
pub spec fn has_none_to_spare(reruns: [Rerun], obstacles: [Obstacle]) -> Bool {
  every rerun in reruns {
    any obstacle in obstacles {
      every other in reruns {
        can_close(other.test, obstacle.gap) == (other.test == rerun.test)
      }
    }
  }
}

pub spec fn has_distinct_requirements(dossier: Dossier) -> Bool {
  every i, a in dossier.requirements {
    every j, b in dossier.requirements {
      if a.id == b.id { i == j }
    }
  }
}

pub spec fn has_distinct_tests(dossier: Dossier) -> Bool {
  every i, a in dossier.tests {
    every j, b in dossier.tests {
      if a.id == b.id { i == j }
    }
  }
}
