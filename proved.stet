// Rules that follow from the claims on `assess`. Those in the first group are about one report, and
// those in the second compare two.

import ./evidence { assess }
import ./src/dossier { Change, Dossier }
import ./src/terms

// **Checks on the terms.** The claims on `assess` are only as right as the terms that they use. So
// each of these spells out a rule that a board relies on, which a slip in those terms would break.

// A test that has ever failed is only cited if its software was then changed, and it then passed.
pub proof fn no_failure_is_buried(dossier: Dossier) {
  claim if assess(dossier) returns report {
    every finding in report.findings {
      every failure in dossier.runs {
        if failure.outcome is :failed and finding.supported_by.has(failure.test) {
          any fix in dossier.changes {
            terms.covers(dossier, failure.test, fix.component) and any pass in dossier.runs {
              pass.test == failure.test
                and pass.outcome is :passed
                and failure.started_at < fix.made_at < pass.started_at
            }
          }
        }
      }
    }
  }
}

// A standing failure is in a requirement's gaps or listed apart, but not both.
pub proof fn no_failure_is_lost(dossier: Dossier) {
  claim if assess(dossier) returns report {
    every test in dossier.tests {
      if terms.has_standing_failure(dossier, test.id) {
        terms.shows_failure_of(report.findings, test.id) != report.unnamed_failures.has(test.id)
      }
    }
  }

  if assess(dossier) returns report { terms.named_failures_show(dossier, report.findings) }
}

// Failures and missing evidence show in every requirement above them.
pub proof fn failures_and_missing_evidence_rise(dossier: Dossier) {
  claim if assess(dossier) returns report { terms.nothing_hides_below(dossier, report.findings) }

  if assess(dossier) returns report { terms.exact_findings_hide_nothing(dossier, report.findings) }
}

// A requirement isn't met with a missing or stale review. If all are met, then somebody has seen
// each change that reaches a component that one of them lists.
pub proof fn no_review_is_skipped(dossier: Dossier) {
  claim if assess(dossier) returns report {
    every at, finding in report.findings {
      if finding.status is :met { terms.is_approved(dossier, at) }
    }
  }

  claim if assess(dossier) returns report {
    if report.findings.all(finding => finding.status is :met) {
      terms.has_no_unseen_change(dossier)
    }
  }

  if assess(dossier) returns _ { terms.approvals_see_every_change(dossier) }
}

// A release is ready just when every requirement is met or excused, and otherwise we're told why.
pub proof fn the_verdict_is_honest(dossier: Dossier) {
  claim if assess(dossier) returns report {
    (report.verdict is :ready)
      == report.findings.all(finding => finding.status is :met | :excused(_))
  }

  claim if assess(dossier) returns report {
    (report.verdict is :ready) == report.obstacles.is_empty()
  }
}

// However long the chain from a change to a component, nothing that covers that component counts
// unless it came after the change. This is stated without `reaches`, as a check on that term.
pub proof fn no_chain_hides_a_change(
  dossier: Dossier,
  change: Change,
  chain: [Text],
  component: Str,
) {
  require dossier.changes.has(change)
  require terms.is_chain(dossier.dependencies, chain, change.component, component)
  claim if assess(dossier) returns report {
    every finding in report.findings {
      every test in finding.supported_by {
        if terms.covers(dossier, test, component) {
          any run in dossier.runs {
            run.test == test and run.outcome is :passed and run.started_at > change.made_at
          }
        }
      }
    }
  }

  claim if assess(dossier) returns report {
    every at, requirement in dossier.requirements {
      if report.findings[at].status is :met and terms.vouches_for(dossier, at, component) {
        every reviewer in requirement.reviewers {
          any review in dossier.reviews {
            terms.is_approval(review, requirement, reviewer) and review.signed_at > change.made_at
          }
        }
      }
    }
  }

  terms.chain_reaches(dossier.dependencies, chain, change.component, component)
  prove every at in 0..dossier.requirements.size {
    if terms.vouches_for(dossier, at, component) {
      terms.is_in_scope(dossier, at, change.component)
    }
  }
}

// **Two reports compared.**

// Changing the software never turns a held release into a ready one, or gets a requirement met,
// unless a change answers a standing failure with a pass that's already in the dossier. There may
// be any number of new changes, with any dates.
pub proof fn changes_never_help(before: Dossier, after: Dossier) {
  require terms.only_adds_changes(before, after)
  require every run in before.runs {
    if terms.is_standing_failure(before, run) {
      every change in after.changes { not terms.answers(before, change, run) }
    }
  }

  claim if assess(before) returns was and assess(after) returns now {
    if was.verdict is :held { now.verdict is :held }
  }

  claim if assess(before) returns was and assess(after) returns now {
    every i, finding in now.findings {
      if finding.status is :met { was.findings[i].status is :met }
    }
  }

  prove every at in 0..before.requirements.size {
    terms.has_exception(after, at) == terms.has_exception(before, at)
      and if terms.is_shown(after, at) { terms.is_shown(before, at) }
  }
}

// Declaring any number of dependencies never turns a held release into a ready one, gets a
// requirement met, or clears a standing failure. Nor does it make a failure stale.
pub proof fn dependencies_never_help(before: Dossier, after: Dossier) {
  require terms.only_adds_dependencies(before, after)
  claim if assess(before) returns was and assess(after) returns now {
    if was.verdict is :held { now.verdict is :held }
  }

  claim if assess(before) returns was and assess(after) returns now {
    every i, finding in now.findings {
      if finding.status is :met { was.findings[i].status is :met }
    }
  }

  claim if assess(before) returns was and assess(after) returns now {
    every i, finding in now.tests {
      (finding.state is :failed) == (was.tests[i].state is :failed)
        and (finding.state is :stale(:failed, _)) == (was.tests[i].state is :stale(:failed, _))
    }
  }

  terms.dependencies_show_nothing(before, after)
  prove every at in 0..before.requirements.size {
    terms.has_exception(after, at) == terms.has_exception(before, at)
  }

  prove every test in before.tests {
    terms.has_standing_failure(after, test.id) == terms.has_standing_failure(before, test.id)
      and terms.is_failing(after, test.id) == terms.is_failing(before, test.id)
  }
}

// Reserving declared tests gets no dossier refused, and the report on it is still exactly right for
// the dossier without them. That the two reports agree on order and on ties is only tested.
pub proof fn reserving_changes_no_judgment(before: Dossier, after: Dossier) {
  require terms.differs_only_in_reserved_tests(before, after), terms.declares_reserved_tests(after)
  claim if terms.is_well_formed(before) { terms.is_well_formed(after) }
  claim if assess(before) returns was and assess(after) returns now {
    now.verdict == was.verdict and now.unnamed_failures == was.unnamed_failures
  }

  claim if assess(after) returns now { terms.are_test_findings(before, now.tests) }
  claim if assess(after) returns now {
    every i, finding in now.findings { terms.is_finding_on(before, i, finding) }
  }

  prove terms.is_ready(after) == terms.is_ready(before)

  if assess(after) returns now {
    prove every i, finding in now.tests {
      terms.has_state(before, before.tests[i], finding.state)
    } by {
      terms.state_ignores_reserving(before, after, before.tests[i], finding.state)
    }

    prove every i, finding in now.findings { terms.is_finding_on(before, i, finding) } by {
      terms.finding_ignores_reserving(before, after, i, finding)
    }
  }
}

// Once the listed reruns have passed, no obstacle is left that another rerun could close.
pub proof fn one_round_of_reruns_is_enough(before: Dossier, after: Dossier) {
  require terms.only_adds_passes(before, after)
  claim if assess(before) returns was and assess(after) returns now {
    if terms.has_rerun(after, was.reruns, before.as_of) {
      now.reruns.is_empty() and every obstacle in now.obstacles {
        obstacle.gap is not :untested(_) | :failure_not_retested(_)
      }
    }
  }

  if assess(before) returns was
      and assess(after) returns now
      and terms.has_rerun(after, was.reruns, before.as_of) {
    terms.obstacles_follow_the_dossier(before, was.findings)
    terms.obstacles_follow_the_dossier(after, now.findings)
    prove every obstacle in now.obstacles { not terms.calls_for_a_rerun(after, obstacle.gap) } by {
      terms.passes_open_nothing(before, after, obstacle.gap)
    }

    prove if now.reruns.first() is some(rerun) {
      any obstacle in now.obstacles { terms.can_close(rerun.test, obstacle.gap) }
    }
  }
}
