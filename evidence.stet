// Reviews the evidence for a release of spacecraft software. The caller stores the evidence, and
// the board makes the decision.

import ./src/actions
import ./src/changes { LastChanges }
import ./src/criteria
import ./src/dossier { Dossier }
import ./src/findings { judge }
import ./src/freshness
import ./src/report { Counts, Finding, Obstacle, Report, TestFinding }
import ./src/terms
import ./src/uncovered { uncovered_changes }
import ./src/validation { Problem, validate }

// Says which requirements still have valid evidence, and what's holding up the release.
export fn assess(dossier: Dossier) -> Report fails Problem {
  // **Fair refusals.** Every well-formed dossier gets a report, and no other does.
  claim succeeds == terms.is_well_formed(dossier)
  claim never panics
  claim terminates

  // **True refusals.** The entry that's blamed really has the fault that it's blamed for.
  claim if fails problem { terms.has_problem(dossier, problem) }

  // **No stale evidence.** Only valid tests are cited, and a requirement isn't met without them.
  claim if succeeds {
    every finding in result.findings {
      every test in finding.supported_by { terms.is_valid_evidence(dossier, test) }
    }
  }

  claim if succeeds {
    every i, finding in result.findings {
      if finding.status is :met { terms.is_tested(dossier, dossier.requirements[i]) }
    }
  }

  claim if succeeds { terms.are_test_findings(dossier, result.tests) }

  // **No buried failure.** A test that has ever failed is only cited if its software was then
  // changed, and it then passed.
  claim if succeeds {
    every finding in result.findings {
      every failure in dossier.runs {
        if failure.outcome is :failed and finding.supported_by.has(failure.test) {
          any fix in dossier.changes {
            terms.covers(dossier, failure.test, fix.component) and any pass in dossier.runs {
              pass.test == failure.test
                and pass.outcome is :passed
                and failure.started_at < fix.made_at < pass.started_at
            }
          }
        }
      }
    }
  }

  // **No lost failure.** One that stands is in a requirement's gaps or listed apart, but not both.
  claim if succeeds {
    every test in dossier.tests {
      if terms.has_standing_failure(dossier, test.id) {
        terms.shows_failure_of(result.findings, test.id) != result.unnamed_failures.has(test.id)
      }
    }
  }

  claim if succeeds {
    result.unnamed_failures
      == dossier.tests
        .filter(test => terms.is_unnamed_failure(dossier, test.id))
        .map(test => test.id)
  }

  // **No missing or stale review.**
  claim if succeeds {
    every i, finding in result.findings {
      if finding.status is :met { terms.is_approved(dossier, i) }
    }
  }

  // **No unseen change** to a requirement's own components, or to those that they use.
  claim if succeeds and result.findings.all(finding => finding.status is :met) {
    terms.has_no_unseen_change(dossier)
  }

  // **True reasons.** Each change that came through dependencies is listed, with a real chain.
  claim if succeeds {
    terms.lists_indirect_changes(dossier, result.indirect_changes)
  }

  claim if succeeds {
    every entry in result.indirect_changes {
      terms.names_last_change(dossier, entry)
        and terms.leads_to_its_change(dossier, result.indirect_changes, entry)
    }
  }

  // **No unmentioned change.** Each that no requirement covers has its component listed.
  claim if succeeds {
    terms.lists_uncovered_changes(dossier, result.uncovered_changes)
  }

  // **Narrow exceptions.** An exception has to name the requirement and release, and be signed.
  claim if succeeds {
    every finding in result.findings {
      if finding.status is :excused(id) {
        any exception in dossier.exceptions {
          exception.id == id
            and terms.excuses(dossier, exception, finding.requirement)
            and any name in exception.signed_by { terms.is_visible(name) }
        }
      }
    }
  }

  // **Exact findings.** Each has the status that the evidence calls for, no better and no worse,
  // and lists all of the requirement's gaps and supporting tests, and no others.
  claim if succeeds {
    every i, finding in result.findings { terms.is_finding_on(dossier, i, finding) }
  }

  // **Counted once.**
  claim if succeeds {
    terms.has_distinct_requirements(dossier)
      and result.findings.size == dossier.requirements.size
      and every i, finding in result.findings { finding.requirement == dossier.requirements[i].id }
  }

  claim if succeeds { terms.are_counts_of(result.counts, result.findings) }

  // **Nothing hides below.** Failures and missing evidence show in every requirement above them.
  claim if succeeds { terms.nothing_hides_below(dossier, result.findings) }

  // **An honest verdict.** A release is held exactly when something is open, and we're told what.
  claim if succeeds {
    (result.verdict is :ready)
      == result.findings.all(finding => finding.status is :met | :excused(_))
  }

  claim if succeeds { (result.verdict is :ready) == result.obstacles.is_empty() }
  claim if succeeds { (result.verdict is :ready) == terms.is_ready(dossier) }

  // **No obstacle is lost or invented.**
  claim if succeeds { result.obstacles == terms.obstacles_of(result.findings) }

  // **Enough reruns, and none to spare.** That they're few is only tested.
  claim if succeeds { terms.are_enough(result.reruns, result.obstacles) }
  claim if succeeds { terms.has_none_to_spare(result.reruns, result.obstacles) }
  claim if succeeds { result.reruns.all_distinct(rerun => rerun.test) }
  claim if succeeds {
    every rerun in result.reruns { terms.names_those_it_helps(rerun, result.obstacles) }
  }

  // **No needless rig time.** A reserved test is only rerun where nothing else will do.
  claim if succeeds {
    terms.needs_each_reserved(result.reruns, result.obstacles, dossier.reserved_tests)
  }

  // **The right signatures.**
  claim if succeeds {
    terms.are_signatures_for(result.signatures, result.obstacles)
  }

  validate(dossier)
  prove every exception in dossier.exceptions {
    if exception.release == dossier.release
        and terms.is_signed(exception, dossier.exception_signers) {
      any name in exception.signed_by { terms.is_visible(name) }
    }
  }

  changes = LastChanges.of(dossier)
  states = freshness.test_states(dossier, changes)
  findings = judge(dossier, changes, states)
  proof terms.approvals_see_every_change(dossier)
  proof terms.named_failures_show(dossier, findings)
  proof terms.exact_findings_hide_nothing(dossier, findings)
  proof terms.obstacles_follow_the_dossier(dossier, findings)
  obstacles = obstacles_in(findings)
  Report {
    verdict: if obstacles.is_empty() { :ready } else { :held },
    counts: count(findings),
    reruns: actions.reruns(obstacles, dossier.reserved_tests),
    signatures: actions.signatures(obstacles),
    obstacles,
    findings,
    tests: states.map((test, state) => TestFinding { test, state }),
    unnamed_failures: criteria.unnamed_failures(dossier, states),
    indirect_changes: changes.explain(dossier),
    uncovered_changes: uncovered_changes(dossier, changes),
  }
}

fn obstacles_in(findings: [Finding]) -> List<Obstacle> {
  claim result == terms.obstacles_of(findings)
  claim result.is_empty()
    == findings.all(finding => not finding.status.holds_up_release() or finding.gaps.is_empty())

  var obstacles = List<Obstacle>()
  for finding in findings {
    if not finding.status.holds_up_release() { continue }
    obstacles.append(finding.gaps.map(gap => Obstacle { requirement: finding.requirement, gap }))
  }

  obstacles
}

fn count(findings: [Finding]) -> Counts {
  claim terms.are_counts_of(result, findings)

  Counts {
    met: findings.count(finding => finding.status is :met),
    excused: findings.count(finding => finding.status is :excused(_)),
    failed: findings.count(finding => finding.status is :failed),
    lacking_evidence: findings.count(finding => finding.status is :lacking_evidence),
  }
}
