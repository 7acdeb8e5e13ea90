// Reviews the evidence for a release of spacecraft software. The caller stores the evidence, and
// the board makes the decision.

import ./src/actions
import ./src/changes { LastChanges }
import ./src/criteria
import ./src/dossier { Dossier }
import ./src/findings { judge }
import ./src/freshness
import ./src/report { Counts, Finding, Obstacle, Report, TestFinding }
import ./src/terms
import ./src/uncovered { uncovered_changes }
import ./src/validation { Problem, validate }

// Says which requirements still have valid evidence, and what's holding up the release.
export fn assess(dossier: Dossier) -> Report fails Problem {
  // **The brief's three rules.** The first two follow from the exact findings, below, and are
  // spelled out as a check on that claim's terms. proved.stet has more checks of that kind.

  // 1. Only valid tests support a requirement, and it isn't met without them.
  claim if succeeds {
    every i, finding in result.findings {
      (every test in finding.supported_by { terms.is_valid_evidence(dossier, test) })
        and if finding.status is :met { terms.is_tested(dossier, dossier.requirements[i]) }
    }
  }

  // 2. An exception covers only its named requirement and release, and somebody has signed it.
  claim if succeeds {
    every finding in result.findings {
      if finding.status is :excused(id) {
        any exception in dossier.exceptions {
          exception.id == id
            and terms.excuses(dossier, exception, finding.requirement)
            and any name in exception.signed_by { terms.is_visible(name) }
        }
      }
    }
  }

  // 3. Every requirement is counted exactly once.
  claim if succeeds {
    terms.has_distinct_requirements(dossier)
      and result.findings.size == dossier.requirements.size
      and (every i, finding in result.findings {
        finding.requirement == dossier.requirements[i].id
      })
      and terms.are_counts_of(result.counts, result.findings)
  }

  // **The exact report.** With the third rule, these say what each of its parts is. None follows
  // from the others.

  // Exact findings, which fix most of the report. Each has the status that the evidence calls for,
  // and lists all of its requirement's gaps and supporting tests, and no others.
  claim if succeeds {
    every i, finding in result.findings { terms.is_finding_on(dossier, i, finding) }
  }

  // No obstacle is lost or invented, and the release is ready just when each requirement has
  // complete evidence of its own, or an exception.
  claim if succeeds { result.obstacles == terms.obstacles_of(result.findings) }
  claim if succeeds { (result.verdict is :ready) == terms.is_ready(dossier) }

  // There are enough reruns, none is spare, and a reserved test is only rerun where nothing else
  // will do. That they're few is only tested.
  claim if succeeds {
    terms.are_enough(result.reruns, result.obstacles)
      and terms.has_none_to_spare(result.reruns, result.obstacles)
      and terms.needs_each_reserved(result.reruns, result.obstacles, dossier.reserved_tests)
      and result.reruns.all_distinct(rerun => rerun.test)
      and every rerun in result.reruns { terms.names_those_it_helps(rerun, result.obstacles) }
  }

  // Each obstacle that's waiting for a signature has it listed.
  claim if succeeds {
    terms.are_signatures_for(result.signatures, result.obstacles)
  }

  // Each test is in its true state, and a standing failure that no criterion names is listed apart.
  claim if succeeds { terms.are_test_findings(dossier, result.tests) }
  claim if succeeds {
    result.unnamed_failures == terms.unnamed_failures_of(dossier)
  }

  // Each change that came through dependencies is listed, with a real chain.
  claim if succeeds {
    terms.lists_indirect_changes(dossier, result.indirect_changes)
      and every entry in result.indirect_changes {
        terms.names_last_change(dossier, entry)
          and terms.leads_to_its_change(dossier, result.indirect_changes, entry)
      }
  }

  // Each change that no requirement covers has its component listed.
  claim if succeeds {
    terms.lists_uncovered_changes(dossier, result.uncovered_changes)
  }

  // **Refusals.** Every well-formed dossier gets a report. Any other is refused, for a fault that
  // it really has.
  claim succeeds == terms.is_well_formed(dossier)
  claim if fails problem { terms.has_problem(dossier, problem) }
  claim never panics
  claim terminates

  hierarchy = validate(dossier)
  proof terms.exceptions_in_force_are_visibly_signed(dossier)
  changes = LastChanges.of(dossier)
  states = freshness.test_states(dossier, changes)
  findings = judge(dossier, hierarchy, changes, states)
  proof terms.obstacles_follow_the_dossier(dossier, findings)
  obstacles = obstacles_in(findings)
  named_tests = criteria.named_tests(dossier.requirements)
  Report {
    verdict: if obstacles.is_empty() { :ready } else { :held },
    counts: count(findings),
    reruns: actions.reruns(obstacles, dossier.reserved_tests),
    signatures: actions.signatures(obstacles),
    obstacles,
    findings,
    tests: states.map((test, state) => TestFinding { test, state }),
    unnamed_failures: criteria.unnamed_failures(dossier, named_tests, states),
    indirect_changes: changes.explain(dossier),
    uncovered_changes: uncovered_changes(dossier, named_tests, changes),
  }
}

fn obstacles_in(findings: [Finding]) -> List<Obstacle> {
  claim result == terms.obstacles_of(findings)
  claim result.is_empty()
    == findings.all(finding => not finding.status.holds_up_release() or finding.gaps.is_empty())

  var obstacles = List<Obstacle>()
  for finding in findings {
    if not finding.status.holds_up_release() { continue }
    obstacles.append(finding.gaps.map(gap => Obstacle { requirement: finding.requirement, gap }))
  }

  obstacles
}

fn count(findings: [Finding]) -> Counts {
  claim terms.are_counts_of(result, findings)

  Counts {
    met: findings.count(finding => finding.status is :met),
    excused: findings.count(finding => finding.status is :excused(_)),
    failed: findings.count(finding => finding.status is :failed),
    lacking_evidence: findings.count(finding => finding.status is :lacking_evidence),
  }
}
