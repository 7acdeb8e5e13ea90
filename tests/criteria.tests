import /evidence { assess }
import /src/dossier { Change, Criterion, Dossier, Requirement, Run }
import /src/report { Counts, Finding, Obstacle }
import /src/samples { any_of, change, failure, pass, requirement, spacecraft }

// The finding on a requirement that either "burn" or "dock" can show.
fn finding(runs: [Run], changes: [Change] = []) -> Finding {
  assess(Dossier { ..spacecraft(), runs, changes }).findings[0]
}

test "one valid pass shows a criterion, and a stale one beside it isn't cited" {
  found = finding([pass("burn", 5), pass("dock", 5)], [change("CR-1", "valve", 6)])
  expect found.status == :met and found.supported_by == ["dock"] and found.gaps == []
}

test "a requirement with only a stale pass lacks evidence" {
  found = finding([pass("burn", 5)], [change("CR-1", "valve", 6)])
  expect found.status == :lacking_evidence and found.supported_by == []
  expect found.gaps == [:untested(any_of(["burn", "dock"]))]
}

test "another test's pass doesn't outweigh a failure" {
  found = finding([failure("burn", 5), pass("dock", 6)])
  expect found.status == :failed and found.gaps == [:test_failed("burn")]
}

test "a change doesn't make a failure go away" {
  found = finding([failure("burn", 5), pass("dock", 7)], [change("CR-1", "valve", 6)])
  expect found.status == :lacking_evidence and found.gaps == [:failure_not_retested("burn")]
}

test "every criterion is needed" {
  both = Requirement { id: "R", criteria: [any_of(["burn"]), any_of(["ping"])] }
  var dossier = Dossier { ..spacecraft(), requirements: [both], runs: [pass("burn", 5)] }
  expect assess(dossier).obstacles
    == [Obstacle { requirement: "R", gap: :untested(any_of(["ping"])) }]
  dossier.runs.push(pass("ping", 5))
  expect assess(dossier).verdict == :ready
}

test "a criterion that's listed twice is one obstacle, but another of the same name is its own" {
  thrust = Criterion { name: "thrust", tests: ["burn"] }
  namesake = Criterion { ..thrust, tests: ["ping"] }
  requirements = [Requirement { id: "R", criteria: [thrust, namesake, thrust] }]
  obstacles = assess(Dossier { ..spacecraft(), requirements }).obstacles
  expect obstacles.map(obstacle => obstacle.gap) == [:untested(thrust), :untested(namesake)]
}

test "a requirement with a failure and missing evidence is counted once, as failed" {
  criteria = [any_of(["burn"]), any_of(["ping"]), any_of(["burn", "dock"])]
  requirements = [Requirement { id: "R", criteria }, requirement("S", ["dock"])]
  report =
    assess(Dossier { ..spacecraft(), requirements, runs: [failure("burn", 5), pass("dock", 5)] })
  expect report.verdict == :held
  expect report.counts == Counts { met: 1, excused: 0, failed: 1, lacking_evidence: 0 }
  expect report.findings[0].gaps == [:test_failed("burn"), :untested(any_of(["ping"]))]
}

test "a requirement that nothing verifies isn't met" {
  found = assess(Dossier { ..spacecraft(), requirements: [Requirement { id: "R" }] }).findings[0]
  expect found.status == :lacking_evidence and found.gaps == [:nothing_verifies_it]
}
