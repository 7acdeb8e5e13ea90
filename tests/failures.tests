// A failure stands until something that its test covers changes, and the test then passes.

import /evidence { assess }
import /src/dossier { Change, Dossier, Run, Test }
import /src/report { Report, Rerun }
import /src/samples { at, change, exception, failure, pass, thruster }

test "a test can't be rerun until it passes, though its failure can be excused" {
  runs = List.filled_by(9, i => failure("burn", u8(i + 1))) + [pass("burn", 10)]
  var dossier = Dossier { ..thruster(), runs }
  held = assess(dossier)
  expect held.verdict == :held and held.tests[0].state == :failed and held.reruns == []
  found = held.findings[0]
  expect found.status == :failed and found.supported_by == []
  expect found.gaps == [:test_failed("burn")] and "{found.gaps[0]}" == "test burn fails"

  dossier.exceptions.push(exception("X", "R"))
  excused = assess(dossier)
  expect excused.verdict == :ready and excused.findings[0].status == :excused("X")
}

// The report when "burn" fails at second 2 and passes at 4.
fn retried(only_change: Change) -> Report {
  runs = [failure("burn", 2), pass("burn", 4)]
  assess(Dossier { ..thruster(), runs, changes: [only_change] })
}

test "a change after a failure, and then a pass, answer it" {
  report = retried(change("CR-1", "valve", 3))
  expect report.verdict == :ready and report.tests[0].state == :passed
}

test "a change on a failure's own build neither answers it nor makes it stale" {
  runs: List<Run> = each([failure("burn", 2), pass("burn", 3)], [failure("burn", 2)])
  report = assess(Dossier { ..thruster(), runs, changes: [change("CR-1", "valve", 2)] })
  expect report.verdict == :held and report.tests[0].state == :failed and report.reruns == []
  expect report.findings[0].status == :failed and report.findings[0].gaps == [:test_failed("burn")]
}

test "a change a microsecond after a failure can answer it" {
  fix = Change { id: "CR-1", component: "valve", made_at: at(2) + 1us }
  runs = [failure("burn", 2), pass("burn", 3)]
  expect assess(Dossier { ..thruster(), runs, changes: [fix] }).verdict == :ready
}

test "a change on a pass's own build makes it stale" {
  report =
    assess(Dossier { ..thruster(), runs: [pass("burn", 2)], changes: [change("CR-1", "valve", 2)] })
  expect report.tests[0].state == :stale(:passed, ["CR-1"])
}

test "a stale failure names only the changes after its own build" {
  changes = [change("CR-1", "valve", 2), change("CR-2", "radio", 3)]
  var dossier = Dossier { ..thruster(), runs: [failure("burn", 2)], changes }
  dossier.tests[0].components.push("radio")
  if each(false, true) { dossier.runs.push(pass("burn", 3)) }
  report = assess(dossier)
  expect report.tests[0].state == :stale(:failed, ["CR-2"])
  expect report.findings[0].status == :lacking_evidence
  expect report.reruns == [Rerun { test: "burn", requirements: ["R"] }]

  dossier.runs.push(pass("burn", 4))
  expect assess(dossier).verdict == :ready
}

test "a change before a failure, or to another component, doesn't answer it" {
  report = retried(each(change("CR-1", "valve", 1), change("CR-2", "radio", 3)))
  expect report.tests[0].state == :failed and report.findings[0].status == :failed
}

test "a change that's entered again with a later date is another change, and can answer it" {
  runs = [failure("burn", 2), pass("burn", 4)]
  var dossier = Dossier { ..thruster(), runs, changes: [change("CR-1", "valve", 1)] }
  held = assess(dossier)
  expect held.verdict == :held and held.findings[0].status == :failed
  dossier.changes.push(change("CR-1", "valve", 3))
  expect assess(dossier).verdict == :ready
}

test "a change at the moment of the pass leaves a stale failure" {
  report = retried(change("CR-1", "valve", 4))
  expect report.tests[0].state == :stale(:failed, ["CR-1"])
  found = report.findings[0]
  expect found.status == :lacking_evidence and found.gaps == [:failure_not_retested("burn")]
  expect report.reruns == [Rerun { test: "burn", requirements: ["R"] }]
}

test "another test can't stand in for one that failed and passed before the change" {
  var dossier = Dossier {
    ..thruster(),
    runs: [failure("burn", 1), pass("burn", 2), pass("ping", 4)],
    changes: [change("CR-1", "valve", 3)],
  }

  dossier.requirements[0].criteria[0].tests.push("ping")
  report = assess(dossier)
  expect report.verdict == :held and report.tests[0].state == :stale(:failed, ["CR-1"])
  found = report.findings[0]
  expect found.status == :lacking_evidence and found.supported_by == ["ping"]
  expect found.gaps == [:failure_not_retested("burn")]
  expect report.reruns == [Rerun { test: "burn", requirements: ["R"] }]

  dossier.runs.push(pass("burn", 5))
  expect assess(dossier).verdict == :ready
}

test "a failure stays answered when the pass goes stale" {
  report = assess(Dossier {
    ..thruster(),
    runs: [failure("burn", 1), pass("burn", 3)],
    changes: [change("CR-1", "valve", 2), change("CR-2", "valve", 4)],
  })

  expect report.tests[0].state == :stale(:passed, ["CR-2"])
  expect report.findings[0].gaps.map(gap => "{gap}") == ["no valid test shows thrust"]
}

test "a failure that no criterion names is listed until it's answered, and holds nothing up" {
  var dossier = Dossier { ..thruster(), runs: [pass("burn", 1), failure("ping", 2)] }
  fresh = assess(dossier)
  dossier.changes.push(change("CR-1", "radio", 3))
  stale = assess(dossier)
  for report in [fresh, stale] {
    expect report.verdict == :ready and report.obstacles == [] and report.reruns == []
    expect report.unnamed_failures == ["ping"]
  }

  dossier.runs.push(pass("ping", 4))
  expect assess(dossier).unnamed_failures == []
}

test "those failures are listed once, in the order of the tests, without an excused one" {
  runs = [failure("dock", 1), failure("ping", 2), failure("burn", 3), failure("dock", 4)]
  var dossier = Dossier { ..thruster(), runs, exceptions: [exception("X", "R")] }
  dossier.tests.push(Test { id: "dock", components: ["valve"] })
  expect assess(dossier).unnamed_failures == ["ping", "dock"]
}
