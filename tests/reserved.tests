// Reserved tests are kept out of the reruns. Here "rig" can show both A and B, and each of those
// has a unit test too.

import /evidence { assess }
import /src/dossier { Criterion, Dossier, Requirement, Test }
import /src/report { TestFinding }
import /src/samples { any_of, change, exception, failure, pass, requirement, spacecraft }
import ./wording { obstacles }

// Every test passed at 2, and went stale at 3.
fn reserving(reserved_tests: [Text]) -> Dossier {
  tests: List<Text> = ["rig", "unit-a", "unit-b"]
  Dossier {
    ..spacecraft(),
    components: ["valve"],
    requirements: [
      Requirement { id: "A", criteria: [Criterion { name: "thrust", tests: ["rig", "unit-a"] }] },
      Requirement { id: "B", criteria: [Criterion { name: "seal", tests: ["rig", "unit-b"] }] },
    ],
    tests: tests.map(id => valve_test(id)),
    runs: tests.map(id => pass(id, 2)),
    changes: [change("CR-1", "valve", 3)],
    reserved_tests,
  }
}

fn valve_test(id: Str) -> Test { Test { id, components: ["valve"] } }

// The reruns, in the page's words.
fn reruns(dossier: Dossier) -> List<Text> {
  assess(dossier).reruns.map(rerun => "{rerun.test}, for {rerun.requirements.join(", ")}")
}

test "two unit tests are rerun in place of a reserved one" {
  expect reruns(reserving([])) == ["rig, for A, B"]
  expect reruns(reserving(["rig"])) == ["unit-a, for A", "unit-b, for B"]
  expect reruns(reserving(["rig", "rig"])) == ["unit-a, for A", "unit-b, for B"]
}

test "a reserved test goes stale like any other, and stays in its criteria's gaps" {
  dossier = each(reserving([]), reserving(["rig"]), reserving(["rig", "rig"]))
  report = assess(dossier)
  expect report.verdict == :held and report.counts.lacking_evidence == 2
  expect obstacles(report) == ["A: no valid test shows thrust", "B: no valid test shows seal"]
  expect report.findings[0].gaps == [:untested(dossier.requirements[0].criteria[0])]
  expect report.tests[0] == TestFinding { test: "rig", state: :stale(:passed, ["CR-1"]) }
}

test "reserving a test that wouldn't be rerun leaves the reruns as they were" {
  expect reruns(reserving(["unit-a"])) == ["rig, for A, B"]
}

test "the reruns are a compact set of the tests that aren't reserved" {
  var dossier = reserving(["rig"])
  dossier.tests.push(valve_test("sim"))
  for edit one in dossier.requirements { one.criteria[0].tests.push("sim") }
  expect reruns(dossier) == ["sim, for A, B"]
  dossier.reserved_tests = ["sim", "rig"]
  expect reruns(dossier) == ["unit-a, for A", "unit-b, for B"]
}

test "a reserved test's pass counts" {
  var dossier = reserving(["rig"])
  dossier.runs.push(pass("rig", 4))
  report = assess(dossier)
  expect report.verdict == :ready and report.reruns == []
  expect report.findings.map(finding => finding.supported_by) == [["rig"], ["rig"]]
}

test "a reserved test's failure counts" {
  var dossier = reserving(["rig"])
  dossier.runs.append([failure("rig", 4), pass("unit-a", 4), pass("unit-b", 4)])
  report = assess(dossier)
  expect report.verdict == :held and report.counts.failed == 2 and report.reruns == []
  expect obstacles(report) == ["A: test rig fails", "B: test rig fails"]
}

test "an unreserved test's failure is retested, and the reserved test isn't needed" {
  var dossier = reserving(["rig"])
  dossier.runs[1] = failure("unit-a", 2)
  expect obstacles(assess(dossier)) == [
    "A: test unit-a failed, and hasn't run since the software changed",
    "B: no valid test shows seal",
  ]

  expect reruns(dossier) == ["unit-a, for A", "unit-b, for B"]
  dossier.runs.append([pass("unit-a", 4), pass("unit-b", 4)])
  expect assess(dossier).verdict == :ready
}

test "a test that no criterion names may be reserved, to no effect" {
  var dossier = reserving(["soak"])
  dossier.tests.push(valve_test("soak"))
  dossier.runs.push(failure("soak", 4))
  expect reruns(dossier) == ["rig, for A, B"]
  expect assess(dossier).unnamed_failures == ["soak"]
}

test "a misspelled reserved test is refused" {
  expect assess(reserving(["rigg"])) fails :undeclared(:test("rigg"), :reserved_tests)
}

test "a reserved test is rerun if all of a criterion's tests are reserved" {
  expect reruns(reserving(["rig", "unit-a", "unit-b"])) == ["rig, for A, B"]
}

test "a reserved test's own failure is retested, since no other test can answer it" {
  var dossier = reserving(["rig"])
  dossier.runs[0] = failure("rig", 2)
  dossier.runs.append([pass("unit-a", 4), pass("unit-b", 4)])
  expect reruns(dossier) == ["rig, for A, B"]
}

test "a reserved test that has to run spares the others, unless its requirement is excused" {
  var dossier = reserving(["rig"])
  dossier.requirements.push(requirement("C", ["rig"]))
  expect reruns(dossier) == ["rig, for A, B, C"]
  dossier.exceptions.push(exception("X", "C"))
  expect reruns(dossier) == ["unit-a, for A", "unit-b, for B"]
}

test "having to run one reserved test brings in no other" {
  var dossier = reserving(["rig", "shaker"])
  dossier.tests.push(valve_test("shaker"))
  dossier.requirements[0].criteria.push(any_of(["shaker"]))
  expect reruns(dossier) == ["unit-a, for A", "shaker, for A", "unit-b, for B"]
}

test "one reserved test is preferred to two that would make the list shorter" {
  var dossier = reserving(["rig", "shaker", "oven"])
  dossier.tests.append([valve_test("shaker"), valve_test("oven")])
  dossier.requirements.append([
    requirement("C", ["rig", "shaker"]),
    requirement("D", ["oven", "shaker"]),
  ])

  expect reruns(dossier) == ["unit-a, for A", "unit-b, for B", "shaker, for C, D"]
}

test "after some reruns have passed, an equally good reserved test may be listed for the rest" {
  tests: List<Text> = ["rig", "shaker", "oven"]
  choices: List<List<Text>> = [["rig"], ["shaker", "rig"], ["oven", "shaker"]]
  var dossier = Dossier {
    ..spacecraft(),
    requirements: [Requirement { id: "A", criteria: choices.map(choice => any_of(choice)) }],
    tests: tests.map(id => valve_test(id)),
    reserved_tests: tests,
  }

  expect reruns(dossier) == ["rig, for A", "shaker, for A"]
  dossier.runs.push(pass("rig", 1))
  expect reruns(dossier) == ["oven, for A"]
  dossier.runs.push(pass("shaker", 1))
  expect assess(dossier).verdict == :ready
}
