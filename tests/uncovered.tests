// A change that no requirement covers is listed. Here R's one test covers the valve, and it's the
// radio and maths that change.

import /evidence { assess }
import /src/dossier { Dossier, Requirement }
import /src/samples { approval, change, dependency, exception, failure, pass, thruster }

fn forgetful() -> Dossier {
  Dossier {
    ..thruster(),
    components: ["valve", "radio", "maths"],
    runs: [pass("burn", 1), failure("ping", 5)],
    changes: [change("CR-1", "maths", 2), change("CR-2", "radio", 3), change("CR-3", "radio", 4)],
  }
}

// The uncovered changes, in the page's words.
fn uncovered(dossier: Dossier) -> List<Text> {
  assess(dossier).uncovered_changes.map(entry => "{entry.component}: {entry.change}")
}

test "each component's latest uncovered change is listed, and holds nothing up" {
  var dossier = forgetful()
  if each(false, true) { dossier.changes.reverse() }
  expect uncovered(dossier) == ["radio: CR-3", "maths: CR-1"]
  expect assess(dossier).verdict == :ready
}

test "a change is covered if a tested component uses the changed one" {
  dossier = Dossier { ..forgetful(), dependencies: [dependency("valve", "maths")] }
  expect uncovered(dossier) == ["radio: CR-3"]
  report = assess(dossier)
  expect report.verdict == :held and report.tests[0].state == :stale(:passed, ["CR-1"])
}

test "it isn't covered by an unchecked user, or by using a tested component" {
  dependencies = [each(dependency("radio", "maths"), dependency("maths", "valve"))]
  expect uncovered(Dossier { ..forgetful(), dependencies }) == ["radio: CR-3", "maths: CR-1"]
}

test "a requirement covers the components that it lists" {
  var dossier = forgetful()
  dossier.requirements[0].components = ["radio"]
  dossier.requirements[0].reviewers = ["Ada"]
  expect uncovered(dossier) == ["maths: CR-1"]
}

test "a reviewer alone covers nothing, so the approval stands and the change is listed" {
  dossier = Dossier {
    ..thruster(),
    requirements: [Requirement { id: "R", reviewers: ["Ada"] }],
    reviews: [approval("R", "Ada", 1)],
    changes: [change("CR-1", "valve", 2)],
  }

  report = assess(dossier)
  expect report.verdict == :ready and report.findings[0].status == :met
  expect uncovered(dossier) == ["valve: CR-1"]
}

test "any test in a criterion covers its components, and what they use" {
  var dossier = Dossier { ..forgetful(), dependencies: [dependency("radio", "maths")] }
  dossier.requirements[0].criteria[0].tests.push("ping")
  expect uncovered(dossier) == []
}

test "runs, exceptions and reservations make no difference" {
  var dossier = Dossier {
    ..forgetful(),
    runs: [],
    exceptions: [exception("X", "R")],
    reserved_tests: ["burn"],
  }

  dossier.changes.push(change("CR-4", "valve", 6))
  expect uncovered(dossier) == ["radio: CR-3", "maths: CR-1"]
}

test "a component is listed once, where it's first listed, and only for direct changes" {
  var dossier = forgetful()
  dossier.components = ["bus", "maths", "valve", "radio", "maths"]
  dossier.dependencies = [dependency("maths", "radio"), dependency("bus", "radio")]
  expect uncovered(dossier) == ["maths: CR-1", "radio: CR-3"]
}
