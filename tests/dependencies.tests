// A change reaches the components that use the changed one. Here the valve, which "burn" covers,
// uses the filter, which uses maths.

import /evidence { assess }
import /src/dossier { Change, Dossier, Requirement, Run }
import /src/report { Report, Rerun, Signature }
import /src/samples { approval, at, change, dependency, failure, layered_thruster, pass }
import ./wording { obstacles }

fn history(runs: [Run], changes: [Change]) -> Dossier {
  Dossier { ..layered_thruster(), runs, changes }
}

// The indirect changes, in the page's words.
fn reasons(report: Report) -> List<Text> {
  report.indirect_changes.map(entry => {
    line = "{entry.component}: {entry.change} to {entry.changed}"
    if entry.next_step == entry.changed { line } else { "{line}, through {entry.next_step}" }
  })
}

test "a change to shared code makes a pass stale, at or after it" {
  report =
    assess(history([pass("burn", 2), pass("ping", 2)], [change("CR-1", "maths", each(2, 3))]))
  expect report.verdict == :held and report.findings[0].status == :lacking_evidence
  expect report.tests.map(found => found.state) == [:stale(:passed, ["CR-1"]), :passed]
  expect obstacles(report) == ["R: no valid test shows thrust"]
  expect report.reruns == [Rerun { test: "burn", requirements: ["R"] }]
  expect reasons(report) == ["valve: CR-1 to maths, through filter", "filter: CR-1 to maths"]
}

test "a pass outlasts an earlier change to shared code" {
  report = assess(history([pass("burn", 2), pass("ping", 2)], [change("CR-1", "maths", 1)]))
  expect report.verdict == :ready
  expect reasons(report) == ["valve: CR-1 to maths, through filter", "filter: CR-1 to maths"]
}

test "a change only travels along a dependency, and never the other way" {
  var dossier = history([pass("burn", 2), pass("ping", 2)], [change("CR-1", "maths", 3)])
  dossier.dependencies = if each(true, false) { [] } else { [dependency("maths", "valve")] }
  report = assess(dossier)
  expect report.verdict == :ready and reasons(report) == []
}

test "a stale pass names the last change of each covered component, once" {
  changes = [change("CR-1", "valve", 3), change("CR-2", "maths", 5), change("CR-3", "radio", 4)]
  var dossier = history([pass("burn", 2)], changes)
  dossier.tests[0].components.push("radio")
  apart = assess(dossier)
  expect apart.tests[0].state == :stale(:passed, ["CR-2", "CR-3"])
  expect reasons(apart) == ["valve: CR-2 to maths, through filter", "filter: CR-2 to maths"]

  dossier.dependencies.push(dependency("radio", "maths"))
  joined = assess(dossier)
  expect joined.tests[0].state == :stale(:passed, ["CR-2"])
  expect reasons(joined)
    == ["valve: CR-2 to maths, through filter", "radio: CR-2 to maths", "filter: CR-2 to maths"]
}

test "a change to shared code only answers a failure if the test lists that code" {
  var dossier = history([failure("burn", 1), pass("burn", 3)], [change("CR-1", "maths", 2)])
  held = assess(dossier)
  expect held.verdict == :held and held.reruns == []
  expect held.tests[0].state == :failed and held.findings[0].status == :failed

  dossier.tests[0].components.push("maths")
  fixed = assess(dossier)
  expect fixed.verdict == :ready and fixed.tests[0].state == :passed
}

test "a stale failure ignores shared code, but the pass that answers it doesn't" {
  var dossier =
    history([failure("burn", 1)], [change("CR-1", "valve", 2), change("CR-2", "maths", 4)])
  failed = assess(dossier)
  expect failed.tests[0].state == :stale(:failed, ["CR-1"])
  expect failed.findings[0].status == :lacking_evidence
  expect failed.findings[0].gaps == [:failure_not_retested("burn")]

  dossier.runs.push(pass("burn", 3))
  answered = assess(dossier)
  expect answered.tests[0].state == :stale(:passed, ["CR-2"])
  expect obstacles(answered) == ["R: no valid test shows thrust"]

  dossier.runs.push(pass("burn", 5))
  expect assess(dossier).verdict == :ready
}

test "repeats, rings and a component that uses itself are allowed" {
  var dossier = history([pass("burn", 2), pass("ping", 2)], [change("CR-1", "filter", 3)])
  dossier.dependencies += layered_thruster().dependencies
  dossier.dependencies += [dependency("maths", "valve"), dependency("radio", "radio")]
  report = assess(dossier)
  expect report.verdict == :held
  expect report.tests.map(found => found.state) == [:stale(:passed, ["CR-1"]), :passed]
  expect reasons(report) == ["valve: CR-1 to filter", "maths: CR-1 to filter, through valve"]
}

test "the next step is on a shortest chain" {
  var dossier = history([], [change("CR-1", "maths", 3)])
  dossier.dependencies.push(dependency("valve", "maths"))
  expect reasons(assess(dossier)) == ["valve: CR-1 to maths", "filter: CR-1 to maths"]
}

test "of two changes at the same moment, the nearer is the last" {
  var dossier = history([], [change("CR-1", "maths", 3), change("CR-2", "filter", 3)])
  if each(false, true) { dossier.changes.reverse() }
  if each(false, true) { dossier.dependencies.reverse() }
  expect reasons(assess(dossier)) == ["valve: CR-2 to filter"]
}

test "one id on two components is a separate change to each" {
  var dossier = history([], [change("CR-1", "valve", 2), change("CR-1", "filter", 3)])
  expect reasons(assess(dossier)) == ["valve: CR-1 to filter"]
  dossier.changes[0].made_at = at(3)
  expect reasons(assess(dossier)) == []
}

test "a component that's listed twice has one entry, where it's first listed" {
  var dossier = history([], [change("CR-1", "maths", 3)])
  dossier.components.insert(0, "filter")
  expect reasons(assess(dossier))
    == ["filter: CR-1 to maths", "valve: CR-1 to maths, through filter"]
}

test "a change to shared code makes an approval stale, from a requirement below it" {
  var dossier = history([pass("burn", 4)], [change("CR-1", "maths", 3)])
  dossier.requirements[0].parent = "TOP"
  dossier.requirements.push(Requirement { id: "TOP", reviewers: ["Ada"] })
  dossier.reviews.push(approval("TOP", "Ada", 2))
  report = assess(dossier)
  expect report.verdict == :held
  expect report.findings.map(found => found.status) == [:met, :lacking_evidence]
  expect obstacles(report) == ["TOP: Ada hasn't approved it since change CR-1"]
  expect report.signatures == [Signature { signer: "Ada", requirement: "TOP", purpose: :review }]
}

test "an approval goes stale with what its component uses, and not with what uses it" {
  var dossier = Dossier {
    ..history([], [change("CR-1", "maths", each(2, 3))]),
    requirements: [Requirement { id: "R", reviewers: ["Ada"], components: ["filter"] }],
    reviews: [approval("R", "Ada", 2)],
  }

  expect assess(dossier).findings[0].gaps == [:review_stale("Ada", "CR-1")]
  dossier.changes[0].component = "valve"
  expect assess(dossier).verdict == :ready
}
