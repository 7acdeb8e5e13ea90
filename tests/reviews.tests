import /evidence { assess }
import /src/dossier { Change, Dossier, Requirement, Review }
import /src/report { Finding }
import /src/samples { approval, change, child, pass, rejection, spacecraft, thruster }

// The finding on R, which Ada reviews. R has the radio, and its child's test covers "nav".
fn finding(reviews: [Review], changes: [Change] = []) -> Finding {
  requirements = [
    Requirement { id: "R", reviewers: ["Ada"], components: ["radio"] },
    child("S", "R", ["dock"]),
  ]

  assess(Dossier {
    ..spacecraft(),
    requirements,
    runs: [pass("dock", 50)],
    reviews,
    changes,
  }).findings[0]
}

test "passing tests don't stand in for a review" {
  found = finding([])
  expect found.status == :lacking_evidence and found.gaps == [:review_missing("Ada")]
}

test "an approval outlasts earlier changes, and changes outside its scope" {
  changes = [change("CR-1", "radio", 4), change("CR-2", "valve", 6)]
  expect finding([approval("R", "Ada", 5)], changes).status == :met
}

test "a change to the requirement's components, or below it, makes an approval stale" {
  later = change("CR-2", each("radio", "nav"), each(5, 6))
  changes = [change("CR-1", "radio", 1), later, change("CR-3", "nav", 1)]
  found = finding([approval("R", "Ada", 5)], changes)
  expect found.status == :lacking_evidence and found.gaps == [:review_stale("Ada", "CR-2")]
}

test "a rejection stands through changes, until its reviewer approves" {
  found = finding([rejection("R", "Ada", 5), approval("R", "Ada", 4)], [change("CR-1", "radio", 6)])
  expect found.status == :failed and found.gaps == [:rejected_by("Ada")]
  expect finding([approval("R", "Ada", 7), rejection("R", "Ada", 5)]).status == :met
}

test "a rejection wins a tie with an approval" {
  tie = [approval("R", "Ada", 5), rejection("R", "Ada", 5)]
  expect finding(tie).status == :failed and finding(tie.reversed()).status == :failed
}

test "reviews alone can verify a requirement, if every reviewer approves that one" {
  requirements = ["R", "S"].map(id => Requirement { id, reviewers: ["Ada", "Bo"] })
  reviews = [approval("R", "Ada", 5), approval("R", "Bo", 5), approval("S", "Ada", 5)]
  findings = assess(Dossier { ..spacecraft(), requirements, reviews }).findings
  expect findings[0].status == :met and findings[1].gaps == [:review_missing("Bo")]
}

test "a requirement's own components need a reviewer, however far above it" {
  var dossier = Dossier {
    ..thruster(),
    runs: [pass("burn", 1)],
    changes: [change("CR-1", "radio", 2)],
  }

  dossier.requirements[0].components = ["radio"]
  expect assess(dossier) fails :unreviewed_components("R")

  dossier.requirements[0].parent = "MID"
  dossier.requirements += [child("MID", "TOP"), Requirement { id: "TOP", reviewers: ["Ada"] }]
  dossier.reviews.push(approval("TOP", "Ada", 1))
  report = assess(dossier)
  expect report.verdict == :held
  expect report.findings.map(found => found.status) == [:met, :met, :lacking_evidence]
  expect report.findings[2].gaps == [:review_stale("Ada", "CR-1")]
}
