// The tests say which `Problem` a dossier gets, and the last two say how each is worded.

import ./dossier { Change, Criterion, Exception, Review, Run, Test }
import ./samples {
  approval, at, change, child, dependency, exception, failure, layered_thruster, pass, requirement,
  spacecraft, thruster,
}

// **Requirements**

fn with_requirements(requirements: [Requirement]) -> Dossier {
  Dossier { ..spacecraft(), requirements }
}

test "there have to be requirements, each with an id of its own" {
  twins = [requirement("R", ["burn"]), requirement("R", ["dock"])]
  expect validate(with_requirements(twins)) fails :duplicate(:requirement("R"))
  expect validate(with_requirements([])) fails :no_requirements
}

test "a criterion needs tests, and the one that's blamed is the empty one" {
  empty = Requirement { id: "R", criteria: [Criterion { name: "thrust", tests: [] }] }
  expect validate(with_requirements([empty])) fails :empty_criterion("R", "thrust")
  var second = thruster()
  second.requirements[0].criteria.push(Criterion { name: "timing", tests: [] })
  expect validate(second) fails :empty_criterion("R", "timing")
}

test "a requirement's tests and components have to be declared" {
  unknown_test = with_requirements([requirement("R", ["burn", "dokc"])])
  expect validate(unknown_test) fails :undeclared(:test("dokc"), :requirement("R"))
  unknown_component = with_requirements([Requirement { id: "R", components: ["gyro"] }])
  expect validate(unknown_component) fails :undeclared(:component("gyro"), :requirement("R"))
}

// **Nesting**

test "a parent has to be declared" {
  orphan = with_requirements([child("A", "B")])
  expect validate(orphan) fails :undeclared(:requirement("B"), :requirement("A"))
}

test "a cycle is refused, and only its members are named" {
  expect validate(with_requirements([child("A", "A")])) fails :cycle(["A"])
  ring = [child("leaf", "A"), child("A", "B"), child("C", "A"), child("B", "C")]
  expect validate(with_requirements(ring)) fails :cycle(["A", "B", "C"])
}

test "however four requirements are nested, a cycle that's named is a real one" {
  ids: List<Text> = ["A", "B", "C", "D"]
  for choice in 0..625 {
    parents = Map.of([0, 1, 2, 3], i => (ids[i], copy ids.get(choice / 5.pow(i) % 5)))
    dossier = with_requirements(parents.map((id, parent) => Requirement { id, parent }))
    _ = validate(dossier) catch problem {
      :cycle(members) = problem else panic("nothing else is wrong")
      expect members.size > 0 and Set.of(members).size == members.size
      for i, id in members { expect parents[id] == members[(i + 1) % members.size] }
    }
  }
}

// **Tests and dependencies**

fn with_test(id: Str, take components: List<Text>) -> Dossier {
  var dossier = spacecraft()
  dossier.tests.push(Test { id, components })
  dossier
}

test "a test needs an id of its own, and declared components to cover" {
  expect validate(with_test("burn", ["radio"])) fails :duplicate(:test("burn"))
  expect validate(with_test("spin", [])) fails :covers_nothing("spin")
  misspelled = with_test("spin", ["nav", "gyro"])
  expect validate(misspelled) fails :undeclared(:component("gyro"), :test("spin"))
}

test "a reserved test has to be declared, but may be repeated or named by no criterion" {
  var dossier = Dossier { ..thruster(), reserved_tests: ["ping", "burn", "ping"] }
  expect validate(dossier) succeeds
  dossier.reserved_tests.push("rigg")
  expect validate(dossier) fails :undeclared(:test("rigg"), :reserved_tests)
}

test "both ends of a dependency have to be declared" {
  var dossier = layered_thruster()
  expect validate(dossier) succeeds
  dossier.dependencies.push(dependency("valve", "math"))
  expect validate(dossier) fails :undeclared(:component("math"), :dependency("valve", "math"))
  dossier.dependencies[2] = dependency("pump", "maths")
  expect validate(dossier) fails :undeclared(:component("pump"), :dependency("pump", "maths"))
}

// **Runs and changes**

fn with_history(runs: [Run], changes: [Change]) -> Dossier {
  Dossier { ..spacecraft(), runs, changes }
}

test "a run or a change may be dated up to the dossier's own time, and no later" {
  expect validate(with_history([pass("burn", 100)], [change("CR-1", "nav", 100)])) succeeds
  late_run = with_history([pass("burn", 101)], [])
  expect validate(late_run) fails :in_the_future(:run("burn", _))
  late_change = with_history([], [change("CR-1", "nav", 101)])
  expect validate(late_change) fails :in_the_future(:change("CR-1"))
}

test "a misspelled name in a run or a change is refused" {
  odd_run = with_history([pass("brun", 1)], [])
  expect validate(odd_run) fails :undeclared(:test("brun"), :run("brun", _))
  odd_change = with_history([], [change("CR-1", "Nav", 1)])
  expect validate(odd_change) fails :undeclared(:component("Nav"), :change("CR-1"))
}

// **Reviewers and reviews**

fn with_reviewers(reviewers: [Text]) -> Dossier {
  with_requirements([Requirement { id: "R", reviewers }])
}

test "a requirement lists each reviewer once" {
  expect validate(with_reviewers(["Ada", "Ada"])) fails :duplicate(:review("R", "Ada"))
}

test "a reviewer below or beside a requirement doesn't do for its components, nor does a test" {
  dossier = with_requirements([
    Requirement { id: "top" },
    Requirement { ..child("beside", "top"), reviewers: ["Ada"], components: ["nav"] },
    Requirement { ..child("R", "top", ["dock"]), components: ["nav"] },
    Requirement { ..child("below", "R"), reviewers: ["Ada"] },
  ])
  expect validate(dossier) fails :unreviewed_components("R")
}

fn with_review(review: Review) -> Dossier {
  Dossier { ..with_reviewers(["Ada"]), reviews: [review] }
}

test "a review has to be by one of its requirement's reviewers, and not from the future" {
  expect validate(with_review(approval("R", "Ada", 100))) succeeds
  expect validate(with_review(approval("R", "Ada", 101))) fails :in_the_future(:review("R", "Ada"))
  expect validate(with_review(approval("R", "Bo", 1))) fails :unlisted_reviewer("R", "Bo")
  stray = with_review(approval("S", "Ada", 1))
  expect validate(stray) fails :undeclared(:requirement("S"), :review("S", "Ada"))
}

// **Exceptions**

fn with_exceptions(exceptions: [Exception], signers: [Text] = ["Chair", "Safety"]) -> Dossier {
  Dossier { ..spacecraft(), exceptions, exception_signers: signers }
}

test "an exception needs signers, who are each listed once" {
  one = [exception("X", "R")]
  expect validate(with_exceptions(one, [])) fails :no_exception_signers
  expect validate(with_exceptions(one, ["Bo", "Bo"])) fails :duplicate(:exception_signer("Bo"))
}

test "an exception needs an id of its own" {
  twins = with_exceptions([exception("X", "R"), exception("X", "R")])
  expect validate(twins) fails :duplicate(:exception("X"))
}

test "an exception needs a declared requirement, and the one that's blamed lacks it" {
  alone = with_exceptions([exception("X", "S")])
  expect validate(alone) fails :undeclared(:requirement("S"), :exception("X"))
  second = with_exceptions([exception("X1", "R"), exception("X2", "GONE")], ["Chair"])
  expect validate(second) fails :undeclared(:requirement("GONE"), :exception("X2"))
}

test "an old release's exception may name a retired requirement" {
  retired = Exception { ..exception("X", "S"), release: "1.0" }
  expect validate(with_exceptions([retired], [])) succeeds
}

// **Blank names**

test is_blank {
  ""                         => true
  " \t\r\n"                  => true
  "\u{b}\u{c}\u{85}\u{2028}" => true
  "\u{a0}\u{3000}"           => true
  "\u{feff} \u{0}\u{200b}"   => true
  "\u{feff}Chair"            => false
  " Ada\n"                   => false
  "李"                       => false
}

fn signed_by_only(signer: Str) -> Dossier {
  with_exceptions([Exception { ..exception("X", "R"), signed_by: [signer] }], [signer])
}

test "a blank signer is refused, whether or not anything is signed" {
  signed = signed_by_only(each("", "\u{feff}", "\u{200b} ", "\u{0}"))
  var dossier = each(signed, with_exceptions([], ["Chair", " "]), with_exceptions([], ["", ""]))
  if each(false, true) { dossier.runs.push(failure("burn", 1)) }
  expect validate(dossier) fails :blank_signer
}

test "a blank reviewer is refused, and its requirement is named" {
  reviewers: List<Text> = each(["Ada", ""], ["", ""], ["\u{2060}"])
  var dossier = Dossier { ..thruster(), runs: [failure("burn", 1)] }
  dossier.requirements[0].reviewers = reviewers
  expect validate(each(dossier, with_reviewers(reviewers))) fails :blank_reviewer("R")
}

test "a blank release name is refused, whether or not there are exceptions" {
  release = each("", " ", "\u{feff}")
  var dossier = Dossier { ..thruster(), release }
  if each(false, true) {
    dossier.exceptions.push(Exception { ..exception("X", "R"), release })
  }

  if each(false, true) { dossier.exception_signers = [] }
  expect validate(dossier) fails :blank_release
}

fn codes(first: Int, last: Int) -> List<Int> { List.filled_by(last - first + 1, i => first + i) }

test "a signer, a reviewer and a release are blank for just the same, listed characters" {
  controls = codes(0, 0x1f) + codes(0x7f, 0x9f)
  spaces = codes(0x2000, 0x200a) + [0x20, 0xa0, 0x1680, 0x2028, 0x2029, 0x202f, 0x205f, 0x3000]
  blank = Set.of(controls + spaces + codes(0x200b, 0x200f) + [0x2060, 0xfeff])
  for code in codes(0, 0x30ff) + codes(0xfe00, 0x100ff) {
    name = "{Char(code)}"
    release = Dossier { ..thruster(), release: name }
    if blank.has(code) {
      expect validate(signed_by_only(name)) fails :blank_signer
      expect validate(with_reviewers([name])) fails :blank_reviewer("R")
      expect validate(release) fails :blank_release
    } else {
      for dossier in [signed_by_only(name), with_reviewers([name]), release] {
        expect validate(dossier) succeeds
      }
    }
  }
}

// **Wording**

fn message(problem: Problem) -> Text { "{problem}" }

test message {
  :no_requirements                    => "the dossier has no requirements"
  :duplicate(:requirement("R"))       => "requirement R is listed twice"
  :empty_criterion("R", "thrust")     => "criterion thrust of requirement R lists no tests"
  :cycle(["A", "B"])                  => "requirements are nested in a cycle: A, B"
  :duplicate(:test("burn"))           => "test burn is listed twice"
  :covers_nothing("spin")             => "test spin covers no component"
  :duplicate(:review("R", "Ada"))     => "Ada is listed twice as a reviewer of requirement R"
  :unlisted_reviewer("R", "Bo")       => "Bo isn't a reviewer of requirement R"
  :in_the_future(:review("R", "Bo"))  => "the review of R by Bo is dated after the dossier"
  :no_exception_signers               => "this release has exceptions, but nobody is listed to sign them"
  :duplicate(:exception_signer("Bo")) => "exception signer Bo is listed twice"
  :duplicate(:exception("X"))         => "exception X is listed twice"
  :blank_signer                       => "an exception signer is blank"
  :blank_reviewer("R")                => "a reviewer of requirement R is blank"
  :blank_release                      => "the release's name is blank"
}

test "the longer messages name each entry that's involved" {
  expect message(:unreviewed_components("R"))
    == "requirement R lists components, but neither it nor any above it has a reviewer"
  expect message(:in_the_future(:run("burn", at(1))))
    == "the run of burn at 1970-01-01T00:00:01.000Z is dated after the dossier"
  expect message(:undeclared(:test("rigg"), :reserved_tests))
    == "the list of reserved tests names test rigg, which isn't declared"
  expect message(:undeclared(:component("math"), :dependency("valve", "math")))
    == "the dependency of valve on math names component math, which isn't declared"
  expect message(:undeclared(:component("pump"), :dependency("pump", "maths")))
    == "the dependency of pump on maths names component pump, which isn't declared"
  expect message(:undeclared(:component("a"), :change("b")))
    == "change b names component a, which isn't declared"
  expect message(:undeclared(:requirement("GONE"), :exception("X2")))
    == "exception X2 names requirement GONE, which isn't declared"
}
