import ./dossier { Criterion, Exception, Review, Test }
import ./samples {
  approval, at, change, child, dependency, exception, failure, layered_thruster, pass, requirement,
  spacecraft, thruster,
}

test "entries may be dated up to the dossier's own time" {
  expect validate(Dossier {
    ..spacecraft(),
    runs: [pass("burn", 100)],
    changes: [change("CR-1", "nav", 100)],
  }) succeeds
}

test "a run or a change from the future is refused" {
  expect validate(Dossier { ..spacecraft(), runs: [pass("burn", 101)] }) fails :in_the_future(
    :run("burn", _)
  )
  expect validate(Dossier {
    ..spacecraft(),
    changes: [change("CR-1", "nav", 101)],
  }) fails :in_the_future(:change("CR-1"))
}

test "a misspelled name in a change or a run is refused" {
  expect validate(Dossier {
    ..spacecraft(),
    changes: [change("CR-1", "Nav", 1)],
  }) fails :undeclared(:component("Nav"), :change("CR-1"))

  expect validate(Dossier { ..spacecraft(), runs: [pass("brun", 1)] }) fails :undeclared(
    :test("brun"),
    :run("brun", _),
  )
}

fn with_test(id: Str, take components: List<Text>) -> Dossier {
  var dossier = spacecraft()
  dossier.tests.push(Test { id, components })
  dossier
}

test "a test needs an id of its own, and declared components to cover" {
  expect validate(with_test("burn", ["radio"])) fails :duplicate(:test("burn"))
  expect validate(with_test("spin", [])) fails :covers_nothing("spin")
  expect validate(with_test("spin", ["nav", "gyro"])) fails :undeclared(
    :component("gyro"),
    :test("spin"),
  )
}

fn with_requirements(requirements: [Requirement]) -> Dossier {
  Dossier { ..spacecraft(), requirements }
}

test "there have to be requirements, each with an id of its own" {
  twins = [requirement("R", ["burn"]), requirement("R", ["dock"])]
  expect validate(with_requirements(twins)) fails :duplicate(:requirement("R"))
  expect validate(with_requirements([])) fails :no_requirements
}

test "a criterion needs declared tests" {
  empty = Requirement { id: "R", criteria: [Criterion { name: "thrust", tests: [] }] }
  expect validate(with_requirements([empty])) fails :empty_criterion("R", "thrust")
  misspelled = with_requirements([requirement("R", ["burn", "dokc"])])
  expect validate(misspelled) fails :undeclared(:test("dokc"), :requirement("R"))
}

test "a parent has to be declared" {
  orphan = with_requirements([child("A", "B")])
  expect validate(orphan) fails :undeclared(:requirement("B"), :requirement("A"))
}

test "a cycle is refused, and only its members are named" {
  expect validate(with_requirements([child("A", "A")])) fails :cycle(["A"])
  ring = [child("leaf", "A"), child("A", "B"), child("C", "A"), child("B", "C")]
  expect validate(with_requirements(ring)) fails :cycle(["A", "B", "C"])
}

test "however four requirements are nested, a cycle that's named is a real one" {
  ids: List<Text> = ["A", "B", "C", "D"]
  for choice in 0..625 {
    parents = Map.of([0, 1, 2, 3], i => (ids[i], copy ids.get(choice / 5.pow(i) % 5)))
    _ = validate(with_requirements(parents.map((id, parent) => Requirement {
      id,
      parent,
    }))) catch problem {
      :cycle(members) = problem else panic("nothing else is wrong")
      expect members.size > 0 and Set.of(members).size == members.size
      for i, id in members { expect parents[id] == members[(i + 1) % members.size] }
    }
  }
}

test "a requirement lists each reviewer once, and only declared components" {
  twice = with_requirements([Requirement { id: "R", reviewers: ["Ada", "Ada"] }])
  expect validate(twice) fails :duplicate(:review("R", "Ada"))
  misspelled = with_requirements([Requirement { id: "R", components: ["gyro"] }])
  expect validate(misspelled) fails :undeclared(:component("gyro"), :requirement("R"))
}

fn with_review(review: Review) -> Dossier {
  Dossier { ..with_requirements([Requirement { id: "R", reviewers: ["Ada"] }]), reviews: [review] }
}

test "a review has to be by one of its requirement's reviewers, and not from the future" {
  expect validate(with_review(approval("R", "Ada", 100))) succeeds
  expect validate(with_review(approval("R", "Ada", 101))) fails :in_the_future(:review("R", "Ada"))
  expect validate(with_review(approval("R", "Bo", 1))) fails :unlisted_reviewer("R", "Bo")
  expect validate(with_review(approval("S", "Ada", 1))) fails :undeclared(
    :requirement("S"),
    :review("S", "Ada"),
  )
}

test "an exception needs an id of its own, a declared requirement and someone to sign it" {
  one = Dossier { ..spacecraft(), exceptions: [exception("X", "R")] }
  expect validate(Dossier { ..one, exception_signers: [] }) fails :no_exception_signers
  expect validate(Dossier { ..one, exception_signers: ["Bo", "Bo"] }) fails :duplicate(
    :exception_signer("Bo")
  )
  expect validate(Dossier { ..one, exceptions: one.exceptions + one.exceptions }) fails :duplicate(
    :exception("X")
  )
  expect validate(Dossier { ..one, exceptions: [exception("X", "S")] }) fails :undeclared(
    :requirement("S"),
    :exception("X"),
  )
}

test "an old release's exception may name a retired requirement" {
  retired = Exception { ..exception("X", "S"), release: "1.0" }
  expect validate(Dossier { ..spacecraft(), exceptions: [retired], exception_signers: [] }) succeeds
}

fn refusal(dossier: Dossier) -> Text? {
  _ = validate(dossier) catch problem { return message(problem) }
  none
}

test "the criterion that's blamed is the empty one" {
  var dossier = thruster()
  dossier.requirements[0].criteria.push(Criterion { name: "timing", tests: [] })
  expect refusal(dossier) == "criterion timing of requirement R lists no tests"
}

test "the exception that's blamed is the one whose requirement isn't declared" {
  exceptions = [exception("X1", "R"), exception("X2", "GONE")]
  expect refusal(Dossier { ..thruster(), exception_signers: ["Chair"], exceptions })
    == "exception X2 names requirement GONE, which isn't declared"
}

test "both ends of a dependency have to be declared" {
  var dossier = layered_thruster()
  expect refusal(dossier) is none
  dossier.dependencies.push(dependency("valve", "math"))
  expect refusal(dossier)
    == "the dependency of valve on math names component math, which isn't declared"
  dossier.dependencies[2] = dependency("pump", "maths")
  expect refusal(dossier)
    == "the dependency of pump on maths names component pump, which isn't declared"
}

test "a reserved test has to be declared, but may be repeated or named by no criterion" {
  var dossier = Dossier { ..thruster(), reserved_tests: ["ping", "burn", "ping"] }
  expect refusal(dossier) is none
  dossier.reserved_tests.push("rigg")
  expect refusal(dossier) == "the list of reserved tests names test rigg, which isn't declared"
}

test "a reviewer who's listed twice isn't mistaken for a review that is" {
  twice = with_requirements([Requirement { id: "R", reviewers: ["Ada", "Ada"] }])
  expect refusal(twice) == "Ada is listed twice as a reviewer of requirement R"
}

test "a blank signer is refused, whether or not anything is signed" {
  failing = Dossier { ..thruster(), runs: [failure("burn", 1)] }
  exceptions = [Exception { ..exception("X", "R"), signed_by: [""] }]
  dossier = each(
    Dossier { ..failing, exception_signers: [""], exceptions },
    Dossier { ..failing, exception_signers: ["Chair", " "] },
    Dossier { ..failing, exception_signers: ["", ""] },
  )
  expect refusal(dossier) == "an exception signer is blank"
}

test "a blank reviewer is refused, and its requirement is named" {
  var dossier = Dossier { ..thruster(), runs: [failure("burn", 1)], exception_signers: ["Chair"] }
  dossier.requirements[0].reviewers = [each("Ada", ""), ""]
  expect refusal(dossier) == "a reviewer of requirement R is blank"
}

fn signed_by_only(signer: Str) -> Dossier {
  exceptions = [Exception { ..exception("X", "R"), signed_by: [signer] }]
  Dossier { ..thruster(), exception_signers: [signer], exceptions }
}

test "a signer who can't be seen is refused" {
  dossier = signed_by_only(each("\u{feff}", "\u{200b} ", "\u{0}"))
  expect refusal(dossier) == "an exception signer is blank"
}

test "a reviewer who can't be seen is refused" {
  dossier = with_requirements([Requirement { id: "R", reviewers: ["\u{2060}"] }])
  expect refusal(dossier) == "a reviewer of requirement R is blank"
}

test "a blank release name is refused, whether or not there are exceptions" {
  release = each("", " ", "\u{feff}")
  var dossier = Dossier { ..thruster(), release }
  if each(false, true) {
    dossier.exceptions.push(Exception { ..exception("X", "R"), release })
  }

  if each(false, true) { dossier.exception_signers = [] }
  expect refusal(dossier) == "the release's name is blank"
}

fn codes(first: Int, last: Int) -> List<Int> { List.filled_by(last - first + 1, i => first + i) }

test "a signer, a reviewer and a release are blank for just the same, listed characters" {
  controls = codes(0, 0x1f) + codes(0x7f, 0x9f)
  spaces = codes(0x2000, 0x200a) + [0x20, 0xa0, 0x1680, 0x2028, 0x2029, 0x202f, 0x205f, 0x3000]
  blank = Set.of(controls + spaces + codes(0x200b, 0x200f) + [0x2060, 0xfeff])
  for code in codes(0, 0x30ff) + codes(0xfe00, 0x100ff) {
    name = "{Char(code)}"
    reviewed = with_requirements([Requirement { id: "R", reviewers: [name] }])
    for dossier in [signed_by_only(name), reviewed, Dossier { ..thruster(), release: name }] {
      expect (refusal(dossier) is not none) == blank.has(code)
    }
  }
}

test "a reviewer below or beside a requirement doesn't do for its components, nor does a test" {
  dossier = with_requirements([
    Requirement { id: "top" },
    Requirement { ..child("beside", "top"), reviewers: ["Ada"], components: ["nav"] },
    Requirement { ..child("R", "top", ["dock"]), components: ["nav"] },
    Requirement { ..child("below", "R"), reviewers: ["Ada"] },
  ])
  expect refusal(dossier)
    == "requirement R lists components, but neither it nor any above it has a reviewer"
}

test is_blank {
  ""                         => true
  " \t\r\n"                  => true
  "\u{b}\u{c}\u{85}\u{2028}" => true
  "\u{a0}\u{3000}"           => true
  "\u{feff} \u{0}\u{200b}"   => true
  "\u{feff}Chair"            => false
  " Ada\n"                   => false
  "李"                       => false
}

fn message(problem: Problem) -> Text { "{problem}" }

test message {
  :duplicate(:test("burn"))                  => "test burn is listed twice"
  :undeclared(:component("a"), :change("b")) => "change b names component a, which isn't declared"
  :covers_nothing("spin")                    => "test spin covers no component"
  :empty_criterion("R", "thrust")            => "criterion thrust of requirement R lists no tests"
  :no_requirements                           => "the dossier has no requirements"
  :unlisted_reviewer("R", "Bo")              => "Bo isn't a reviewer of requirement R"
  :no_exception_signers                      => "this release has exceptions, but nobody is listed to sign them"
  :in_the_future(:review("R", "Bo"))         => "the review of R by Bo is dated after the dossier"
  :duplicate(:requirement("R"))              => "requirement R is listed twice"
  :duplicate(:exception("X"))                => "exception X is listed twice"
  :duplicate(:exception_signer("Bo"))        => "exception signer Bo is listed twice"
  :cycle(["A", "B"])                         => "requirements are nested in a cycle: A, B"
}

expect message(:in_the_future(:run("burn", at(1))))
  == "the run of burn at 1970-01-01T00:00:01.000Z is dated after the dossier"
