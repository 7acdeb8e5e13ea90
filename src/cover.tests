import random { Rng }

// Each word is a need, and each of its letters is a test.
fn chosen(needs: Str) -> Text {
  lists = needs.words().map(word => word.char_list().map(letter => "{letter}"))
  choose(lists).keys().sorted().join("")
}

expect chosen("") == ""

test "one test that meets several needs beats a test for each" { expect chosen("ax bx cx") == "x" }

test "a test that can't be avoided is used before any choice is made" {
  expect chosen("xa xb a b") == "ab"
}

test "a need that's already met doesn't count in a test's favor" {
  expect chosen("a ax ax ax xy zy") == "ay"
}

test "an early pick is dropped if later ones do its work" { expect chosen("ab ac bde cfg") == "bc" }

test "a tie goes to the test that's listed first, however often another is listed" {
  expect chosen("ba") == "b" and chosen("baa") == "b"
}

test "with nothing reserved, the choice is the plain one" (seed: u64) {
  var rng = random.new(seed)
  needs = List.filled_by(12, _ => List.filled_by(1 + rng.below(4), _ => "{rng.below(8)}"))
  expect choose_avoiding(Set(), needs) == choose(needs)
}

// Tries every set of the tests 0 to 7.
fn fewest_possible(needs: [List<Int>]) -> Int {
  var fewest = 8
  for set in 0..256 {
    tests = List.filled_by(8, i => i).filter(i => ((set >> i) & 1) == 1)
    if needs.all(need => need.any(test => tests.has(test))) { fewest = min(fewest, tests.size) }
  }

  fewest
}

test "over many small cases, it picks within a tenth of the fewest tests possible" {
  var rng = random.new(1), picked = 0, fewest = 0
  for _ in 0..200 {
    needs = List.filled_by(12, _ => List.filled_by(2 + rng.below(3), _ => Int(rng.below(8))))
    picked += choose(needs.map(need => need.map(test => "{test}"))).size
    fewest += fewest_possible(needs)
  }

  expect picked * 10 <= fewest * 11
}

// Each need can be met by its subsystem's test or by its campaign's, and perhaps by one of its own.
// The campaigns differ widely in size.
fn overlapping_needs(subsystems: Int, campaigns: Int, edit rng: Rng) -> List<List<Text>> {
  var needs = List<List<Text>>()
  for campaign in 0..campaigns {
    per_subsystem = if rng.below(2) == 0 { 1 } else { 1 + rng.below(2 * subsystems) }
    has_own_tests = rng.below(2) == 0
    for i in 0..subsystems * per_subsystem {
      var need: List<Text> = ["subsystem {i % subsystems}", "campaign {campaign}"]
      if has_own_tests { need.push("own {needs.size}") }
      rng.shuffle(edit need)
      needs.push(need)
    }
  }

  if rng.below(2) == 0 { rng.shuffle(edit needs) }
  needs
}

// No quick method can promise much better than this factor on every input.
test "if a few tests meet n needs, it picks at most 1 + ln n times as many" (seed: u64) {
  var rng = random.new(seed)
  subsystems = 1 + rng.below(40)
  campaigns = 1 + rng.below(3)
  needs = overlapping_needs(subsystems, campaigns, edit rng)
  enough = min(subsystems, campaigns)
  expect F64(choose(needs).size) <= F64(enough) * (1.0 + F64(needs.size).ln())
}
