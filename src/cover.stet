// Picks a few tests that between them meet every need. A need is a list of tests, any one of which
// will do. Finding the very fewest is set cover, which is NP-hard, so this is a heuristic.

// Returns tests that meet every need, with none to spare.
pub fn choose(needs: [List<Text>]) -> Set<Text> {
  proved require every need in needs { not need.is_empty() }
  claim meets_all(result, needs)
  claim every test in result { is_essential(test, result, needs) }

  by_test = needs_by_test(needs)
  without_spares(pick_greedily(needs, by_test), needs, by_test)
}

pub spec fn meets_all(chosen: Set<Text>, needs: [List<Text>]) -> Bool {
  every need in needs {
    any test in need { chosen.has(test) }
  }
}

// Whether there's a need that this test meets, and that no other chosen test does.
pub spec fn is_essential(test: Str, chosen: Set<Text>, needs: [List<Text>]) -> Bool {
  any need in needs {
    need.has(test) and every other in need { other == test or not chosen.has(other) }
  }
}

// The positions of the needs that each test meets.
type NeedsByTest = Map<Text, Set<Size>>

spec fn lists_every_need(by_test: NeedsByTest, needs: [List<Text>]) -> Bool {
  every i, need in needs {
    every test in need { by_test.get(test) is some(met) and met.has(i) }
  }
}

// Whether each test in a need can be looked up, and so can each need of a test.
spec fn fits(by_test: NeedsByTest, needs: [List<Text>]) -> Bool {
  (every need in needs {
    every test in need { by_test.has(test) }
  })
    and every _, met in by_test {
      every i in met { i < needs.size }
    }
}

fn needs_by_test(needs: [List<Text>]) -> NeedsByTest {
  claim lists_every_need(result, needs)
  claim every test, met in result {
    every i in met { i < needs.size and needs[i].has(test) }
  }

  var by_test = NeedsByTest()
  for i, need in needs {
    for test in need { by_test.get_or_insert(test, Set()).add(i) }
  }

  by_test
}

// Takes the needs with the fewest choices first, so that tests which can't be avoided are counted
// before any choice is made. Each need that's still open gets the test that closes the most.
fn pick_greedily(needs: [List<Text>], by_test: NeedsByTest) -> Set<Text> {
  proved require every need in needs { not need.is_empty() }
  proved require fits(by_test, needs)
  claim meets_all(result, needs)
  claim every test in result { by_test.has(test) }

  var chosen = Set<Text>(), open = copy by_test
  for need in needs.sorted_by(tests => tests.size) {
    if need.any(test => chosen.has(test)) { continue }
    best = need.min_by(test => -open[test].size) else panic("a need lists at least one test")
    chosen.add(best)
    close_needs(best, needs, edit open)
  }

  chosen
}

// Takes each need that `picked` meets away from every test.
fn close_needs(picked: Str, needs: [List<Text>], edit open: NeedsByTest) {
  proved require fits(open, needs), open.has(picked)
  claim fits(open, needs)

  for i in open[picked].keys() {
    invariant fits(open, needs)

    for test in needs[i] {
      invariant fits(open, needs)

      open[test].swap_remove(i)
    }
  }
}

// Drops each pick that the others have made unnecessary.
fn without_spares(picks: Set<Text>, needs: [List<Text>], by_test: NeedsByTest) -> Set<Text> {
  proved require meets_all(picks, needs), lists_every_need(by_test, needs)
  proved require every test in picks { by_test.has(test) }
  proved require every test, met in by_test {
    every i in met { i < needs.size and needs[i].has(test) }
  }

  claim meets_all(result, needs)
  claim every test in result { is_essential(test, result, needs) }

  var kept = copy picks
  for test in picks {
    invariant meets_all(kept, needs)
    invariant every done in kept { _rest.has(done) or is_essential(done, kept, needs) }

    is_spare = by_test[test].all(i => needs[i].any(other => other != test and kept.has(other)))
    if is_spare { kept.swap_remove(test) }
  }

  kept
}
