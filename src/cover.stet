// Picks a few tests that between them meet every need. A need is a list of tests, any one of which
// will do. Finding the very fewest is set cover, which is NP-hard, so this is a heuristic.

part proofs/cover

// Like `choose`, but a reserved test is only picked for a need that no unreserved one can meet.
pub fn choose_avoiding(reserved: Set<Text>, take needs: List<List<Text>>) -> Set<Text> {
  proved require every need in needs { not need.is_empty() }
  claim meets_all(result, old needs)
  claim every test in result { is_called_for(test, result, old needs, reserved) }

  // These are picked first, since they have to run anyway and may meet other needs too.
  unavoidable = choose(needs.filter(need => need.all(test => reserved.has(test))))
  needs.retain(need => not need.any(test => unavoidable.has(test)))
  spec open = needs
  for edit need in needs { need.retain(test => not reserved.has(test)) }
  var chosen = choose(needs)

  // None of these picks is reserved, so each is still essential with the reserved tests put back.
  prove every test in chosen { not reserved.has(test) }
  prove every test in chosen {
    any need in open { is_met_only_by(test, need, chosen) }
  }

  spec others = chosen
  chosen.add_all(unavoidable)
  proof picks_stay_essential(old needs, reserved, unavoidable, others, chosen)
  chosen
}

// Whether the test is essential, and if it's reserved, to a need that only reserved tests meet.
spec fn is_called_for(
  test: Str,
  chosen: Set<Text>,
  needs: [List<Text>],
  reserved: Set<Text>,
) -> Bool {
  any need in needs {
    is_met_only_by(test, need, chosen) and (not reserved.has(test) or is_all_in(need, reserved))
  }
}

spec fn is_all_in(need: [Text], tests: Set<Text>) -> Bool {
  every test in need { tests.has(test) }
}

spec fn is_met_only_by(test: Str, need: [Text], chosen: Set<Text>) -> Bool {
  need.has(test) and every other in need { other == test or not chosen.has(other) }
}

// Returns tests that meet every need, with none to spare.
pub fn choose(needs: [List<Text>]) -> Set<Text> {
  proved require every need in needs { not need.is_empty() }
  claim meets_all(result, needs)
  claim every test in result { is_essential(test, result, needs) }

  by_test = needs_by_test(needs)
  without_spares(pick_greedily(needs, by_test), needs, by_test)
}

pub spec fn meets_all(chosen: Set<Text>, needs: [List<Text>]) -> Bool {
  every need in needs { is_met(need, chosen) }
}

spec fn is_met(need: [Text], chosen: Set<Text>) -> Bool {
  any test in need { chosen.has(test) }
}

// Whether there's a need that this test meets, and that no other chosen test does.
pub spec fn is_essential(test: Str, chosen: Set<Text>, needs: [List<Text>]) -> Bool {
  any need in needs { is_met_only_by(test, need, chosen) }
}

// The positions of the needs that each test meets.
type NeedsByTest = Map<Text, Set<Size>>

spec fn lists_every_need(by_test: NeedsByTest, needs: [List<Text>]) -> Bool {
  every i, need in needs {
    every test in need { by_test.get(test) is some(met) and met.has(i) }
  }
}

// Whether each test in a need can be looked up, and lists only needs that it meets.
spec fn fits(by_test: NeedsByTest, needs: [List<Text>]) -> Bool {
  (every need in needs {
    every test in need { by_test.has(test) }
  })
    and every test, met in by_test {
      every i in met { i < needs.size and needs[i].has(test) }
    }
}

fn needs_by_test(needs: [List<Text>]) -> NeedsByTest {
  claim lists_every_need(result, needs)
  claim every test, met in result {
    every i in met { i < needs.size and needs[i].has(test) }
  }

  var by_test = NeedsByTest()
  for i, need in needs {
    for test in need { by_test.get_or_insert(test, Set()).add(i) }
  }

  by_test
}

// Starts with the tests that can't be avoided. Each later pick closes the most open needs of any
// test, which keeps the picks within a factor of 1 + ln(needs.size) of the fewest possible.
fn pick_greedily(needs: [List<Text>], by_test: NeedsByTest) -> Set<Text> {
  proved require every need in needs { not need.is_empty() }
  proved require fits(by_test, needs), lists_every_need(by_test, needs)
  claim meets_all(result, needs)
  claim every test in result { by_test.has(test) }

  var chosen = Set<Text>(), open = copy by_test
  for need in needs {
    if need.all(test => test == need[0]) { pick(need[0], needs, edit chosen, edit open) }
  }

  // A test is only looked at once for each need that it meets, so these loops take linear time.
  candidates = widest_first(by_test)
  for most in reverse 1..needs.size + 1 {
    invariant fits(open, needs) and lists_open_needs(open, chosen, needs)
    invariant most > 1 or meets_all(chosen, needs)

    for at, candidate in candidates {
      invariant fits(open, needs) and lists_open_needs(open, chosen, needs)
      invariant most > 1 or every done in candidates[..at] {
        every need in needs {
          if need.has(done.test) { is_met(need, chosen) }
        }
      }

      if candidate.width < most { break }
      if open[candidate.test].size >= most { pick(candidate.test, needs, edit chosen, edit open) }
    }
  }

  chosen
}

// Whether each need that isn't met yet is listed under all of its tests.
spec fn lists_open_needs(open: NeedsByTest, chosen: Set<Text>, needs: [List<Text>]) -> Bool {
  every i, need in needs {
    is_met(need, chosen) or every test in need { open.get(test) is some(left) and left.has(i) }
  }
}

// A test, and how many needs it meets.
data Candidate { test: Text, width: Size }

fn widest_first(by_test: NeedsByTest) -> List<Candidate> {
  claim every candidate in result { by_test.has(candidate.test) }
  claim every test, met in by_test { result.has(Candidate { test, width: met.size }) }
  claim every j, later in result {
    every i in 0..j { result[i].width >= later.width }
  }

  candidates = by_test.map((test, met) => Candidate { test, width: met.size })
  candidates.sorted_by(candidate => -candidate.width)
}

// Chooses a test, and takes each need that it meets away from every test.
fn pick(picked: Str, needs: [List<Text>], edit chosen: Set<Text>, edit open: NeedsByTest) {
  proved require fits(open, needs), open.has(picked), lists_open_needs(open, chosen, needs)
  claim fits(open, needs) and lists_open_needs(open, chosen, needs)
  claim every test: Text {
    chosen.has(test) == (test == picked or (old chosen).has(test))
  }

  chosen.add(picked)
  for i in open[picked].keys() {
    invariant fits(open, needs) and lists_open_needs(open, chosen, needs)

    for test in needs[i] {
      invariant fits(open, needs) and lists_open_needs(open, chosen, needs)

      open[test].swap_remove(i)
    }
  }
}

// Drops each pick that the others have made unnecessary.
fn without_spares(picks: Set<Text>, needs: [List<Text>], by_test: NeedsByTest) -> Set<Text> {
  proved require meets_all(picks, needs), lists_every_need(by_test, needs)
  proved require every test in picks { by_test.has(test) }
  proved require fits(by_test, needs)
  claim meets_all(result, needs)
  claim every test in result { is_essential(test, result, needs) }

  var kept = copy picks

  // Searching a long need again for each of its picks would take quadratic time.
  var kept_by_need = needs.map(need => Set.of(need.filter(test => picks.has(test))))
  for test in picks {
    invariant meets_all(kept, needs) and are_kept_by_need(kept_by_need, kept, needs)
    invariant every done in kept { _rest.has(done) or is_essential(done, kept, needs) }

    is_spare = by_test[test].all(i => kept_by_need[i].any(other => other != test))
    prove every i, need in needs {
      if is_spare and need.has(test) {
        any other in kept_by_need[i] { other != test and kept.has(other) and need.has(other) }
      }
    }

    prove is_spare == not is_essential(test, kept, needs)
    if is_spare {
      kept.swap_remove(test)
      remove_from_each(test, by_test[test], edit kept_by_need)
    }
  }

  kept
}

spec fn are_kept_by_need(sets: [Set<Text>], kept: Set<Text>, needs: [List<Text>]) -> Bool {
  sets.size == needs.size and every i, set in sets {
    every test: Text { set.has(test) == (kept.has(test) and needs[i].has(test)) }
  }
}

fn remove_from_each(test: Str, positions: Set<Size>, edit sets: List<Set<Text>>) {
  proved require every i in positions { i < sets.size }
  claim sets.size == old sets.size and every i, set in sets {
    every name: Text {
      set.has(name) == ((old sets)[i].has(name) and not (name == test and positions.has(i)))
    }
  }

  for at in positions {
    invariant sets.size == old sets.size and every i, set in sets {
      is_done = positions.has(i) and not _rest.has(i)
      every name: Text {
        set.has(name) == ((old sets)[i].has(name) and not (name == test and is_done))
      }
    }

    sets[at].swap_remove(test)
  }
}
