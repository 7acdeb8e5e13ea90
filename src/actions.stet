// Turns obstacles into the reruns and signatures that would clear them.

import ./cover
import ./report { Gap, Obstacle, Rerun, Signature }
import ./terms { are_enough, can_close, has_none_to_spare }

// Returns a compact set of reruns, in the order in which the obstacles first call for them.
pub fn reruns(obstacles: [Obstacle]) -> List<Rerun> {
  claim are_enough(result, obstacles)
  claim has_none_to_spare(result, obstacles)

  chosen = choose_tests(obstacles)
  helped = requirements_helped(chosen, obstacles)
  helped.map((test, requirements) => Rerun { test, requirements: requirements.keys() })
}

fn choose_tests(obstacles: [Obstacle]) -> Set<Text> {
  claim every obstacle in obstacles {
    if obstacle.gap is :untested(_) | :failure_not_retested(_) {
      any test in result { can_close(test, obstacle.gap) }
    }
  }

  claim every test in result {
    any obstacle in obstacles {
      every other in result { can_close(other, obstacle.gap) == (other == test) }
    }
  }

  cover.choose(obstacles.filter_map(obstacle => need_of(obstacle.gap)))
}

// Returns the requirements that have a gap which each chosen test can close.
fn requirements_helped(chosen: Set<Text>, obstacles: [Obstacle]) -> Map<Text, Set<Text>> {
  claim every test, _ in result { chosen.has(test) }
  claim every obstacle in obstacles {
    every test in chosen {
      if can_close(test, obstacle.gap) { result.has(test) }
    }
  }

  var helped = Map<Text, Set<Text>>()
  for i, obstacle in obstacles {
    invariant every done in obstacles[..i] {
      every test in chosen {
        if can_close(test, done.gap) { helped.has(test) }
      }
    }

    tests = need_of(obstacle.gap) else continue
    spec before = helped
    for j, test in tests {
      invariant every known, _ in before { helped.has(known) }
      invariant every done in tests[..j] {
        if chosen.has(done) { helped.has(done) }
      }

      if chosen.has(test) { helped.get_or_insert(test, Set()).add(obstacle.requirement) }
    }
  }

  helped
}

// Returns the tests that could each close the gap. A test that fails on today's software calls for
// a fix or an exception, and not for another try.
fn need_of(gap: Gap) -> List<Text>? {
  match gap {
    :untested(criterion) => criterion.tests
    :failure_not_retested(test) => [test]
    else => none
  }
}

// Returns the signatures that are missing or stale, in the order of the obstacles.
pub fn signatures(obstacles: [Obstacle]) -> List<Signature> {
  obstacles.filter_map(obstacle => {
    requirement = obstacle.requirement
    match obstacle.gap {
      :review_missing(signer) | :review_stale(signer, _) => Signature {
        signer,
        requirement,
        purpose: :review,
      }
      :exception_unsigned(id, signer) => Signature { signer, requirement, purpose: :exception(id) }
      else => none
    }
  })
}
