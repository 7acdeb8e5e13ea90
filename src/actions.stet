// Turns obstacles into the reruns and signatures that would clear them.

import ./cover
import ./report { Gap, Obstacle, Rerun, Signature }
import ./terms {
  are_enough, are_signatures_for, can_close, has_none_to_spare, helps, names_those_it_helps,
  needs_each_reserved, only_these_can_close,
}

// Returns a compact set of reruns, in the order in which the obstacles first call for them.
pub fn reruns(obstacles: [Obstacle], reserved: [Text]) -> List<Rerun> {
  proved require every obstacle in obstacles { not has_no_tests(obstacle.gap) }
  claim are_enough(result, obstacles)
  claim has_none_to_spare(result, obstacles)
  claim needs_each_reserved(result, obstacles, reserved)
  claim result.all_distinct(rerun => rerun.test)
  claim every rerun in result { names_those_it_helps(rerun, obstacles) }

  chosen = choose_tests(obstacles, reserved)
  helped = requirements_helped(chosen, obstacles)
  listed = helped.map((test, requirements) => Rerun { test, requirements: requirements.keys() })
  prove every rerun in listed { chosen.has(rerun.test) }
  prove every rerun in listed {
    helped.get(rerun.test) is some(ids) and rerun.requirements == ids.keys()
  }

  prove every rerun in listed {
    every obstacle in obstacles {
      if records(helped, rerun.test, obstacle.requirement) {
        rerun.requirements.has(obstacle.requirement)
      }
    }
  }

  listed
}

spec fn has_no_tests(gap: Gap) -> Bool {
  gap is :untested(criterion) and criterion.tests.is_empty()
}

fn choose_tests(obstacles: [Obstacle], reserved: [Text]) -> Set<Text> {
  proved require every obstacle in obstacles { not has_no_tests(obstacle.gap) }
  claim every obstacle in obstacles {
    if obstacle.gap is :untested(_) | :failure_not_retested(_) {
      any test in result { can_close(test, obstacle.gap) }
    }
  }

  claim every test in result {
    any obstacle in obstacles {
      (not reserved.has(test) or only_these_can_close(reserved, obstacle.gap))
        and every other in result { can_close(other, obstacle.gap) == (other == test) }
    }
  }

  cover.choose_avoiding(Set.of(reserved), obstacles.filter_map(obstacle => need_of(obstacle.gap)))
}

// The requirements that have a gap which a test can close, by test.
type Helped = Map<Text, Set<Text>>

spec fn records(helped: Helped, test: Str, requirement: Str) -> Bool {
  helped.get(test) is some(requirements) and requirements.has(requirement)
}

fn requirements_helped(chosen: Set<Text>, obstacles: [Obstacle]) -> Helped {
  claim every test, _ in result { chosen.has(test) }
  claim every test, requirements in result {
    every id in requirements { helps(test, id, obstacles) }
  }

  claim every obstacle in obstacles {
    every test in chosen {
      if can_close(test, obstacle.gap) { records(result, test, obstacle.requirement) }
    }
  }

  var helped = Helped()
  for i, obstacle in obstacles {
    invariant every known, requirements in helped {
      every id in requirements { helps(known, id, obstacles) }
    }

    invariant every done in obstacles[..i] {
      every test in chosen {
        if can_close(test, done.gap) { records(helped, test, done.requirement) }
      }
    }

    tests = need_of(obstacle.gap) else continue
    spec before = helped
    for j, test in tests {
      invariant every known, requirements in helped {
        every id in requirements { helps(known, id, obstacles) }
      }

      invariant every known, requirements in before {
        every id in requirements { records(helped, known, id) }
      }

      invariant every done in tests[..j] {
        if chosen.has(done) { records(helped, done, obstacle.requirement) }
      }

      prove helps(test, obstacle.requirement, obstacles)
      if chosen.has(test) { helped.get_or_insert(test, Set()).add(obstacle.requirement) }
    }
  }

  helped
}

// Returns the tests that could each close the gap. A test that fails on today's software calls for
// a fix or an exception, and not for another try.
fn need_of(gap: Gap) -> List<Text>? {
  match gap {
    :untested(criterion) => criterion.tests
    :failure_not_retested(test) => [test]
    else => none
  }
}

// Returns the signatures that the obstacles are waiting for, in order. A reviewer who rejected is
// always asked, since a dossier can't show whether the objection has been met.
pub fn signatures(obstacles: [Obstacle]) -> List<Signature> {
  claim are_signatures_for(result, obstacles)

  obstacles.filter_map(obstacle => {
    requirement = obstacle.requirement
    match obstacle.gap {
      :review_missing(signer) | :review_stale(signer, _) | :rejected_by(signer) => Signature {
        signer,
        requirement,
        purpose: :review,
      }
      :exception_unsigned(id, signer) => Signature { signer, requirement, purpose: :exception(id) }
      else => none
    }
  })
}
