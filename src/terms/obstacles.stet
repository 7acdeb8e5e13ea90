// What holds up a release, and which reruns would clear it.

part of terms

// The gaps of the findings that are failed or lack evidence, in order.
pub spec fn obstacles_of(findings: [Finding]) -> [Obstacle] {
  findings.flat_map(finding => match finding.status {
    :met | :excused(_) => []
    :failed | :lacking_evidence =>
      finding.gaps.map(gap => Obstacle { requirement: finding.requirement, gap })
  })
}

// Whether a new pass of the test would close the gap.
pub spec fn can_close(test: Str, gap: Gap) -> Bool {
  match gap {
    :untested(criterion) => criterion.tests.has(test)
    :failure_not_retested(failed) => failed == test
    else => false
  }
}

pub spec fn are_enough(reruns: [Rerun], obstacles: [Obstacle]) -> Bool {
  every obstacle in obstacles {
    if obstacle.gap is :untested(_) | :failure_not_retested(_) {
      any rerun in reruns { can_close(rerun.test, obstacle.gap) }
    }
  }
}

// Whether each rerun's test is the only one of them that closes some gap.
pub spec fn has_none_to_spare(reruns: [Rerun], obstacles: [Obstacle]) -> Bool {
  every rerun in reruns {
    any obstacle in obstacles {
      every other in reruns {
        can_close(other.test, obstacle.gap) == (other.test == rerun.test)
      }
    }
  }
}

// Whether each reserved rerun is the only rerun for some gap that no unreserved test can close.
pub spec fn needs_each_reserved(reruns: [Rerun], obstacles: [Obstacle], reserved: [Text]) -> Bool {
  every rerun in reruns {
    if reserved.has(rerun.test) {
      any obstacle in obstacles {
        only_these_can_close(reserved, obstacle.gap) and every other in reruns {
          can_close(other.test, obstacle.gap) == (other.test == rerun.test)
        }
      }
    }
  }
}

pub spec fn only_these_can_close(tests: [Text], gap: Gap) -> Bool {
  every test: Text {
    if can_close(test, gap) { tests.has(test) }
  }
}

// Whether the rerun names just the requirements in which it would close an obstacle, each once.
pub spec fn names_those_it_helps(rerun: Rerun, obstacles: [Obstacle]) -> Bool {
  rerun.requirements.all_distinct(id => id)
    and (every id in rerun.requirements { helps(rerun.test, id, obstacles) })
    and every obstacle in obstacles {
      if can_close(rerun.test, obstacle.gap) { rerun.requirements.has(obstacle.requirement) }
    }
}

pub spec fn helps(test: Str, requirement: Str, obstacles: [Obstacle]) -> Bool {
  any obstacle in obstacles {
    obstacle.requirement == requirement and can_close(test, obstacle.gap)
  }
}
