// What holds up a release, and what would clear it.

part of terms

// The gaps of the findings that are failed or lack evidence, in order.
pub spec fn obstacles_of(findings: [Finding]) -> [Obstacle] {
  findings.flat_map(finding => match finding.status {
    :met | :excused(_) => []
    :failed | :lacking_evidence =>
      finding.gaps.map(gap => Obstacle { requirement: finding.requirement, gap })
  })
}

// Whether a new pass of the test would close the gap.
pub spec fn can_close(test: Str, gap: Gap) -> Bool {
  match gap {
    :untested(criterion) => criterion.tests.has(test)
    :failure_not_retested(failed) => failed == test
    else => false
  }
}

pub spec fn are_enough(reruns: [Rerun], obstacles: [Obstacle]) -> Bool {
  every obstacle in obstacles {
    if obstacle.gap is :untested(_) | :failure_not_retested(_) {
      any rerun in reruns { can_close(rerun.test, obstacle.gap) }
    }
  }
}

// Whether each rerun's test is the only one of them that closes some gap.
pub spec fn has_none_to_spare(reruns: [Rerun], obstacles: [Obstacle]) -> Bool {
  every rerun in reruns {
    any obstacle in obstacles {
      every other in reruns {
        can_close(other.test, obstacle.gap) == (other.test == rerun.test)
      }
    }
  }
}
