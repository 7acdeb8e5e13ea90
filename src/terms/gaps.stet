// Why a requirement isn't met.

part of terms

// Whether these are all the gaps of the requirement at this position, and no others.
pub spec fn are_gaps_of(dossier: Dossier, at: Int, gaps: [Gap]) -> Bool {
  opaque
  lists_just(gaps, gap => has_gap(dossier, at, gap))
}

pub spec fn has_gap(dossier: Dossier, at: Int, gap: Gap) -> Bool {
  requirement = dossier.requirements.get(at) else return false
  has_own_gap(dossier, at, gap)
    or has_gap_below(dossier, at, gap)
    or (not is_met(dossier, at)
      and not has_exception(dossier, at)
      and is_unsigned(dossier, requirement.id, gap))
}

pub spec fn has_own_gap(dossier: Dossier, at: Int, gap: Gap) -> Bool {
  requirement = dossier.requirements.get(at) else return false
  has_test_gap(dossier, requirement, gap)
    or has_review_gap(dossier, at, gap)
    or (gap is :nothing_verifies_it and is_unverified(dossier, at))
}

pub spec fn has_test_gap(dossier: Dossier, requirement: Requirement, gap: Gap) -> Bool {
  match gap {
    :test_failed(test) => names_test(requirement, test) and is_failing(dossier, test)
    :failure_not_retested(test) => names_test(requirement, test)
      and has_standing_failure(dossier, test)
      and not is_failing(dossier, test)
    :untested(criterion) => requirement.criteria.has(criterion) and every test in criterion.tests {
      not is_valid_evidence(dossier, test) and not has_standing_failure(dossier, test)
    }
    else => false
  }
}

pub spec fn shows_failure_of(findings: [Finding], test: Str) -> Bool {
  any finding in findings {
    any gap in finding.gaps {
      gap is :test_failed(id) | :failure_not_retested(id) and id == test
    }
  }
}

pub spec fn has_review_gap(dossier: Dossier, at: Int, gap: Gap) -> Bool {
  requirement = dossier.requirements.get(at) else return false
  match gap {
    :rejected_by(reviewer) =>
      requirement.reviewers.has(reviewer) and has_rejected(dossier, requirement, reviewer)
    :review_missing(reviewer) =>
      requirement.reviewers.has(reviewer) and not has_reviewed(dossier, requirement, reviewer)
    :review_stale(reviewer, id) => requirement.reviewers.has(reviewer)
      and has_reviewed(dossier, requirement, reviewer)
      and not has_rejected(dossier, requirement, reviewer)
      and not has_fresh_approval(dossier, at, reviewer)
      and is_last_in_scope(dossier, at, id)
    else => false
  }
}

// Whether a change with this id is in the requirement's scope, and no later one is.
pub spec fn is_last_in_scope(dossier: Dossier, at: Int, id: Str) -> Bool {
  any last in dossier.changes {
    last.id == id and is_in_scope(dossier, at, last.component) and every change in dossier.changes {
      if is_in_scope(dossier, at, change.component) { change.made_at <= last.made_at }
    }
  }
}

pub spec fn has_gap_below(dossier: Dossier, at: Int, gap: Gap) -> Bool {
  any child, requirement in dossier.requirements {
    is_child(dossier.requirements, child, at) and match gap {
      :failure_below(id) => id == requirement.id and fails_within(dossier, child)
      :evidence_lacking_below(id) => id == requirement.id
        and falls_short_within(dossier, child)
        and not fails_within(dossier, child)
      else => false
    }
  }
}

// Whether the gap is a signature that's missing from an exception for this requirement and release.
pub spec fn is_unsigned(dossier: Dossier, requirement: Str, gap: Gap) -> Bool {
  :exception_unsigned(id, signer) = gap else return false
  dossier.exception_signers.has(signer) and any exception in dossier.exceptions {
    exception.id == id
      and exception.requirement == requirement
      and exception.release == dossier.release
      and not exception.signed_by.has(signer)
  }
}

// Whether the list has every gap that's real, and no other.
pub spec fn lists_just(gaps: [Gap], is_real: fn(Gap) -> Bool) -> Bool {
  (every gap in gaps { is_real(gap) }) and every gap: Gap {
    if is_real(gap) {
      any listed in gaps { is_same_gap(listed, gap) }
    }
  }
}

// If several changes tie for the latest, a stale review names just one of them.
pub spec fn is_same_gap(a: Gap, b: Gap) -> Bool {
  a == b or (a is :review_stale(one, _) and b is :review_stale(other, _) and one == other)
}
