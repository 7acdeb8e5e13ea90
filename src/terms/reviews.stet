// What the reviewers have decided, and which changes are in the scope of a review.

part of terms

pub spec fn is_rejected(dossier: Dossier, requirement: Requirement) -> Bool {
  any reviewer in requirement.reviewers { has_rejected(dossier, requirement, reviewer) }
}

// Whether the reviewer has rejected the requirement, and hasn't approved it later.
pub spec fn has_rejected(dossier: Dossier, requirement: Requirement, reviewer: Str) -> Bool {
  any rejection in dossier.reviews {
    is_review(rejection, requirement, reviewer)
      and rejection.decision == :rejected
      and every review in dossier.reviews {
        if is_approval(review, requirement, reviewer) { review.signed_at <= rejection.signed_at }
      }
  }
}

pub spec fn has_reviewed(dossier: Dossier, requirement: Requirement, reviewer: Str) -> Bool {
  any review in dossier.reviews { is_review(review, requirement, reviewer) }
}

// Whether each reviewer's last word on the requirement at this position is a fresh approval.
pub spec fn is_approved(dossier: Dossier, at: Int) -> Bool {
  requirement = dossier.requirements.get(at) else return false
  not is_rejected(dossier, requirement)
    and every reviewer in requirement.reviewers { has_fresh_approval(dossier, at, reviewer) }
}

// Whether the reviewer has approved the requirement since the last change in its scope.
pub spec fn has_fresh_approval(dossier: Dossier, at: Int, reviewer: Str) -> Bool {
  requirement = dossier.requirements.get(at) else return false
  any review in dossier.reviews {
    is_approval(review, requirement, reviewer) and every change in dossier.changes {
      if is_in_scope(dossier, at, change.component) { change.made_at < review.signed_at }
    }
  }
}

pub spec fn has_no_unseen_change(dossier: Dossier) -> Bool {
  every at, requirement in dossier.requirements {
    every change in dossier.changes {
      if reaches_any(dossier.dependencies, change.component, requirement.components) {
        is_approved_after(dossier, at, change.made_at)
      }
    }
  }
}

// Whether anyone approved the requirement, or one above it, after `moment`.
spec fn is_approved_after(dossier: Dossier, at: Int, moment: Moment) -> Bool {
  any upper, requirement in dossier.requirements {
    is_within(dossier.requirements, at, upper) and any review in dossier.reviews {
      is_approval(review, requirement, review.reviewer) and review.signed_at > moment
    }
  }
}

// Whether the requirement, or any below it, rests on the component.
pub spec fn is_in_scope(dossier: Dossier, at: Int, component: Str) -> Bool {
  any lower, requirement in dossier.requirements {
    is_within(dossier.requirements, lower, at) and rests_on(dossier, requirement, component)
  }
}

// Whether a change to the component reaches one that the requirement names, or that its tests
// cover.
pub spec fn rests_on(dossier: Dossier, requirement: Requirement, component: Str) -> Bool {
  reaches_any(dossier.dependencies, component, requirement.components)
    or any test in dossier.tests {
      names_test(requirement, test.id)
        and reaches_any(dossier.dependencies, component, test.components)
    }
}

// Whether the requirement, or any below it, names the component or has a test that covers it.
pub spec fn vouches_for(dossier: Dossier, at: Int, component: Str) -> Bool {
  any lower, requirement in dossier.requirements {
    is_within(dossier.requirements, lower, at)
      and (requirement.components.has(component) or any test in dossier.tests {
        names_test(requirement, test.id) and test.components.has(component)
      })
  }
}

pub spec fn is_review(review: Review, requirement: Requirement, reviewer: Str) -> Bool {
  review.requirement == requirement.id and review.reviewer == reviewer
}

pub spec fn is_approval(review: Review, requirement: Requirement, reviewer: Str) -> Bool {
  is_review(review, requirement, reviewer) and review.decision == :approved
}
