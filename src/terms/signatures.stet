// What has been signed: reviews and exceptions.

part of terms

// Whether one of its reviewers has rejected it, and hasn't approved it later.
pub spec fn is_rejected(dossier: Dossier, requirement: Requirement) -> Bool {
  any rejection in dossier.reviews {
    rejection.requirement == requirement.id
      and requirement.reviewers.has(rejection.reviewer)
      and rejection.decision == :rejected
      and every review in dossier.reviews {
        if is_approval(review, requirement, rejection.reviewer) {
          review.signed_at <= rejection.signed_at
        }
      }
  }
}

// Whether each reviewer's last word is an approval. It doesn't say whether those are stale.
pub spec fn is_approved(dossier: Dossier, requirement: Requirement) -> Bool {
  not is_rejected(dossier, requirement) and every reviewer in requirement.reviewers {
    any review in dossier.reviews { is_approval(review, requirement, reviewer) }
  }
}

spec fn is_approval(review: Review, requirement: Requirement, reviewer: Str) -> Bool {
  review.requirement == requirement.id
    and review.reviewer == reviewer
    and review.decision == :approved
}

// Whether the exception names this requirement and this release, and is fully signed.
pub spec fn excuses(dossier: Dossier, exception: Exception, requirement: Str) -> Bool {
  exception.requirement == requirement
    and exception.release == dossier.release
    and is_signed(exception, dossier.exception_signers)
}

pub spec fn is_signed(exception: Exception, signers: [Text]) -> Bool {
  every signer in signers { exception.signed_by.has(signer) }
}
