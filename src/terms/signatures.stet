// Which signatures a report has to ask for.

part of terms

// Whether there's one signature for each obstacle that calls for one, in order, and no other.
pub spec fn are_signatures_for(signatures: [Signature], obstacles: [Obstacle]) -> Bool {
  unsigned = obstacles.filter(obstacle => calls_for_a_signature(obstacle.gap))
  signatures.size == unsigned.size
    and every i, signature in signatures { clears(signature, unsigned[i]) }
}

// Every case is named, so that a new kind of gap can't be left out unnoticed.
spec fn calls_for_a_signature(gap: Gap) -> Bool {
  match gap {
    :review_missing(_) | :review_stale(_, _) | :rejected_by(_) | :exception_unsigned(_, _) => true
    :test_failed(_) | :failure_not_retested(_) | :untested(_) | :nothing_verifies_it => false
    :failure_below(_) | :evidence_lacking_below(_) => false
  }
}

spec fn clears(signature: Signature, obstacle: Obstacle) -> Bool {
  signature.requirement == obstacle.requirement and match signature.purpose {
    :review => obstacle.gap is :review_missing(name) | :review_stale(name, _) | :rejected_by(name)
      and name == signature.signer
    :exception(id) => obstacle.gap == :exception_unsigned(id, signature.signer)
  }
}
