// Judges the reviewers' signatures on each requirement.

import ./changes { LastChanges }
import ./dossier { Change, Dossier, Requirement, Review }
import ./freshness { makes_pass_or_approval_stale }
import ./hierarchy { Hierarchy }
import ./keyed { latest_by }
import ./report { Gap }
import ./terms {
  has_distinct_tests, has_failure, has_fresh_approval, has_rejected, has_review_gap, has_reviewed,
  is_approved, is_in_scope, is_last_in_scope, is_rejected, lists_just, rests_on,
}

// Returns what's wrong with each requirement's reviews, in the dossier's order.
pub fn gaps(dossier: Dossier, hierarchy: Hierarchy, last_changes: LastChanges) -> List<List<Gap>> {
  proved require has_distinct_tests(dossier), hierarchy.requirements == dossier.requirements
  proved require last_changes.is_for(dossier)
  claim result.size == dossier.requirements.size
  claim every i, found in result { are_gaps(found, dossier, i) }

  reviews = latest_reviews(dossier.reviews)
  changes = last_change_in_scope(dossier, hierarchy, last_changes)
  var all = List<List<Gap>>()
  for i, requirement in dossier.requirements {
    found = gaps_of(requirement, reviews, changes[i])
    prove every reviewer in requirement.reviewers {
      has_rejected(dossier, requirement, reviewer)
        == (reviews.get((requirement.id, reviewer)) is some(review)
          and review.decision is :rejected)
    }

    prove every reviewer in requirement.reviewers {
      if reviews.get((requirement.id, reviewer)) is some(review) and review.decision is :approved {
        has_fresh_approval(dossier, i, reviewer) == is_after(review, changes[i])
      }
    }

    prove has_failure(found) == is_rejected(dossier, requirement)
    prove found.is_empty() == is_approved(dossier, i)
    prove every reviewer in requirement.reviewers {
      has_reviewed(dossier, requirement, reviewer) == reviews.has((requirement.id, reviewer))
    }

    prove if changes[i] is some(change) { is_last_in_scope(dossier, i, change.id) }
    prove every gap in found { has_review_gap(dossier, i, gap) }
    prove lists_just(found, gap => has_review_gap(dossier, i, gap))
    all.push(found)
  }

  all
}

// Whether these are just the gaps in the reviews of the requirement at this position.
pub spec fn are_gaps(found: [Gap], dossier: Dossier, at: Int) -> Bool {
  requirement = dossier.requirements.get(at) else return false
  lists_just(found, gap => has_review_gap(dossier, at, gap))
    and found.is_empty() == is_approved(dossier, at)
    and has_failure(found) == is_rejected(dossier, requirement)
}

spec fn is_after(review: Review, change: Change?) -> Bool {
  if change is some(made) { made.made_at < review.signed_at }
}

// The review that counts, by requirement and reviewer.
type LatestReviews = Map<(Text, Text), Review>

fn gaps_of(requirement: Requirement, reviews: LatestReviews, last_change: Change?) -> List<Gap> {
  claim has_failure(result) == any reviewer in requirement.reviewers {
    reviews.get((requirement.id, reviewer)) is some(review) and review.decision is :rejected
  }

  claim result.is_empty() == every reviewer in requirement.reviewers {
    reviews.get((requirement.id, reviewer)) is some(review)
      and review.decision is :approved
      and is_after(review, last_change)
  }

  claim every gap in result {
    any reviewer in requirement.reviewers {
      gap_of(reviewer, reviews.get((requirement.id, reviewer)), last_change) == gap
    }
  }

  claim every reviewer in requirement.reviewers {
    if gap_of(reviewer, reviews.get((requirement.id, reviewer)), last_change) is some(gap) {
      result.has(gap)
    }
  }

  requirement.reviewers.filter_map(
    reviewer => gap_of(reviewer, reviews.get((requirement.id, reviewer)), last_change)
  )
}

fn gap_of(reviewer: Str, last_review: Review?, last_change: Change?) -> Gap? {
  review = last_review else return :review_missing(reviewer)
  if review.decision is :rejected { return :rejected_by(reviewer) }
  change = try last_change
  if makes_pass_or_approval_stale(change, review.signed_at) {
    :review_stale(reviewer, change.id)
  } else {
    none
  }
}

fn latest_reviews(reviews: [Review]) -> LatestReviews {
  claim every key, review in result {
    key == (review.requirement, review.reviewer) and reviews.has(review)
  }

  claim every review in reviews {
    result.get((review.requirement, review.reviewer)) is some(last) and not supersedes(review, last)
  }

  latest_by(reviews, review => (review.requirement, review.reviewer), supersedes)
}

// A rejection wins a tie, so that the order of the list can't hide one.
fn supersedes(review: Review, other: Review) -> Bool {
  if review.signed_at != other.signed_at { return review.signed_at > other.signed_at }
  review.decision == :rejected and other.decision == :approved
}

// Returns, for each requirement, the latest change that reaches what its reviewers vouch for.
// That's its own components, those that its tests cover, and the same for each requirement below
// it.
fn last_change_in_scope(
  dossier: Dossier,
  hierarchy: Hierarchy,
  changes: LastChanges,
) -> List<Change?> {
  proved require has_distinct_tests(dossier), hierarchy.requirements == dossier.requirements
  proved require changes.is_for(dossier)
  claim result.size == dossier.requirements.size
  claim every i, last in result {
    is_latest(last, dossier.changes, component => is_in_scope(dossier, i, component))
  }

  hierarchy.carry_up(last_change_reaching_each(dossier, changes), recency)
}

// Returns, for each requirement, the latest change that reaches a component that it lists or that
// its tests cover. That includes changes through dependencies, but not the requirements below it.
fn last_change_reaching_each(dossier: Dossier, changes: LastChanges) -> List<Change?> {
  proved require has_distinct_tests(dossier), changes.is_for(dossier)
  claim result.size == dossier.requirements.size
  claim every i, last in result {
    is_latest(
      last,
      dossier.changes,
      component => rests_on(dossier, dossier.requirements[i], component),
    )
  }

  var by_test = Map<Text, Change>()
  for i, test in dossier.tests {
    invariant every id, _ in by_test {
      any done in dossier.tests[..i] { done.id == id }
    }

    invariant every done in dossier.tests[..i] {
      is_latest(
        by_test.get(done.id),
        dossier.changes,
        component => terms.reaches_any(dossier.dependencies, component, done.components),
      )
    }

    if latest_of(test.components, name => changes.reaching(name)) is some(change) {
      by_test[test.id] = change
    }
  }

  dossier.requirements.map(requirement => {
    listed = latest_of(requirement.components, name => changes.reaching(name))
    tested = latest_of(requirement.tests(), id => by_test.get(id))
    if recency(tested) > recency(listed) { tested } else { listed }
  })
}

// Whether `last` is the latest change to a component that matters, or is none if none has changed.
spec fn is_latest(last: Change?, changes: [Change], matters: fn(Text) -> Bool) -> Bool {
  (if last is some(found) { changes.has(found) and matters(found.component) })
    and every change in changes {
      if matters(change.component) { last is some(found) and change.made_at <= found.made_at }
    }
}

fn latest_of(names: [Text], change_of: pure fn(Text) -> Change?) -> Change? {
  claim if result is some(last) {
    any name in names { change_of(name) == last }
  }

  claim every name in names {
    if change_of(name) is some(change) { result is some(last) and change.made_at <= last.made_at }
  }

  names.filter_map(name => change_of(name)).max_by(change => change.made_at)
}

// Ranks changes by time, with no change at all below any of them.
fn recency(change: Change?) -> Int {
  if change is some(made) { made.made_at.micros() } else { Int.min_value() }
}
