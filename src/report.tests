fn message(gap: Gap) -> Text { "{gap}" }

// The Rust program's test has the wording of the other gaps.
test message {
  :failure_not_retested("burn") => "test burn failed, and hasn't run since the software changed"
  :rejected_by("Ada")           => "Ada rejected it"
  :review_missing("Ada")        => "Ada hasn't reviewed it"
  :nothing_verifies_it          => "it has no criteria, reviewers or children"
}
