# Notes

## Open questions for the owner
SPEC.md is silent on these. Each says what the library does until the board decides otherwise.

- **Should a failing test that no requirement names hold a release?** It doesn't, so the release can
  be ready. The failure shows only in `Report.tests`, and not on the sample tool's page. Such a test
  could be refused instead.
- **Should a requirement stay met when one of its own `components` changes?** It does, if it has no
  reviewers and its passing tests don't cover that component. It could lack evidence instead.
- **May an approval cover no component?** Yes, and then no change ever makes it stale. It could be
  refused, as a test that covers nothing is.
- **Should a run have a time of its own, as well as its build's?** It has one time, for both jobs. So
  today's failure on Monday's build is outranked by a pass on Tuesday's, even if the two builds don't
  differ in anything that the test covers. A second time would let the failure count.
- **Is a parent with an exception *excused* while its child fails?** Yes, even if that's its only
  gap, and the exception's missing signatures are asked for although they can't change the verdict.
  The child still holds the release. The parent could count as failed instead.
- **Does a requirement need all of its tests, or any one?** The caller says. A requirement has
  criteria, all of which are needed, and each criterion lists tests, any one of which will do.
- **Does a pass clear an earlier failure when nothing was changed in between?** Yes: a test's latest
  run is the one that counts. So a flaky test can be rerun until it passes.
- **Is a failure still a failure after the software has changed?** It counts as lacking evidence.
  That very test has to be rerun, and no other test can stand in for it.
- **Can a parent be met when a child is only excused?** Yes, if its own evidence is good. The report
  marks it as relying on an exception.
- **Do signatures go stale?** A reviewer's approval does, like a test. A rejection doesn't, and nor
  does an exception, which lasts for its release whatever changes.
- **Who signs an exception?** Everyone on one list that the caller passes in. The library compares
  names, and the caller has to establish that a signature is real.

## Rules that must always hold
1. A test never supports a release if a component it covers has changed since it ran.
2. An exception covers only its named requirement and release, and only once it's fully signed.
3. Every requirement is counted exactly once as met, excused, failed or lacking evidence.
4. A failure that isn't excused shows in every requirement above it.
5. A release is ready only if every requirement is met or excused. If it isn't ready, we're told why.
6. The listed reruns close every gap that a rerun can close, and none of them can be left out.
7. Changing the software never turns a held release into a ready one.

## Other rules
- Times are compared to the microsecond. A change at the very moment of a run or an approval makes
  it stale.
- If a pass and a failure have the same time, the failure counts. So does a rejection that ties with
  an approval.
- A test that fails on today's software, or a reviewer's rejection, is an obstacle that needs a fix
  or an exception. It isn't listed among the reruns or the signatures.
- Nothing is asked for on behalf of an excused requirement. While an exception still lacks a
  signature, both that signature and the requirement's reruns and reviews are listed.
- A requirement that has no gaps is met, even if it has an exception.
- Two exceptions can't pool their signatures. A signature from someone who isn't a listed signer is
  ignored, and so is all of another release's exception.
- Reviews alone can verify a requirement. One with no criteria, reviewers or children lacks evidence.
- A stale review names the latest change in its scope, or just one of them if several tie.
- A criterion that a requirement lists twice, with the same name and list of tests, counts once. So
  does a repeated component, change, run, review or signature.
- A time that's more than about 18,000 years from 1970 is refused as an invalid argument, and not
  with a `Problem`.
- Names are compared exactly, and an empty one is a name like any other, even for a signer.
- The caller has to leave out the runs of retired tests and the reviews of former reviewers, since
  they look like misspellings and are refused.
