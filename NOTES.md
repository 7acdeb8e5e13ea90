# Notes

## Rules that must always hold
1. No test supports a release, and no approval counts, once a change has reached anything that it
   covers, however long the chain of dependencies.
2. An exception covers only its named requirement and release, and only once it's fully signed.
3. Every requirement is counted exactly once as met, excused, failed or lacking evidence.
4. A failure that isn't excused shows in every requirement above it.
5. A test that has failed never supports a release until a component that it lists has itself
   changed strictly later, and the test has passed since. Until then it shows in a requirement's
   gaps or in the report's list of failures that no criterion names, and never in both.
6. A release is ready only if every requirement is met or excused. If it isn't ready, we're told why,
   and every obstacle that's a missing, stale or rejecting review has its signature listed.
7. The listed reruns close every gap that a rerun can close, and none of them can be left out. A
   reserved test is among them only if it's needed for a gap that no unreserved test can close, and
   reserving a declared test changes nothing else in the report.
8. Neither changing the software nor declaring a dependency ever turns a held release into a ready
   one, gets a requirement met, or clears a standing failure. The one exception is a change that,
   with a later pass already in the dossier, answers a failure.
9. Every chain in the report's list of changes that came through dependencies follows declared
   dependencies, and ends where its change was really made.
10. The report's list of uncovered changes has just the components to which one was made.
11. What a refusal says of the dossier is true.

## Other rules
- Times are compared to the microsecond. A change at the very moment of a pass or an approval makes
  it stale. One at the very moment of a failure neither answers it nor makes it stale.
- A run has one time, which is its build's. So today's failure on Monday's build is answered by
  yesterday's pass on Tuesday's, if a component that the test lists changed between the builds.
- If an approval and a rejection have the same time, the rejection counts.
- A rejection never goes stale. Nor does an exception, which lasts for its release whatever changes.
- An approval may cover no component, as for a document, and then no change makes it stale.
- A criterion's test that fails on today's software is an obstacle that needs a fix or an exception.
  It isn't listed among the reruns.
- A reviewer who rejected is among the signatures whether or not anything has been fixed. Until that
  reviewer approves, the rejection stands.
- The reserved tests that have to be rerun are a compact set for the gaps that only they can close,
  even if another choice of them would make the whole list shorter. Neither the report nor the page
  marks such a rerun as reserved.
- Nothing is asked for on behalf of an excused requirement. While an exception still lacks a
  signature, both that signature and the requirement's reruns and reviews are listed.
- A requirement that has no gaps is met, even if it has an exception.
- A parent with an exception is excused while its failing child holds the release. That exception's
  missing signatures are asked for, although they can't change the verdict.
- Everyone on the dossier's one list of signers has to sign an exception. Two exceptions can't pool
  their signatures. A signature that's blank or isn't a listed signer's is ignored, and so is all of
  another release's exception.
- Reviews alone can verify a requirement. One with no criteria, reviewers or children lacks evidence.
- A stale review names the latest change that reaches its scope. If the last changes of several
  components there tie, it names just one of them, which needn't be the fewest steps away.
- A change that's listed for several components under one id is a separate change to each. So if
  CR-1 changes valve at 2 and maths at 3, and valve uses maths, the list has `valve: CR-1 to maths`.
- A criterion that a requirement lists twice, with the same name and list of tests, counts once. So
  does a repeated component, dependency, change, run, review or signature.
- A time that's more than about 18,000 years from 1970 is refused as an invalid argument, and not
  with a `Problem`.
- Names are compared exactly, and none is trimmed. A blank exception signer or reviewer is refused,
  even if nothing is signed. So is a blank name for the dossier's release, by the same meaning of
  blank, and that's named before any other problem. Any other name may be blank.
- The page prints a backslash as it is, so a name that's really spelled `\u{a}` looks like one with
  a line feed.
- A requirement that lists components is refused unless it, or one above it, has a reviewer. Tests
  that cover those components make no difference, and nor does an exception.
- The caller has to leave out the runs and reservations of retired tests and the reviews of former
  reviewers, since they look like misspellings and are refused.
