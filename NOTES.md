# Notes

## Rules that must always hold
1. No test supports a release, and no approval counts, once a change has reached anything that it
   covers, however long the chain of dependencies.
2. An exception covers only its named requirement and release, and only once it's fully signed.
3. Every requirement is counted exactly once as met, excused, failed or lacking evidence.
4. A failure that isn't excused shows in every requirement above it.
5. A test that has failed never supports a release until a component that it lists has itself
   changed strictly later, and the test has passed since. Until then it shows in a requirement's
   gaps or in the report's list of failures that no criterion names, and never in both.
6. A release is ready only if every requirement is met or excused. If it isn't ready, we're told
   why, and every obstacle that's a missing, stale or rejecting review has its signature listed.
7. The listed reruns close every gap that a rerun can close, and none of them can be left out. A
   reserved test is among them only if it's needed for a gap that no unreserved test can close, and
   reserving a declared test changes nothing else in the report.
8. Neither changing the software nor declaring a dependency ever turns a held release into a ready
   one, gets a requirement met, or clears a standing failure. The one exception is a change that,
   with a later pass already in the dossier, answers a failure.
9. Every chain in the report's list of changes that came through dependencies follows declared
   dependencies, and ends where its change was really made.
10. The report's list of uncovered changes has just the components to which one was made.
11. What a refusal says of the dossier is true.

## Other rules
### Times and ties
- Times are compared to the microsecond. A change at the very moment of an approval makes it stale,
  and one at the very moment of a failure doesn't make the failure stale.
- A run has one time, which is its build's, and runs are put in order by it. So today's failure on
  Monday's build is answered by yesterday's pass on Tuesday's, if a component that the test lists
  changed between the builds.
- A time that's more than about 18,000 years from 1970 is refused as an invalid argument, and not
  with a `Problem`.

### Changes and dependencies
- A dependency is taken to have always held. Rings and a component that uses itself are allowed.
- A component's last change is the latest that reaches it, and of several that tie, the one that's
  fewest steps away. One that came through dependencies is listed even if no evidence went stale.
- A stale pass names the last change of each covered component that's been reached since it ran. A
  stale failure names the latest change to each covered component that itself changed strictly
  later.
- A change that's listed for several components under one id is a separate change to each. So if
  CR-1 changes valve at 2 and maths at 3, and valve uses maths, the list has `valve: CR-1 to maths`.
- Runs, reviews, exceptions and reservations make no difference to whether a change is uncovered.
  Each entry in that list names the latest change that was made to its component.

### Reviews
- A reviewer's latest decision counts. If an approval and a rejection tie, the rejection counts.
- A rejection never goes stale. It stands until that reviewer approves, and she's among the
  signatures whether or not anything has been fixed.
- Reviews alone can verify a requirement, and if they cover no component, no change makes them
  stale. A requirement with no criteria, reviewers or children lacks evidence.
- A stale review names the latest change that reaches its scope. If the last changes of several
  components there tie, it names just one of them, which needn't be the fewest steps away.
- A requirement that lists components is refused unless it, or one above it, has a reviewer. Tests
  that cover those components make no difference, and nor does an exception.

### Exceptions
- Everyone on the dossier's one list of signers has to sign an exception, and two exceptions can't
  pool their signatures. A signature that's blank or isn't a listed signer's is ignored, and so is
  all of another release's exception.
- An exception lasts for its release, whatever changes.
- Nothing is asked for on behalf of an excused requirement. Until it's excused, the report lists its
  reruns and reviews, and the missing signatures of each of its exceptions. It does so even for a
  parent whose failing child would still hold the release.
- A requirement that's met only because one below it is excused is marked as relying on an
  exception.

### Reruns
- Each rerun names the requirements in which it would close an obstacle.
- The reserved tests that have to be rerun are chosen first, as a compact set for the gaps that only
  they can close, even if another choice would make the whole list shorter. The others are chosen
  for the gaps that are left, and README.md's bound of 1 + ln n holds for each of those two rounds.
  Otherwise all tests count as equally costly.
- Neither the report nor the page marks a rerun as reserved.

### Names, repeats and refusals
- Names are compared exactly, and none is trimmed. A name is blank if it has nothing but Unicode's
  white space, control characters (U+0000 to U+001F and U+007F to U+009F), U+200B to U+200F, U+2060
  and U+FEFF. No other invisible character is caught.
- A blank release name, exception signer or reviewer is refused, even if nothing is signed. Any
  other name may be blank.
- If a dossier has several problems, just one is named, and a blank release name comes first.
- Two requirements, tests or exceptions for this release with the same id are refused. So is an
  exception signer who's listed twice, or a reviewer whom one requirement lists twice.
- A criterion that a requirement lists twice, with the same name and list of tests, counts once. So
  does a repeated component, dependency, change, run, review, signature or reserved test.
- The runs and reservations of retired tests, and the reviews of former reviewers, look like
  misspellings and are refused.
- A call on a thread with too little stack gets an error in place of a report. 64 KB is enough.

### The sample tool's page
- After the counts come the unnamed failures, the uncovered changes, the requirements, the stale
  tests, the changes that came through dependencies, the obstacles, the reruns and the signatures.
  An excused requirement's gaps are printed under its line.
- Each control character, U+2028 and U+2029 is printed as its code, as in `\u{a}`. A backslash is
  printed as it is, so a name that's really spelled `\u{a}` looks like one with a line feed.
