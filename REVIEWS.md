# Reviews

## 2027-01-08, at 893c8d4
**No bug was found.**

### What I tried
All of it went through the released crate, from a Rust caller that isn't committed.

- 320,000 random dossiers, full of ties, rings, repeats and odd names (empty, NUL, line breaks,
  accents), on eight threads at once with 128 KB stacks. Every status agreed with a model written from
  README.md. Reserving tests changed only the reruns. Shuffling the evidence changed no count or
  rerun, and giving the listed reruns and signatures left none to give.
- Those reruns against the fewest possible in each of the two rounds, reserved and then unreserved.
  They were one over in 25 dossiers, and otherwise equal.
- Times before 1970, a nanosecond apart and at both ends of the range, and each character up to
  U+10FFF as a signer's name.
- 24 shapes of dossier at 25,000 and 100,000 entries, among them deep nesting, random dependencies and
  every test reserved. Time grew about in step, and the slowest took 2.1 s. Memory stayed level over
  18,000 calls, of which two thirds were refused.
- README.md's example, and the sample tool.

### For the owner to decide
Each of these follows the rules as they're written, but could hurt a board. The likeliest to do harm
is first. Unless it says otherwise, R has one criterion, which lists burn, and burn covers valve.

1. **A build that's dated the same as its change can bury a failure.** README.md says to date a run by
   its build, and a change by when it entered the software, so a caller may well give both one time.
   CR-1 changes valve at 2, and burn fails on that build, at 2. CR-2 changes only radio at 3, and burn
   passes on that build, at 3. It's *ready*, with no trace of the failure, though valve never changed
   after it. A pass on the build at 2 is stale however often it's rerun. An earlier ticket asked for
   both ties. Should a change at the very moment of a failure really answer it?
2. **An exception hides failures that its signers never saw.** R has a signed exception. Then valve
   changes, burn fails, and R's reviewer rejects it. It's *ready*, and the page says only
   `R: excused by X`. An exception has no date, and the page prints no gaps of an excused requirement,
   though they're in its finding. Should the page print them?
3. **A parent's exception waives the only check on its child's components.** R lists radio, and is
   below TOP, which has the only reviewer and a signed exception. Burn passes at 1, radio changes at
   2, and nobody reviews anything. It's *ready*, and R is plain *met*, though no exception names R.
4. **A change that nothing covers isn't mentioned.** Radio changes, and nothing lists or uses it. It's
   *ready*, and the report doesn't name the change. Likewise, a requirement with only a reviewer and no
   components stays met whatever changes. A forgotten component looks just the same.
5. **A reserved test can be a rerun, with no mark** (the open question in NOTES.md). With burn reserved
   and never run, the page says `burn, for R`. So it does if burn has a stale failure and a unit test
   in the same criterion has a valid pass. I'd keep the rerun, but the board may not notice that it
   has a rig to book. It's also listed when another of R's tests fails, though the fix may then make
   the rig's pass stale.
6. **The reruns can be longer than they need be.** A lists rig1 and rig2, B lists rig2 and unit, and
   both rigs are reserved. The reruns are rig1 and unit, where rig2 alone would do. On 2,046
   requirements built to mislead it, it chose 10 reserved tests where 2 would do.
7. **Odd names can mislead.** A signer that's just a byte order mark or a zero-width space isn't
   blank, so an exception "signed" by it is in force. That could come from an empty settings file. A
   blank release name is accepted, and matches an exception with a blank release. The page prints a
   line break in a name as it is, so an id can add a false line such as `R: met`.

## 2027-01-08, at 50f9b42
**No bug was found.** The code is the same as in the review above, so this one looked elsewhere.

### What I tried
It went through the released crate and the sample tool's page, from a Rust caller that isn't
committed.

- 60,000 random dossiers, half of them with the same names for components, tests and requirements.
  With nothing reserved, each report was identical to that of a build from before tests could be
  reserved (77a5d2f). `borrowed::assess` agreed with `assess`.
- On the same dossiers, what README.md says is only tested: the order of the reruns and of the
  indirect changes, and that nothing is repeated. Doubling the lists that allow repeats changed
  nothing, and nor did reserving a test that closes no gap.
- Two projects in one dossier got the same findings and reruns as they did apart. One that was nested
  inside another kept its findings, and still held the release.
- The caller's side: 29,000 calls under memory limits, 9,000 short-lived threads, 300 at once, a fork
  during calls, and a call as a thread ends. None gave a wrong report or leaked. A thread with a
  48 KB stack or less gets an error in place of a report, and 64 KB was enough.
- The wording of refusals that give a time, from before year 0 to after year 10,000.
- 11 more shapes at 25,000, 100,000 and 400,000 entries, with the page printed, among them names that
  are nearly alike, overlapping criteria and a cycle of every requirement. Time grew about in step,
  and was at most 4 s at 100,000. Pending exceptions do cost their number times that of the signers,
  but 4,000 of each took only 0.9 s.

### For the owner to decide
These go on from the seven above, with the same R, burn and valve, and the likeliest to do harm is
first. Each follows the rules as they're written.

8. **Reserving a rig can leave a changed component untested.** R's criterion lists burn and unit, and
   unit covers only radio. Both pass at 1, and valve and radio both change at 2. The rerun is burn,
   but with burn reserved it's unit. Once unit passes it's *ready*, though no test of valve has run
   since it changed. If only valve changes, it's *ready* at once, reserved or not. The one sign is
   that burn is among the stale tests. Should a criterion's tests be allowed to cover different
   components with no warning?
9. **README.md's advice on fixes in shared code lets a test be rerun until it passes.** Valve uses
   logging, which changes nightly. Burn fails nine times and then passes, with valve unchanged, and
   it's held. Add logging to burn's list, as is advised after a real fix there, and it's *ready*, with
   no trace of the failures. While logging stays on the list, any change to it can answer any failure
   of burn. A system test that lists a busy component has the same weakness.
10. **A change that's entered twice can answer a failure.** CR-1 changes valve at 1, and burn fails
    at 2 and passes at 4, so it's held. List CR-1 to valve again at 3, as two exports with different
    dates might, and it's *ready*. That's right for two commits under one id, but README.md says that
    "a duplicate id" is refused, and doesn't say that a change's id isn't.
11. **An approval covers requirements that were added after it.** Ada approves TOP at 2. Later a child
    is added below it, with a passing test and a component of its own, neither changed since 2. It's
    *ready*, and Ada isn't asked, although hers is the only review of that component. Requirements
    have no dates, so the library can't tell.
12. **Replacing a reviewer drops her rejection.** Ada rejects R, Bo replaces her, and he approves it.
    The dossier is refused until her review is left out, as NOTES.md says it must be. Then it's
    *ready*, and nothing says that R was ever rejected.
13. **The list of signatures can ask for too many or too few.** With two pending exceptions for R, it
    has the missing signatures of both, though either would do. If Ada rejected R, and valve has since
    been fixed and burn has passed, it's held with no rerun and no signature listed. Only her approval
    is missing, and only the obstacle "Ada rejected it" points to that. A signed exception for "v4.2"
    in a dossier for "4.2" isn't mentioned at all, and the release stays held.
14. **The order of a criterion's tests can change the number of reruns a lot.** I built 3,000
    requirements that 300 tests cover exactly, ten each, and added 1,500 tests that each cover about
    ten at random. With the 300 listed first in their criteria, there are 300 reruns, and with them
    listed last there are 515. That's within README.md's bound.

## What the owner decided
Cases 1, 2 and 7 have been mended. So have the unmentioned change in case 4, and the reviewer who
rejected in case 13. All the rest stay as they were built, including the reserved rerun in case 5.
