# Reviews

## 2027-01-08, at 893c8d4
**No bug was found.**

### What I tried
All of it went through the released crate, from a Rust caller that isn't committed.

- 320,000 random dossiers, full of ties, rings, repeats and odd names (empty, NUL, line breaks,
  accents), on eight threads at once with 128 KB stacks. Every status agreed with a model written from
  README.md. Reserving tests changed only the reruns. Shuffling the evidence changed no count or
  rerun, and giving the listed reruns and signatures left none to give.
- Those reruns against the fewest possible in each of the two rounds, reserved and then unreserved.
  They were one over in 25 dossiers, and otherwise equal.
- Times before 1970, a nanosecond apart and at both ends of the range, and each character up to
  U+10FFF as a signer's name.
- 24 shapes of dossier at 25,000 and 100,000 entries, among them deep nesting, random dependencies and
  every test reserved. Time grew about in step, and the slowest took 2.1 s. Memory stayed level over
  18,000 calls, of which two thirds were refused.
- README.md's example, and the sample tool.

### For the owner to decide
Each of these follows the rules as they're written, but could hurt a board. The likeliest to do harm
is first. Unless it says otherwise, R has one criterion, which lists burn, and burn covers valve.

1. **A build that's dated the same as its change can bury a failure.** README.md says to date a run by
   its build, and a change by when it entered the software, so a caller may well give both one time.
   CR-1 changes valve at 2, and burn fails on that build, at 2. CR-2 changes only radio at 3, and burn
   passes on that build, at 3. It's *ready*, with no trace of the failure, though valve never changed
   after it. A pass on the build at 2 is stale however often it's rerun. An earlier ticket asked for
   both ties. Should a change at the very moment of a failure really answer it?
2. **An exception hides failures that its signers never saw.** R has a signed exception. Then valve
   changes, burn fails, and R's reviewer rejects it. It's *ready*, and the page says only
   `R: excused by X`. An exception has no date, and the page prints no gaps of an excused requirement,
   though they're in its finding. Should the page print them?
3. **A parent's exception waives the only check on its child's components.** R lists radio, and is
   below TOP, which has the only reviewer and a signed exception. Burn passes at 1, radio changes at
   2, and nobody reviews anything. It's *ready*, and R is plain *met*, though no exception names R.
4. **A change that nothing covers isn't mentioned.** Radio changes, and nothing lists or uses it. It's
   *ready*, and the report doesn't name the change. Likewise, a requirement with only a reviewer and no
   components stays met whatever changes. A forgotten component looks just the same.
5. **A reserved test can be a rerun, with no mark** (the open question in NOTES.md). With burn reserved
   and never run, the page says `burn, for R`. So it does if burn has a stale failure and a unit test
   in the same criterion has a valid pass. I'd keep the rerun, but the board may not notice that it
   has a rig to book. It's also listed when another of R's tests fails, though the fix may then make
   the rig's pass stale.
6. **The reruns can be longer than they need be.** A lists rig1 and rig2, B lists rig2 and unit, and
   both rigs are reserved. The reruns are rig1 and unit, where rig2 alone would do. On 2,046
   requirements built to mislead it, it chose 10 reserved tests where 2 would do.
7. **Odd names can mislead.** A signer that's just a byte order mark or a zero-width space isn't
   blank, so an exception "signed" by it is in force. That could come from an empty settings file. A
   blank release name is accepted, and matches an exception with a blank release. The page prints a
   line break in a name as it is, so an id can add a false line such as `R: met`.
