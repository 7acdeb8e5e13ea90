Release 4.2: HELD
1 met, 1 excused, 2 failed, 3 lacking evidence

Requirements
  LAND: lacking evidence
  LAND-1: lacking evidence
  LAND-2: lacking evidence
  SURF: failed
  SURF-1: met
  SURF-2: failed
  SURF-3: excused by EX-8
    no valid test shows a panorama

Stale tests
  terrain-sim, since CR-91
  engine-bench, since CR-95

Obstacles
  LAND: Okafor hasn't approved it since change CR-95
  LAND: evidence is lacking in or below LAND-1
  LAND: evidence is lacking in or below LAND-2
  LAND-1: no valid test shows hazard avoidance
  LAND-2: no valid test shows a soft touchdown
  SURF: there's a failure in or below SURF-2
  SURF-2: test cold-soak fails
  SURF-2: Safety hasn't signed exception EX-7

Reruns
  full-descent, for LAND-1, LAND-2

Signatures
  Okafor: review of LAND
  Safety: exception EX-7 for SURF-2
