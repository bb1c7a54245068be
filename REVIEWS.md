# Reviews

Each says what the program did at that commit. Bugs 2 to 6 have since been fixed. The owner has settled bug 1
and the other points, which README.md gives as limits.

## 2027-01-08, at 864a4ee

All of this was seen in the built program. "Usual" is the ticket's boiling, read every 30 seconds from 0
to 8370, and "weak" has its vacuum 3 lower from 3000 to 6000. Unless a case says otherwise, g1 to g6 are
usual and passed, and g1 is the reference. "Varied" batches have the demo's noise, and stages up to 15%
longer or shorter.

### Bugs, worst first

**1. A far-off level is blamed on concentration, if vacuum differs only slightly from the reference's.**
- Input: `high` is usual, but its level is 8 higher from 3000 to 6000, and it fails. sue freezes the band.
  `worn` is usual with its vacuum 0.5 lower throughout. It passes and doesn't depart, and sue makes it the
  reference, with the same stages.
- Right: `high` departs by level, above, from 3000 until 6000, as it did before the change of reference.
  README.md says that one sensor that's three tolerances off doesn't pull the match away in growing, and
  allows pans to differ by a tolerance. Here level is four off, and vacuum a half.
- Seen: its departure, and the list of poor batches, give concentration, below, from 3030 until 5760, with
  82.92 against 83.47 to 84.47. Its concentration is exactly that of every batch in the band.
- The same batch, while boiling at second 4200, is placed at 4920 with `lost_seconds` -720, though it's on
  time. Its `out_now` has only concentration. A reference that's just 0.3 lower is enough for that.
- It needs no freeze or new reference: with g1 as the reference, raising all of `high`'s own vacuum by 0.5
  does it too. With a frozen band of 30 varied batches, 20 of 20 varied batches with this fault were blamed
  on concentration under a reference that's 1 lower, and none under a usual one.

**2. A good batch departs if its readings fall between the reference's, which hides its real departure.**
- Input: the usual boiling and a weak one, each read at seconds 15, 45, 75 and so on. Both fail.
- Right: null for the first, whose conditions are the reference's at every second, and vacuum, below, in
  grow, from about 3000 for the second. Nothing asks a pan to report at the same seconds as the reference.
- Seen: both depart by vacuum, above, in charge, from 15 until 585, with 21.55 against 19 to 21. So the
  list of poor batches doesn't show the leak. Starting at 10, 12 or 20 also gives a departure in charge,
  and starting at 9 or 21 doesn't. While the first is boiling, at second 555, vacuum is in its `out_now`.
- A wait does the same. A usual batch that holds still for ten minutes at second 315 departs by vacuum,
  and one that does so at 300 doesn't. Waits at 8115 and 8130 differ in the same way.
- So does a usual batch that goes on reporting its final 0, 0 and 93 from 8400 to 8730, and finishes at
  8760. It departs by level, with 0 against 6.2 to 10.2, though every good batch ends empty.
- Varied bands suffer less. With six batches and a reading a minute, 20 of 400 good batches departed, and
  with 30 batches none did. With 30 that were read every 30 seconds, a wait of ten minutes in discharge
  made 4 of 40 depart, and one after emptying made 20 of 20.

**3. A gap of five minutes in passed batches widens the band, and hides a departure.**
- Input: g5 and g6 have no readings between seconds 150 and 450. `poor` is usual, but its vacuum is 8
  lower from 120 to 480.
- Right: vacuum, below, from 120 until 480, which is the answer without the gaps. README.md says that a
  gap in a batch's readings doesn't widen the band, make a departure or hide one elsewhere.
- Seen: the departure is null. At `reference_second` 300 the band's vacuum is 50 to 67.5, and not 50 to 52.
- A gap can also make one. A usual batch with no readings before second 300 is accepted as the reference.
  A batch whose only difference is a charge of 1,500 seconds then departs by vacuum from 0 until 330.

### For the owner to decide
README.md or NOTES.md allows each of these, but they could hurt a user.
- **Should a frozen band take a reference from outside its freeze?** The reference decides how the frozen
  batches are stretched, so it moves their ranges. One whose level is 5 higher throughout turned a weak
  batch's departure from vacuum at 3000 into level at 2700, although that batch's level is usual.
- **Should a supervisor be warned before a frozen band runs short?** On a band frozen on six, one failed
  retest and one withdrawal refuse the product's band, and so its departures and progress. Unfreezing
  ends that, but forgets the freeze, and there's no way to freeze on those batches again.
- **Should one normal reading end a departure?** A vacuum that's 6 low for 50 minutes, but normal for one
  reading in every five minutes, has no departure.
- **Should a fault that passes for a change of speed be flagged?** A level that's 4 high from 3000 to 6000,
  or a concentration that's 2 low from 800 to 1500, gave no departure and no time lost in any stage.
- **Should progress say when it can't tell?** With a 20-minute hold in the reference, a batch that's
  exactly on time near the hold's end is shown as having lost 1,170 seconds.

### Tried, with nothing wrong
- Freezes: strangers and other roles, repeats, eight requests at once, a grade that changes meanwhile, a
  restart, failing and withdrawing members and getting them back, and 104 batches with silences (0.25 s).
- Starts from the year 0 to 9999, odd product names, numbers and reasons, foreign cursors, and pages of
  batches that started together. A post of 10,000 readings, and a batch of 86,401.
- Boiling batches that stall, idle, start late, fall silent, or have a dead or stuck sensor.
- A kill during four callers' posts lost none of 2,191 accepted readings. With its journal cut short, the
  server refuses to start, and says why.

## 2027-01-08, second review, at be039ec

This one looked at stages and time lost, long silences, pans that differ, and old releases' data. All of it
was seen in the built program. "Usual", "varied" and g1 to g6 are as above.

### Bugs, worst first

**4. One stray reading beside a silence charges time to the wrong stage, widens the band and hides a leak.**
- Input: `cut` is usual to second 2670. It reads 0, 0 and 0 at 2700, as its instruments lose power, and then
  nothing more. It finishes on time at 8400, and passes. So does a second batch like it. `poor` is usual, but
  its vacuum is 3 lower from 5400 to 6900, and it fails.
- Right: `cut` loses no time in any stage, and `poor` departs by vacuum, below, from 5400 until 6900. Those
  are the answers if the reading at 2700 is usual. NOTES.md says that nothing is matched during a silence,
  that its stages share its time in the reference's proportions, and that it gives the band no value.
- Seen: `cut` lost 5,430 seconds in discharge, and gained 4,530 in grow and all 900 of tighten. Time lost
  charges that overrun to its pan. Though `cut` has 5,700 `unjudged_seconds`, the band's level at
  `reference_second` 6000 is 32.04 to 73.5, and not 69.5 to 73.5. The departure of `poor` is null. The band
  widens in the same way with two such batches beside 18 varied ones. One alone spoils only the stages.
- It needs no zeros. Let the two batches be silent between 2700 and 6300, and repeat their values of 2700
  once, at 6300, before going on as usual. The band's level at 4200 is then 32.38 to 53.25, and not 49.25 to
  53.25, and a level that's 8 low from 3600 to 4500 no longer departs.
- A usual batch that's silent until a reading of zeros at 3000 is shown as losing 2,430 seconds in charge,
  and never concentrating or seeding. The same reading with no silence beside it changes nothing.

**5. A good batch departs though every sensor is well within its tolerance, which hides a real departure.**
- Input: pan-2 has no batch in the band yet, and reads 0.6 of a tolerance high: 1.2 in level, 0.6 in vacuum
  and 0.3 in concentration. It boils a usual batch, and one whose vacuum is 6 lower from 3000 to 6000.
- Right: null for the first, whose every reading is inside the band at its own second, and vacuum, below, in
  grow, from 3000 for the second. README.md lets pans differ by a tolerance, and says almost none then depart.
- Seen: both depart by vacuum, above, in seed, from 1830 until 2310, with 84.4 against 82.2 to 84.2. So the
  list of poor batches doesn't show the leak. While the first is boiling, at 2250, vacuum is in `out_now`.
- With a band of 30 varied batches, and each sensor off in either direction, none of 160 varied good batches
  departed at 0.6 of a tolerance, but 72 did at 0.8. None did at 0.8 once three of the 30 were that pan's
  own, which can't come about while the band is frozen.

**6. A boiling batch that's ahead is shown as behind, with false departures.**
- Input: g1 to g6 are read every 10 seconds. `quick` is read once a minute, and is usual but for charging in
  240 seconds. It has readings to second 540.
- Right: it's in concentrate, at about `reference_second` 900, with about -360 `lost_seconds` and nothing
  out. That's the answer if it's read every 10 seconds. Once finished it has -360 in charge and no departure.
  README.md allows any speed and a reading a minute, and places quick batches to within three minutes.
- Seen: it's in charge, at 465, with 75 `lost_seconds`, also in `/boiling`. All three sensors are in `out_now`.
- One that concentrates in 300 seconds is placed at 1385 and not 2400, at its second 1500, with two sensors out.
- It took a stage at over twice the usual speed to make a false departure. With the band and the batch both
  read every 30 seconds there were none, and the worst placing was 210 seconds off.

### For the owner to decide
README.md or NOTES.md allows each of these, but they could hurt a user.
- **Should an abandoned batch count as time gained?** pan-2 lost 900 seconds in each of four batches, and a
  fifth was stopped at second 3000 and failed. Until that one is withdrawn, pan-2 is the best pan, at -1,800.
- **Should a batch with hardly any readings be accepted as the reference?** One with readings only at 0 and
  8370 has 8,370 `unjudged_seconds`, but is accepted, since as the reference it sets what a silence is. A usual
  batch then loses 6,932 seconds in charge and departs from second 0. README.md says a long gap is refused.
- **Should time lost say how much of it was silent?** A usual batch whose readings stop at 8370, but which is
  closed at 86,400, loses 78,045 seconds in discharge. Neither its stages nor time lost mention a silence.
- **Should one reading after a silence settle a batch's progress?** A usual batch that's silent from 3000, and
  reads zeros at 3360, is shown at the end of discharge. Two readings later it's right again.
- **Should a misspelled period be refused?** `?form=…` is ignored, and the list has all of the product's batches.

### Tried, with nothing wrong
- Data from the releases at 748aafe and c8bca3b: upgrading, going back after unfreezing, and upgrading again.
  Going back while frozen is refused, and loses nothing.
- Sixteen batches of 86,400 readings, posted and finished eight at a time, and read back after a restart. A data
  folder behind a link. A damaged table gives 500 `damaged` for the batch that it hits, and no wrong readings.
- Starts with offsets, nanoseconds and a leap second, the edges of a period, repeated and mistyped JSON fields,
  one second twice in a post, idempotency keys, and 50 stages.
- Stages with a dead sensor, also across a silence: the worst seen was five minutes off. A grow of 22 hours,
  readings in whole numbers, and a level and concentration that rise and fall with each feed.
- 150 products of random histories, from 2 to 600 readings over up to 24 hours, gave no panic in any comparison.
