# Reviews

## 2027-01-08, at 864a4ee

All of this was seen in the built program. "Usual" is the ticket's boiling, read every 30 seconds from 0
to 8370, and "weak" has its vacuum 3 lower from 3000 to 6000. Unless a case says otherwise, g1 to g6 are
usual and passed, and g1 is the reference. "Varied" batches have the demo's noise, and stages up to 15%
longer or shorter.

### Bugs, worst first

**1. A far-off level is blamed on concentration, if vacuum differs only slightly from the reference's.**
- Input: `high` is usual, but its level is 8 higher from 3000 to 6000, and it fails. sue freezes the band.
  `worn` is usual with its vacuum 0.5 lower throughout. It passes and doesn't depart, and sue makes it the
  reference, with the same stages.
- Right: `high` departs by level, above, from 3000 until 6000, as it did before the change of reference.
  README.md says that one sensor that's three tolerances off doesn't pull the match away in growing, and
  allows pans to differ by a tolerance. Here level is four off, and vacuum a half.
- Seen: its departure, and the list of poor batches, give concentration, below, from 3030 until 5760, with
  82.92 against 83.47 to 84.47. Its concentration is exactly that of every batch in the band.
- The same batch, while boiling at second 4200, is placed at 4920 with `lost_seconds` -720, though it's on
  time. Its `out_now` has only concentration. A reference that's just 0.3 lower is enough for that.
- It needs no freeze or new reference: with g1 as the reference, raising all of `high`'s own vacuum by 0.5
  does it too. With a frozen band of 30 varied batches, 20 of 20 varied batches with this fault were blamed
  on concentration under a reference that's 1 lower, and none under a usual one.

**2. A good batch departs if its readings fall between the reference's, which hides its real departure.**
- Input: the usual boiling and a weak one, each read at seconds 15, 45, 75 and so on. Both fail.
- Right: null for the first, whose conditions are the reference's at every second, and vacuum, below, in
  grow, from about 3000 for the second. Nothing asks a pan to report at the same seconds as the reference.
- Seen: both depart by vacuum, above, in charge, from 15 until 585, with 21.55 against 19 to 21. So the
  list of poor batches doesn't show the leak. Starting at 10, 12 or 20 also gives a departure in charge,
  and starting at 9 or 21 doesn't. While the first is boiling, at second 555, vacuum is in its `out_now`.
- A wait does the same. A usual batch that holds still for ten minutes at second 315 departs by vacuum,
  and one that does so at 300 doesn't. Waits at 8115 and 8130 differ in the same way.
- So does a usual batch that goes on reporting its final 0, 0 and 93 from 8400 to 8730, and finishes at
  8760. It departs by level, with 0 against 6.2 to 10.2, though every good batch ends empty.
- Varied bands suffer less. With six batches and a reading a minute, 20 of 400 good batches departed, and
  with 30 batches none did. With 30 that were read every 30 seconds, a wait of ten minutes in discharge
  made 4 of 40 depart, and one after emptying made 20 of 20.

**3. A gap of five minutes in passed batches widens the band, and hides a departure.**
- Input: g5 and g6 have no readings between seconds 150 and 450. `poor` is usual, but its vacuum is 8
  lower from 120 to 480.
- Right: vacuum, below, from 120 until 480, which is the answer without the gaps. README.md says that a
  gap in a batch's readings doesn't widen the band, make a departure or hide one elsewhere.
- Seen: the departure is null. At `reference_second` 300 the band's vacuum is 50 to 67.5, and not 50 to 52.
- A gap can also make one. A usual batch with no readings before second 300 is accepted as the reference.
  A batch whose only difference is a charge of 1,500 seconds then departs by vacuum from 0 until 330.

### For the owner to decide
README.md or NOTES.md allows each of these, but they could hurt a user.
- **Should a frozen band take a reference from outside its freeze?** The reference decides how the frozen
  batches are stretched, so it moves their ranges. One whose level is 5 higher throughout turned a weak
  batch's departure from vacuum at 3000 into level at 2700, although that batch's level is usual.
- **Should a supervisor be warned before a frozen band runs short?** On a band frozen on six, one failed
  retest and one withdrawal refuse the product's band, and so its departures and progress. Unfreezing
  ends that, but forgets the freeze, and there's no way to freeze on those batches again.
- **Should one normal reading end a departure?** A vacuum that's 6 low for 50 minutes, but normal for one
  reading in every five minutes, has no departure.
- **Should a fault that passes for a change of speed be flagged?** A level that's 4 high from 3000 to 6000,
  or a concentration that's 2 low from 800 to 1500, gave no departure and no time lost in any stage.
- **Should progress say when it can't tell?** With a 20-minute hold in the reference, a batch that's
  exactly on time near the hold's end is shown as having lost 1,170 seconds.

### Tried, with nothing wrong
- Freezes: strangers and other roles, repeats, eight requests at once, a grade that changes meanwhile, a
  restart, failing and withdrawing members and getting them back, and 104 batches with silences (0.25 s).
- Starts from the year 0 to 9999, odd product names, numbers and reasons, foreign cursors, and pages of
  batches that started together. A post of 10,000 readings, and a batch of 86,401.
- Boiling batches that stall, idle, start late, fall silent, or have a dead or stuck sensor.
- A kill during four callers' posts lost none of 2,191 accepted readings. With its journal cut short, the
  server refuses to start, and says why.
