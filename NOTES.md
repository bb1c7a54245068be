# Notes

README.md explains the terms. This page has the rules that must always hold, and the others that neither
SPEC.md nor README.md gives.

## Rules that must always hold
1. An alignment never runs backward in time.
2. No stage's duration is negative. They add up exactly to the batch's length, or to its latest reading's second
   while it's boiling, and their losses add up to its `lost_seconds`.
3. Only batches that the lab passed, and that aren't withdrawn, shape a band. While the product is frozen, they
   also have to have been in its band at the freeze, whenever they started or were passed.
4. No batch, finished or boiling, is judged against a band that includes itself, even as its reference.
5. A withdrawn batch is never a reference, and never counts in time lost.
6. Only a batch's own pan writes its history, and only the lab grades it. Only a supervisor withdraws or restores
   a batch, or freezes or unfreezes a band.
7. A reading that was accepted is never lost or changed, and a finished batch takes no more.
8. Withdrawing or restoring a batch doesn't change its readings, length or grade. Freezing or unfreezing changes
   no batch, no reference and no other product's band. Watching a batch changes nothing that's stored.
9. `/boiling` lists every unfinished batch that isn't withdrawn exactly once, whatever is wrong with it or with
   any other batch or product.
10. A batch doesn't depart if it only goes through the good batches' conditions, in their order, wherever it's read
    or waits. Nor does a finished one whose every reading is inside the band at its own second.
11. Missed readings in a passed batch don't widen the band, and nor does one stray reading beside a silence.

## Other rules

### Recording a batch
- The pan chooses a batch's id, which is unique across pans. Ids and products are 1 to 64 letters, digits, `-`
  or `_`.
- A new batch that starts over 24 hours ahead gets 409 `starts_in_future`. A start that's already stored can always
  be repeated. One that an earlier release took from further ahead stays in the band until it's withdrawn.
- A batch lasts at most 24 hours, with at most one reading for each whole second. It needs two readings to finish,
  and can't end before its last one.
- A post has up to 10,000 readings, in any order, and is taken whole or not at all. Other values for a second
  that's already stored are refused. Values are from -10 to 110, and rounded to two places.
- Only a finished batch is graded, or has an alignment, stages and a departure (409 `still_boiling`). It needs no
  particular grade to be judged. A later grade replaces an earlier one, at once.

### Withdrawals
- A batch can be withdrawn while it's boiling too, with a reason of 1 to 200 bytes. A later withdrawal replaces an
  earlier one. Its pan and the lab can write to it, which doesn't restore it.
- A withdrawn batch is in its product's list, and can be read, compared and watched by its id.
- Withdrawing a product's reference gets 409 `is_reference`, even if the lab has since failed it. Choosing a
  withdrawn batch as reference gets 409 `withdrawn`, whatever its grade.

### The reference and the match
- Every batch is judged by today's reference and band, so a past answer can change.
- A reference has 1 to 50 stages. If the lab later fails it, the product's comparisons are refused until it's
  passed again or replaced. They're also refused if an earlier release accepted one with a silence.
- In matching moments, a sensor's difference is counted in tolerances: in full up to 1.5, and at a fifth from there
  up to 5.
- The stages in a silence share its time in the reference's proportions, so `longest_gap_seconds` says how far to
  trust them.
- The point on each side of a silence says where it falls in the boiling, unless it seems to have moved at over
  three times the reference's speed, judging by the point two further in, or the middle one of a short run. It's
  then put where that point and the reference's speed would have it. Where two points or two places are about
  equally believable, the one that's closer to being on time wins.
- `unjudged_seconds` measures each silence from the point before it to the point after, so it can differ a little
  from the times between the readings themselves.

### The band
- The latest batches are those that started last. Unless the band is frozen, the next latest takes the place of one
  that's withdrawn or being judged.
- A batch gives no value where it was silent, and the band is refused unless every point has five (409
  `too_few_passed`). At each point it drops as many of the highest and the lowest values as a twentieth of its
  batches, rounded up, but never all of them. A value on the band's edge is normal.
- A *lapse* is a gap in which a batch missed readings. That's a gap of at least twice its median gap, or one of at
  least 90 seconds and twice the reference's median, or any silence.
- A batch's values are *estimates* in a lapse that's no silence, at the point on each side of one, and at the three
  on each side of a silence. A point with such lapses on both sides isn't one.
- Estimates count toward the five, but aren't used. Where that leaves fewer than three values, the band is put
  around the one value or estimate that's closest to the reference's.
- Where several points of a band's batch match one of the reference's, it gives their average. It gives the closest
  conditions that it passed through around there if that's over a tolerance from the reference's, if one of its
  points matches several, or within ten minutes of a lapse in the reference. At the batch's start or end, those are
  an estimate.
- A freeze gets the band's refusal if it has one. If the product is already frozen, that comes first: nothing
  changes, and the reply names whoever froze it. Any supervisor can unfreeze any product, even one that isn't known.

### Departures
- Where one point of a judged batch matches several, it's judged by a range that spans all of theirs. That range is
  a departure's `normal`.
- The good batches' *course* runs straight between the band's points, and in a lapse of the reference's it follows
  what the other batches read. A point is on it if it's within 0.15 of a tolerance of their values. If the batch's
  normal points are typically off those by over 0.1, it gets four times the excess as well, up to one tolerance in
  all.
- A point that's out where it's matched is still normal if it's on the course, between the places of the normal
  points around it and in their order, or within 0.15 of a tolerance of one of those points. So is one that's inside
  the band at its own second, until the batch has been outside it by that measure for five minutes.
- If two or three sensors are out, only those are blamed that are also out at the nearby spot where two agree best.
- Points that are matched to the reference's first or last point aren't judged, but for the innermost. Nor are any
  outside the batch's first or last normal point, if that's within five minutes of the reference's end and one of
  them has two sensors to blame. Either applies once they span the reference's median gap.
- A departure can span a silence. Of two that begin together, the longer is named.

### Reports
- A period has the batches that started at or after `from` and before `to`. Time lost counts all the finished ones
  that aren't withdrawn, whatever their grades, and refuses a period with over 5,000 of those.
- Pans that lost the same time are listed in order of their names.

### Boiling batches
- So that stopping short isn't favored, each of the batch's points counts only by how much worse it fits than it
  would at its best place, and the match may skip as much of the reference as the time since the point before. For
  a small cost it may skip more, if that lies on the way from one point to the next.
- Progress treats the batch as if it ended at its latest reading. The band, and what counts as a silence, come from
  the whole reference, and not just the part up to `reference_second`.
- Progress is refused with 404, then 409 `finished`, then 409 `too_few_readings` for fewer than two, and then as a
  departure is for the product's reference or band. That code is an entry's `problem` in `/boiling`, which takes no
  period and is in order of start.
- Progress has the stages that start at or before `reference_second`, and the last one's `reference_seconds` stops
  there. `expected_end` supposes that no more time is lost or gained.
- `out_now` has each departure that goes on to the batch's latest point. The earliest is first, and ties go level,
  vacuum, concentration, even though `departure` names the longer of two.
- `quiet_seconds` is the whole seconds, by the service's clock, since the batch's start plus its latest reading's
  second, or since its start if it has none. When a post arrived doesn't count.
