# Notes

## Rules that must always hold
1. An alignment never runs backward in time.
2. A batch's stage durations add up exactly to its length, and none is negative.
3. Only batches that the lab passed shape the normal band.
4. A batch is never judged against a band that includes itself.
5. Only the lab grades a batch, and only a batch's own pan writes its history.
6. A reading that was accepted is never lost or changed, and a finished batch takes no more.
7. A withdrawn batch never shapes a band, is never a reference, and never counts in time lost.
8. Only a supervisor withdraws or restores a batch, and neither changes its readings, length or grade.
9. `/boiling` lists every unfinished batch that isn't withdrawn exactly once, whatever is wrong with it
   or with any other batch or product.
10. A boiling batch's stages so far add up exactly to its latest reading's second, none is negative,
    and their losses add up to its `lost_seconds`.
11. A boiling batch is judged only against a band that rules 3, 4, 7 and 12 allow, and watching it
    changes nothing that's stored.
12. While a product is frozen, no batch shapes its band that wasn't in it at the freeze, whenever that
    batch started or was passed.
13. Only a supervisor freezes or unfreezes a band, and neither changes a batch, a reference or another
    product's band.
14. A batch that only goes through the good batches' conditions, in their order, doesn't depart, wherever
    it's read or waits.
15. A finished batch whose every reading is inside the band at its own second doesn't depart.
16. A gap in a passed batch's readings doesn't widen the band, and nor does one stray reading beside a silence.

## Other rules
- The pan chooses a batch's id, which is unique across pans. Ids and products are 1 to 64 letters,
  digits, `-` or `_`.
- A new batch can't start over 24 hours ahead of the service's clock (409 `starts_in_future`). A start
  that's already stored can always be repeated. One that an earlier release took from further ahead
  stays in the band until a supervisor withdraws it.
- A batch lasts at most 24 hours, with at most one reading for each whole second. It needs two
  readings to finish, and can't end before its last one.
- A post has up to 10,000 readings, in any order, and is taken whole or not at all. Other values for a
  second that's already stored are refused. Values are from -10 to 110, and rounded to two places.
- Only a finished batch is graded, or has an alignment, stages and a departure (409 `still_boiling`).
  A later grade replaces an earlier one, at once. A poor batch is one that the lab failed.
- Each product has one reference and one band, which all pans share. A supervisor marks the stages on
  the reference, and the alignment carries the marks over to every other batch.
- Every batch is judged by today's reference and band, so a past answer can change.
- A reference is a passed batch of its product, with 1 to 50 stages. If the lab later fails it, the
  product's comparisons are refused until it's passed again or replaced.
- A batch can be withdrawn while it's boiling too, with a reason of 1 to 200 bytes. A later withdrawal
  replaces an earlier one. Its pan and the lab can still write to it, which doesn't restore it.
- A withdrawn batch is left out of time lost and its limit, the poor batches and every band, where the
  next latest takes its place unless the band is frozen. It's still in its product's list, and can be
  read and compared by its id.
- Withdrawing a product's reference gets 409 `is_reference`, even if the lab has since failed it.
  Choosing a withdrawn batch as reference gets 409 `withdrawn`, whatever its grade.
- A silence is a gap between a history's points, or at either end, of over five minutes and over three
  times the reference's median gap. A batch with one can't be the reference. If one was chosen under an
  earlier release, the product's comparisons are refused until it's replaced.
- For comparing, a history is averaged over at most 500 equal spans of whole seconds. A span with no
  readings is left out.
- A batch with a silence is still compared, but nothing is matched or judged during it. The stages in
  it share its time in the reference's proportions, so `longest_gap_seconds` says how far to trust them.
- The point on each side of a silence says where it falls in the boiling, unless it seems to have moved at
  over three times the reference's speed, judging by the point two further in, or the middle one of a short
  run. It's then put where that point and the reference's speed would have it. Where two points or two
  places are about equally believable, the one that's closer to being on time wins.
- `unjudged_seconds` is the total length of a batch's silences, each from the point before it to the
  point after. The points are the averaged ones, so it can differ a little from the readings' own gaps.
- The tolerances are 2 for level, 1 for vacuum and 0.5 for concentration. In matching moments, a
  sensor's difference is counted in tolerances: in full up to 1.5, and at a fifth from there up to 5.
- Unless it's frozen, the band is made of the product's 100 passed batches that started last, leaving out
  the one being judged. A batch gives no value where it was silent, and the band is refused unless every
  point has five. At each point it drops as many of the highest and the lowest values as a twentieth of its
  batches, rounded up, but never all of them, and adds one tolerance on each side. A value on its edge is normal.
- A passed batch has a gap where it goes twice its median time without a point. It also has one after 90
  seconds, unless that's less than twice the reference's median. Its values in a gap that's no silence, at the
  point on each side of one, and at the three on each side of a silence, are estimates. A point with such gaps
  on both sides isn't one.
- Estimates count toward the five, but aren't used. Where that leaves fewer than three values, the band is put
  around the one value or estimate that's closest to the reference's.
- A freeze keeps the batches that the product's band has at that moment, in their order, and gets the
  band's refusal if it has one. If the product is already frozen, that comes first: nothing changes, and
  the reply names whoever froze it. Any supervisor can unfreeze any product, even one that isn't known.
- Rules 3, 4 and 7 hold for a frozen band too. One of its batches is left out while it's failed, withdrawn
  or being judged, and nothing takes its place. It's back once it's passed again or restored. If too few
  are left, the band is refused (409 `too_few_passed`) and stays frozen.
- A freeze lasts through a change of reference, and the same batches are stretched onto the new one. A
  reference that wasn't among them doesn't join them, and gives the band none of its values.
- Where several points of a band's batch match one of the reference's, it gives their average. It gives the
  closest conditions that it passed through around there if that's over a tolerance from the reference's, if
  one of its points matches several, or within ten minutes of a gap in the reference. At the batch's start or
  end, those are an estimate.
- Where one point of a judged batch matches several, it's judged by a range that spans all of theirs.
- A point that's out there is still normal if it's on the good batches' course, between the places of the normal
  points around it and in their order, or within 0.15 of a tolerance of one of those points. So is one that's inside
  the band at its own second, until the batch has been outside it by that measure for five minutes. A departure's
  `normal` is the range where it's matched.
- The course runs straight between the band's points, and in a gap of the reference's it follows what the other
  batches read. A point may be 0.15 of a tolerance from the good batches' values on it. If the batch's normal
  points are typically off those by over 0.1, it gets four times the excess as well, up to one tolerance in all.
- If two or three sensors are out, only those count that are also out at the nearby spot where two agree best.
- Points that are matched to the reference's first or last point aren't judged, but for the innermost. Nor are
  any outside the batch's first or last normal point, if that's within five minutes of the reference's end and
  one of them has two sensors out. Either applies once they span the reference's median gap.
- The reference itself is never judged. Any other finished batch can be, whatever its grade.
- A departure is lasting if one sensor stays out on one side for five minutes and three points, even
  if they span a silence. Of two that begin together, the longer is named.
- A tie for the longest overrun goes to the earlier stage. Pans that lost the same time are listed in
  order of their names.
- A period has the batches that started at or after `from` and before `to`. Time lost counts all the
  finished ones that aren't withdrawn, whatever their grades, and refuses a period with over 5,000.
- A boiling batch's progress treats it as if it ended at its latest reading, and the reference as if it
  ended at `reference_second`. What counts as a silence, and the band, still come from the whole reference.
- Progress is refused with 404, then 409 `finished`, then 409 `too_few_readings` for fewer than two, and
  then as a departure is for the product's reference or band. A withdrawn batch still has progress.
- Progress has the stages that start at or before `reference_second`, and the last one's
  `reference_seconds` stops there. `expected_end` supposes that no more time is lost or gained.
- `out_now` has each lasting departure that goes on to the batch's latest point. The earliest is first,
  and ties go level, vacuum, concentration, even though `departure` names the longer of two.
- `quiet_seconds` is the whole seconds, by the service's clock, since the batch's start plus its latest
  reading's second, or since its start if it has none. It's never below 0. When a post arrived doesn't count.
- `/boiling` is in order of start, newest first, and takes no period. An entry's `problem` is the code
  with which its progress would be refused.
