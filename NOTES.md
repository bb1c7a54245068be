# Notes

## Open questions
- **Who says where the stages are?** SPEC.md names no stages. A supervisor marks them on the
  reference batch, and the alignment carries the marks over to every other batch.
- **Is there one reference?** Different sugars boil differently, so each batch names a product, and
  each product has its own reference and band. All pans share them.
- **What is a poor batch?** One that the lab failed. The lab says so itself, beside its grade.
- **How long is "lasting", and how wide is "normal"?** A process engineer should confirm the five
  minutes and the tolerances that were chosen here.
- **Is it acceptable that a fault can pass for a change of speed?** Where one sensor alone shows a
  stage's progress, as concentration does before seeding, an offset in it is aligned away. It then
  shows as time lost or gained, or not at all. Where two sensors show it, the wrong one can be named:
  a level that's 8 too high for 50 minutes of growing is reported as a low concentration. Limits on
  how much faster or slower a stage can run would help, and a process engineer would have to set them.
- **Which stage is charged with a wait between two?** The sensors look the same at the end of one and
  the start of the next, so the whole wait may go to either. Pans could post their own stage changes.
- **Do any pans go silent in every batch, or report less often than every five minutes?** If every
  batch has a silence, none can be the reference. If a product's pans report at very different rates,
  a reference from a frequent one can leave too few values for a band, and one from a pan that reports
  every ten minutes can make the others' good batches depart.
- **Should a reply say how much of a batch couldn't be judged?** A fault during a silence isn't seen,
  and the departure is then null. A stray minute on the two sides of one can count as lasting.
- **Should a start in the future be refused?** Any date is taken. A pan whose clock is years ahead
  keeps its passed batches among the band's latest 100, where they crowd out newer ones.
- **Should an old batch be judged by the normal of its own day?** Every comparison uses today's
  reference and band, so a past answer can change.
- **Should a supervisor be able to withdraw a batch?** Nothing is ever deleted. A batch that was
  abandoned halfway, or finished with a wrong length, counts in the time lost once it's finished. One
  that was abandoned shows as time gained, which flatters its pan.

## Rules that must always hold
1. An alignment never runs backward in time.
2. A batch's stage durations add up exactly to its length, and none is negative.
3. Only batches that the lab passed shape the normal band.
4. A batch is never judged against a band that includes itself.
5. Only the lab grades a batch, and only a batch's own pan writes its history.
6. A reading that was accepted is never lost or changed, and a finished batch takes no more.

## Other rules
- The pan chooses a batch's id, which is unique across pans. Ids and products are 1 to 64 letters,
  digits, `-` or `_`.
- A batch lasts at most 24 hours, with at most one reading for each whole second. It needs two
  readings to finish, and can't end before its last one.
- A post has up to 10,000 readings, in any order, and is taken whole or not at all. Other values for a
  second that's already stored are refused. Values are from -10 to 110, and rounded to two places.
- Only a finished batch is graded or compared. A later grade replaces an earlier one, at once.
- A reference is a passed batch of its product, with 1 to 50 stages. If the lab later fails it, the
  product's comparisons are refused until it's passed again or replaced.
- A silence is a gap between a history's points, or at either end, of over five minutes and over three
  times the reference's median gap. A batch with one can't be the reference. If one was chosen under an
  earlier release, the product's comparisons are refused until it's replaced.
- For comparing, a history is averaged over at most 500 equal spans of whole seconds. A span with no
  readings is left out.
- A batch with a silence is still compared, but nothing is matched or judged during it. The stages in
  it share its time in the reference's proportions, so `longest_gap_seconds` says how far to trust them.
- The tolerances are 2 for level, 1 for vacuum and 0.5 for concentration. In matching moments, a
  sensor's difference is counted in tolerances, up to five.
- The band is made of the product's 100 passed batches that started last, leaving out the one being
  judged. A batch gives no value where it was silent, and the band is refused unless every point has
  five. At each point it drops the highest and lowest twentieth of the values, rounded up, and adds
  one tolerance on each side. A value on its edge is normal.
- Where several points of a band's batch match one of the reference's, it gives their average. Where
  one point of a judged batch matches several, it's judged by a range that spans all of theirs.
- The reference itself is never judged. Any other finished batch can be, whatever its grade.
- A departure is lasting if one sensor stays out on one side for five minutes and three points. Of two
  that begin together, the longer is named.
- A tie for the longest overrun goes to the earlier stage. Pans that lost the same time are listed in
  order of their names.
- A period has the batches that started at or after `from` and before `to`. Time lost counts all the
  finished ones, whatever their grades, and refuses a period with over 5,000.
