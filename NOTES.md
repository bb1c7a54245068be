# Notes

## Open questions
- **Who says where the stages are?** SPEC.md names no stages. A supervisor marks them on the
  reference batch, and the alignment carries the marks over to every other batch.
- **Is there one reference?** Different sugars boil differently, so each batch names a product, and
  each product has its own reference and band. All pans share them.
- **What is a poor batch?** One that the lab failed. The lab says so itself, beside its grade.
- **How long is "lasting", and how wide is "normal"?** A process engineer should confirm the five
  minutes and the tolerances that were chosen here.

## Rules that must always hold
1. An alignment never runs backward in time.
2. A batch's stage durations add up exactly to its length, and none is negative.
3. Only batches that the lab passed shape the normal band.
4. A batch is never judged against a band that includes itself.
5. Only the lab grades a batch, and only a batch's own pan writes its history.
6. A reading that was accepted is never lost or changed, and a finished batch takes no more.
