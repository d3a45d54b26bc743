# Notes

## Open questions
SPEC.md is a brief, so these were decided here. Each takes the reading that merges least, since a
missed join is easier to put right than a false one.

- **Are the lettered parts of a number one object?** Not until a join or a mend says so. Otherwise
  two sherds from one bag, mended into two different jars, would make those jars one object. But
  the parts of a number that was already joined stay in its object.
- **Does the count beside a range cover the range, or each number?** Each number.
- **What if a bag was never counted?** Its row is refused. A guess would be conserved as if it were
  a fact.
- **Which collections system?** None is named, so the records are plain CSV tables.

## Rules that must always hold
1. No fragment is lost or invented. The count in the register survives every division and mend.
2. Every physical piece is in exactly one box and one object, though an object's pieces may be in
   different boxes.
3. A join that's only possible never makes two objects one.
4. Every old number leads to all its present pieces, and to no others.
5. Notes take effect in date order. One that can't be followed changes nothing, and is reported.
6. A run never leaves a mix of old and new records, and never removes a file that it didn't write.
