# Notes

## Open questions about the spec
- **Which date does a permission have to cover?** Taken as the day of digging. A find names the day
  that it's to be dug, and is fitted in again if it's dug on another.
- **When a correction leaves too little room, which dug plants are held?** Taken as those whose digs
  were recorded last, even if they've been sold and others haven't.
- **Does a withdrawal reach back to plants that were already dug?** Taken as yes, with their cuttings.
- **Is a withdrawal final?** Taken as no. A dug plant can't move, so one mistaken withdrawal would
  otherwise hold it for good.
- **Do cuttings count against a permission?** Taken as no, since nothing more leaves the land.

## Rules that must always hold
1. No permission backs more plants than it allows, or a plant that it doesn't cover.
2. A dug plant never moves to another permission.
3. A find is refused only if no reassignment of undug plants makes room.
4. Each plant has one live tag.
5. A voided tag never returns.
6. A cutting has its parent's record, and is held whenever its parent is.
7. A plant is sold only if it's been dug and a permission backs it at that moment.
