# Reviews

## 2027-01-09, at e83adb4
I found one bug, which needs data from the first release. I found none in a store that began later.

### Bug: upgraded data can hold a plant that has room, and a crew's report then holds a sold one
`~` stands for a no-break space, as in pasted text. With the first release (a0bf598):
1. Record a permission with a line for 1 "golden barrel" and one for 2 saguaros. Tag and dig a golden
   barrel Q.
2. Correct the first line's species to "golden~barrel", which holds Q. Tag a "golden~barrel" U.

Start today's build on that data. It shows both spellings as "golden barrel".

**Right answer:** Q is `clear` and U is `do_not_dig`, since a dug plant comes first and a hold lifts
once the permission backs the plant. And by rules 9 and 14 of NOTES.md, no report takes a place away.

**What it did:** Q stayed `held` and U `to_dig`. Digging U got 200, and selling it got 201. Reporting
one saguaro on the parcel then made Q `clear`, and put the sold U on hold.

With the same kind of data, I also saw:
- Without U, Q was held as `over_count` while its line, which allows 1, backed none. Its sale got 409.
- Correcting an unrelated saguaro from 54 to 45 cm, within its line, got 409 `no_room`.
- A `do_not_dig` plant on "lot 7" got 409 `no_room` for its dig, though a permission for "lot~7" had
  five free places and was now shown as for "lot 7".

A restart doesn't end it, and the parcel's next report does. The message of 30fc889 foresees the wait,
but not that a place is taken, and NOTES.md allows neither.

### For the owner to decide
I ran each of these. They follow NOTES.md, but could hurt. The first two are its open question.
1. **A plant that's known to be mislabeled can still be sold.** A allows 1 saguaro, and P is dug as
   one. Correcting P to a barrel gets 409 `no_room`, even from a manager, and even if another permission
   on the parcel has room for barrels. Nothing records the attempt. P sells, and its tag tells the buyer
   that it's a `clear` saguaro. Withdrawing A, correcting P and reinstating A does hold it.
2. **The crew can lift a hold by a correction, and a manager can't correct it back.** A allows 1 saguaro
   and 1 barrel. P and Q were dug as saguaros, and Q is held. A crew member corrects Q to a barrel,
   which clears it. A manager's correction back to a saguaro gets 409 `no_room`, and the crew can sell Q.
   Any wrong correction sticks in the same way once a new find has taken the place that it freed.
3. **A correction that fits can be refused.** A has one place for 10 to 50 cm and one for 40 to 100 cm.
   P (20 cm), H (20 cm, held) and Q (45 cm) were dug in that order. Correcting P to 70 cm gets 409
   `no_room`, though P and Q would both fit, because H would then come before Q.
4. **Cuttings keep a wrong species for good once the found plant has ended.** Its tag gets 409
   `void_tag` and theirs get 409 `is_cutting`, as the ticket asks. They can still be sold.

### What else I tried
- 600 random runs of 120 steps through the built server, against a model of my own, with every kind of
  write to permissions and plants. Statuses, refusals, counts, corrections and paged holds all agreed.
  The clock stayed on one day.
- The edges of heights and reasons, malformed bodies, cursors and tags, and 16,653 odd Unicode species
  sent back as they were shown.
- The yard's routes as a stranger and as crew, retries with one key, and 30 races of eight corrections
  and a report for one place.
- Six kills during corrections, which lost nothing that was acknowledged. A second server on the same
  data, and a data file that was cut short, were both refused at the start.
- Data from the release before corrections, which gave the same replies but for `corrections`.
- A correction among 10,000 finds took 23 ms, and a withdrawal that held 460,000 plants took 0.13 s.
  A filter over 70,000 held finds or 900,000 held plants took up to 0.5 s. That passes the route's CPU
  limit, so the log warns that many such reads at once could get 429.
