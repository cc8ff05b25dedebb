# Reviews

## 2027-01-09, at e83adb4
I found one bug, which needs data from the first release. I found none in a store that began later.

### Bug: upgraded data can hold a plant that has room, and a crew's report then holds a sold one
`~` stands for a no-break space, as in pasted text. With the first release (a0bf598):
1. Record a permission with a line for 1 "golden barrel" and one for 2 saguaros. Tag and dig a golden
   barrel Q.
2. Correct the first line's species to "golden~barrel", which holds Q. Tag a "golden~barrel" U.

Start today's build on that data. It shows both spellings as "golden barrel".

**Right answer:** Q is `clear` and U is `do_not_dig`, since a dug plant comes first and a hold lifts
once the permission backs the plant. And by rules 9 and 14 of NOTES.md, no report takes a place away.

**What it did:** Q stayed `held` and U `to_dig`. Digging U got 200, and selling it got 201. Reporting
one saguaro on the parcel then made Q `clear`, and put the sold U on hold.

With the same kind of data, I also saw:
- Without U, Q was held as `over_count` while its line, which allows 1, backed none. Its sale got 409.
- Correcting an unrelated saguaro from 54 to 45 cm, within its line, got 409 `no_room`.
- A `do_not_dig` plant on "lot 7" got 409 `no_room` for its dig, though a permission for "lot~7" had
  five free places and was now shown as for "lot 7".

A restart doesn't end it, and the parcel's next report does. The message of 30fc889 foresees the wait,
but not that a place is taken, and NOTES.md allows neither.

### For the owner to decide
I ran each of these. They follow NOTES.md, but could hurt. The first two are its open question.
1. **A plant that's known to be mislabeled can still be sold.** A allows 1 saguaro, and P is dug as
   one. Correcting P to a barrel gets 409 `no_room`, even from a manager, and even if another permission
   on the parcel has room for barrels. Nothing records the attempt. P sells, and its tag tells the buyer
   that it's a `clear` saguaro. Withdrawing A, correcting P and reinstating A does hold it.
2. **The crew can lift a hold by a correction, and a manager can't correct it back.** A allows 1 saguaro
   and 1 barrel. P and Q were dug as saguaros, and Q is held. A crew member corrects Q to a barrel,
   which clears it. A manager's correction back to a saguaro gets 409 `no_room`, and the crew can sell Q.
   Any wrong correction sticks in the same way once a new find has taken the place that it freed.
3. **A correction that fits can be refused.** A has one place for 10 to 50 cm and one for 40 to 100 cm.
   P (20 cm), H (20 cm, held) and Q (45 cm) were dug in that order. Correcting P to 70 cm gets 409
   `no_room`, though P and Q would both fit, because H would then come before Q.
4. **Cuttings keep a wrong species for good once the found plant has ended.** Its tag gets 409
   `void_tag` and theirs get 409 `is_cutting`, as the ticket asks. They can still be sold.

### What else I tried
- 600 random runs of 120 steps through the built server, against a model of my own, with every kind of
  write to permissions and plants. Statuses, refusals, counts, corrections and paged holds all agreed.
  The clock stayed on one day.
- The edges of heights and reasons, malformed bodies, cursors and tags, and 16,653 odd Unicode species
  sent back as they were shown.
- The yard's routes as a stranger and as crew, retries with one key, and 30 races of eight corrections
  and a report for one place.
- Six kills during corrections, which lost nothing that was acknowledged. A second server on the same
  data, and a data file that was cut short, were both refused at the start.
- Data from the release before corrections, which gave the same replies but for `corrections`.
- A correction among 10,000 finds took 23 ms, and a withdrawal that held 460,000 plants took 0.13 s.
  A filter over 70,000 held finds or 900,000 held plants took up to 0.5 s. That passes the route's CPU
  limit, so the log warns that many such reads at once could get 429.

## 2027-01-09, at 9f6fd47
I looked where the review above didn't, and found no new bug. The code hasn't changed, so its bug and
its four points are still open.

### For the owner to decide
I ran each of these. None goes against NOTES.md, but they could hurt.
1. **Correcting a mistyped parcel holds its dug plants, and frees their count.** A allows 1 saguaro on
   "205-14-003". P is dug there and sold. Correcting A to "205-14-0030" holds P, whose parcel can't be
   corrected. A second saguaro is then tagged, dug and sold, so two have left the land under a
   permission for one.
2. **A death that's recorded by mistake drops a plant from a recall for good.** Ana has P, which is
   held. Any crew member can end it as `died`. It's then off the list of holds, its tag can't be
   replaced, and no manager can undo that. The public check says that the tag isn't live, and no longer
   that the plant is held.
3. **An invisible character in a buyer's name hides their plants from a filtered recall.** Sell P to
   "Ana Ruiz" with a zero-width space (U+200B) after it, as in pasted text, and withdraw its permission.
   `GET /holds?holder=Ana+Ruiz` is empty, and a return from "Ana Ruiz" gets 409 `wrong_holder`. The
   unfiltered list does show P. U+FEFF, U+2060, a soft hyphen and a direction mark do the same, and
   U+200B in a permission's corrected parcel holds its dug plants. Unicode doesn't class these as spaces,
   though a reader of "any Unicode space counts as a space" may expect the first to count.
4. **The crew can record a dig under a permission that has ended.** A ends on March 1, and P is tagged
   for that day. On March 21 its tag still says `to_dig`. A dig gets 409 `no_room`, but the same crew
   member can send it again with March 1 as `dug_on`, and P is `clear` and sells. Only the dig's stamp
   shows the delay.
5. **A plant that was dug before it was reported may have no way in.** A crew with no signal finds and
   digs one on A's last day, and reports it the next. That day as `dig_on` gets 400 `bad_day`, and the
   next is `refused`. It has no tag, so it can't be admitted, and it's on no list of holds.
6. **A dig that's recorded late without `dug_on` has the wrong day for good.** P is dug on March 1, and
   that's recorded on March 4. Correcting A to end on March 2 then holds P. Sending the true day gets
   409 `already_dug`, by a dig or an admission.
7. **A retry is safe for only a day, which README.md doesn't say.** A report that was sent again with
   its `idempotency-key` after 23 hours got the first reply. After 25 it got a second tag for the same
   plant, which took the permission's last place, and the next find was refused.

### What else I tried
- 150 random runs, of 17,000 requests in all, against a model of my own. The server ran on a simulated
  clock that crossed Tucson's midnights, and was killed and restarted along the way. They had late
  digs, new days, admissions, plants given back, corrections, and permissions that ended or changed
  parcel. Statuses, days, refusals, `do_not_dig` and `cleared` all agreed.
- A clock that's set back five days, dates from year 0 to 9999, leap days and malformed ones.
- Accounts: odd names and passwords, a new owner with a taken name or a short password, and a dismissal
  while that person's request was still arriving, which got 401.
- Misspelled and repeated fields, which get 400. A misspelled filter in a query is ignored.
- Keys that are reused for another plant, by another person, or after a dismissal or an upgrade. A
  retried withdrawal whose reply had 10,000 plants gets 409 `already_done`, and isn't done twice.
- 60 races among sales, a new tag, giving back, a withdrawal, a dig, an admission and a release. Four
  shutdowns during 1,500 reports, after which retries left each one saved just once.
- Random data from the releases before admissions (0cc9e0e) and before endings (a5e5e18). Replies were
  the same, but for `corrections` and that released tags can now be traced. Going back to either is
  refused at the start, and harms nothing.
- A data folder that's reached by a link, which works. If it's swapped or removed while in use, writes
  get 503, though `/healthz` still said `ok` after the swap.
- A withdrawal that held 500,000 plants whose buyer had the longest name took 0.1 s. Pages that are cut
  short by their size left out no plant. Four parcels of 250 lines and 9,000 to 10,000 finds, built to
  slow the search, took at most 0.5 s for a request.
