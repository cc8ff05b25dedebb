# Notes

README.md says what a *find* and a *place* are.

## Rules that must always hold
1. No permission backs more plants than it allows, or a plant that it doesn't cover.
2. A dug plant never moves to another permission.
3. A find is refused only if no reassignment of undug plants makes room.
4. From the first reply after any start, no plant is held or `do_not_dig` while there's room for it in
   its turn.
5. Only these take a plant's place away, so nothing that the crew does can:
   - A manager's change to a permission.
   - A manager's admission, which puts no other plant on hold and leaves no other permission's plant
     without a place.
   - A manager's correction of a plant, which leaves no other permission's plant without a place. An
     undug plant's can cost only its own.
   - A start that puts older data right.

   A find that's released or becomes `given_back` gives up its own place.
6. A plant is dug only while it has a place, unless a manager admits it. An admitted plant is either
   backed by the permission that was named, or is on its list of holds.
7. Each plant has exactly one live tag until it ends, and then never has one again. A voided tag never
   returns.
8. A cutting has its parent's record, and is held whenever its parent is.
9. A plant is sold only if it's been dug, hasn't ended, and a permission backs it at that moment. A
   held one changes hands only by a return to the yard.
10. A dug plant or a cutting is never removed. A held one that hasn't ended is on its permission's
    list of holds, whoever has had it.
11. Only a manager gives a plant back, and only one that the yard has. An ending frees a place only
    once the dug plant is given back and all of its cuttings have ended. That find is then
    `given_back` for good, and is never held or backed again.
12. A plant's correction changes no tag, holder or sale, nor its parcel or day. Until the plant is
    released, every earlier description is kept, with who corrected it and why.
13. The public check of a tag reveals no landowner, parcel, buyer or replacement tag.

## Other rules

### Who has a place
- Where there isn't room for all, plants take turns: the dug ones in the order that their digs were
  recorded, sold or not, then the undug ones that have a place, and then those that are waiting. Among
  undug ones, the older goes first. A dug plant keeps its turn if it's corrected, and also if it
  dies, whatever becomes of its cuttings. So a dead one can take a freed place, though no tag is
  `cleared`.
- When a permission is corrected or withdrawn, only its own plants lose their places: first the undug
  ones that fit nowhere else, newest first, and then the dug ones, from the last. Its plants make way
  in the same order when one is admitted under it, or a manager corrects one that was dug under it.
- A `held` or `do_not_dig` plant keeps its tag, and gets a place by itself as soon as there's room.
- A plant goes to the oldest permission that has room. Until it's dug, that can change under its tag.
  A dug plant can move between the lines of its own permission.
- Neither a cutting nor a held plant uses up a permission's count, but a plant that died does. If a
  permission for two is corrected to leave out the two that were dug, two more can be tagged.
- A report's plants are taken in order, and nothing is kept of one that's refused.
- A withdrawn permission can be corrected, and stays withdrawn.
- If a parcel was mistyped on both a permission and its finds, correcting the permission holds the dug
  plants for as long as it stays correct.

### Days and heights
- Days are Tucson's, UTC-7. Heights are whole centimeters, from 1 to 3,000, and a line without heights
  covers all of those. Both ends of a permission's days and heights are included.
- A permission has to cover the day of digging, and a dug plant stays `clear` after its last day.
- `dig_on` is today by default, and can't be in the past. `dug_on` is today by default, and can be
  any day from the find to today.
- A `to_dig` plant has a place for its `dig_on` only, so reschedule it before digging on another day.
  A dig that's recorded for another day is fitted in again, and is refused if that day has no room.
- An undug plant keeps its place after its day has passed, until it's dug, rescheduled or released.
  Its tag shows `to_dig` even after the permission has ended.

### Names and tags
- Parcels and species are compared and shown in lower case, with single spaces. Any Unicode space
  counts as a space, and every character that Unicode calls default ignorable is dropped. One that has
  nothing else gets 400. Any other difference in spelling makes another parcel or species.
- The name of a seller or a holder is compared in the same way, but is shown as it was typed.
- A tag can be typed in any case and without dashes. O is read as 0, and I and L as 1.

### Admissions
- An admission refuses a bad tag, a dug plant or a bad day as a dig does. Then, in this order, it gives
  404 for an unknown permission, 409 `wrong_parcel` if no version of that permission was for the
  plant's parcel, and 409 `has_room` if a dig for that day would succeed. A refusal saves nothing.
- An admitted plant is dug on that day, as the latest dig. It keeps its tag, and frees any place that
  it had for another day.

### Corrections of a plant
- A correction gives 400 for a bad body, whatever the tag. Next it refuses a bad tag as a sale does,
  and then a cutting's with 409 `is_cutting` while the plant that was found lives. One that's made by a
  cutting's tag gets that cutting's record. Sending what's already saved gets 200, and saves nothing.
- The crew's correction gets 409 `no_room`, and saves nothing, if it would leave any find without the
  place that it has. That may be the plant itself, one that it comes before, or one that's crowded out
  by a held find whose hold would lift.
- A manager's correction is never refused for room. It can hold the plant itself, though another
  permission may have room.
- A `held` or `do_not_dig` plant can be corrected though there's still no room for it. If there is
  room, it gets the place, so the crew's correction can lift a hold.

### Cuttings, sales, returns and endings
- A held plant can be cut and retagged.
- A cutting starts with whoever has its parent. A resale has to name whoever has the plant.
- A return brings back one plant, with its tag and status but without its cuttings. It refuses a bad
  tag or an undug plant as a sale does, and then gives 409 `wrong_holder` unless `from` has the plant.
  It's listed among the plant's `sales`, with a `seller` and no `buyer`.
- An ending gives 400 for another reason, and then 403 for `given_back` from anyone but a manager,
  whatever the tag. Next it refuses a bad tag or an undug plant as a sale does, and last it gives 409
  `not_in_yard` for giving back a plant that the yard doesn't have.
- An ending voids the tag with its reason, and the plant's cuttings live on. The plant is shown with
  its last tag and holder, and a `given_back` find with its permission.
- Digs, sales, returns and endings can't be undone.
- Any voided tag of a released plant shows all the tags that it had.

### Lists of holds
- A find whose plants have all ended is on no list of holds, though its status may be `held`.
- With `holder` or `in_yard`, a list shows only the plants that match all that's given, and only the
  finds that have one. An empty value filters nothing.

### People
- The yard's people all see everything. They also record buyers' resales.
- There's no password reset. Dismiss the person and add them under a new name. For the owner, restart
  with a new `OWNER_NAME`, and then dismiss the old owner, whose account works until you do. An owner
  can dismiss an earlier one, but not a later one.

### Sizes and quotas
- A permission has up to 100 lines of up to 1,000,000 plants, and a request up to 1,000 plants or
  cuttings. People and reasons have up to 500 characters. Parcels and species have up to 100, both as
  they're typed and as they're shown.
- A parcel has up to 10,000 finds and 250 lines that aren't withdrawn, and a find leads to up to
  10,000 plants. A request that would pass one of those gets 409 `too_many_…`, and saves nothing.
  A refused plant doesn't count. Dug plants and cuttings count for good, even once they've ended, and
  so do permissions whose last day has passed. So a find that has room can be turned away.
- A person can have up to 700,000 idempotency keys from the last seven days. One more gets 429.

### An earlier release's data
- Saved names are read as typed ones are. A saved parcel or species that has over 100 characters is
  shown in full, and one that had only ignorable characters as "". No request can name either, but
  their tags and permissions work.
- Where an upgrade has made two spellings one, a start gives those plants their turns. That can hold a
  plant that has been sold, so look at `GET /holds` afterwards. A server that can't save this doesn't
  start.
- Two parcels that an upgrade has joined keep all that they had, even past the quotas. While there are
  too many finds, every report there gets that 409. While there are too many lines, so does any new,
  corrected or reinstated permission that's in force and leaves them over.
