# Notes

## Rules that must always hold
1. No permission backs more plants than it allows, or a plant that it doesn't cover.
2. A dug plant never moves to another permission.
3. A find is refused only if no reassignment of undug plants makes room.
4. An ended plant never has a live tag again, and every other plant has exactly one.
5. A voided tag never returns.
6. A cutting has its parent's record, and is held whenever its parent is.
7. A plant is sold only if it's been dug, hasn't ended, and a permission backs it at that moment. A
   held one changes hands only by a return to the yard.
8. A dug plant or a cutting is never removed. A held one that hasn't ended is on its permission's
   list of holds, whoever has had it.
9. Only a change to a permission, an admission, a manager's correction of a plant, or a start that puts
   older data right, takes a plant's place away. Neither an ending nor a return takes one from another
   find, and the crew's correction takes none at all.
10. The public check of a tag reveals no landowner, parcel, buyer or replacement tag.
11. A plant is dug only while it has a place, unless a manager admits it.
12. An admitted plant is either backed by the permission that was named, within what that allows, or
    is on its list of holds.
13. An admission never puts another plant on hold, or leaves another permission's plant without a
    place.
14. Nothing that someone who isn't a manager does takes another plant's place away.
15. An ending frees a place only once the dug plant is given back and all of its cuttings have ended.
    That find is then `given_back` for good, and is never held or backed again.
16. Only a manager gives a plant back, and only one that the yard has.
17. A plant's correction changes no tag, holder or sale, nor its parcel or day.
18. Every earlier description of a plant that hasn't been released is kept, with who corrected it and
    why.
19. From the first reply after any start, no plant is held or `do_not_dig` while there's room for it in
    its turn.
20. A plant's correction never leaves another permission's plant without a place, and an undug plant's
    can cost only its own.

## Other rules
- There's one yard, whose people all see everything. They also record buyers' resales.
- Days are Tucson's, UTC-7. Both ends of a permission's days and heights are included.
- A permission has to cover the day of digging. A find names the day that it's to be dug, and is
  fitted in again if it's dug on another.
- Heights are whole centimeters, from 1 to 3,000. A line without heights covers all of those.
- Parcels and species are compared and shown in lower case, with single spaces. Any Unicode space
  counts as a space, and every character that Unicode calls default ignorable is dropped. One that has
  nothing else gets 400. Any other difference in spelling makes another parcel or species.
- The name of a seller or a holder is compared in the same way, but is shown as it was typed.
- Saved names are read in the same way. A saved parcel or species that had only ignorable characters is
  shown as "", and no request can name it. Its tags and permissions still work.
- Where an upgrade has made two spellings one, a start fits those plants in again: the dug ones in the
  order of their digs, then the undug ones that have a place, and then those that are waiting. That can
  hold a plant that has been sold, so look at `GET /holds` afterwards. A server that can't save this
  doesn't start.
- A report's plants are taken in order, and nothing is kept of one that's refused.
- A find's parcel can't be corrected. If it was mistyped on both a permission and its finds,
  correcting the permission holds the dug plants for as long as it stays correct.
- A plant's correction gives 400 for a bad body, whatever the tag. Next it refuses a bad tag as a sale
  does, and then a cutting's with 409 `is_cutting`, unless the plant that was found has ended. Any
  live cutting's tag then corrects the find, and gets that cutting's record. Sending what's already
  saved gets 200, and saves nothing.
- A corrected plant is fitted in again in its usual turn: a dug one by the order of its dig, and an
  undug one that has a place ahead of those that are waiting. A place that it leaves goes to held
  finds in the order of their digs, and then to waiting ones.
- If that would leave any find without the place that it has, the crew's correction gets 409
  `no_room`, and saves nothing. That may be the plant itself, one that it comes before, or one that's
  crowded out by a held find whose hold would lift.
- A manager's correction is never refused for room. If the plant is dug, its permission's finds lose
  their places as when that permission is corrected. So can the plant itself, and it's then held though
  another permission may have room.
- A `held` or `do_not_dig` plant can be corrected though there's still no room for it. If there is
  room, it gets the place, so the crew's correction can lift a hold.
- A plant counts as dug once that's recorded, by a dig or an admission.
- A plant goes to the oldest permission that has room. Until it's dug, that can change under its tag.
- `dig_on` is today by default, and can't be in the past. `dug_on` is today by default, and can be
  any day from the find to today.
- A `to_dig` plant has a place for its `dig_on` only, so reschedule it before digging on another day.
  Recording a dig for a day that has no room is refused.
- An undug plant keeps its place after its day has passed, until it's dug, rescheduled or released.
  Its tag shows `to_dig` even after the permission has ended.
- An admission refuses a bad tag, a dug plant or a bad day as a dig does. Then, in this order, it gives
  404 for an unknown permission, 409 `wrong_parcel` if no version of that permission was for the
  plant's parcel, and 409 `has_room` if a dig for that day would succeed. A refusal saves nothing.
- An admitted plant is dug on that day, under that permission for good, as the latest dig. It keeps its
  tag, and frees any place that it had for another day. It's `clear` if the permission can back it
  beside the plants dug before it, and otherwise `held` until the permission can.
- An admitted plant comes before undug ones, like any dug plant. So one of that permission's may lose
  its place, chosen as when the permission is corrected.
- A dug plant can move between the lines of its own permission. It stays `clear` after that
  permission's last day.
- Correcting or withdrawing a permission takes places only from its own plants: first the undug ones
  that fit nowhere else, newest first, and then the dug ones, from the last that was recorded, even if
  those have been sold and others haven't.
- A withdrawal holds the plants that were already dug, with their cuttings. It can be undone.
- Neither a cutting nor a held plant uses up a permission's count. If a permission for two is corrected
  to leave out the two that were dug, two more can be tagged.
- A `do_not_dig` plant keeps its tag, and gets a place as soon as there's room, oldest first.
- A hold lifts by itself once the permission backs the plant again. It doesn't void the tag.
- A held plant can be cut and retagged, and its cuttings are held too.
- A cutting starts with whoever has its parent. A resale has to name whoever has the plant.
- A return brings one plant back to the yard, without its cuttings, and it keeps its tag and status.
  It refuses a bad tag or an undug plant as a sale does, and then gives 409 `wrong_holder` unless
  `from` has the plant. It's listed among the plant's `sales`, with a `seller` and no `buyer`.
- An ending gives 400 for another reason, and then 403 for `given_back` from anyone but a manager,
  whatever the tag. Next it refuses a bad tag or an undug plant as a sale does, and last it gives 409
  `not_in_yard` for giving back a plant that the yard doesn't have.
- An ending voids the tag with its reason, and the plant's cuttings live on. The plant is still shown
  with its last tag and holder, and the quotas still count it.
- A find whose dug plant died counts as before and keeps its turn among the digs, whatever becomes of
  its cuttings. So it can take a freed place, though no tag is `cleared`.
- A `given_back` find still names its permission. Its place goes to held finds in the order of their
  digs, and then to waiting ones.
- The lists of holds leave out ended plants, and a find that has no others, though its status may be
  `held`. A permission's `held` counts the finds on its list.
- With `holder` or `in_yard`, a list of holds shows only the plants that match all that's given, and
  only the finds that have one. An empty value filters nothing.
- A released plant's record is removed with its corrections. Only its voided tags are kept, any of
  which still shows them all.
- Digs, sales, returns and endings can't be undone.
- A withdrawn permission can be corrected, and stays withdrawn.
- A person can have up to 700,000 idempotency keys from the last seven days. One more gets 429.
- A tag can be typed in any case and without dashes. O is read as 0, and I and L as 1.
- There's no password reset. Dismiss the person and add them under a new name. For the owner, restart
  with a new `OWNER_NAME`, and then dismiss the old owner, whose account works until you do. An owner
  can dismiss an earlier one, but not a later one.
- A permission has up to 100 lines of up to 1,000,000 plants, and a request up to 1,000 plants or
  cuttings. People and reasons have up to 500 characters.
- Parcels and species have up to 100 characters, both as they're typed and as they're shown. A longer
  one that's already saved is still shown, but no request can name it.
- A parcel has up to 10,000 finds and 250 lines that aren't withdrawn, and a find leads to up to
  10,000 plants. A request that would pass one of those gets 409 `too_many_…`, and saves nothing.
  A refused plant doesn't count. Dug plants and permissions that have ended count for good, so a find
  that has room can be turned away.
- Two parcels that an upgrade has joined keep all that they had, even past those limits. While there
  are too many finds, every report there gets that 409. While there are too many lines, so does any
  new, corrected or reinstated permission that's in force and leaves them over.
