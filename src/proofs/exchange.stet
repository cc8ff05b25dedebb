// Proves that a held plant which gets a freed place never crowds out a plant that had one. It goes
// ahead of later digs and of undug plants, so that doesn't follow from the order of their turns.
part of backings

spec fn moved_to(finds: Finds, id: Text, line: Backing) -> Finds {
  find = finds.get(id) else return finds
  finds.with_entry(id, Find { ..find, backing: line })
}

spec fn has_free_place(permissions: Permissions, finds: Finds, line: Backing) -> Bool {
  backed_by(finds, line).size() < capacity(permissions, line)
}

// A plant that moves to a free place leaves one behind.
proof fn a_move_frees_a_place(
  permissions: Permissions,
  finds: Finds,
  id: Text,
  from: Backing,
  to: Backing,
) {
  require is_lawful(permissions, finds), has_free_place(permissions, finds, to), from != to
  require finds.get(id) is some(find)
    and find.backing == from
    and allows(permissions, to, find.specimen)
  claim is_lawful(permissions, moved_to(finds, id, to))
  claim has_free_place(permissions, moved_to(finds, id, to), from)

  moved = moved_to(finds, id, to)
  prove every line: Backing { backed_by(moved, line).size() <= capacity(permissions, line) } by {
    a_part_is_no_larger(backed_by(moved, line).without(id), backed_by(finds, line))
  }

  a_part_is_no_larger(backed_by(moved, from), backed_by(finds, from).without(id))
}

// Each plant that has a place in `rivals` has one in `placed` too, or else has no room beside
// those.
spec fn adds_only_the_crowded_out(permissions: Permissions, rivals: Finds, placed: Finds) -> Bool {
  every id: Text {
    if rivals.get(id) is some(rival) and rival.backing is some(line) {
      may_take(rival.dig, line)
        and placed.get(id) is some(find)
        and find.specimen == rival.specimen
        and find.dig == rival.dig
        and (find.backing is not none or has_no_room(permissions, placed, find.specimen, find.dig))
    }
  }
}

// The rivals that `plan` has somewhere else.
spec fn disputed(rivals: Finds, plan: Finds) -> Finds {
  rivals.filter((id, rival) => plan.get(id)?.backing != rival.backing)
}

// `other` reassigns the rivals so as to free a place on this line, and moves only disputed ones.
spec fn makes_way(
  permissions: Permissions,
  other: Finds,
  rivals: Finds,
  plan: Finds,
  line: Backing,
) -> Bool {
  is_lawful(permissions, other)
    and keeps_places(other, rivals)
    and has_free_place(permissions, other, line)
    and every id: Text {
      if rivals.get(id) is some(rival) and plan.get(id)?.backing == rival.backing {
        other.get(id) == rival
      }
    }
}

// If a plan for `placed` has a free place on a line, the rivals can free one there too. Should they
// fill that line, the plan has one of them somewhere else. Moving it here in the plan frees a place
// there, and leaves fewer disputed. So the rivals can free that place, and the plant can go to it.
proof fn rivals_can_make_way(
  permissions: Permissions,
  placed: Finds,
  rivals: Finds,
  plan: Finds,
  line: Backing,
) {
  require is_lawful(permissions, rivals), adds_only_the_crowded_out(permissions, rivals, placed)
  require is_lawful(permissions, plan), keeps_places(plan, placed)
  require has_free_place(permissions, plan, line)
  claim any other: Finds { makes_way(permissions, other, rivals, plan, line) }
  decreases disputed(rivals, plan).size()

  if every other: Finds { not makes_way(permissions, other, rivals, plan, line) } {
    prove every id: Text {
      if rivals.get(id)?.backing == line { plan.get(id)?.backing == line }
    } by {
      if rivals.get(id) is some(rival) and rival.backing == line and plan.get(id)?.backing != line {
        prove not has_no_room(permissions, placed, rival.specimen, rival.dig)
        if plan.get(id)?.backing is some(there) {
          next = moved_to(plan, id, line)
          a_move_frees_a_place(permissions, plan, id, there, line)
          a_part_is_no_larger(disputed(rivals, next), disputed(rivals, plan).without(id))
          rivals_can_make_way(permissions, placed, rivals, next, there)
          prove every other: Finds { not makes_way(permissions, other, rivals, next, there) } by {
            if makes_way(permissions, other, rivals, next, there) {
              a_move_frees_a_place(permissions, other, id, line, there)

              // The plant goes to the place that the rivals have freed, and so frees this one.
              prove makes_way(permissions, moved_to(other, id, there), rivals, plan, line)
            }
          }
        }
      }
    }

    a_part_is_no_larger(backed_by(rivals, line), backed_by(plan, line))

    // The plan has all of this line's rivals here, so they leave a place free as they are.
    prove makes_way(permissions, rivals, rivals, plan, line)
  }
}

// Each rival with a place is another plant of `earlier`, which had a place too, or was held and
// didn't have to wait for this one.
pub spec fn are_fair_rivals(rivals: Finds, earlier: Finds, id: Text, find: Find) -> Bool {
  every other_id: Text {
    if rivals.get(other_id) is some(rival) and rival.backing is some(line) {
      other_id != id
        and may_take(rival.dig, line)
        and earlier.get(other_id) is some(was)
        and was.specimen == rival.specimen
        and was.dig == rival.dig
        and (was.backing is not none
          or (was.dig is some(dig) and not is_dug_before(id, find, other_id, dig)))
    }
  }
}

// A plant that had a place still has room, whichever of the held plants have been given one.
pub proof fn still_has_room(
  permissions: Permissions,
  earlier: Finds,
  rivals: Finds,
  id: Text,
  find: Find,
) {
  require is_settled(permissions, earlier), earlier.get(id) == find, find.backing is not none
  require is_lawful(permissions, rivals), are_fair_rivals(rivals, earlier, id, find)
  claim not has_no_room(permissions, rivals, find.specimen, find.dig)

  others = earlier.without(id)
  prove every held: Text {
    if rivals.get(held)?.backing is not none
        and others.get(held) is some(was)
        and was.backing is none {
      has_no_room(permissions, others, was.specimen, was.dig)
    }
  }

  if find.backing is some(own) {
    fewer_are_lawful(permissions, earlier, permissions, others)
    a_part_is_no_larger(backed_by(others, own), backed_by(earlier, own).without(id))
    rivals_can_make_way(permissions, others, rivals, others, own)
  }
}
