// Putting right the data that an earlier release left. An upgrade in upgrades.stet can make two
// spellings one, and so make room for a plant that has no place, or show that another has taken its
// turn.
import server/rules
import ./backings
import ./names { Name }
import ./parcels
import ./state { database, State }

// Call this before serving. It can't tell if an upgrade is new, so it runs at every start, and
// saves nothing for a parcel that's in order. Each parcel has its own change, to keep those small.
pub fn settle_parcels() {
  for parcel in parcels_in_doubt(database.state()) {
    database.change(rules.no_caller(), (state, tx) => {
      tx.allow_when_full()
      refit(edit state, parcel)
    })
  }
}

fn refit(edit state: State, parcel: Name) {
  // A start takes no place from data that's in order.
  claim if backings.are_all_settled(old state) {
    backings.are_all_settled(state) and backings.takes_no_place(old state, state)
  }

  proof parcels.starts_from(state, state, parcel, :undug_edited, :nobody)
  _ = parcels.settle(edit state, parcel)
}

// Names that matched still do, so a parcel is in order if each of its plants has a place.
fn parcels_in_doubt(state: State) -> Set<Name> {
  claim every id: Text {
    if state.finds.row(id) is some(find) and find.status() is :held | :do_not_dig {
      result.has(find.specimen.parcel)
    }
  }

  var in_doubt = Set<Name>()
  for row in state.finds.all() {
    find = row.value()
    if find.status() is :held | :do_not_dig { in_doubt.add(find.specimen.parcel) }
  }

  in_doubt
}
