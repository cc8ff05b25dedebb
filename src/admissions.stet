// Accounting for a plant that was dug without a place.
import error
import format
import json { Json }
import time
import server/http { Request, Response, Staff }
import server/verbs { Verbs }
import ./backings
import ./days
import ./digs
import ./names { Name }
import ./parcels
import ./state { database, Dig, Find, State }
import ./tags
import ./terms { Specimen }
import ./views { PlantRecord }

pub fn add_routes(edit router: http.Router<Text>) { router.write("POST /tags/:code/admit", admit) }

data Admission is Json { permission: Text, dug_on: time.Date? = none }

// `do_not_dig` has the tags of the undug plants that have just lost their place.
data Admitted is Json { record: format.Flat<PlantRecord>, do_not_dig: List<Text> }

fn admit(caller: Staff<Text>, request: Request, code: Str, sent: Admission) -> Response {
  database.write(request, caller, (state, tx) => {
    (id, plant, find) = tags.undug_bearer(state, code)
    day = days.day_of_dig(tx, find, sent.dug_on)
    if not state.permissions.has(sent.permission) { fail error.not_found() }
    if not was_ever_for(state, sent.permission, find.specimen.parcel) {
      fail error.conflict("that permission was never for this plant's parcel", code: "wrong_parcel")
    }

    if digs.has_room(state, plant.origin, find, day) {
      fail error.conflict("this plant has room, so record an ordinary dig", code: "has_room")
    }

    put_out =
      record_dig(edit state, plant.origin, find, day, Dig.admitted(edit tx, sent.permission))
    http.json_of(200, Admitted {
      record: format.Flat(views.plant_record(state, id)),
      do_not_dig: views.live_tags(state, put_out, :do_not_dig),
    })
  })
}

fn was_ever_for(state: State, permission: Str, parcel: Name) -> Bool {
  for row in state.revisions.all().under(permission) {
    if row.value().permission.terms.parcel == parcel { return true }
  }

  false
}

// The permission's undug plants make way as they would if it had been amended. Returns the ids of
// the finds that have lost their places.
fn record_dig(edit state: State, id: Text, find: Find, day: time.Date, dig: Dig) -> List<Text> {
  proved require state.finds.row(id) == find and find.dig is none
  claim if backings.are_all_settled(old state) {
    backings.are_all_settled(state) and backings.admission_spares_others(old state, state, id)
  }

  // The plant is dug on that day, and is backed by the permission that was named or else is held.
  claim state.finds.row(id) is some(now)
    and now.dig == dig
    and now.specimen == Specimen { ..find.specimen, day }
    and (now.backing?.permission == dig.permission or now.status() == :held)

  if not is_latest(state, find.specimen.parcel, dig) { panic("later ids sort after earlier ones") }

  specimen = Specimen { ..find.specimen, day }
  disturbed = parcels.Disturbed.backed_by(dig.permission)
  state.finds.put(id, Find { ..find, specimen, backing: none, dig })
  proof backings.stays_settled(old state, state)
  proof parcels.starts_from(old state, state, specimen.parcel, :dug_last(id), disturbed)
  parcels.settle(edit state, specimen.parcel, disturbed)
}

fn is_latest(state: State, parcel: Name, dig: Dig) -> Bool {
  claim if result {
    every id: Text {
      if backings.finds_on(state, parcel).get(id)?.dig is some(other) { other.order < dig.order }
    }
  }

  on_parcel = state.finds.all_with_key(it => it.parcel, parcel.key).values()
  on_parcel.all(find => if find.dig is some(other) { other.order < dig.order } else { true })
}
