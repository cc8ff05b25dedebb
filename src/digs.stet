// Digging a plant that has a place, or moving its dig to another day.
import error
import json { Json }
import time
import server/http { Request, Response, SignedIn }
import server/verbs { Verbs }
import ./backings
import ./days
import ./parcels
import ./state { database, Dig, Find, State }
import ./tags
import ./terms { Specimen }
import ./views

pub fn add_routes(edit router: http.Router<Text>) {
  router.write("POST /tags/:code/reschedule", reschedule)
  router.write("POST /tags/:code/dig", dig)
}

// Gives an undug plant a place for this day, and returns its permission. If there's none, this
// fails, so the change is dropped and the plant keeps what it had.
fn book_day(edit state: State, id: Str, find: Find, day: time.Date) -> Text {
  proved require state.finds.row(id) == find and find.dig is none
  claim if succeeds and backings.are_all_settled(old state) {
    backings.are_all_settled(state) and backings.takes_no_place(old state, state)
  }

  if day != find.specimen.day {
    state.finds.put(id, Find { ..find, specimen: Specimen { ..find.specimen, day } })
    proof backings.stays_settled(old state, state)
    proof parcels.starts_from(old state, state, find.specimen.parcel, :undug_edited, :plant(id))
    _ = parcels.settle(edit state, find.specimen.parcel, :plant(id))
  }

  state.finds.get(id)?.backing?.permission
    else fail error.conflict("no permission has room for this plant on that day", code: "no_room")
}

// Whether a dig on this day would be given a place.
pub fn has_room(state: State, id: Str, find: Find, day: time.Date) -> Bool {
  proved require state.finds.row(id) == find and find.dig is none

  var trial = copy state

  // allow(lost-edit): this is a dry run
  _ = book_day(edit trial, id, find, day) catch _ { return false }
  true
}

data NewDay is Json { dig_on: time.Date }

fn reschedule(caller: SignedIn<Text>, request: Request, code: Str, sent: NewDay) -> Response {
  database.write(request, caller, (state, tx) => {
    (id, plant, find) = tags.undug_bearer(state, code)
    _ = book_day(edit state, plant.origin, find, days.planned_day(tx, sent.dig_on))
    http.json_of(200, views.plant_record(state, id))
  })
}

data Digging is Json { dug_on: time.Date? = none }

fn dig(caller: SignedIn<Text>, request: Request, code: Str, sent: Digging) -> Response {
  database.write(request, caller, (state, tx) => {
    (id, plant, find) = tags.undug_bearer(state, code)
    permission = book_day(edit state, plant.origin, find, days.day_of_dig(tx, find, sent.dug_on))
    record = Dig.new(edit tx, permission)
    spec booked = state
    _ = state.finds.update(plant.origin, stored => { stored.dig = record })
    proof backings.stays_settled(booked, state)
    http.json_of(200, views.plant_record(state, id))
  })
}
