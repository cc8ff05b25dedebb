// Does random work at the real server, and judges it by the plain model. Most of it is for one
// parcel and one species, and for about today, so that plants compete.
import random
import server/scenarios { TestClient, anonymous, move_clock }
import ../scenes { Placing, crew_of, restart_with, with_owner }
import ./judging { Filter }
import ./plain { Cactus, Line, Model, Offer, parcels }
import ./requests { Description, Sighting }

fn mostly<T: Copy + Owned>(edit rng: random.Rng, usual: T, rare: [T]) -> T {
  if rng.below(5) > 0 { usual } else { rare[rng.below(rare.size)] }
}

fn any_parcel(edit rng: random.Rng) -> Text { mostly(edit rng, parcels[0], parcels[1..]) }

fn any_species(edit rng: random.Rng) -> Text {
  if rng.below(5) > 0 { "saguaro" } else { "cholla" }
}

fn any_offer(model: Model, edit rng: random.Rng) -> Offer {
  var lines = List<Line>()
  for _ in 0..1 + rng.below(2) {
    min_cm = mostly(edit rng, 1, [2, 3])
    max_cm = max(min_cm, 1 + rng.below(4))
    lines.push(Line { species: any_species(edit rng), min_cm, max_cm, count: rng.below(4) })
  }

  first_day = model.today + mostly(edit rng, -2, [0, 1])
  Offer {
    parcel: any_parcel(edit rng),
    first_day,
    last_day: max(first_day, model.today + rng.below(4)),
    lines,
  }
}

// Usually a change to just one count, which makes plants lose their places and get them back.
fn any_amendment(model: Model, edit rng: random.Rng, at: Size) -> Offer {
  if rng.below(3) == 0 { return any_offer(model, edit rng) }
  var offer = copy model.permissions[at].offer
  line = rng.below(offer.lines.size)
  offer.lines[line].count = rng.below(4)
  offer
}

// Usually one that's dug, or else usually one that isn't. It has a piece that hasn't ended.
fn any_plant(model: Model, edit rng: random.Rng, is_dug: Bool) -> Size? {
  all = List
    .filled_by(model.plants.size, at => Size(at))
    .filter(at => not model.plants[at].living().is_empty())
  wanted = all.filter(at => (model.plants[at].dug_under is not none) == is_dug)
  rng.choice(if rng.below(8) > 0 { wanted } else { all })
}

// Usually one that has no place for today, if there is one.
fn any_to_admit(model: Model, edit rng: random.Rng) -> Size? {
  unplaced = List.filled_by(model.plants.size, at => Size(at)).filter(at => {
    model.plants[at].dug_under is none
      and (not model.plants[at].has_place or model.plants[at].day != model.today)
  })

  if rng.below(5) > 0 and rng.choice(unplaced) is some(at) { return at }
  any_plant(model, edit rng, is_dug: false)
}

fn any_filter(edit rng: random.Rng) -> Filter {
  Filter {
    holder: if rng.below(2) == 0 { none } else { "buyer {rng.below(3)}" },
    in_yard: if rng.below(3) == 0 { none } else { rng.below(2) == 0 },
  }
}

// An earlier release's data may give any of the plants any places that the permissions allow. After
// a start, each has its turn.
fn start_on_older_data(edit model: Model, edit rng: random.Rng) {
  var order = List.filled_by(model.plants.size, at => at), placings = List<Placing>()
  rng.shuffle(edit order)
  for edit plant in model.plants { plant.place = none }
  for at in order {
    open = model.options(model.plants[at]).filter(((place, count)) => model.load(place) < count)
    place = if model.plants[at].is_given_back() or rng.below(4) == 0 {
      none
    } else {
      rng.choice(open)?.0
    }

    model.plants[at].place = place
    model.plants[at].has_place = place is not none
    placings.push(Placing {
      tag: model.plants[at].family[0].tag(),
      place: place.map(((id, line)) => (id, Size(line))),
    })
  }

  restart_with(placings)
  model.share_out()
}

// Each is chosen in proportion to its weight.
table Action            | weight: Size {
  report                | 9
  dig                   | 5
  reschedule            | 3
  release               | 2
  amend                 | 5
  withdraw_or_reinstate | 3
  add_permission        | 2
  next_day              | 2
  restart               | 1
  try_void_tag          | 1
  admit                 | 6
  review_filtered       | 2
  correct               | 12
  start_on_older_data   | 2
  act_in_yard           | 23
}

table YardAction | weight: Size {
  replace_tag    | 1
  cut            | 2
  take_back      | 2
  die            | 1
  give_back      | 3
  sell           | 3
}

fn by_weight<T: Copy + Owned>(edit rng: random.Rng, choices: [T], weight: fn(T) -> Size) -> T {
  lots = choices.flat_map(choice => List.filled(weight(choice), choice))
  lots[rng.below(lots.size)]
}

// Returns none if there was nothing to do it to.
fn act(edit model: Model, olga: TestClient, cal: TestClient, edit rng: random.Rng) -> ()? {
  (today, permission) = (model.today, rng.below(model.permissions.size))
  match by_weight(edit rng, Action.all, action => action.weight) {
    :report => {
      var seen = List<Sighting>()
      for _ in 0..1 + rng.below(3) {
        seen.push(Sighting { species: any_species(edit rng), height_cm: 1 + rng.below(3) })
      }

      (parcel, day) = (any_parcel(edit rng), today + mostly(edit rng, 0, [-1, 1, 1, 2]))
      requests.report(edit model, olga, parcel, day, seen)
    }
    :dig => {
      at = try any_plant(model, edit rng, is_dug: false)
      usual = min(model.plants[at].day + rng.below(2), today)
      requests.dig(edit model, olga, at, mostly(edit rng, usual, [today - 1, today + 1]))
    }
    :reschedule => {
      at = try any_plant(model, edit rng, is_dug: false)
      requests.reschedule(edit model, olga, at, today - 1 + rng.below(4))
    }
    :release => requests.release(edit model, olga, try any_plant(model, edit rng, is_dug: false))
    :amend =>
      requests.revise(edit model, olga, permission, any_amendment(model, edit rng, permission))
    :withdraw_or_reinstate => {
      chosen = model.permissions.find_where(it => it.is_withdrawn) else permission
      requests.revise(edit model, olga, chosen, offer: none)
    }
    :add_permission => if model.permissions.size < 5 {
      requests.add_permission(edit model, olga, any_offer(model, edit rng))
    }
    :next_day => {
      move_clock(24h)
      model.today += 1
    }
    :restart => requests.restart(olga)
    :try_void_tag => requests.try_void_tag(olga, try rng.choice(model.void_tags), today)
    :admit => {
      at = try any_to_admit(model, edit rng)
      requests.admit(edit model, olga, at, permission, today + mostly(edit rng, 0, [-1, -1, 1]))
    }
    :review_filtered => judging.review_filtered(model, olga, any_filter(edit rng))
    :correct => {
      at = try any_plant(model, edit rng, is_dug: rng.below(2) == 0)
      correct_any(edit model, olga, cal, edit rng, at)
    }
    :start_on_older_data => start_on_older_data(edit model, edit rng)
    :act_in_yard =>
      act_in_yard(edit model, olga, edit rng, try any_plant(model, edit rng, is_dug: true))
  }

  ()
}

// One that hasn't ended.
fn any_member(plant: Cactus, edit rng: random.Rng) -> Size {
  living =
    List.filled_by(plant.family.size, it => Size(it)).filter(it => plant.family[it].ended is none)
  living[rng.below(living.size)]
}

// Olga is a manager, and Cal isn't.
fn correct_any(
  edit model: Model,
  olga: TestClient,
  cal: TestClient,
  edit rng: random.Rng,
  at: Size,
) {
  member = any_member(model.plants[at], edit rng)
  sent = match rng.below(4) {
    0 => Description { species: any_species(edit rng) }
    1 => Description { species: any_species(edit rng), cm: 1 + rng.below(3) }
    else => Description { cm: 1 + rng.below(3) }
  }

  is_manager = rng.below(2) == 0
  requests.correct(edit model, if is_manager { olga } else { cal }, is_manager, at, member, sent)
  judging.review_piece(model.plants[at], olga, member)
}

fn act_in_yard(edit model: Model, olga: TestClient, edit rng: random.Rng, at: Size) {
  member = any_member(model.plants[at], edit rng)
  match by_weight(edit rng, YardAction.all, action => action.weight) {
    :replace_tag => requests.replace_tag(edit model, olga, at, member)
    :cut => requests.take_cuttings(edit model.plants[at], olga, member, 1 + rng.below(2))
    :take_back => {
      from =
        mostly<Text>(edit rng, model.plants[at].family[member].holder else "buyer 0", ["buyer 1"])
      requests.take_back(edit model.plants[at], olga, member, from)
    }
    :die => requests.end(edit model, olga, at, member, "died")
    :give_back => requests.end(edit model, olga, at, member, "given_back")
    :sell => {
      seller = mostly<Text?>(edit rng, model.plants[at].family[member].holder, [none, "buyer 0"])
      requests.sell(edit model.plants[at], olga, member, seller, "buyer {rng.below(3)}")
    }
  }

  judging.review_piece(model.plants[at], olga, member)
}

test "the server agrees with a plain model" (seed: u64) with scenarios {
  set_time_limit(5m)
  with_owner(olga => {
    cal = crew_of(olga)
    var rng = random.new(seed), model = Model {}
    for _ in 0..2 {
      requests.add_permission(edit model, olga, any_offer(model, edit rng))
    }

    for _ in 0..140 {
      if act(edit model, olga, cal, edit rng) is not none { judging.review(edit model, olga) }
    }

    for plant in model.plants {
      for member in 0..plant.family.size { judging.review_piece(plant, olga, member) }
    }

    for piece in model.released {
      judging.review_record(piece, olga, status: none, corrections: [])
    }

    for tag in model.void_tags {
      expect anonymous().get("/tags/{tag}").json_at("is_live") == "false"
    }
  })
}

// Work at random seldom holds several plants at once. This starts with many, on lines that overlap.
test "the server agrees with the model all through a recall" (seed: u64) with scenarios {
  set_time_limit(5m)
  with_owner(olga => {
    cal = crew_of(olga)
    var rng = random.new(seed), model = Model {}
    lines = List.filled_by(3, at => {
      Line { species: "saguaro", min_cm: max(1, at), max_cm: min(3, at + 1), count: 3 }
    })

    var offer = Offer { parcel: parcels[0], first_day: 1, last_day: 1, lines }
    requests.add_permission(edit model, olga, offer)
    requests.add_permission(edit model, olga, Offer {
      ..offer,
      lines: [Line { ..lines[1], count: 1 }],
    })

    seen = List.filled_by(9, _ => Sighting { species: "saguaro", height_cm: 1 + rng.below(3) })
    requests.report(edit model, olga, parcels[0], 1, seen)
    for _ in 0..7 {
      judging.review(edit model, olga)
      requests.dig(edit model, olga, any_plant(model, edit rng, is_dug: false) else break, 1)
    }

    judging.review(edit model, olga)
    for edit line in offer.lines { line.count = 1 + rng.below(4) / 3 }
    requests.revise(edit model, olga, 0, offer)
    judging.review(edit model, olga)
    start_on_older_data(edit model, edit rng)

    // One lives on only in its cuttings.
    if any_plant(model, edit rng, is_dug: true) is some(at) {
      requests.take_cuttings(edit model.plants[at], olga, 0, 2)
      requests.end(edit model, olga, at, 0, "died")
    }

    for _ in 0..12 {
      judging.review(edit model, olga)
      at = any_plant(model, edit rng, is_dug: rng.below(4) > 0) else continue
      correct_any(edit model, olga, cal, edit rng, at)
    }

    for _ in 0..20 {
      judging.review(edit model, olga)
      judging.review_filtered(model, olga, any_filter(edit rng))
      act_in_yard(edit model, olga, edit rng, any_plant(model, edit rng, is_dug: true) else break)
    }

    judging.review(edit model, olga)
  })
}
