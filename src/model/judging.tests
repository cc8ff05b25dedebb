// Checks all that the server shows against the model.
import json { Json }
import server/scenarios { TestClient, anonymous }
import ../scenes { record_of }
import ./plain { Cactus, covers, date_of, Earlier, Granted, Model, parcels, Piece }

pub data ShownFind is Json {
  species: Text,
  height_cm: Int,
  dig_on: Text,
  status: Text,
  permission: Text? = none,
  line: Int? = none,
}

pub data ShownPlant is Json {
  id: Text,
  tag: Text,
  parent: Text? = none,
  holder: Text? = none,
  ended: Text? = none,
}

pub data Shown is Json { find: ShownFind, plants: List<ShownPlant>, reason: Text? = none }
data ShownSale is Json { seller: Text? = none, buyer: Text? = none }
data ShownVoiding is Json { reason: Text }
data ShownTag is Json { tag: Text, voided: ShownVoiding? = none }

data Record is Json {
  plant: ShownPlant? = none,
  find: ShownFind? = none,
  tags: List<ShownTag>,
  sales: List<ShownSale>,
  corrections: List<Earlier>,
}

pub data Listing is Json { items: List<Shown>, next: Text? = none }

// Follows a list through its pages.
pub fn listed(olga: TestClient, path_and_query: Str) -> List<Shown> {
  var items = List<Shown>(), from = ""
  loop {
    page = json.decode<Listing>(olga.get("{path_and_query}&from={from}").body)
    items.append(page.items)
    from = page.next else return items
  }
}

pub fn review(edit model: Model, olga: TestClient) {
  for parcel in parcels {
    shown = listed(olga, "/finds?parcel={parcel}&limit=10")
    here =
      List.filled_by(model.plants.size, at => at).filter(at => model.plants[at].parcel == parcel)
    expect shown.size == here.size
    for position, at in here {
      model.plants[at].place =
        judge(model, model.plants[at], shown[position], model.plants[at].family)
    }
  }

  counts = olga.get("/permissions")
  for at, Granted { id, offer, .. } in model.permissions {
    loads = List.filled_by(offer.lines.size, line => model.load((id, line)))
    expect counts.json_at("items.{at}.backed") == json.encode(loads)
    for line, load in loads { expect load <= offer.lines[line].count }

    holds = listed(olga, "/permissions/{id}/holds?limit=2")
    judge_holds(model, holds, [id])
    expect counts.int_at("items.{at}.held") == holds.size
  }

  ids = model.permissions.map(permission => permission.id)
  judge_holds(model, listed(olga, "/holds?limit=2"), ids)
}

pub data Filter { holder: Text? = none, in_yard: Bool? = none }

fn Filter.pick(self, plant: Cactus) -> List<Piece> {
  var pieces = plant.living()
  if @holder is some(name) { pieces.retain(piece => piece.holder == name) }
  if @in_yard == true { pieces.retain(piece => piece.holder is none) }
  if @in_yard == false { pieces.retain(piece => piece.holder is not none) }
  pieces
}

pub fn review_filtered(model: Model, olga: TestClient, filter: Filter) {
  var query = "limit=1"
  if filter.holder is some(name) { query.add("&holder={name.upper_ascii().replace(" ", "++")}") }
  if filter.in_yard is some(flag) { query.add("&in_yard={flag}") }

  ids = model.permissions.map(permission => permission.id)
  judge_holds(model, listed(olga, "/holds?{query}"), ids, filter)
  for id in ids {
    judge_holds(model, listed(olga, "/permissions/{id}/holds?{query}"), [id], filter)
  }
}

// The list has to have just the plants and cuttings that are held under these permissions, haven't
// ended, and pass the filter.
pub fn judge_holds(model: Model, shown: [Shown], ids: [Text], filter: Filter = Filter {}) {
  var held = List<(Cactus, Granted)>()
  for permission in model.permissions.filter(it => ids.has(it.id)) {
    for plant in model.plants {
      is_held = plant.dug_under == permission.id and not plant.has_place
      if is_held and not filter.pick(plant).is_empty() { held.push((plant, permission)) }
    }
  }

  expect shown.size == held.size
  for at, (plant, Granted { offer, is_withdrawn, .. }) in held {
    expect judge(model, plant, shown[at], filter.pick(plant)) is none
    is_covered = offer.lines.any(line => covers(offer, line, plant))
    expect shown[at].reason
      == if is_withdrawn { "withdrawn" } else if is_covered { "over_count" } else { "not_covered" }
  }
}

// Every tag that was ever issued leads to all of its plant's tags and sales, whatever became of
// that plant. One that was released has no status and no corrections.
pub fn review_record(piece: Piece, olga: TestClient, take status: Text?, corrections: [Earlier]) {
  var voidings = List<Text?>.filled(piece.tags.size - 1, "lost")
  voidings.push(if status is none { "released" } else { piece.ended })

  for tag in piece.tags {
    reply = record_of(olga, tag)
    expect reply.status() == 200

    record = json.decode<Record>(reply.body)
    expect record.find?.status == status and record.plant?.tag == status.map(_ => piece.tag())
    expect record.plant?.ended == piece.ended and record.plant?.holder == piece.holder
    expect record.sales.map(it => (it.seller, it.buyer)) == piece.sales
    expect record.corrections == corrections
    expect record.tags.map(it => it.tag) == piece.tags
    expect record.tags.map(it => it.voided?.reason) == voidings
  }
}

// Checks a plant's own record, and what a stranger is told of each tag that it has had.
pub fn review_piece(plant: Cactus, olga: TestClient, member: Size) {
  review_record(plant.family[member], olga, plant.status(), plant.corrections)

  tags = plant.family[member].tags
  for at, tag in tags {
    is_live = at == tags.size - 1 and plant.family[member].ended is none
    told = json.object().put("tag", tag).put("is_live", is_live)
    expect anonymous().get("/tags/{tag}").body
      == if is_live {
        told
          .put("status", plant.status())
          .put("species", plant.species)
          .put("dig_on", date_of(plant.day))
          .finish()
      } else {
        told.finish()
      }
  }
}

// Checks what's shown of one plant, which has to be just these pieces, and returns its place.
fn judge(model: Model, plant: Cactus, shown: Shown, pieces: [Piece]) -> (Text, Int)? {
  ShownFind { species, height_cm, dig_on, status, permission, line } = shown.find
  expect (species, height_cm, dig_on) == (plant.species, plant.height, date_of(plant.day))
  expect shown.plants.map(it => (it.tag, it.holder, it.ended))
    == pieces.map(it => (it.tag(), it.holder, it.ended))
  for at, piece in pieces {
    expect (shown.plants[at].parent is none) == (piece.parent is none)
    parent_tag = plant.family[piece.parent else continue].tag()
    if shown.plants.first_where(it => it.tag == parent_tag) is some(parent) {
      expect shown.plants[at].parent == parent.id
    }
  }

  expect status == plant.status()
  expect (line is not none) == plant.has_place
  expect plant.dug_under is none or permission == plant.dug_under

  place = (try permission, try line)
  expect model.options(plant).any(option => option.0 == place)
  place
}
