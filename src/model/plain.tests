// A plain model of the yard. It's written from SPEC.md and NOTES.md, tries every assignment, and
// calls none of the server's code.
//
// It works out which plants have a place. Several assignments may do that, so judging.tests reads
// from the server which line backs each, and checks that.
import json { Json }

pub const parcels: List<Text> = ["north", "south"]

// Days are those of March 2027.
pub fn date_of(day: Int) -> Text {
  if day < 1 { "2027-02-{28 + day}" } else { "2027-03-{day.zero_pad(2)}" }
}

// Heights are 1 to 3 cm, so that lines often overlap.
pub data Line is Json { species: Text, min_cm: Int, max_cm: Int, count: Int }
pub data Offer { parcel: Text, first_day: Int, last_day: Int, lines: List<Line> }

// `parcels` has that of each version.
pub data Granted { id: Text, offer: Offer, parcels: List<Text>, is_withdrawn: Bool = false }

// The plant that was found, or a cutting. Its tags are oldest first, and only the last can be live.
pub data Piece {
  tags: List<Text>,
  parent: Size? = none,  // a position in the family
  holder: Text? = none,
  sales: List<(Text?, Text?)> = [],
  ended: Text? = none,
}

pub fn Piece.tag(self) -> Text { @tags[@tags.size - 1] }

pub data Earlier is Json { species: Text, height_cm: Int, reason: Text }

pub data Cactus {
  parcel: Text,
  species: Text,
  height: Int,
  found_on: Int,
  day: Int,
  family: List<Piece> = [],
  corrections: List<Earlier> = [],
  dug_under: Text? = none,
  dig_number: Int = 0,
  has_place: Bool = false,
  place: (Text, Int)? = none,  // the permission and line that the server last showed
  is_disturbed: Bool = false,  // its day, description or permission has just changed
}

// Permissions and plants are in the order that they were recorded.
pub data Model {
  today: Int = 1,
  permissions: List<Granted> = [],
  plants: List<Cactus> = [],
  digs: Int = 0,
  void_tags: List<Text> = [],
  released: List<Piece> = [],
}

pub fn covers(offer: Offer, line: Line, plant: Cactus) -> Bool {
  offer.parcel == plant.parcel
    and offer.first_day <= plant.day <= offer.last_day
    and line.species == plant.species
    and line.min_cm <= plant.height <= line.max_cm
}

// The permissions and lines that may back this plant, oldest first, each with its count.
pub fn Model.options(self, plant: Cactus) -> List<((Text, Int), Int)> {
  var options = List<((Text, Int), Int)>()
  for Granted { id, offer, is_withdrawn, .. } in @permissions {
    if is_withdrawn or (plant.dug_under else id) != id { continue }
    for at, line in offer.lines {
      if covers(offer, line, plant) { options.push(((id, at), line.count)) }
    }
  }

  options
}

// Tries every way of backing these plants, when the places in `taken` have gone.
fn Model.all_fit(self, plants: [Cactus], edit taken: List<(Text, Int)>) -> Bool {
  plant = plants.last() else return true
  for (place, count) in @options(plant) {
    if taken.count(it => it == place) >= count { continue }
    taken.push(place)
    rest_fit = @all_fit(plants[..plants.size - 1], edit taken)
    _ = taken.pop()
    if rest_fit { return true }
  }

  false
}

// Gives a place to each plant in turn that fits beside those before it. The dug ones go in the
// order of their digs, and then come those that have a place, with the disturbed ones last, and
// then those that are waiting. Among equals, the older goes first.
pub fn Model.share_out(edit self) {
  turns = List.filled_by(@plants.size, at => at).sorted_by(at => {
    plant = @plants[at]
    if plant.dug_under is not none { return (0, plant.dig_number) }
    (if not plant.has_place { 3 } else if plant.is_disturbed { 2 } else { 1 }, at)
  })

  var placed = List<Cactus>()
  for at in turns {
    plant = copy @plants[at]
    rivals = placed.filter(it => it.parcel == plant.parcel and it.species == plant.species)
    var taken = List<(Text, Int)>()
    has_place = not plant.is_given_back() and @all_fit(rivals + [plant], edit taken)
    if has_place { placed.push(plant) }
    @plants[at] = Cactus { ..plant, has_place, is_disturbed: false }
  }
}

// Shares out again with this permission's plants disturbed, if one is named. Returns the plants
// that lose their places, as they were.
pub fn Model.make_way(edit self, permission: Text?) -> List<Cactus> {
  if permission is some(id) {
    for edit plant in @plants { plant.is_disturbed = plant.place?.0 == id }
  }

  before = copy @plants
  @share_out()

  var put_out = List<Cactus>()
  for at, was in before {
    if not was.has_place or @plants[at].has_place { continue }
    expect was.is_disturbed  // No other plant loses its place.
    put_out.push(was)
  }

  put_out
}

// Returns the outcome of moving an undug plant to this day. A refusal changes nothing.
pub fn Model.book(edit self, at: Size, day: Int, is_allowed_day: Bool) -> Text {
  if @plants[at].dug_under is not none { return "already_dug" }
  if not is_allowed_day { return "bad_day" }

  var booked = copy self
  booked.plants[at].day = day
  booked.plants[at].is_disturbed = true
  booked.share_out()
  if not booked.plants[at].has_place { return "no_room" }
  self = booked
  "ok"
}

pub fn Model.load(self, place: (Text, Int)) -> Int { @plants.count(it => it.place == place) }

// That of the plant that was found, or if that has ended, of a cutting that hasn't.
pub fn Cactus.tag(self) -> Text { @living()[0].tag() }

pub fn Cactus.living(self) -> List<Piece> { @family.filter(piece => piece.ended is none) }

pub fn Cactus.live_tags(self) -> List<Text> { @living().map(piece => piece.tag()) }

pub fn Cactus.is_given_back(self) -> Bool {
  @family.first()?.ended == "given_back" and @living().is_empty()
}

pub fn Cactus.status(self) -> Text {
  if @is_given_back() { return "given_back" }
  match (@dug_under is not none, @has_place) {
    (false, true) => "to_dig"
    (false, false) => "do_not_dig"
    (true, true) => "clear"
    (true, false) => "held"
  }
}
