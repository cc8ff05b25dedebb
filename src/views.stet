// What replies show of the stored rows. They have their own types, so that a field that's added to
// a row isn't sent by accident.
import json { Json }
import time
import server/http
import server/store
import ./names { Name }
import ./state { Ending, Find, Plant, Stamp, State, Status, VoidReason }

pub type PageSize = Int where 1 <= it <= 200
pub data Paging is http.Query { from: Text = "", limit: PageSize = 50 }

pub data Listing<T> { items: List<T>, next: Text? }
pub Listing<T: Json> is Json

pub fn listing<T: Owned>(take page: store.Page<T>) -> Listing<T> {
  Listing { items: page.items, next: page.next }
}

pub data StampView is Json { by: Text, at: Moment }

pub fn stamp_view(stamp: Stamp) -> StampView { StampView { by: stamp.by, at: stamp.at } }

pub data FindView is Json {
  id: Text,
  parcel: Name,
  species: Name,
  height_cm: Int,
  dig_on: time.Date,
  status: Status,
  permission: Text?,
  line: Int?,
  found: StampView,
  dug: StampView?,
}

pub fn find_view(id: Str, find: Find) -> FindView {
  FindView {
    id,
    parcel: find.specimen.parcel,
    species: find.specimen.species,
    height_cm: find.specimen.height_cm,
    dig_on: find.specimen.day,
    status: find.status(),
    permission: find.dig?.permission else find.backing?.permission,
    line: find.backing?.line,
    found: stamp_view(find.found),
    dug: find.dig.map(dig => stamp_view(dig.stamp)),
  }
}

pub data PlantView is Json { id: Text, tag: Text, parent: Text?, holder: Text?, ended: Ending? }

pub fn plant_view(id: Str, plant: Plant) -> PlantView {
  PlantView { id, tag: plant.tag, parent: plant.parent, holder: plant.holder, ended: plant.ended }
}

// A find, and every plant that has its authority.
pub data Family is Json { find: FindView, plants: List<PlantView> }

// Each plant that comes from this find is shown, with its tag and whoever has it.
pub spec fn has_whole_family(shown: [PlantView], state: State, origin: Str) -> Bool {
  every id: Text {
    if state.plants.row(id) is some(plant) and plant.origin == origin { shows(shown, id, plant) }
  }
}

pub spec fn shows(shown: [PlantView], id: Text, plant: Plant) -> Bool {
  any view in shown {
    view.id == id
      and view.tag == plant.tag
      and view.holder == plant.holder
      and view.ended == plant.ended
  }
}

pub fn family(state: State, id: Str, find: Find) -> Family {
  claim has_whole_family(result.plants, state, id)

  var plants = List<PlantView>()
  for row in state.plants.all_with_key(it => it.origin, id) {
    invariant every key: Text {
      if state.plants.row(key) is some(plant) and plant.origin == id {
        shows(plants, key, plant) or _rest.rows_left().has(key)
      }
    }

    plants.push(plant_view(row.key(), row.value()))
  }

  Family { find: find_view(id, find), plants }
}

// The live tags of those of these finds that have this status, with those of their cuttings.
pub fn live_tags(state: State, ids: [Text], status: Status) -> List<Text> {
  ids.filter(id => state.finds.get(id)?.status() == status).flat_map(origin => {
    plants = state.plants.all_with_key(it => it.origin, origin).values()
    plants.filter(plant => plant.ended is none).map(plant => plant.tag)
  })
}

pub data VoidingView is Json { reason: VoidReason, stamp: StampView }
pub data TagView is Json { tag: Text, issued: StampView, voided: VoidingView? }
pub data SaleView is Json { seller: Text?, buyer: Text?, stamp: StampView }
pub data CorrectionView is Json { species: Name, height_cm: Int, reason: Text, stamp: StampView }

// All that's known about one plant, with every tag and sale that it has had and every correction of
// its find, oldest first. A released plant has only its tags.
pub data PlantRecord is Json {
  plant: PlantView?,
  find: FindView?,
  tags: List<TagView>,
  sales: List<SaleView>,
  corrections: List<CorrectionView>,
}

pub fn plant_record(state: State, id: Str) -> PlantRecord {
  issued = state.tags.all_with_key(it => it.plant, id).to_list()
  tags = issued.sorted_by(((_, tag)) => tag.number).map(((code, tag)) => TagView {
    tag: code,
    issued: stamp_view(tag.issued),
    voided: tag.voided.map(it => VoidingView { reason: it.reason, stamp: stamp_view(it.stamp) }),
  })

  sales = state.sales.all().under(id).values().map(sale => {
    SaleView { seller: sale.seller, buyer: sale.buyer, stamp: stamp_view(sale.stamp) }
  })

  plant = state.plants.get(id)
  PlantRecord {
    plant: plant.map(it => plant_view(id, it)),
    find: plant.map(it => find_view(it.origin, state.origin(it))),
    tags,
    sales,
    corrections: plant.map(it => corrections_of(state, it.origin)) else [],
  }
}

fn corrections_of(state: State, origin: Str) -> List<CorrectionView> {
  state.corrections.all().under(origin).values().map(correction => CorrectionView {
    species: correction.species,
    height_cm: correction.height_cm,
    reason: correction.reason,
    stamp: stamp_view(correction.stamp),
  })
}
