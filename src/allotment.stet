// Gives each member of a household a particular bed, in the rooms that placement.stet has chosen.
import error
import ./free_beds { Bed, Wanted }
import ./households { Household, Member }
import ./placement { Area, Refusal, RoomVacancy, Share, Vacancy }

pub data Place { member: Member, bed: Bed }
pub type Allotment = placed(List<Place>) | refused(Refusal)

pub fn Allotment.or_refuse(take self) -> List<Place> {
  match take self {
    :placed(places) => places
    :refused(reason) =>
      fail error.conflict("the shelter can't take the whole household", code: "{reason}")
  }
}

// `find_beds` has to find those that `vacancy` counts as free. `own` is the places that members
// have just given up there, and keep if their room still has a share for them.
pub fn allot(
  household: Household,
  vacancy: Vacancy,
  own: [Place],
  find_beds: fn(Wanted) -> List<Bed> fails error.Error,
) -> Allotment {
  claim if succeeds and result is :refused(reason) {
    vacancy.refusal(household.need()) == some(reason)
  }

  // Each member has one bed, of the kind that they need, in this shelter, whose toilets are enough.
  claim if succeeds and result is :placed(places) {
    places.map(place => place.member) == household.members
      and places.all(place => place.bed.is_accessible == place.member.needs_accessible_bed)
      and places.all(place => vacancy.rooms.any(room => room.id == place.bed.room_id))
      and vacancy.rooms.sum(room => room.occupants) + places.size
        <= vacancy.limits.toilets * vacancy.limits.people_per_toilet
  }

  // No bed is given twice, and no room is overfilled. Ids differ, since they're a primary key.
  spec ids_differ = vacancy.rooms.all_distinct(room => room.id)
  spec area = vacancy.limits.area_per_person
  claim if succeeds and ids_differ and result is :placed(places) {
    places.all_distinct(place => place.bed)
      and every room in vacancy.rooms { has_space_for(room, places, area) }
  }

  shares = match vacancy.place(household.need(), own.map(place => place.bed)) {
    :placed(shares) => shares
    :refused(reason) => return :refused(reason)
  }

  accessible = beds_for(shares, is_accessible: true, find_beds)
  standard = beds_for(shares, is_accessible: false, find_beds)
  var places = pair(household.members, accessible, standard)
  give_back(edit places, own)

  // Sorting the rooms and pairing the beds only reorder them.
  proof permutation_distinct(shares.map(share => share.room), vacancy.rooms, room => room.id)
  proof permutation_distinct(places.map(place => place.bed), accessible + standard, bed => bed)
  prove if ids_differ { (accessible + standard).all_distinct(bed => bed) }
  proof permutation_has_same_items(shares.map(share => share.room), vacancy.rooms)

  // Each room gets exactly the beds that its share counted.
  prove every at, share in shares {
    if ids_differ { has_space_for(share.room, places, area) }
  } by {
    has_own_share(shares, at)
    counts_by_kind(places, accessible, standard, share.room.id)
  }

  :placed(places)
}

// Finds as many free beds of one kind in each room as its share counts.
fn beds_for(
  shares: [Share],
  is_accessible: Bool,
  find_beds: fn(Wanted) -> List<Bed> fails error.Error,
) -> List<Bed> {
  claim if succeeds {
    result.size == shares.sum(share => share.beds(is_accessible))
      and every bed in result { bed.is_accessible == is_accessible }
  }

  claim if succeeds {
    every id: Int {
      result.count(bed => bed.room_id == id) == counted_in(shares, id, is_accessible)
    }
  }

  claim if succeeds {
    every bed in result { shares.any(share => share.room.id == bed.room_id) }
  }

  claim if succeeds and shares.all_distinct(share => share.room.id) {
    result.all_distinct(bed => bed)
  }

  var beds = List<Bed>()
  for at, share in shares {
    invariant beds.size == shares[..at].sum(share => share.beds(is_accessible))
    invariant every bed in beds { shares[..at].any(done => done.room.id == bed.room_id) }
    invariant every id: Int {
      beds.count(bed => bed.room_id == id) == counted_in(shares[..at], id, is_accessible)
    }

    wanted = Wanted { room_id: share.room.id, is_accessible, count: share.beds(is_accessible) }
    beds.append(find_exactly(wanted, find_beds))
  }

  beds
}

fn find_exactly(wanted: Wanted, find_beds: fn(Wanted) -> List<Bed> fails error.Error) -> List<Bed> {
  // A proof can't see what a statement returns, so this is checked on every call.
  claim if succeeds { wanted.is_met_by(result) }

  if wanted.count == 0 { return [] }
  beds = find_beds(wanted)
  if not wanted.is_met_by(beds) { panic("the room has the free beds that were counted") }
  beds
}

// Each member takes the next bed of their kind.
fn pair(members: [Member], accessible: [Bed], standard: [Bed]) -> List<Place> {
  proved require accessible.size == members.count(member => member.needs_accessible_bed)
  proved require accessible.size + standard.size == members.size
  proved require accessible.all(bed => bed.is_accessible)
    and standard.all(bed => not bed.is_accessible)
  claim result.map(place => place.member) == members
  claim every place in result { place.bed.is_accessible == place.member.needs_accessible_bed }
  claim is_permutation(result.map(place => place.bed), accessible + standard)

  var places = List<Place>(), next_accessible = 0, next_standard = 0
  for at, member in members {
    invariant next_accessible == members[..at].count(done => done.needs_accessible_bed)
    invariant next_accessible + next_standard == at
    invariant 0 <= next_accessible <= accessible.size and 0 <= next_standard <= standard.size
    invariant places.map(place => place.member) == members[..at]
    invariant every place in places { place.bed.is_accessible == place.member.needs_accessible_bed }
    invariant is_permutation(
      places.map(place => place.bed),
      accessible[..next_accessible] + standard[..next_standard],
    )

    if member.needs_accessible_bed {
      places.push(Place { member, bed: accessible[next_accessible] })
      next_accessible += 1
    } else {
      places.push(Place { member, bed: standard[next_standard] })
      next_standard += 1
    }
  }

  places
}

// A member whose own bed went to another of the household swaps with them.
fn give_back(edit places: List<Place>, own: [Place]) {
  claim places.map(place => place.member) == (old places).map(place => place.member)
  claim places.map(place => place.bed.is_accessible)
    == (old places).map(place => place.bed.is_accessible)
  claim is_permutation(places.map(place => place.bed), (old places).map(place => place.bed))

  for kept in own {
    taker = places.find_where(place => place.bed == kept.bed) else continue
    owner = places.find_where(
      place => place.member.id == kept.member.id
        and place.bed.is_accessible == kept.bed.is_accessible
    ) else continue

    places[taker].bed = places[owner].bed
    places[owner].bed = kept.bed
  }
}

// ## What the claims mean
// These are written from SPEC.md, and call none of the code above.

spec fn beds_in(places: [Place], room_id: Int, is_accessible: Bool) -> Int {
  places
    .map(place => place.bed)
    .count(bed => bed.room_id == room_id and bed.is_accessible == is_accessible)
}

spec fn has_space_for(room: RoomVacancy, places: [Place], area_per_person: Area) -> Bool {
  accessible = beds_in(places, room.id, true)
  standard = beds_in(places, room.id, false)
  has_floor =
    (room.occupants + accessible + standard) * area_per_person.units <= room.floor_area.units
  accessible <= room.free_accessible
    and standard <= room.free_standard
    and (accessible + standard == 0 or has_floor)
}

// ## Lemmas

spec fn counted_in(shares: [Share], room_id: Int, is_accessible: Bool) -> Int {
  shares.sum(share => if share.room.id == room_id { share.beds(is_accessible) } else { 0 })
}

proof fn has_own_share(shares: [Share], at: Int) {
  require 0 <= at < shares.size
  claim if shares.all_distinct(share => share.room.id) {
    counted_in(shares, shares[at].room.id, true) == shares[at].accessible
      and counted_in(shares, shares[at].room.id, false) == shares[at].standard
  }
}

proof fn counts_by_kind(places: [Place], accessible: [Bed], standard: [Bed], id: Int) {
  require is_permutation(places.map(place => place.bed), accessible + standard)
  require accessible.all(bed => bed.is_accessible), standard.all(bed => not bed.is_accessible)
  claim beds_in(places, id, true) == accessible.count(bed => bed.room_id == id)
  claim beds_in(places, id, false) == standard.count(bed => bed.room_id == id)
}
