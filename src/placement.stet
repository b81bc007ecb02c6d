// Decides whether a shelter can take a whole household, and how many of its members sleep in each
// room. It only counts, and knows nothing of the database.
part splitting, proofs/splitting

import json { Json }
import sql { Row }
import ./free_beds { Bed }

pub type Count = Int where 0 <= it <= 1_000_000_000

pub type SquareMeters = Decimal(2)
pub type Area = SquareMeters where 0.01 <= it <= 1_000_000

pub type Toilets = Int where 0 <= it <= 10_000
pub type PeoplePerToilet = Int where 1 <= it <= 10_000

// What a manager sets for a whole shelter.
pub data Limits is Json, Row {
  area_per_person: Area,
  toilets: Toilets,
  people_per_toilet: PeoplePerToilet,
}

// What's taken and free in a room. `occupants` counts holds and confirmed places together.
pub data RoomVacancy is Json, Row {
  id: Int,
  floor_area: Area,
  occupants: Count,
  free_accessible: Count,
  free_standard: Count,
}

// What's taken and free in a shelter.
pub data Vacancy { limits: Limits, rooms: List<RoomVacancy>, is_closed: Bool = false }

// How many of a household's members need each kind of bed.
pub data Need { accessible: Count, standard: Count }

fn Need.people(self) -> Int { @accessible + @standard }

pub type Refusal =
  | shelter_closed
  | too_few_accessible_beds
  | too_few_standard_beds
  | too_little_floor_space
  | too_few_toilets

pub Refusal is Json

// How many more people a room can take: in accessible beds, in standard ones, and in all. The last
// can be less than the sum of the others, since both kinds use the same floor.
pub data Space { accessible: Size, standard: Size, people: Size }

pub fn RoomVacancy.space(self, area_per_person: Area) -> Space {
  floor = max(@floor_area.units / area_per_person.units - @occupants, 0)
  Space {
    accessible: min(@free_accessible, floor),
    standard: min(@free_standard, floor),
    people: min(@free_accessible + @free_standard, floor),
  }
}

fn space_in(rooms: [RoomVacancy], area_per_person: Area) -> Space {
  Space {
    accessible: rooms.sum(room => room.space(area_per_person).accessible),
    standard: rooms.sum(room => room.space(area_per_person).standard),
    people: rooms.sum(room => room.space(area_per_person).people),
  }
}

fn Space.can_take(self, need: Need) -> Bool {
  need.accessible <= @accessible
    and need.standard <= @standard
    and need.accessible + need.standard <= @people
}

pub fn Vacancy.occupants(self) -> Int { @rooms.sum(room => room.occupants) }

fn Vacancy.toilet_places(self) -> Int { @limits.toilets * @limits.people_per_toilet - @occupants() }

// How many more people the shelter can take, if they need the kinds of bed that it has.
pub fn Vacancy.free_places(self) -> Int {
  claim if @is_closed { result == 0 }

  if @is_closed { return 0 }
  min(space_in(@rooms, @limits.area_per_person).people, @toilet_places())
}

// Returns the first limit that keeps the household out, or none if the shelter can take it.
pub fn Vacancy.refusal(self, need: Need) -> Refusal? {
  // A reason is true, and is the first that applies. For floor space,
  // `refuses_only_what_cannot_fit` and `blames_the_toilets_last` say that.
  spec has_accessible = need.accessible <= @rooms.sum(room => room.free_accessible)
  spec has_standard = need.standard <= @rooms.sum(room => room.free_standard)
  claim (result is some(:shelter_closed)) == @is_closed
  claim (result is some(:too_few_accessible_beds)) == (not @is_closed and not has_accessible)
  claim (result is some(:too_few_standard_beds))
    == (not @is_closed and has_accessible and not has_standard)
  claim if result is some(:too_few_toilets) { not has_toilets_for(self, need) }

  if @is_closed { return :shelter_closed }
  if need.accessible > @rooms.sum(room => room.free_accessible) { return :too_few_accessible_beds }
  if need.standard > @rooms.sum(room => room.free_standard) { return :too_few_standard_beds }
  if not space_in(@rooms, @limits.area_per_person).can_take(need) { return :too_little_floor_space }
  if need.accessible + need.standard > @toilet_places() { return :too_few_toilets }
  none
}

// ## Sharing a household among the rooms

// The members of a household who sleep in one room, who may be none.
pub data Share { room: RoomVacancy, accessible: Count, standard: Count }

pub fn Share.is_empty(self) -> Bool { @accessible == 0 and @standard == 0 }

pub fn Share.beds(self, is_accessible: Bool) -> Count {
  if is_accessible { @accessible } else { @standard }
}

fn Need.without(self, share: Share) -> Need {
  Need { accessible: @accessible - share.accessible, standard: @standard - share.standard }
}

pub type Decision = placed(List<Share>) | refused(Refusal)

// `own` is for a household that's placed again. It's the beds that its members could keep, which
// the vacancy has to count as free.
pub fn Vacancy.place(self, need: Need, own: [Bed] = []) -> Decision {
  claim match result {
    :refused(reason) => @refusal(need) == some(reason)
    :placed(shares) => @refusal(need) is none
      and gives_everyone_a_bed(shares, need, @limits.area_per_person)
      and has_toilets_for(self, need)
      // Each room has one share, so none is filled twice.
      and is_permutation(shares.map(share => share.room), @rooms)
  }

  // `no_way_is_better` says what this means for a household.
  claim if need.people() <= max_searched and result is :placed(shares) {
    every other: List<Share> {
      if is_a_way(other, @rooms, need, @limits.area_per_person) {
        total_cost(shares, need, own, @limits.area_per_person)
          <= total_cost(other, need, own, @limits.area_per_person)
      }
    }
  }

  if @refusal(need) is some(reason) { return :refused(reason) }
  area = @limits.area_per_person
  rooms = @rooms.sorted_by(room => room.preference(need, need, area))
  :placed(
    if need.people() <= max_searched {
      search(rooms, need, own, area)
    } else {
      fill(rooms, need, area)
    }
  )
}

// Lower is better. The room that takes the most of those waiting comes first. Of those that take
// them all, the smallest does, to keep large rooms for large households.
fn RoomVacancy.preference(self, waiting: Need, need: Need, area: Area) -> (Int, Bool, Int, Int) {
  space = @space(area)
  beds = min(space.accessible, waiting.accessible) + min(space.standard, waiting.standard)
  size = if space.can_take(waiting) { space.people } else { 0 }
  (-min(beds, space.people), @may_block_access(need, area), size, @id)
}

// Whether a household that needs no accessible bed could use up the floor that one depends on.
fn RoomVacancy.may_block_access(self, need: Need, area_per_person: Area) -> Bool {
  space = @space(area_per_person)
  need.accessible == 0 and space.people < space.accessible + space.standard
}

// Fills the room that takes the most of those still waiting, until nobody is. That may use more
// rooms than `search` would, but it's quick for a household of any size.
fn fill(rooms: [RoomVacancy], need: Need, area: Area) -> List<Share> {
  proved require have_space(rooms, need, area)
  claim gives_everyone_a_bed(result, need, area)
  claim is_permutation(result.map(share => share.room), rooms)

  var shares = List<Share>(), waiting = need, later = copy rooms
  var later_standard = rooms.sum(room => room.space(area).standard)
  while waiting.people() > 0 {
    // Whichever room is filled, the rest can still take everyone who's left.
    invariant have_space(later, waiting, area)
    invariant later_standard == later.sum(room => room.space(area).standard)
    invariant shares.sum(share => share.accessible) + waiting.accessible == need.accessible
    invariant shares.sum(share => share.standard) + waiting.standard == need.standard
    invariant every share in shares { fits_its_room(share, area) }
    invariant is_permutation(shares.map(share => share.room) + later, rooms)

    best = later.find_min_by(room => room.preference(waiting, need, area))
      else panic("the rooms have space for those waiting")
    room = later.swap_remove(best)
    space = room.space(area)
    later_standard -= space.standard

    // Accessible beds are given first, but they leave floor for anyone that no later room can take.
    must_stay = max(waiting.standard - later_standard, 0)
    accessible = min(waiting.accessible, min(space.accessible, space.people - must_stay))
    standard = min(waiting.standard, min(space.standard, space.people - accessible))
    share = Share { room, accessible, standard }
    proof fits_its_space(share, area)
    proof space_is_consistent(later, area)

    shares.push(share)
    waiting = waiting.without(share)
  }

  shares + later.map(room => Share { room, accessible: 0, standard: 0 })
}

// ## What the claims mean by a placement
// These are written from SPEC.md and NOTES.md, and call none of the code above.

spec fn fits_its_room(share: Share, area_per_person: Area) -> Bool {
  arriving = share.accessible + share.standard
  has_floor =
    (share.room.occupants + arriving) * area_per_person.units <= share.room.floor_area.units
  share.accessible <= share.room.free_accessible
    and share.standard <= share.room.free_standard
    and (arriving == 0 or has_floor)
}

// Everyone has a bed of the kind that they need, and no room is short of beds or floor.
spec fn gives_everyone_a_bed(shares: [Share], need: Need, area_per_person: Area) -> Bool {
  shares.sum(share => share.accessible) == need.accessible
    and shares.sum(share => share.standard) == need.standard
    and every share in shares { fits_its_room(share, area_per_person) }
}

spec fn has_toilets_for(vacancy: Vacancy, need: Need) -> Bool {
  people = vacancy.rooms.sum(room => room.occupants) + need.accessible + need.standard
  people <= vacancy.limits.toilets * vacancy.limits.people_per_toilet
}

// Fewer rooms come first, then fewer members who need an accessible bed and are alone, then more
// who keep their beds, and then fewer rooms where an accessible bed could be blocked.
spec fn is_better(a: [Share], b: [Share], need: Need, own: [Bed], area_per_person: Area) -> Bool {
  if rooms_in(a) != rooms_in(b) { return rooms_in(a) < rooms_in(b) }
  if alone_in(a) != alone_in(b) { return alone_in(a) < alone_in(b) }
  if staying_in(a, own) != staying_in(b, own) { return staying_in(a, own) > staying_in(b, own) }
  need.accessible == 0 and tight_in(a, area_per_person) < tight_in(b, area_per_person)
}

spec fn rooms_in(shares: [Share]) -> Int {
  shares.count(share => share.accessible + share.standard > 0)
}

spec fn alone_in(shares: [Share]) -> Int {
  shares.count(share => share.accessible == 1 and share.standard == 0)
}

spec fn staying_in(shares: [Share], own: [Bed]) -> Int {
  shares.sum(share => {
    min(share.accessible, own.count(bed => bed.room_id == share.room.id and bed.is_accessible))
      + min(
        share.standard,
        own.count(bed => bed.room_id == share.room.id and not bed.is_accessible),
      )
  })
}

spec fn tight_in(shares: [Share], area_per_person: Area) -> Int {
  shares.count(
    share => share.accessible + share.standard > 0 and is_tight(share.room, area_per_person)
  )
}

// The room has a free bed of each kind, and floor for someone, but not for all of its free beds.
spec fn is_tight(room: RoomVacancy, area_per_person: Area) -> Bool {
  floor = room.floor_area.units / area_per_person.units - room.occupants
  room.free_accessible > 0
    and room.free_standard > 0
    and 0 < floor < room.free_accessible + room.free_standard
}

// If there's any way at all to share a household among an open shelter's rooms, only the toilets
// can keep it out.
pub proof fn refuses_only_what_cannot_fit(vacancy: Vacancy, need: Need, shares: [Share]) {
  require not vacancy.is_closed
  require shares.map(share => share.room) == vacancy.rooms
  require gives_everyone_a_bed(shares, need, vacancy.limits.area_per_person)
  claim if vacancy.refusal(need) returns refusal {
    refusal == if has_toilets_for(vacancy, need) { none } else { some(:too_few_toilets) }
  }

  area = vacancy.limits.area_per_person
  prove every share in shares { is_within(share, share.room.space(area)) } by {
    fits_its_space(share, area)
  }

  // No share is more than its room has free, so the household isn't more than the shelter has.
  sum_le(shares, share => share.accessible, share => share.room.free_accessible)
  sum_le(shares, share => share.standard, share => share.room.free_standard)
  sum_le(shares, share => share.accessible, share => share.room.space(area).accessible)
  sum_le(shares, share => share.accessible + share.standard, share => share.room.space(area).people)
  prove need.standard <= vacancy.rooms.sum(room => room.free_standard)
  prove need.accessible <= vacancy.rooms.sum(room => room.space(area).accessible)
  prove need.standard <= vacancy.rooms.sum(room => room.space(area).standard)
  prove need.accessible + need.standard <= vacancy.rooms.sum(room => room.space(area).people)
}

// There's no better way to share a household of up to 20 among the rooms than the one it gets.
pub proof fn no_way_is_better(vacancy: Vacancy, need: Need, own: [Bed], other: [Share]) {
  require need.accessible + need.standard <= 20
  require other.map(share => share.room) == vacancy.rooms
  require gives_everyone_a_bed(other, need, vacancy.limits.area_per_person)
  claim if vacancy.place(need, own) returns :placed(shares) {
    not is_better(other, shares, need, own, vacancy.limits.area_per_person)
  }

  area = vacancy.limits.area_per_person
  cost_counts_drawbacks(other, need, own, area)
  if vacancy.place(need, own) returns :placed(shares) {
    cost_counts_drawbacks(shares, need, own, area)
    prove is_a_way(other, vacancy.rooms, need, area)

    // A better way would cost less, and `place` claims that none does.
    prove total_cost(shares, need, own, area) <= total_cost(other, need, own, area)
  }
}

// The toilets are only blamed if the rooms could take the household. So when the floor is short
// too, that's the reason. `fill` only supplies the example.
pub proof fn blames_the_toilets_last(vacancy: Vacancy, need: Need) {
  require vacancy.refusal(need) is some(:too_few_toilets)
  claim if fill(vacancy.rooms, need, vacancy.limits.area_per_person) returns shares {
    is_permutation(shares.map(share => share.room), vacancy.rooms)
      and gives_everyone_a_bed(shares, need, vacancy.limits.area_per_person)
  }
}

// No household that's larger than an open shelter's `free_places` fits, however it's shared among
// the rooms.
pub proof fn no_more_fit_than_free_places(vacancy: Vacancy, need: Need, shares: [Share]) {
  require not vacancy.is_closed
  require shares.map(share => share.room) == vacancy.rooms
  require gives_everyone_a_bed(shares, need, vacancy.limits.area_per_person)
  require has_toilets_for(vacancy, need)
  claim if vacancy.free_places() returns free { need.accessible + need.standard <= free }

  area = vacancy.limits.area_per_person
  prove need.accessible + need.standard <= vacancy.rooms.sum(room => room.space(area).people)
}

// A household of any size up to `free_places` is accepted, if it needs the right kinds of bed.
pub proof fn free_places_can_be_filled(vacancy: Vacancy, people: Count) {
  require 1 <= people <= vacancy.free_places()
  claim any need: Need {
    need.accessible + need.standard == people and vacancy.refusal(need) is none
  }

  area = vacancy.limits.area_per_person
  accessible = min(people, vacancy.rooms.sum(room => room.space(area).accessible))
  sum_le(vacancy.rooms, room => room.space(area).accessible, room => room.free_accessible)
  sum_le(
    vacancy.rooms,
    room => room.space(area).people,
    room => room.space(area).accessible + room.space(area).standard,
  )
  prove vacancy.refusal(Need { accessible, standard: people - accessible }) is none
}

spec fn have_space(rooms: [RoomVacancy], need: Need, area: Area) -> Bool {
  need.accessible <= rooms.sum(room => room.space(area).accessible)
    and need.standard <= rooms.sum(room => room.space(area).standard)
    and need.accessible + need.standard <= rooms.sum(room => room.space(area).people)
}

spec fn is_within(share: Share, space: Space) -> Bool {
  share.accessible <= space.accessible
    and share.standard <= space.standard
    and share.accessible + share.standard <= space.people
}

// A room's Space allows exactly the shares that fit it.
proof fn fits_its_space(share: Share, area_per_person: Area) {
  claim fits_its_room(share, area_per_person) == is_within(share, share.room.space(area_per_person))
}

// Some rooms take at least as many people as beds of either kind, and no more than of both.
proof fn space_is_consistent(rooms: [RoomVacancy], area: Area) {
  spec accessible = rooms.sum(room => room.space(area).accessible)
  spec standard = rooms.sum(room => room.space(area).standard)
  claim max(accessible, standard)
    <= rooms.sum(room => room.space(area).people)
    <= accessible + standard
}
