const roomy = Limits { area_per_person: 3.5, toilets: 10, people_per_toilet: 20 }

fn room(
  id: Int,
  floor_area: Area,
  accessible: Count,
  standard: Count,
  occupants: Count = 0,
) -> Room {
  Room { id, floor_area, occupants, free_accessible: accessible, free_standard: standard }
}

fn needing(accessible: Count, standard: Count) -> Need { Need { accessible, standard } }

test "a shelter with no rooms takes nobody" {
  expect Shelter { limits: roomy, rooms: [] }.refusal(needing(0, 1)) == :too_few_standard_beds
}

test "neither kind of bed stands in for the other" {
  shelter = Shelter { limits: roomy, rooms: [room(1, 100, accessible: 2, standard: 2)] }
  expect shelter.refusal(needing(2, 2)) is none
  expect shelter.refusal(needing(3, 0)) == :too_few_accessible_beds
  expect shelter.refusal(needing(0, 3)) == :too_few_standard_beds
}

test "floor space is exact to a hundredth of a square meter" {
  expect Shelter { limits: roomy, rooms: [room(1, 10.5, 0, 9)] }.refusal(needing(0, 3)) is none
  expect Shelter { limits: roomy, rooms: [room(1, 10.49, 0, 9)] }.refusal(needing(0, 3))
    == :too_little_floor_space
}

test "spare floor in one room is no use to another" {
  shelter = Shelter { limits: roomy, rooms: [room(1, 6, 0, 5), room(2, 500, 0, 1)] }
  expect shelter.refusal(needing(0, 2)) is none
  expect shelter.refusal(needing(0, 3)) == :too_little_floor_space
}

test "toilets count the people in every room" {
  shelter = Shelter {
    limits: Limits { ..roomy, toilets: 2, people_per_toilet: 3 },
    rooms: [room(1, 100, 0, 9, occupants: 2), room(2, 100, 0, 9, occupants: 2)],
  }

  expect shelter.refusal(needing(0, 2)) is none
  expect shelter.refusal(needing(0, 3)) == :too_few_toilets
}

test "when the floor and the toilets are both short, the reason is the floor" {
  shelter = Shelter { limits: Limits { ..roomy, toilets: 0 }, rooms: [room(1, 3.5, 0, 2)] }
  expect shelter.refusal(needing(0, 2)) == :too_little_floor_space
  expect shelter.refusal(needing(0, 1)) == :too_few_toilets
}

// Returns the room, and the people of each kind, for each room that's used.
fn rooms_used(rooms: List<Room>, need: Need) -> List<(Int, Int, Int)> {
  :placed(shares) = Shelter { limits: roomy, rooms }.place(need) else panic("it was refused")
  shares
    .filter(share => not share.is_empty())
    .map(s => (s.room.id, Int(s.accessible), Int(s.standard)))
}

test "a household gets the smallest room that takes all of it" {
  rooms = [room(1, 100, 0, 2), room(2, 100, 0, 9), room(3, 100, 0, 4), room(4, 100, 0, 4)]
  expect rooms_used(copy rooms, needing(0, 3)) == [(3, 0, 3)]
  expect rooms_used(copy rooms, needing(0, 12)) == [(2, 0, 9), (3, 0, 3)]
}

test "a household avoids using up the floor around an accessible bed" {
  expect rooms_used([room(1, 7, 1, 2), room(2, 100, 0, 9)], needing(0, 2)) == [(2, 0, 2)]
}

test "the only standard bed isn't crowded out by an accessible one" {
  expect rooms_used([room(1, 3.5, 1, 1), room(2, 3.5, 1, 0)], needing(1, 1))
    == [(1, 0, 1), (2, 1, 0)]
}

// ## Against a search of every way to hand out the beds

type Few = Int where 0 <= it <= 3
type HalfMeters = Int where 1 <= it <= 30
data SmallRoom { floor: HalfMeters, occupants: Few, accessible: Few, standard: Few }
type SmallRooms = List<SmallRoom> where it.size <= 4

// Each person needs 2.5 square meters.
fn can_sleep(rooms: [SmallRoom], accessible: Int, standard: Int) -> Bool {
  first = rooms.first() else return accessible == 0 and standard == 0
  for a in 0..=first.accessible {
    for s in 0..=first.standard {
      has_floor = a + s == 0 or (first.occupants + a + s) * 5 <= first.floor
      if has_floor and can_sleep(rooms[1..], accessible - a, standard - s) { return true }
    }
  }

  false
}

test "a household is placed if a search can place it, and in one room if one will do" (
  small: SmallRooms,
  accessible: Few,
  standard: Few,
  toilets: Few,
) {
  var rooms = List<Room>()
  for id, r in small {
    rooms.push(room(id, SquareMeters.units(r.floor * 50), r.accessible, r.standard, r.occupants))
  }

  limits = Limits { area_per_person: 2.5, toilets, people_per_toilet: 5 }
  has_toilets = small.sum(r => r.occupants) + accessible + standard <= toilets * 5
  decision = Shelter { limits, rooms }.place(needing(accessible, standard))
  expect (decision is :placed(_)) == (has_toilets and can_sleep(small, accessible, standard))
  if decision is :placed(shares) and small.any(r => can_sleep([r], accessible, standard)) {
    expect shares.count(share => not share.is_empty()) <= 1
  }
}
