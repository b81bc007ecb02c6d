const roomy = Limits { area_per_person: 3.5, toilets: 10, people_per_toilet: 20 }

fn room(
  id: Int,
  floor_area: Area,
  accessible: Count,
  standard: Count,
  occupants: Count = 0,
) -> RoomVacancy {
  RoomVacancy { id, floor_area, occupants, free_accessible: accessible, free_standard: standard }
}

fn needing(accessible: Count, standard: Count) -> Need { Need { accessible, standard } }

test "a shelter with no rooms takes nobody" {
  expect Vacancy { limits: roomy, rooms: [] }.refusal(needing(0, 1)) == :too_few_standard_beds
}

test "neither kind of bed stands in for the other" {
  vacancy = Vacancy { limits: roomy, rooms: [room(1, 100, accessible: 2, standard: 2)] }
  expect vacancy.refusal(needing(2, 2)) is none
  expect vacancy.refusal(needing(3, 0)) == :too_few_accessible_beds
  expect vacancy.refusal(needing(0, 3)) == :too_few_standard_beds
}

test "floor space is exact to a hundredth of a square meter" {
  expect Vacancy { limits: roomy, rooms: [room(1, 10.5, 0, 9)] }.refusal(needing(0, 3)) is none
  expect Vacancy { limits: roomy, rooms: [room(1, 10.49, 0, 9)] }.refusal(needing(0, 3))
    == :too_little_floor_space
}

test "spare floor in one room is no use to another" {
  vacancy = Vacancy { limits: roomy, rooms: [room(1, 6, 0, 5), room(2, 500, 0, 1)] }
  expect vacancy.refusal(needing(0, 2)) is none
  expect vacancy.refusal(needing(0, 3)) == :too_little_floor_space
}

test "toilets count the people in every room" {
  vacancy = Vacancy {
    limits: Limits { ..roomy, toilets: 2, people_per_toilet: 3 },
    rooms: [room(1, 100, 0, 9, occupants: 2), room(2, 100, 0, 9, occupants: 2)],
  }

  expect vacancy.refusal(needing(0, 2)) is none
  expect vacancy.refusal(needing(0, 3)) == :too_few_toilets
}

test "when the floor and the toilets are both short, the reason is the floor" {
  vacancy = Vacancy { limits: Limits { ..roomy, toilets: 0 }, rooms: [room(1, 3.5, 0, 2)] }
  expect vacancy.refusal(needing(0, 2)) == :too_little_floor_space
  expect vacancy.refusal(needing(0, 1)) == :too_few_toilets
}

// Returns the room, and the people of each kind, for each room that's used.
fn rooms_used(rooms: List<RoomVacancy>, need: Need, own: [Bed] = []) -> List<(Int, Int, Int)> {
  :placed(shares) = Vacancy { limits: roomy, rooms }.place(need, own) else panic("it was refused")
  shares
    .filter(share => not share.is_empty())
    .map(s => (s.room.id, Int(s.accessible), Int(s.standard)))
}

test "a household gets the smallest room that takes all of it" {
  rooms = [room(1, 100, 0, 2), room(2, 100, 0, 9), room(3, 100, 0, 4), room(4, 100, 0, 4)]
  expect rooms_used(copy rooms, needing(0, 3)) == [(3, 0, 3)]
  expect rooms_used(copy rooms, needing(0, 12)) == [(2, 0, 9), (3, 0, 3)]
}

test "a household avoids using up the floor around an accessible bed" {
  expect rooms_used([room(1, 7, 1, 2), room(2, 100, 0, 9)], needing(0, 2)) == [(2, 0, 2)]
}

test "the only standard bed isn't crowded out by an accessible one" {
  expect rooms_used([room(1, 3.5, 1, 1), room(2, 3.5, 1, 0)], needing(1, 1))
    == [(1, 0, 1), (2, 1, 0)]
}

test "a household of 20 is still searched, even if it needs a room each" {
  rooms = [room(1, 100, 7, 7), room(2, 100, 10, 0), room(3, 100, 0, 10)]
  expect rooms_used(rooms, needing(10, 10)) == [(2, 10, 0), (3, 0, 10)]

  cabins = List.filled_by(21, id => room(id, 3.5, 1, 1))
  expect rooms_used(copy cabins, needing(20, 0)) == List.filled_by(20, id => (id, 1, 0))
  expect rooms_used(copy cabins, needing(0, 20)) == List.filled_by(20, id => (id, 0, 1))
}

// ## Against a search of every way to hand out the beds

type Few = Int where 0 <= it <= 3
type HalfMeters = Int where 1 <= it <= 30
data SmallRoom { floor: HalfMeters, occupants: Few, accessible: Few, standard: Few }
type SmallRooms = List<SmallRoom> where it.size <= 4

// Each person needs 2.5 square meters.
fn can_sleep(rooms: [SmallRoom], accessible: Int, standard: Int) -> Bool {
  first = rooms.first() else return accessible == 0 and standard == 0
  for a in 0..=first.accessible {
    for s in 0..=first.standard {
      has_floor = a + s == 0 or (first.occupants + a + s) * 5 <= first.floor
      if has_floor and can_sleep(rooms[1..], accessible - a, standard - s) { return true }
    }
  }

  false
}

test "a household is placed if a search can place it, and in one room if one will do" (
  small: SmallRooms,
  accessible: Few,
  standard: Few,
  toilets: Few,
) {
  var rooms = List<RoomVacancy>()
  for id, r in small {
    rooms.push(room(id, SquareMeters.units(r.floor * 50), r.accessible, r.standard, r.occupants))
  }

  limits = Limits { area_per_person: 2.5, toilets, people_per_toilet: 5 }
  has_toilets = small.sum(r => r.occupants) + accessible + standard <= toilets * 5
  decision = Vacancy { limits, rooms }.place(needing(accessible, standard))
  expect (decision is :placed(_)) == (has_toilets and can_sleep(small, accessible, standard))
  if decision is :placed(shares) and small.any(r => can_sleep([r], accessible, standard)) {
    expect shares.count(share => not share.is_empty()) <= 1
  }
}

// ## Against a search of every way to split a household

type Beds = Int where 0 <= it <= 4
type People = Int where 0 <= it <= 10

// The floor takes `floor` more people, beside the one who's there.
data DrawnRoom { floor: People, accessible: Beds, standard: Beds }

fn rooms_with(drawn: [DrawnRoom]) -> List<RoomVacancy> {
  List.filled_by(drawn.size, id => {
    DrawnRoom { floor, accessible, standard } = drawn[id]
    room(id, SquareMeters.units((floor + 1) * 350), accessible, standard, occupants: 1)
  })
}

// Lists every way, as `rooms_used` would give it.
fn ways(drawn: [DrawnRoom], accessible: Int, standard: Int) -> List<List<(Int, Int, Int)>> {
  last = drawn.last() else return if accessible + standard == 0 { [[]] } else { [] }
  id = drawn.size - 1
  var found = ways(drawn[..id], accessible, standard)
  for a in 0..=min(last.accessible, accessible) {
    for s in 0..=min(last.standard, standard) {
      if not 0 < a + s <= last.floor { continue }
      found.append(ways(drawn[..id], accessible - a, standard - s).map(w => w + [(id, a, s)]))
    }
  }

  found
}

fn DrawnRoom.is_tight(self) -> Bool {
  @accessible > 0 and @standard > 0 and @floor < @accessible + @standard
}

fn drawbacks(way: [(Int, Int, Int)], drawn: [DrawnRoom]) -> (Int, Int, Int) {
  alone = way.count(((_, a, s)) => a == 1 and s == 0)
  tight = way.count(((id, _, _)) => drawn[id].is_tight())
  (way.size, alone, if way.any(((_, a, _)) => a > 0) { 0 } else { tight })
}

// The household's size is drawn, and each mix of needs is tried.
test "a household gets the fewest rooms, then the fewest alone, and then the fewest tight rooms" (
  drawn: [DrawnRoom; 4],
  people: People,
) {
  for accessible in 0..=people {
    all = ways(drawn, accessible, people - accessible)
    fewest = all.map(way => drawbacks(way, drawn)).min() else continue
    given = rooms_used(rooms_with(drawn), needing(accessible, people - accessible))
    expect all.has(given.sorted())
    expect drawbacks(given, drawn) == fewest
  }
}

// Only a bed's room and kind matter here.
fn beds_in(room_id: Int, accessible: Size, standard: Size) -> List<Bed> {
  List.filled_by(accessible + standard, id => Bed { id, room_id, is_accessible: id < accessible })
}

// `keepable` has the beds of each kind that the household could keep in each room.
test "a household that's placed again keeps the most beds, after rooms and those alone" (
  drawn: [DrawnRoom; 4],
  keepable: [(Beds, Beds); 4],
  people: People,
) {
  var own = List<Bed>()
  for id, (accessible, standard) in keepable {
    own.append(
      beds_in(id, min(accessible, drawn[id].accessible), min(standard, drawn[id].standard))
    )
  }

  for accessible in 0..=people {
    all = ways(drawn, accessible, people - accessible)
    fewest = all.map(way => drawbacks_of_change(way, drawn, own)).min() else continue
    given = rooms_used(rooms_with(drawn), needing(accessible, people - accessible), own)
    expect all.has(given.sorted())
    expect drawbacks_of_change(given, drawn, own) == fewest
  }
}

fn drawbacks_of_change(
  way: [(Int, Int, Int)],
  drawn: [DrawnRoom],
  own: [Bed],
) -> (Int, Int, Int, Int) {
  (used, alone, tight) = drawbacks(way, drawn)
  var displaced = 0
  for id in 0..drawn.size {
    (_, a, s) = way.first_where(share => share.0 == id) else (id, 0, 0)
    here = own.filter(bed => bed.room_id == id)
    accessible = here.count(bed => bed.is_accessible)
    displaced += max(accessible - a, 0) + max(here.size - accessible - s, 0)
  }

  (used, alone, displaced, tight)
}

test "all 20 change bed to save a room, and two so that one isn't alone" {
  halves = [room(1, 100, 0, 10), room(2, 100, 0, 10), room(3, 70, 1, 20)]
  expect rooms_used(halves, needing(0, 20), beds_in(1, 0, 10) + beds_in(2, 0, 10)) == [(3, 0, 20)]

  wards = [room(1, 100, 0, 19), room(2, 100, 1, 0), room(3, 100, 1, 1)]
  expect rooms_used(wards, needing(1, 19), beds_in(1, 0, 19) + beds_in(2, 1, 0))
    == [(1, 0, 18), (3, 1, 1)]
}

test "a household that fits in one room gets the smallest, and avoids a tight one if it should" (
  drawn: [DrawnRoom; 6],
  accessible: Few,
  standard: Few,
) {
  whole = ways(drawn, accessible, standard).filter(way => way.size == 1)
  best = whole.min_by(way => {
    only = drawn[way[0].0]
    size = min(only.floor, only.accessible + only.standard)
    (accessible == 0 and only.is_tight(), size, way[0].0)
  }) else return

  expect rooms_used(rooms_with(drawn), needing(accessible, standard)) == best
}

// A ranking reads the rooms in any order, and a hold reads them by id.
test "the order in which rooms are read makes no difference" (
  drawn: [DrawnRoom; 12],
  accessible: People,
  standard: People,
) {
  rooms = rooms_with(drawn)
  for need in [needing(accessible, standard), needing(accessible + 10, standard + 10)] {
    expect Vacancy { limits: roomy, rooms }.place(need)
      == Vacancy { limits: roomy, rooms: rooms.reversed() }.place(need)
  }
}

// This is README.md's advice to managers.
test "an accessible bed stays usable if its floor and the toilets allow for every bed" (
  others: [DrawnRoom; 3],
  standard: Beds,
  households: [People; 6],
) {
  ward = room(9, SquareMeters.units((standard + 1) * 350), accessible: 1, standard: standard)
  rooms = rooms_with(others.map(v => DrawnRoom { ..v, accessible: 0 })) + [ward]
  toilets = rooms.sum(r => r.occupants + r.free_accessible + r.free_standard)
  var vacancy = Vacancy { limits: Limits { ..roomy, toilets, people_per_toilet: 1 }, rooms }
  for people in households {
    :placed(shares) = vacancy.place(needing(0, people)) else continue
    vacancy.rooms = shares.map(share => RoomVacancy {
      ..share.room,
      occupants: share.room.occupants + share.standard,
      free_standard: share.room.free_standard - share.standard,
    })

    expect vacancy.refusal(needing(1, 0)) is none
  }
}

// ## Households that are too large to search

type Many = Int where 0 <= it <= 40
type Crowd = Int where 21 <= it <= 60

// The beds are each room's accessible and standard ones, and the floor is ample. A row of cabins
// takes whoever is left.
fn count_rooms(beds: [(Int, Int)], need: Need) -> Int {
  all = beds + List.filled(60, (1, 1))
  rooms_used(List.filled_by(all.size, id => room(id, 1000, all[id].0, all[id].1)), need).size
}

test "beds that a large household can't use don't change how many rooms it gets" (
  beds: [(Many, Many); 8],
  people: Crowd,
) {
  for accessible in 0..=people {
    need = needing(accessible, people - accessible)
    usable = beds.map(((a, s)) => (min(a, need.accessible), min(s, need.standard)))
    expect count_rooms(beds.map(((a, s)) => (a, s)), need) == count_rooms(usable, need)
  }
}

test "a large household that needs one kind of bed gets the fewest rooms" (
  drawn: [DrawnRoom; 30],
  people: Crowd,
  is_accessible: Bool,
) {
  sizes = drawn.map(v => min(v.floor, if is_accessible { v.accessible } else { v.standard }))
  largest_first = sizes.sorted().reversed()
  need = if is_accessible { needing(people, 0) } else { needing(0, people) }
  if sizes.sum() < people { return }

  given = rooms_used(rooms_with(drawn), need).size
  expect largest_first[..given - 1].sum() < people
}

test "once those who need accessible beds have them, a ward only counts for its other beds" {
  beds: List<(Int, Int)> = List.filled(30, (40, 1)) + List.filled(5, (0, 5))
  expect count_rooms(beds, needing(5, 26)) == 6
}

test "a large household that fits in one room gets the smallest, and avoids a tight one" {
  rooms = [room(1, 500, 0, 29), room(2, 105, 1, 30), room(3, 500, 1, 50), room(4, 500, 1, 40)]
  expect rooms_used(copy rooms, needing(0, 30)) == [(4, 0, 30)]
  expect rooms_used(copy rooms, needing(1, 29)) == [(2, 1, 29)]
}
