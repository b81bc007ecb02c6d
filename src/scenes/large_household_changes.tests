// Who gets which room when a household of over 20 changes. `beds_in` gives each member's id, room
// and bed number.
import server/scenarios { Reply }
import ../placement { SquareMeters }
import ./desk { Change, beds_in, outcome, with_desk }

with scenarios

test "newcomers to a large household join its rooms, or else others, and nobody changes bed" {
  with_desk(desk => {
    school = desk.add_shelter("School")
    for at, beds in [20, 3] { _ = desk.add_room(school, "Room {at}", 100, 0, beds) }
    id = desk.hold_new("Abbott", 0, 21, school)
    hall = beds_in(desk.reservation(id))[..20]

    // A hold would now get the gym, and one newcomer alone would get the cabin.
    _ = desk.add_room(school, "Gym", 200, accessible: 0, standard: 40)
    _ = desk.add_room(school, "Cabin", 100, accessible: 0, standard: 1)
    expect beds_in(desk.change(id, Change { add: (0, 1), remove: [21] })) == hall + [(22, 2, 1)]
    expect beds_in(desk.change(id, Change { add: (0, 2) }))
      == hall + [(22, 2, 1), (23, 2, 2), (24, 2, 3)]
    expect beds_in(desk.change(id, Change { add: (0, 1) }))
      == hall + [(22, 2, 1), (23, 2, 2), (24, 2, 3), (25, 4, 1)]

    // At 20 it's searched, and one room comes first.
    searched = desk.change(id, Change { add: (0, 1), remove: [1, 2, 3, 4, 5] })
    expect beds_in(searched).all(((_, room, _)) => room == 1)
    expect beds_in(searched)[..15] == hall[5..]
  })
}

test "a large household is placed again if that's the only way to take a newcomer" {
  with_desk(desk => {
    school = desk.add_shelter("School", toilets: 5)
    _ = desk.add_room(school, "Ward", 73.5, accessible: 1, standard: 21)
    id = desk.hold_new("Abbott", 0, 21, school)
    before = beds_in(desk.reservation(id))
    _ = desk.add_room(school, "Office", 100, accessible: 0, standard: 9)

    expect outcome(desk.change(id, Change { add: (0, 5) })) == "too_few_toilets"
    expect outcome(desk.change(id, Change { add: (2, 0) })) == "too_few_accessible_beds"
    expect beds_in(desk.change(id, Change { add: (1, 0) }))
      == before[..20] + [(21, 2, 1), (29, 1, 1)]
  })
}

test "a wheelchair user joins a large household in its hall, and not the room that it has just left" {
  has_hall_space = each(true, false)
  with_desk(desk => {
    school = desk.add_shelter("School")
    hall = desk.add_room(school, "Hall", 105, accessible: 2, standard: 30)
    office = desk.add_room(school, "Office", 7, accessible: 1, standard: 1)
    (first, id) = (desk.hold_new("Abbott", 0, 10, school), desk.hold_new("Baker", 0, 21, school))
    before = beds_in(desk.reservation(id))
    expect before[..20].all(((_, room, _)) => room == hall) and before[20] == (31, office, 2)

    if has_hall_space { _ = desk.release(first) }
    expect beds_in(desk.change(id, Change { add: (1, 0), remove: [31] }))
      == before[..20] + [(32, if has_hall_space { hall } else { office }, 1)]
  })
}

// ## Drawn changes
// These are too large for the plain model, so this only works out what fits, from the counts in
// each room.

type Few = Int where 0 <= it <= 2

// What a room has beyond what the household takes at first. `floor` is in people.
data Spare { accessible: Few, standard: Few, floor: Few }

// What happens to the member who is alone in a small room.
type Fate = stays | leaves | needs_an_accessible_bed

// How many more people a room can take in each kind of bed, and in all.
data Free { accessible: Int, standard: Int, floor: Int }

fn can_take(rooms: [Free], accessible: Int, standard: Int) -> Bool {
  room = rooms.first() else return accessible == 0 and standard == 0
  for a in 0..=min(accessible, room.accessible) {
    for s in 0..=min(standard, room.standard) {
      if a + s <= room.floor and can_take(rooms[1..], accessible - a, standard - s) { return true }
    }
  }

  false
}

fn rooms_in(reply: Reply) -> Set<Int> { Set.of(beds_in(reply).map(bed => bed.1)) }

// The household has 21 in room 1, and one each in rooms 2 and 3. It has nobody in room 4.
const first_beds: List<Int> = [21, 1, 1, 0]

test "those who need a bed in a large household join the rest of it whenever they could" (
  spare: [Spare; 4],
  fates: [Fate; 2],
  accessible: Few,
  standard: Few,
) {
  set_time_limit(120s)
  with_desk(desk => {
    school = desk.add_shelter("School")
    for at, beds in first_beds {
      floor = SquareMeters.units(350 * (beds + spare[at].floor) + 1)
      _ = desk.add_room(school, "Room {at}", floor, 0, beds)
    }

    id = desk.hold_new("Abbott", 0, 23, school)
    before = beds_in(desk.reservation(id))
    var free = List<Free>()
    for at, room in spare {
      body = "\{\"accessible_beds\":{room.accessible},\"standard_beds\":{room.standard}}"
      _ = desk.manager.post("/rooms/{at + 1}/beds", body)
      free.push(Free { accessible: room.accessible, standard: room.standard, floor: room.floor })
    }

    var change = Change { add: (accessible, standard) }, kept = copy before[..21]
    for at, fate in fates {
      (member, room, _) = before[21 + at]
      match fate {
        :stays => kept.push(before[21 + at])
        :leaves => change.remove.push(member)
        :needs_an_accessible_bed => change.update.push((member, true))
      }

      if fate != :stays {
        free[room - 1].standard += 1
        free[room - 1].floor += 1
      }
    }

    changed = desk.change(id, change)

    // They go where someone keeps a bed, or else where someone had one, or else anywhere.
    for allowed in [Set.of(kept.map(bed => bed.1)).keys(), [1, 2, 3], [1, 2, 3, 4]] {
      rooms = allowed.map(room => free[room - 1])
      if can_take(rooms, accessible + change.update.size, standard) {
        expect outcome(changed) == "held" and kept.all(bed => beds_in(changed).has(bed))
        expect Set.of(allowed).has_all(rooms_in(changed))
      }
    }
  })
}
