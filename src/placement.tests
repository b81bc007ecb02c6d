const roomy = Limits { area_per_person: 3.5, toilets: 10, people_per_toilet: 20 }

fn room(
  id: Int,
  floor_area: Area,
  accessible: Count,
  standard: Count,
  occupants: Count = 0,
) -> Room {
  Room { id, floor_area, occupants, free_accessible: accessible, free_standard: standard }
}

fn needing(accessible: Count, standard: Count) -> Need { Need { accessible, standard } }

test "a shelter with no rooms takes nobody" {
  expect Shelter { limits: roomy, rooms: [] }.refusal(needing(0, 1)) == :standard_beds
}

test "neither kind of bed stands in for the other" {
  shelter = Shelter { limits: roomy, rooms: [room(1, 100, accessible: 2, standard: 2)] }
  expect shelter.refusal(needing(2, 2)) is none
  expect shelter.refusal(needing(3, 0)) == :accessible_beds
  expect shelter.refusal(needing(0, 3)) == :standard_beds
}

test "floor space is exact to a hundredth of a square meter" {
  expect Shelter { limits: roomy, rooms: [room(1, 10.5, 0, 9)] }.refusal(needing(0, 3)) is none
  expect Shelter { limits: roomy, rooms: [room(1, 10.49, 0, 9)] }.refusal(needing(0, 3))
    == :floor_space
}

test "spare floor in one room is no use to another" {
  shelter = Shelter { limits: roomy, rooms: [room(1, 6, 0, 5), room(2, 500, 0, 1)] }
  expect shelter.refusal(needing(0, 2)) is none
  expect shelter.refusal(needing(0, 3)) == :floor_space
}

test "toilets count the people in every room" {
  shelter = Shelter {
    limits: Limits { ..roomy, toilets: 2, people_per_toilet: 3 },
    rooms: [room(1, 100, 0, 9, occupants: 2), room(2, 100, 0, 9, occupants: 2)],
  }

  expect shelter.refusal(needing(0, 2)) is none
  expect shelter.refusal(needing(0, 3)) == :toilets
}
