// Counts what's taken and free in the shelters, given the live reservations of every exercise.
import json { Json }
import sql { Row }
import server/db { Tx }
import server/http { SignedIn }
import server/row_ids { Id }
import server/verbs { Verbs }
import ./access { Bearer, Beds, Places, Rooms, Shelters }
import ./deadlines { Now }
import ./endings
import ./placement { RoomVacancy, Vacancy }
import ./shelters { Shelter }

pub fn add_routes(edit router: http.Router<Bearer>) {
  router.read("GET /shelters/:id/occupancy", show_occupancy)
}

data Occupancy is Json { occupants: Int, free_places: Int, rooms: List<RoomVacancy> }

fn show_occupancy(_: SignedIn<Bearer>, id: Int) -> Occupancy {
  vacancy = deadlines.read((tx, now) => of_shelter(edit tx, shelters.find(edit tx, id), now))
  Occupancy {
    occupants: vacancy.occupants(),
    free_places: vacancy.free_places(),
    rooms: vacancy.rooms,
  }
}

data RoomInShelter is Row { shelter_id: Id<Shelters>, room: RoomVacancy }

// Each table is counted once, and the counts are added up with no join. Postgres plans by the
// average room, so beside one crowded hall it could otherwise read a whole table for every room.
fn counted(
  rooms: sql.Rows<Rooms>,
  beds: sql.Rows<Beds>,
  places: sql.Rows<Places>,
) -> sql.Rows<RoomInShelter> {
  """
    select id, max(shelter_id) as shelter_id, max(floor_area) as floor_area,
      sum(occupants)::bigint as occupants, sum(accessible)::bigint as free_accessible,
      sum(standard)::bigint as free_standard
    from (
      select room.id, room.shelter_id, room.floor_area, 0 as occupants, 0 as accessible, 0 as standard
      from {rooms}
      union all
      select bed.room_id, null, null, 0, count(*) filter (where bed.is_accessible),
        count(*) filter (where not bed.is_accessible)
      from {beds} group by bed.room_id
      union all
      select place.room_id, null, null, count(*), -count(*) filter (where place.is_accessible),
        -count(*) filter (where not place.is_accessible)
      from {places} group by place.room_id) counts
    group by id
    """
}

pub fn of_shelter(edit tx: Tx, shelter: Shelter, now: Now) -> Vacancy {
  rooms = access.rooms().where("room.shelter_id = {shelter.id}")
  beds = access.beds().where("bed.room_id in (select room.id from {rooms})")
  rows = counted(rooms, beds, endings.live_places(now, shelter.id.value))
  Vacancy {
    limits: shelter.limits,
    rooms: tx.all<RoomVacancy>("select * from {rows} order by id"),
    is_closed: shelter.closed,
  }
}

// For a write that goes on to give out beds. A lapsed hold's are counted as free anyway, but nobody
// can have them until its expiry is recorded.
pub fn ready_to_fill(edit tx: Tx, shelter: Shelter, now: Now) -> Vacancy {
  endings.expire_lapsed_by(edit tx, :in_shelter(shelter.id.value), now)
  of_shelter(edit tx, shelter, now)
}

// In order of id.
pub fn of_every_shelter(edit tx: Tx, now: Now) -> List<(Shelter, Vacancy)> {
  var rooms = Map<Id<Shelters>, List<RoomVacancy>>()
  rows = counted(access.rooms(), access.beds(), endings.live_places(now))
  for found in tx.all<RoomInShelter>("select * from {rows}") {
    rooms.get_or_insert(found.shelter_id, []).push(found.room)
  }

  tx.all<Shelter>("select * from {access.shelters()} order by id").map(shelter => {
    its_rooms = rooms.swap_remove(shelter.id) else []  // A new shelter has none.
    (copy shelter, Vacancy { limits: shelter.limits, rooms: its_rooms, is_closed: shelter.closed })
  })
}
