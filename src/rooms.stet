// Managers set up each shelter's rooms, and the beds in them.
import error
import json { Json }
import sql { Row }
import server/db { Page, Tx }
import server/http { Created, SignedIn }
import server/row
import server/row_ids { Id }
import server/verbs { Verbs }
import ./access { Manager, Rooms }
import ./fields { Name, Paging }
import ./placement { Area }
import ./shelters

pub fn add_routes(edit router: http.Router<Text>) {
  router.query("GET /shelters/:id/rooms", list_rooms)
  router.change("POST /shelters/:id/rooms", add_room)
  router.query("GET /rooms/:id/beds", list_beds)
  router.change("POST /rooms/:id/beds", add_beds)
}

data Room is Json, Row {
  id: Id<Rooms>,
  shelter_id: Int,
  name: Text,
  floor_area: Area,
  accessible_beds: Int,
  standard_beds: Int,
}

fn all_rooms() -> sql.Rows<Room> {
  """
    select room.id, room.shelter_id, room.name, room.floor_area,
      (select count(*) from {access.beds()} where bed.room_id = room.id and bed.is_accessible)
        as accessible_beds,
      (select count(*) from {access.beds()} where bed.room_id = room.id and not bed.is_accessible)
        as standard_beds
    from {access.rooms()}
    """
}

fn find(edit tx: Tx, id: Int) -> Room {
  tx.find<Room>(all_rooms(), id) else fail error.not_found("there's no such room")
}

fn list_rooms(_: SignedIn<Text>, edit tx: Tx, id: Int, paging: Paging) -> Page<Room> {
  shelter = shelters.find(edit tx, id)
  tx.page<Room>(all_rooms().where("shelter_id = {shelter.id}"), "id", paging.page())
}

// How many beds of one kind a request may add.
type BedCount = Int where 0 <= it <= 5_000

data NewRoom is Json {
  name: Name,
  floor_area: Area,
  accessible_beds: BedCount = 0,
  standard_beds: BedCount = 0,
}

fn add_room(manager: Manager, edit tx: Tx, id: Int, new: NewRoom) -> Created<Room> {
  shelter = shelters.find(edit tx, id)
  room_id = tx.execute_one<Int>("""
    insert into {access.rooms_for(manager)} (shelter_id, name, floor_area)
    values ({shelter.id}, {new.name}, {new.floor_area})
    on conflict (shelter_id, name) do nothing returning id
    """)
    else fail error.conflict("another of the shelter's rooms has that name", code: "name_taken")

  beds = NewBeds { accessible_beds: new.accessible_beds, standard_beds: new.standard_beds }
  add_beds(manager, edit tx, room_id, beds)
}

// ## Beds

data Bed is Json, Row { id: Int, number: Int, is_accessible: Bool }

fn list_beds(_: SignedIn<Text>, edit tx: Tx, id: Int, paging: Paging) -> Page<Bed> {
  room = find(edit tx, id)
  tx.page<Bed>(access.beds().where("room_id = {room.id}"), "id", paging.page())
}

data NewBeds is Json { accessible_beds: BedCount = 0, standard_beds: BedCount = 0 }
data BedRow is Row { room_id: Int, number: Int, is_accessible: Bool }

// Numbers them on from the room's highest, with the accessible ones first.
fn add_beds(manager: Manager, edit tx: Tx, id: Int, new: NewBeds) -> Created<Room> {
  _ = find(edit tx, id)
  highest = row.required(
    tx.one<Int>("select coalesce(max(number), 0) from {access.beds()} where room_id = {id}")
  )
  beds = List.filled_by(new.accessible_beds + new.standard_beds, at => {
    BedRow { room_id: id, number: highest + at + 1, is_accessible: at < new.accessible_beds }
  })

  _ = tx.insert_all(access.beds_for(manager), beds)
  Created(find(edit tx, id))
}
