// Managers set up each shelter's rooms, and the beds in them.
import error
import json { Json }
import sql { Row }
import server/db { Page, Tx }
import server/http { Created, SignedIn }
import server/row
import server/row_ids { Id }
import server/verbs { Verbs }
import ./access { Bearer, Manager, Rooms }
import ./endings
import ./fields { Name, Paging }
import ./placement { Area }
import ./shelters
import ./turns

pub fn add_routes(edit router: http.Router<Bearer>) {
  router.query("GET /shelters/:id/rooms", list_rooms)
  turns.change(edit router, "POST /shelters/:id/rooms", add_room)
  turns.change(edit router, "PATCH /rooms/:id", change_room)
  router.query("GET /rooms/:id/beds", list_beds)
  turns.change(edit router, "POST /rooms/:id/beds", add_beds)
  turns.change(edit router, "DELETE /beds/:id", remove_bed)
}

data Room is Json, Row {
  id: Id<Rooms>,
  shelter_id: Int,
  name: Text,
  floor_area: Area,
  accessible_beds: Int,
  standard_beds: Int,
}

fn all_rooms() -> sql.Rows<Room> {
  """
    select room.id, room.shelter_id, room.name, room.floor_area,
      (select count(*) from {access.beds()} where bed.room_id = room.id and bed.is_accessible)
        as accessible_beds,
      (select count(*) from {access.beds()} where bed.room_id = room.id and not bed.is_accessible)
        as standard_beds
    from {access.rooms()}
    """
}

fn find(edit tx: Tx, id: Int) -> Room {
  tx.find<Room>(all_rooms(), id) else fail error.not_found("there's no such room")
}

fn list_rooms(_: SignedIn<Bearer>, edit tx: Tx, id: Int, paging: Paging) -> Page<Room> {
  shelter = shelters.find(edit tx, id)
  tx.page<Room>(all_rooms().where("shelter_id = {shelter.id}"), "id", paging.page())
}

// How many beds of one kind a request may add.
type BedCount = Int where 0 <= it <= 5_000

data NewRoom is Json {
  name: Name,
  floor_area: Area,
  accessible_beds: BedCount = 0,
  standard_beds: BedCount = 0,
}

fn add_room(manager: Manager, edit tx: Tx, id: Int, new: NewRoom) -> Created<Room> {
  shelter = shelters.find(edit tx, id)
  room_id = tx.execute_one<Int>("""
    insert into {access.rooms_for(manager)} (shelter_id, name, floor_area)
    values ({shelter.id}, {new.name}, {new.floor_area})
    on conflict (shelter_id, name) do nothing returning id
    """)
    else fail name_taken()

  beds = NewBeds { accessible_beds: new.accessible_beds, standard_beds: new.standard_beds }
  add_beds(manager, edit tx, room_id, beds)
}

data RoomFields is Json { name: Name, floor_area: Area }

// The database refuses an area that's too small for those who have places.
fn change_room(manager: Manager, edit tx: Tx, id: Int, patch: http.Patch<RoomFields>) -> Room {
  room = find(edit tx, id)
  wanted = patch.applied_to(RoomFields { name: room.name, floor_area: room.floor_area })
  namesake = tx.one<Int>("""
    select id from {access.rooms()}
    where shelter_id = {room.shelter_id} and name = {wanted.name} and id <> {id}
    """)
  if namesake is not none { fail name_taken() }

  _ = endings.expire_lapsed(edit tx, :in_shelter(room.shelter_id))
  tx.must_change("""
    update {access.rooms_for(manager)} set name = {wanted.name}, floor_area = {wanted.floor_area}
    where id = {id}
    """)
  find(edit tx, id)
}

fn name_taken() -> error.Error {
  error.conflict("another of the shelter's rooms has that name", code: "name_taken")
}

// ## Beds

data ShownBed is Json, Row { id: Int, number: Int, is_accessible: Bool }

fn list_beds(_: SignedIn<Bearer>, edit tx: Tx, id: Int, paging: Paging) -> Page<ShownBed> {
  room = find(edit tx, id)
  tx.page<ShownBed>(access.beds().where("room_id = {room.id}"), "id", paging.page())
}

data NewBeds is Json { accessible_beds: BedCount = 0, standard_beds: BedCount = 0 }
data BedRow is Row { room_id: Int, number: Int, is_accessible: Bool }

// Numbers them on from the room's highest, with the accessible ones first.
fn add_beds(manager: Manager, edit tx: Tx, id: Int, new: NewBeds) -> Created<Room> {
  _ = find(edit tx, id)
  highest = row.required(
    tx.one<Int>("select coalesce(max(number), 0) from {access.beds()} where room_id = {id}")
  )
  beds = List.filled_by(new.accessible_beds + new.standard_beds, at => {
    BedRow { room_id: id, number: highest + at + 1, is_accessible: at < new.accessible_beds }
  })

  _ = tx.insert_all(access.beds_for(manager), beds)
  Created(find(edit tx, id))
}

fn remove_bed(manager: Manager, edit tx: Tx, id: Int) {
  shelter_id = tx.one<Int>("""
    select room.shelter_id from {access.beds()} join {access.rooms()} on room.id = bed.room_id
    where bed.id = {id}
    """)
    else fail error.not_found("there's no such bed")

  _ = endings.expire_lapsed(edit tx, :in_shelter(shelter_id))
  if tx.one<Int>("select reservation_id from {access.places()} where bed_id = {id}")
      is some(holder) {
    fail error.conflict("reservation {holder} has that bed", code: "bed_taken")
  }

  tx.must_change("delete from {access.beds_for(manager)} where id = {id}")
}
