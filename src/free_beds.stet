// Finds particular beds that are free. vacancies.stet only counts them.
import sql { Row }
import server/db { Tx }
import ./access

pub data Bed is Row { id: Int, room_id: Int, is_accessible: Bool }

// Some beds of one kind, in one room.
pub data Wanted { room_id: Int, is_accessible: Bool, count: Size }

pub fn Wanted.is_met_by(self, beds: [Bed]) -> Bool {
  beds.size == @count
    and beds.all(bed => bed.room_id == @room_id and bed.is_accessible == @is_accessible)
    and every i in 0..beds.size {
      every j in 0..i { beds[j].id != beds[i].id }
    }
}

// Returns the lowest-numbered. A lapsed hold's are only among them once its expiry is recorded.
pub fn lowest(edit tx: Tx, wanted: Wanted) -> List<Bed> { own_or_lowest(edit tx, wanted, []) }

// Returns first any that are in `own`, and then the lowest-numbered.
pub fn own_or_lowest(edit tx: Tx, wanted: Wanted, own: [Bed]) -> List<Bed> {
  Wanted { room_id, is_accessible, count } = wanted
  var kept = own.filter(bed => bed.room_id == room_id and bed.is_accessible == is_accessible)
  kept.truncate(count)
  if kept.size == count { return kept }

  // Postgres can't tell how long an array is, so it always hashes this one. With a join or a plain
  // subquery, misleading statistics could have it go through every place for each bed.
  taken =
    access.places().where("place.room_id = {room_id} and place.is_accessible = {is_accessible}")
  kept_ids = kept.map(bed => bed.id)
  others = tx.all<Bed>("""
    select bed.id, bed.room_id, bed.is_accessible from {access.beds()}
    where bed.room_id = {room_id} and bed.is_accessible = {is_accessible} and bed.id <> all({kept_ids})
      and bed.id not in (select unnest(array(select place.bed_id from {taken})))
    order by bed.id limit {count - kept.size}
    """)
  kept + others
}
