// Managers set up, close and reopen shelters, which every exercise shares.
import error
import json { Json }
import sql { Row }
import server/db { Page, Tx }
import server/http { Created, SignedIn }
import server/row_ids { Id }
import server/verbs { Verbs }
import ./access { Bearer, Manager, Shelters }
import ./endings
import ./fields { Name, Paging }
import ./placement { Limits }
import ./turns

pub fn add_routes(edit router: http.Router<Bearer>) {
  router.read("GET /shelters", list_shelters)
  router.query("GET /shelters/:id", show_shelter)
  turns.change(edit router, "POST /shelters", add_shelter)
  turns.change(edit router, "PATCH /shelters/:id", change_shelter)
}

pub data Shelter is Json, Row { id: Id<Shelters>, name: Text, limits: Limits, closed: Bool }

pub fn find(edit tx: Tx, id: Int) -> Shelter {
  tx.find<Shelter>(access.shelters(), id) else fail error.not_found("there's no such shelter")
}

fn list_shelters(_: SignedIn<Bearer>, paging: Paging) -> Page<Shelter> {
  db.page<Shelter>(access.shelters(), "id", paging.page())
}

fn show_shelter(_: SignedIn<Bearer>, edit tx: Tx, id: Int) -> Shelter { find(edit tx, id) }

data NewShelter is Json { name: Name, limits: Limits }

fn add_shelter(manager: Manager, edit tx: Tx, new: NewShelter) -> Created<Shelter> {
  added = tx.execute_one<Shelter>("""
    insert into {access.shelters_for(manager)} (name, area_per_person, toilets, people_per_toilet)
    values ({new.name}, {new.limits.area_per_person}, {new.limits.toilets},
      {new.limits.people_per_toilet})
    on conflict (name) do nothing returning *
    """)
  Created(added else fail name_taken())
}

data ShelterFields is Json { name: Name, limits: Limits, closed: Bool }

// The database refuses limits that are too low for those who have places.
fn change_shelter(
  manager: Manager,
  edit tx: Tx,
  id: Int,
  patch: http.Patch<ShelterFields>,
) -> Shelter {
  before = find(edit tx, id)
  wanted = patch.applied_to(ShelterFields {
    name: before.name,
    limits: before.limits,
    closed: before.closed,
  })

  namesake =
    tx.one<Int>("select id from {access.shelters()} where name = {wanted.name} and id <> {id}")
  if namesake is not none { fail name_taken() }

  _ = endings.expire_lapsed(edit tx, :in_shelter(id))
  after = Shelter { id: before.id, name: wanted.name, limits: wanted.limits, closed: wanted.closed }
  tx.save(access.shelters_for(manager), before, after)
  after
}

fn name_taken() -> error.Error {
  error.conflict("another shelter has that name", code: "name_taken")
}
