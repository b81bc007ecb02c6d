// Coordinators record the households of an exercise, and who in each needs an accessible bed.
import error
import json { Json }
import sql { Row }
import server/db { Page, Tx }
import server/http { Created, SignedIn }
import server/row_ids { Id }
import server/verbs { Verbs }
import ./access { Bearer, Coordinator, Households, Members }
import ./endings
import ./exercises
import ./fields { Name, Paging }
import ./placement { Need }
import ./reservations
import ./turns

pub fn add_routes(edit router: http.Router<Bearer>) {
  router.query("GET /exercises/:id/households", list_households)
  router.query("GET /households/:id", show_household)
  turns.change(edit router, "POST /exercises/:id/households", add_household)
  turns.change(edit router, "PUT /households/:id/members", replace_members)
}

pub data Member is Json, Row { id: Id<Members>, name: Text, needs_accessible_bed: Bool }

pub data Household is Json {
  id: Id<Households>,
  exercise_id: Int,
  reference: Text,
  members: List<Member>,
}

pub fn Household.need(self) -> Need {
  claim result.accessible == @members.count(member => member.needs_accessible_bed)
  claim result.standard == @members.count(member => not member.needs_accessible_bed)

  accessible = @members.count(member => member.needs_accessible_bed)
  Need { accessible, standard: @members.size - accessible }
}

data Heading is Json, Row { id: Id<Households>, exercise_id: Int, reference: Text }

pub fn find(edit tx: Tx, id: Int) -> Household {
  found =
    tx.find<Heading>(access.households(), id) else fail error.not_found("there's no such household")
  members = members_of(edit tx, id)
  Household { id: found.id, exercise_id: found.exercise_id, reference: found.reference, members }
}

// `places.of` relies on this order.
pub fn members_of(edit tx: Tx, id: Int) -> List<Member> {
  tx.all<Member>("select * from {access.members()} where household_id = {id} order by id")
}

data Filter is http.Query { reference: Name? = none }

fn list_households(
  _: SignedIn<Bearer>,
  edit tx: Tx,
  id: Int,
  filter: Filter,
  paging: Paging,
) -> Page<Heading> {
  exercise = exercises.find(edit tx, id)
  var rows = access.households().where("exercise_id = {exercise.id}")
  if filter.reference is some(reference) { rows = rows.where("reference = {reference}") }
  tx.page<Heading>(rows, "id", paging.page())
}

fn show_household(_: SignedIn<Bearer>, edit tx: Tx, id: Int) -> Household { find(edit tx, id) }

// The need has no default, so that it can't be lost by being left out.
pub data NewMember is Json { name: Name, needs_accessible_bed: Bool }

pub const max_members = 200
type NewMembers = List<NewMember> where 1 <= it.size <= max_members

// A reference is used once in an exercise, so two coordinators can't both record one household.
data NewHousehold is Json { reference: Name, members: NewMembers }

fn add_household(
  coordinator: Coordinator,
  edit tx: Tx,
  id: Int,
  new: NewHousehold,
) -> Created<Household> {
  exercise = exercises.find_running(edit tx, id)
  household_id = tx.execute_one<Int>("""
    insert into {access.households_for(coordinator)} (exercise_id, reference)
    values ({exercise.id}, {new.reference})
    on conflict (exercise_id, reference) do nothing returning id
    """)
    else fail error.conflict("another household has that reference", code: "reference_taken")

  add_members(coordinator, edit tx, household_id, new.members)
  Created(find(edit tx, household_id))
}

data Correction is Json { members: NewMembers }

// A live reservation has a bed for each of the old members, so only changes.stet can change them.
fn replace_members(coordinator: Coordinator, edit tx: Tx, id: Int, new: Correction) -> Household {
  household = find(edit tx, id)
  _ = exercises.find_running(edit tx, household.exercise_id)
  now = endings.expire_lapsed(edit tx, :of_household(id))
  reservations.refuse_if_placed(edit tx, id, now)

  tx.execute("delete from {access.members_for(coordinator)} where household_id = {id}")
  add_members(coordinator, edit tx, id, new.members)
  find(edit tx, id)
}

data MemberRow is Row { household_id: Int, name: Text, needs_accessible_bed: Bool }

pub fn add_members(coordinator: Coordinator, edit tx: Tx, household_id: Int, members: [NewMember]) {
  rows = members.map(member => {
    MemberRow { household_id, name: member.name, needs_accessible_bed: member.needs_accessible_bed }
  })

  _ = tx.insert_all(access.members_for(coordinator), rows)
}
