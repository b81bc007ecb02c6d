// Who is calling, and which rows they may reach. A statement takes each table from one of these
// functions, and those that allow a write ask for the caller whose job it is.

import error
import json { Json }
import keys
import sql { Row }
import server/auth
import server/db { Tx }
import server/http { SignedIn, Staff }
import server/owned
import server/row_ids
import server/tables
import server/verbs

// ## Callers

// The library knows a role by its number. These aren't ranks: a manager can't do a coordinator's
// job.
pub type Role = observer | coordinator | manager
pub Role is Json
pub Role is Row

// The admin only hands out accounts. They're the library's `Staff`, which no account can be.
pub const admin_role: Int = Role.all.size

// Who has signed in, and with which token. The admin's has no hash.
pub type Bearer { account: Text, token_hash: [u8; 32]? }

data TokenOwner is Row { id: Int, role: Role }

// The admin has no account, and their token is a setting. Every other is stored, as its hash.
pub fn sign_in(request: http.SignInRequest, admin_token: keys.Key) -> auth.SignIn<Bearer> {
  proof = auth.verify_key("ADMIN_TOKEN", request.bearer(), admin_token) catch e {
    return auth.key_unavailable(e)
  }

  if proof is not none {
    return auth.by_proof_lookup_with_id(
      proof,
      _ => :found(Bearer { account: "admin", token_hash: none }, admin_role),
      bearer => copy bearer.account,
    )
  }

  auth.by_hash_with_id(
    request.bearer(),
    hash => {
      owner = Accounts.whole().find_by_token<TokenOwner>("token_hash", hash) else return :unknown
      :found(Bearer { account: "{owner.id}", token_hash: hash }, Int(owner.role))
    },
    bearer => copy bearer.account,
  )
}

// Admitting an Admin, a Manager or a Coordinator waits for its turn. Only they can write.
pub check Admin { staff: Staff<Bearer> }

pub Admin is verbs.Caller<Bearer> {
  checks = ["admin"]

  fn admit(take by: Staff<Bearer>, _given: (), edit tx: Tx) -> Admin {
    take_turn(edit tx)
    Admin { staff: by }
  }
}

pub check Manager {}

pub Manager is verbs.Caller<Bearer> {
  checks = ["manager"]

  fn enter(by: SignedIn<Bearer>, _request: http.Request) { require_role(by.role, :manager) }

  fn admit(take by: SignedIn<Bearer>, _given: (), edit tx: Tx) -> Manager {
    claim ((old by).role == Int(Role.manager)) == (let_in called)
    claim succeeds == (let_in returned _)

    require_role(by.role, :manager)
    let_in(edit tx, by)
    Manager {}
  }
}

pub check Coordinator {}

pub Coordinator is verbs.Caller<Bearer> {
  checks = ["coordinator"]

  fn enter(by: SignedIn<Bearer>, _request: http.Request) { require_role(by.role, :coordinator) }

  fn admit(take by: SignedIn<Bearer>, _given: (), edit tx: Tx) -> Coordinator {
    claim ((old by).role == Int(Role.coordinator)) == (let_in called)
    claim succeeds == (let_in returned _)

    require_role(by.role, :coordinator)
    let_in(edit tx, by)
    Coordinator {}
  }
}

// The same role as a Coordinator. They haven't waited for the turn, and so can only confirm a hold.
pub check CoordinatorOutOfTurn {}

pub fn admit_out_of_turn(edit tx: Tx, by: SignedIn<Bearer>) -> CoordinatorOutOfTurn {
  claim (by.role == Int(Role.coordinator)) == (let_in_out_of_turn called)
  claim succeeds == (let_in_out_of_turn returned _)

  require_role(by.role, :coordinator)
  let_in_out_of_turn(edit tx, by)
  CoordinatorOutOfTurn {}
}

fn require_role(callers_role: Int, needed: Role) {
  if callers_role != Int(needed) { fail error.forbidden("only a {needed} may do that") }
}

// Revoking a token takes a turn too, so one that's still good here stays so until the commit.
fn let_in(edit tx: Tx, by: SignedIn<Bearer>) {
  take_turn(edit tx)
  require_token(edit tx, by)
}

// The token stays good until the commit here too, since `wait_for_confirmations` needs the same
// lock.
fn let_in_out_of_turn(edit tx: Tx, by: SignedIn<Bearer>) {
  account = by.id.account.to_int() else panic("an account is known by its id")
  _ = tx.one<Int>("select 1 from pg_advisory_xact_lock_shared({account})")
  require_token(edit tx, by)
}

// Revoking a token waits for the confirmations that are using it, and later ones wait for that.
pub fn wait_for_confirmations(_: Admin, edit tx: Tx, account: Int) {
  tx.execute("select pg_advisory_xact_lock({account})")
}

// A token may have been revoked since its request signed in.
fn require_token(edit tx: Tx, by: SignedIn<Bearer>) {
  hash = by.id.token_hash else panic("an account signs in by a stored token")
  if tx.one<Int>("select id from {Accounts.readable(by.owner())} where token_hash = {hash}")
      is none {
    fail error.new(401, "that token has been revoked")
  }
}

// The library locks by tenant, and the whole desk is one.
type Desk {}
Desk is auth.TenantKind { name = "desk" }

// Writes run one at a time, across all copies of the server. So what one has read stays true until
// it commits, except that a live hold may be confirmed, and a slow one can't be overtaken. In a
// transaction that only reads, this does nothing.
pub fn take_turn(edit tx: Tx) { tx.lock(owned.any_tenant<Desk>("desk")) }

// ## Tables
// Anyone who is signed in may read all but the accounts. A line for `row_ids.Table` allows an `Id`,
// which a change needs in order to reply with a row's text.

// A statement may also call these, which only use the clock and Postgres's locks.
pub const functions = tables.views_and_functions(["announce_deadline", "settled_time"])

pub fn allow_functions() { tables.any_views_and_functions() }

pub type Accounts {}

Accounts is tables.OfMember {
  name = "account"
  member_column = "id"
}

pub fn accounts_for(admin: Admin) -> sql.Writable<Accounts, sql.Everyone> {
  Accounts.whole().for_staff(admin.staff)
}

pub type Exercises {}
Exercises is tables.Shared { name = "exercise" }

pub Exercises is row_ids.Table {
  Key = Int
  fn column() -> row_ids.Column { Exercises.whole().ids_in("id") }
}

pub fn exercises() -> sql.Rows<Exercises> { Exercises.rows().read_only() }
pub fn exercises_for(_: Manager) -> sql.Writable<Exercises, sql.Everyone> { Exercises.rows() }

pub type Shelters {}
Shelters is tables.Shared { name = "shelter" }

pub Shelters is row_ids.Table {
  Key = Int
  fn column() -> row_ids.Column { Shelters.whole().ids_in("id") }
}

pub fn shelters() -> sql.Rows<Shelters> { Shelters.rows().read_only() }
pub fn shelters_for(_: Manager) -> sql.Writable<Shelters, sql.Everyone> { Shelters.rows() }

pub type Rooms {}
Rooms is tables.Shared { name = "room" }

pub Rooms is row_ids.Table {
  Key = Int
  fn column() -> row_ids.Column { Rooms.whole().ids_in("id") }
}

pub fn rooms() -> sql.Rows<Rooms> { Rooms.rows().read_only() }
pub fn rooms_for(_: Manager) -> sql.Writable<Rooms, sql.Everyone> { Rooms.rows() }

pub type Beds {}
Beds is tables.Shared { name = "bed" }

pub fn beds() -> sql.Rows<Beds> { Beds.rows().read_only() }
pub fn beds_for(_: Manager) -> sql.Writable<Beds, sql.Everyone> { Beds.rows() }

pub type Households {}
Households is tables.Shared { name = "household" }

pub Households is row_ids.Table {
  Key = Int
  fn column() -> row_ids.Column { Households.whole().ids_in("id") }
}

pub fn households() -> sql.Rows<Households> { Households.rows().read_only() }

pub fn households_for(_: Coordinator) -> sql.Writable<Households, sql.Everyone> {
  Households.rows()
}

pub type Members {}
Members is tables.Shared { name = "member" }

pub Members is row_ids.Table {
  Key = Int
  fn column() -> row_ids.Column { Members.whole().ids_in("id") }
}

pub fn members() -> sql.Rows<Members> { Members.rows().read_only() }
pub fn members_for(_: Coordinator) -> sql.Writable<Members, sql.Everyone> { Members.rows() }

pub type Reservations {}
Reservations is tables.Shared { name = "reservation" }

// This includes a hold that has lapsed, until its expiry is recorded. The table's column of this
// name says the same for the database's rules, but has no index.
pub const is_live: sql.Sql = "reservation.status in ('held', 'confirmed')"

pub fn reservations() -> sql.Rows<Reservations> { Reservations.rows().read_only() }

pub fn reservations_for(_: Coordinator) -> sql.Writable<Reservations, sql.Everyone> {
  Reservations.rows()
}

pub fn reservations_to_confirm(
  _: CoordinatorOutOfTurn,
) -> sql.Writable<Reservations, sql.Everyone> {
  // Without `is true`, misleading statistics could have Postgres look for one reservation by
  // reading the index of all the live ones.
  Reservations.rows().where("({is_live}) is true")
}

pub fn holds_to_extend(_: Manager) -> sql.Writable<Reservations, sql.Everyone> {
  Reservations.rows().where("reservation.status = 'held'")
}

pub type Places {}
Places is tables.Shared { name = "place" }

pub fn places() -> sql.Rows<Places> { Places.rows().read_only() }
pub fn places_for(_: Coordinator) -> sql.Writable<Places, sql.Everyone> { Places.rows() }

// Any write may find a hold that has lapsed. package.stet lets only endings.stet call these.
pub fn reservations_to_end() -> sql.Writable<Reservations, sql.Everyone> { Reservations.rows() }
pub fn places_to_free() -> sql.Writable<Places, sql.Everyone> { Places.rows() }
