// Who is calling, and which rows they may reach. A statement takes each table from one of these
// functions, so a handler can't forget the rule.

import error
import json { Json }
import keys
import sql { Row }
import server/auth
import server/db { Tx }
import server/http { MaybeStaff, SignedIn, Staff }
import server/row_ids
import server/tables
import server/verbs

// ## Callers
// The library's `Staff` is anyone but a custodian. Each type below admits exactly one role.

// In order of rank, since the library knows a role by its number.
pub type Role = custodian | staff | quality | admin
pub Role is Json, Row

// Who signed in, and with which stored token. The admin has none.
pub type Bearer { pub readonly account_id: Int, token_hash: [u8; 32]? }

// A higher rank doesn't stand in for the role.
fn check_role(caller: SignedIn<Bearer>, role: Role) {
  claim succeeds == (caller.role == Int(role))

  if caller.role != Int(role) { fail error.forbidden("This needs the role {role}.") }
}

fn refused_roles(allowed: Role) -> List<Str> {
  Role.all.filter(role => role != allowed).map(role => role.name)
}

pub check Admin {}

pub Admin is verbs.Caller<Bearer> {
  checks = refused_roles(:admin)
  fn admit(take by: SignedIn<Bearer>, _given: (), edit _tx: verbs.NoDatabase) -> Admin {
    check_role(by, :admin)
    Admin {}
  }
}

pub check Quality { pub readonly staff: Staff<Bearer> }

pub Quality is verbs.Caller<Bearer> {
  checks = refused_roles(:quality)
  fn admit(take by: Staff<Bearer>, _given: (), edit _tx: verbs.NoDatabase) -> Quality {
    check_role(http.caller_of_staff(by), :quality)
    Quality { staff: by }
  }
}

// For a route that any staff may call, but where quality staff may do more. The admin isn't one.
pub fn is_quality(staff: Staff<Bearer>) -> Bool {
  http.caller_of_staff(staff).role == Int(Role.quality)
}

pub check Custodian { bearer: Bearer }

pub Custodian is verbs.Caller<Bearer> {
  checks = refused_roles(:custodian)
  fn admit(take by: SignedIn<Bearer>, _given: (), edit _tx: verbs.NoDatabase) -> Custodian {
    check_role(by, :custodian)
    Custodian { bearer: by.id }
  }
}

// The first migration adds this account.
const admin_id = 1

data TokenOwner is Row { id: Int, role: Role }

fn find_bearer(hash: [u8; 32]) -> auth.LookupResult<Bearer> {
  owner = Accounts.whole().find_by_token<TokenOwner>("token_hash", hash) else return :unknown
  :found(Bearer { account_id: owner.id, token_hash: hash }, Int(owner.role))
}

// The library files a caller's idempotency keys under this.
fn account_name(bearer: Bearer) -> Text { "{bearer.account_id}" }

// The admin's token is a setting. Every other is stored, as its hash.
pub fn sign_in(request: http.SignInRequest, admin_token: keys.Key) -> auth.SignIn<Bearer> {
  proof = auth.verify_key("ADMIN_TOKEN", request.bearer(), admin_token) catch e {
    return auth.key_unavailable(e)
  }

  if proof is not none {
    admin = Bearer { account_id: admin_id, token_hash: none }
    return auth.by_proof_lookup_with_id(proof, _ => :found(admin, Int(Role.admin)), account_name)
  }

  auth.by_hash_with_id(request.bearer(), hash => find_bearer(hash), account_name)
}

// ## Ending a token
// A write may be saved long after its sign-in, so each function below that returns rows to write
// first holds the caller's token. Ending a token waits for the writes that hold it. The lock is an
// advisory one because those are granted in turn, while a stream of writes that share a row's lock
// could keep it for good.

fn token_lock(account_id: Int) -> sql.Fragment<Accounts> {
  "hashtextextended(current_schema() || ' token', {account_id})"
}

// Fails if the token has ended, and otherwise keeps it from ending until the transaction does.
fn hold_token(edit tx: Tx, bearer: Bearer) {
  hash = bearer.token_hash else return
  _ = tx.one<Text>("select pg_advisory_xact_lock_shared({token_lock(bearer.account_id)})")
  if tx.one<Int>("select id from {Accounts.rows()} where token_hash = {hash}") is none {
    fail error.new(401, "That token has been revoked or replaced.", code: "token_revoked")
  }
}

// ## Accounts

pub type Accounts {}

Accounts is tables.Shared {
  name = "account"
  fixed = ["role"]
}

pub Accounts is row_ids.Table {
  Key = Int
  fn column() -> row_ids.Column { Accounts.whole().ids_in("id") }
}

pub fn accounts(_: Staff<Bearer>) -> sql.Rows<Accounts> { Accounts.rows().read_only() }

// This leaves out the admin's own, so that no stored token can outlast a change of ADMIN_TOKEN.
pub fn managed_accounts(_: Admin) -> sql.Writable<Accounts, sql.Everyone> {
  Accounts.rows().restrict_to("role <> 'admin'")
}

// Once this commits, nothing more is saved with the account's last token.
pub fn set_token(admin: Admin, edit tx: Tx, id: Int, hash: [u8; 32]?) {
  _ = tx.one<Text>("select pg_advisory_xact_lock({token_lock(id)})")
  tx.must_change("update {managed_accounts(admin)} set token_hash = {hash} where id = {id}")
}

// ## Products

pub type Products {}
Products is tables.Shared { name = "product" }

pub Products is row_ids.Table {
  Key = Int
  fn column() -> row_ids.Column { Products.whole().ids_in("id") }
}

pub fn products(_: Staff<Bearer>) -> sql.Rows<Products> { Products.rows().read_only() }

pub fn managed_products(quality: Quality, edit tx: Tx) -> sql.Writable<Products, sql.Everyone> {
  hold_token(edit tx, quality.staff.id)
  Products.rows()
}

// ## Shipments

pub type Shipments {}

Shipments is tables.Shared {
  name = "shipment"
  fixed = ["product_id"]
}

pub Shipments is row_ids.Table {
  Key = Int
  fn column() -> row_ids.Column { Shipments.whole().ids_in("id") }
}

pub type Legs {}

Legs is tables.Shared {
  name = "leg"
  fixed = ["shipment_id"]
}

pub type Readings {}
Readings is tables.Shared { name = "reading" }

pub type Voidings {}
Voidings is tables.Shared { name = "voiding" }

pub type Decisions {}
Decisions is tables.Shared { name = "decision" }

pub Decisions is row_ids.Table {
  Key = Int
  fn column() -> row_ids.Column { Decisions.whole().ids_in("id") }
}

pub fn decisions(_: Staff<Bearer>) -> sql.Rows<Decisions> { Decisions.rows().read_only() }

pub type Corrections {}
Corrections is tables.Shared { name = "correction" }

pub Corrections is row_ids.Table {
  Key = Int
  fn column() -> row_ids.Column { Corrections.whole().ids_in("id") }
}

pub fn corrections(_: Staff<Bearer>) -> sql.Rows<Corrections> { Corrections.rows().read_only() }

pub type CorrectedReadings {}
CorrectedReadings is tables.Shared { name = "corrected_reading" }

pub fn corrected_readings(_: Staff<Bearer>) -> sql.Rows<CorrectedReadings> {
  CorrectedReadings.rows().read_only()
}

pub fn shipments(_: Staff<Bearer>) -> sql.Rows<Shipments> { Shipments.rows().read_only() }

// Adding a shipment is the one write that needs no lock.
pub fn new_shipments(staff: Staff<Bearer>, edit tx: Tx) -> sql.Writable<Shipments, sql.Everyone> {
  hold_token(edit tx, staff.id)
  Shipments.rows()
}

pub fn all_legs(_: Staff<Bearer>) -> sql.Rows<Legs> { Legs.rows().read_only() }

// Staff see every leg, and a custodian only their own.
pub fn visible_legs(user: MaybeStaff<Bearer>) -> sql.Rows<Legs> {
  if user.staff is some(staff) { return all_legs(staff) }
  Legs.rows().read_only().where("custodian_id = {user.caller.id.account_id}")
}

pub fn with_reference(take legs: sql.Rows<Legs>, reference: Str) -> sql.Rows<Legs> {
  legs.where(
    "shipment_id in (select shipment.id from {Shipments.rows()} where shipment.reference = {reference})"
  )
}

pub fn readings_on(legs: sql.Rows<Legs>) -> sql.Rows<Readings> {
  Readings.rows().read_only().where("leg_id in (select leg.id from {legs})")
}

pub fn voided_on(legs: sql.Rows<Legs>) -> sql.Rows<Voidings> {
  Voidings.rows().read_only().where("is_voided and leg_id in (select leg.id from {legs})")
}

// A leg that the caller may see. Its timeline is worked out from the whole shipment, which they may
// not, so package.stet lets only src/timeline_routes use these methods.
pub check VisibleLeg { pub readonly shipment_id: Int }

// Another custodian's leg gets 404, as if it didn't exist.
pub fn visible_leg(user: MaybeStaff<Bearer>, edit tx: Tx, id: Int) -> VisibleLeg {
  shipment_id = tx.one<Int>("select shipment_id from {visible_legs(user)} where id = {id}")
  VisibleLeg { shipment_id: error.found(shipment_id) }
}

pub fn VisibleLeg.shipment(self) -> sql.Rows<Shipments> {
  Shipments.rows().read_only().where("id = {@shipment_id}")
}

pub fn VisibleLeg.all_legs(self) -> sql.Rows<Legs> {
  Legs.rows().read_only().where("shipment_id = {@shipment_id}")
}

// ## Changing a shipment
// The writes to one shipment take turns, so each works out its totals from all that came before.
// Holding a Locked is the only way to write a shipment's other rows.

pub check Locked { pub readonly shipment_id: Int }

fn lock(bearer: Bearer, edit tx: Tx, id: Int) -> Locked {
  shipment_id = tx.one<Int>("select id from {Shipments.rows()} where id = {id} for update")

  // This comes second, so that ending a token doesn't have to wait for the writes in the queue.
  hold_token(edit tx, bearer)
  Locked { shipment_id: error.found(shipment_id) }
}

pub fn lock_shipment(staff: Staff<Bearer>, edit tx: Tx, id: Int) -> Locked {
  lock(staff.id, edit tx, id)
}

pub fn Locked.decisions(self, _: Quality) -> sql.Writable<Decisions, sql.Everyone> {
  Decisions.rows().restrict_to("shipment_id = {@shipment_id}")
}

pub fn Locked.legs(self) -> sql.Writable<Legs, sql.Everyone> {
  Legs.rows().restrict_to("shipment_id = {@shipment_id}")
}

pub fn Locked.shipment(self) -> sql.Writable<Shipments, sql.Everyone> {
  Shipments.rows().restrict_to("id = {@shipment_id}")
}

pub fn Locked.readings(self) -> sql.Rows<Readings> { readings_on(@legs().read_only()) }

pub fn Locked.voided(self) -> sql.Rows<Voidings> { voided_on(@legs().read_only()) }

// Holding this is the only way to add a reading.
pub check OwnLeg { pub readonly locked: Locked, leg_id: Int }

// Another custodian's leg gets 404, as if it didn't exist.
fn shipment_of_own_leg(custodian: Custodian, edit tx: Tx, leg_id: Int) -> Int {
  error.found(tx.one<Int>("""
    select shipment_id from {Legs.rows()}
    where id = {leg_id} and custodian_id = {custodian.bearer.account_id}
    """))
}

pub fn lock_own_leg(custodian: Custodian, edit tx: Tx, leg_id: Int) -> OwnLeg {
  locked = lock(custodian.bearer, edit tx, shipment_of_own_leg(custodian, edit tx, leg_id))

  // A correction may have taken the leg away while this waited for the lock.
  _ = shipment_of_own_leg(custodian, edit tx, leg_id)
  OwnLeg { locked, leg_id }
}

pub fn OwnLeg.readings(self) -> sql.Writable<Readings, sql.Everyone> {
  Readings.rows().restrict_to("leg_id = {@leg_id}")
}

// Holding this is the only way to correct a shipment.
pub check Correcting { pub readonly locked: Locked, pub readonly staff: Staff<Bearer> }

pub fn lock_to_correct(quality: Quality, edit tx: Tx, id: Int) -> Correcting {
  Correcting { locked: lock_shipment(quality.staff, edit tx, id), staff: quality.staff }
}

pub fn Correcting.corrections(self) -> sql.Writable<Corrections, sql.Everyone> {
  Corrections.rows().restrict_to("shipment_id = {@locked.shipment_id}")
}

pub fn Correcting.corrected_readings(
  self,
  correction_id: Int,
) -> sql.Writable<CorrectedReadings, sql.Everyone> {
  CorrectedReadings.rows().restrict_to("correction_id = {correction_id}")
}

pub fn Correcting.voidings(self, leg_id: Int) -> sql.Writable<Voidings, sql.Everyone> {
  Voidings.rows().restrict_to("leg_id = {leg_id}")
}
