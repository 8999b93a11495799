// Who is calling, and which rows they may reach. A statement takes each table from one of these
// functions, so a handler can't forget the rule.

import error
import json { Json }
import keys
import sql { Row }
import server/auth
import server/db { Tx }
import server/http { MaybeStaff, SignedIn, Staff }
import server/row_ids
import server/tables
import server/verbs

// ## Callers
// The library's `Staff` is anyone but a custodian. Each type below admits exactly one role.

// In order of rank, since the library knows a role by its number.
pub type Role = custodian | staff | quality | admin
pub Role is Json, Row

fn account_id(caller: SignedIn<Text>) -> Int {
  caller.id.to_int() else panic("sign_in names each caller by their account's id")
}

// Returns the caller's account id. A higher rank doesn't stand in for the role.
fn account_with_role(caller: SignedIn<Text>, role: Role) -> Int {
  claim succeeds == (caller.role == Int(role))

  if caller.role != Int(role) { fail error.forbidden("This needs the role {role}.") }
  account_id(caller)
}

fn refused_roles(allowed: Role) -> List<Str> {
  Role.all.filter(role => role != allowed).map(role => role.name)
}

pub check Admin {}

pub Admin is verbs.Caller<Text> {
  checks = refused_roles(:admin)
  fn admit(take by: SignedIn<Text>, _given: (), edit _tx: verbs.NoDatabase) -> Admin {
    _ = account_with_role(by, :admin)
    Admin {}
  }
}

pub check Quality { pub readonly id: Int, pub readonly staff: Staff<Text> }

pub Quality is verbs.Caller<Text> {
  checks = refused_roles(:quality)
  fn admit(take by: Staff<Text>, _given: (), edit _tx: verbs.NoDatabase) -> Quality {
    Quality { id: account_with_role(http.caller_of_staff(by), :quality), staff: by }
  }
}

pub check Custodian { id: Int }

pub Custodian is verbs.Caller<Text> {
  checks = refused_roles(:custodian)
  fn admit(take by: SignedIn<Text>, _given: (), edit _tx: verbs.NoDatabase) -> Custodian {
    Custodian { id: account_with_role(by, :custodian) }
  }
}

// The first migration adds this account.
const admin_id: Str = "1"

data TokenOwner is Row { id: Int, role: Role }

// The admin's token is a setting. Every other is stored, as its hash.
pub fn sign_in(request: http.SignInRequest, admin_token: keys.Key) -> auth.SignIn<Text> {
  proof = auth.verify_key("ADMIN_TOKEN", request.bearer(), admin_token) catch e {
    return auth.key_unavailable(e)
  }

  if proof is not none {
    return auth.by_proof_lookup(proof, _ => :found(copy admin_id, Int(Role.admin)))
  }

  auth.by_hash(request.bearer(), hash => {
    owner = Accounts.whole().find_by_token<TokenOwner>("token_hash", hash) else return :unknown
    :found("{owner.id}", Int(owner.role))
  })
}

// ## Accounts

pub type Accounts {}

Accounts is tables.Shared {
  name = "account"
  fixed = ["role"]
}

pub Accounts is row_ids.Table {
  Key = Int
  fn column() -> row_ids.Column { Accounts.whole().ids_in("id") }
}

pub fn accounts(_: Staff<Text>) -> sql.Rows<Accounts> { Accounts.rows().read_only() }

// This leaves out the admin's own, so that no stored token can outlast a change of ADMIN_TOKEN.
pub fn managed_accounts(_: Admin) -> sql.Writable<Accounts, sql.Everyone> {
  Accounts.rows().restrict_to("role <> 'admin'")
}

// ## Products

pub type Products {}
Products is tables.Shared { name = "product" }

pub Products is row_ids.Table {
  Key = Int
  fn column() -> row_ids.Column { Products.whole().ids_in("id") }
}

pub fn products(_: Staff<Text>) -> sql.Rows<Products> { Products.rows().read_only() }

pub fn managed_products(_: Quality) -> sql.Writable<Products, sql.Everyone> { Products.rows() }

// ## Shipments

pub type Shipments {}

Shipments is tables.Shared {
  name = "shipment"
  fixed = ["product_id"]
}

pub Shipments is row_ids.Table {
  Key = Int
  fn column() -> row_ids.Column { Shipments.whole().ids_in("id") }
}

pub type Legs {}

Legs is tables.Shared {
  name = "leg"
  fixed = ["shipment_id", "custodian_id", "started_at"]
}

pub type Readings {}
Readings is tables.Shared { name = "reading" }

pub type Decisions {}
Decisions is tables.Shared { name = "decision" }

pub Decisions is row_ids.Table {
  Key = Int
  fn column() -> row_ids.Column { Decisions.whole().ids_in("id") }
}

pub fn decisions(_: Staff<Text>) -> sql.Rows<Decisions> { Decisions.rows().read_only() }

pub fn shipments(_: Staff<Text>) -> sql.Rows<Shipments> { Shipments.rows().read_only() }

// Adding a shipment is the one write that needs no lock.
pub fn new_shipments(_: Staff<Text>) -> sql.Writable<Shipments, sql.Everyone> { Shipments.rows() }

pub fn all_legs(_: Staff<Text>) -> sql.Rows<Legs> { Legs.rows().read_only() }

// Staff see every leg, and a custodian only their own.
pub fn visible_legs(user: MaybeStaff<Text>) -> sql.Rows<Legs> {
  if user.staff is some(staff) { return all_legs(staff) }
  Legs.rows().read_only().where("custodian_id = {account_id(user.caller)}")
}

pub fn with_reference(take legs: sql.Rows<Legs>, reference: Str) -> sql.Rows<Legs> {
  legs.where(
    "shipment_id in (select shipment.id from {Shipments.rows()} where shipment.reference = {reference})"
  )
}

pub fn readings_on(legs: sql.Rows<Legs>) -> sql.Rows<Readings> {
  Readings.rows().read_only().where("leg_id in (select leg.id from {legs})")
}

// ## Changing a shipment
// The writes to one shipment take turns, so each works out its totals from all that came before.
// Holding a Locked is the only way to write a shipment's other rows.

pub check Locked { pub readonly shipment_id: Int }

fn lock(edit tx: Tx, id: Int) -> Locked {
  shipment_id = tx.one<Int>("select id from {Shipments.rows()} where id = {id} for update")
  Locked { shipment_id: error.found(shipment_id) }
}

pub fn lock_shipment(_: Staff<Text>, edit tx: Tx, id: Int) -> Locked { lock(edit tx, id) }

pub fn Locked.decisions(self, _: Quality) -> sql.Writable<Decisions, sql.Everyone> {
  Decisions.rows().restrict_to("shipment_id = {@shipment_id}")
}

pub fn Locked.legs(self) -> sql.Writable<Legs, sql.Everyone> {
  Legs.rows().restrict_to("shipment_id = {@shipment_id}")
}

pub fn Locked.shipment(self) -> sql.Writable<Shipments, sql.Everyone> {
  Shipments.rows().restrict_to("id = {@shipment_id}")
}

pub fn Locked.readings(self) -> sql.Rows<Readings> { readings_on(@legs().read_only()) }

// Holding this is the only way to add a reading.
pub check OwnLeg { pub readonly locked: Locked, leg_id: Int }

// Another custodian's leg gets 404, as if it didn't exist.
pub fn lock_own_leg(custodian: Custodian, edit tx: Tx, leg_id: Int) -> OwnLeg {
  shipment_id = tx.one<Int>(
    "select shipment_id from {Legs.rows()} where id = {leg_id} and custodian_id = {custodian.id}"
  )
  OwnLeg { locked: lock(edit tx, error.found(shipment_id)), leg_id }
}

pub fn OwnLeg.readings(self) -> sql.Writable<Readings, sql.Everyone> {
  Readings.rows().restrict_to("leg_id = {@leg_id}")
}
