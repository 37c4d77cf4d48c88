// Who is calling, and which tables they may change. A statement takes each table from one of these
// functions, so a handler can't write to one without a caller in the right role.

import error
import json { Json }
import keys
import sql { Row }
import server/auth
import server/http
import server/tables
import server/verbs

// ## Callers

// The library knows a role by its number, and takes the highest for its `Staff`.
pub type Role = support | packer | manager
pub Role is Json
pub Role is Row

// Anyone who works at the studio. They may all read runs, stock and requests.
pub type Colleague = http.SignedIn<Text>

pub type Manager = http.Staff<Text>

// A packer or a manager.
pub check Packer {}

pub Packer is verbs.Caller<Text> {
  checks = ["packer"]
  fn admit(take by: Colleague, _given: (), edit _tx: verbs.NoDatabase) -> Packer {
    require_role(by, :packer)
    Packer {}
  }
}

// One of the support staff, or a manager.
pub check Support {}

pub Support is verbs.Caller<Text> {
  checks = ["support"]
  fn admit(take by: Colleague, _given: (), edit _tx: verbs.NoDatabase) -> Support {
    require_role(by, :support)
    Support {}
  }
}

fn require_role(caller: Colleague, role: Role) {
  if caller.role != Int(role) and caller.role != Int(Role.manager) {
    fail error.forbidden("that takes the {role} role")
  }
}

// The first migration adds this account, which is a manager's.
pub const admin_id = 1

data TokenOwner is Row { id: Int, role: Role }

// The admin's token is a setting. Every other is stored, as its hash.
pub fn sign_in(request: http.SignInRequest, admin_token: keys.Key) -> auth.SignIn<Text> {
  proof = auth.verify_key("ADMIN_TOKEN", request.bearer(), admin_token) catch e {
    return auth.key_unavailable(e)
  }

  if proof is not none {
    return auth.by_proof_lookup(proof, _ => :found("{admin_id}", Int(Role.manager)))
  }

  auth.by_hash(request.bearer(), hash => {
    owner = Accounts.whole().find_by_token<TokenOwner>("token_hash", hash) else return :unknown
    :found("{owner.id}", Int(owner.role))
  })
}

// ## Tables

pub type Accounts {}

Accounts is tables.OfMember {
  name = "account"
  member_column = "id"
}

pub fn accounts(manager: Manager) -> sql.Writable<Accounts, sql.Everyone> {
  Accounts.whole().for_staff(manager)
}

pub type Runs {}

Runs is tables.Shared {
  name = "print_run"
  fixed = ["card_backs"]
}

pub fn runs() -> sql.Rows<Runs> { Runs.rows().read_only() }
pub fn runs_to_define(_: Manager) -> sql.Writable<Runs, sql.Everyone> { Runs.rows() }
pub fn runs_to_tally(_: Packer) -> sql.Writable<Runs, sql.Everyone> { Runs.rows() }

pub type Contents {}

Contents is tables.Shared {
  name = "content"
  fixed = ["run_id", "name", "kind", "design", "per_copy"]
}

pub fn contents() -> sql.Rows<Contents> { Contents.rows().read_only() }
pub fn contents_to_define(_: Manager) -> sql.Writable<Contents, sql.Everyone> { Contents.rows() }

pub type Boxes {}

Boxes is tables.Shared {
  name = "box"
  fixed = ["run_id", "origin"]
}

pub fn boxes() -> sql.Rows<Boxes> { Boxes.rows().read_only() }
pub fn boxes_to_add(_: Packer) -> sql.Writable<Boxes, sql.Everyone> { Boxes.rows() }

pub type Lots {}

Lots is tables.Shared {
  name = "lot"
  fixed = ["box_id", "run_id", "name"]
}

pub fn lots() -> sql.Rows<Lots> { Lots.rows().read_only() }
pub fn lots_to_change(_: Packer) -> sql.Writable<Lots, sql.Everyone> { Lots.rows() }

pub type Requests {}

Requests is tables.Shared {
  name = "request"
  fixed = ["run_id", "run_assumed"]
}

pub fn requests() -> sql.Rows<Requests> { Requests.rows().read_only() }
pub fn requests_to_enter(_: Support) -> sql.Writable<Requests, sql.Everyone> { Requests.rows() }
pub fn requests_to_fill(_: Packer) -> sql.Writable<Requests, sql.Everyone> { Requests.rows() }

pub type Needs {}

Needs is tables.Shared {
  name = "need"
  fixed = ["request_id", "run_id", "name", "count"]
}

pub fn needs() -> sql.Rows<Needs> { Needs.rows().read_only() }
pub fn needs_to_enter(_: Support) -> sql.Writable<Needs, sql.Everyone> { Needs.rows() }

pub type Sent {}

Sent is tables.Shared {
  name = "sent"
  fixed = ["request_id", "run_id", "name", "count"]
}

pub fn sent() -> sql.Rows<Sent> { Sent.rows().read_only() }
pub fn sent_to_add(_: Packer) -> sql.Writable<Sent, sql.Everyone> { Sent.rows() }

pub type Rebuilds {}
Rebuilds is tables.Shared { name = "rebuild" }

pub fn rebuilds() -> sql.Rows<Rebuilds> { Rebuilds.rows().read_only() }
pub fn rebuilds_to_add(_: Packer) -> sql.Writable<Rebuilds, sql.Everyone> { Rebuilds.rows() }

pub type Reused {}
Reused is tables.Shared { name = "reused" }

pub fn reused() -> sql.Rows<Reused> { Reused.rows().read_only() }
pub fn reused_to_add(_: Packer) -> sql.Writable<Reused, sql.Everyone> { Reused.rows() }

pub type WrittenOff {}
WrittenOff is tables.Shared { name = "written_off" }

pub fn written_off_to_add(_: Packer) -> sql.Writable<WrittenOff, sql.Everyone> { WrittenOff.rows() }

pub type Delivered {}
Delivered is tables.Shared { name = "delivered" }

pub fn delivered() -> sql.Rows<Delivered> { Delivered.rows().read_only() }
pub fn delivered_to_add(_: Packer) -> sql.Writable<Delivered, sql.Everyone> { Delivered.rows() }

pub type Orders {}

Orders is tables.Shared {
  name = "spare_order"
  fixed = ["run_id"]
}

pub fn orders() -> sql.Rows<Orders> { Orders.rows().read_only() }
pub fn orders_to_manage(_: Manager) -> sql.Writable<Orders, sql.Everyone> { Orders.rows() }
pub fn orders_to_receive(_: Packer) -> sql.Writable<Orders, sql.Everyone> { Orders.rows() }

pub type OrderedPieces {}

OrderedPieces is tables.Shared {
  name = "ordered"
  fixed = ["order_id", "run_id", "name", "count"]
}

pub fn ordered() -> sql.Rows<OrderedPieces> { OrderedPieces.rows().read_only() }

pub fn ordered_to_add(_: Manager) -> sql.Writable<OrderedPieces, sql.Everyone> {
  OrderedPieces.rows()
}
