// Who is calling, and which rows they may reach. A statement takes each table from one of these
// functions, so a handler can't forget the rule.

import error
import json { Json }
import keys
import sql { Row }
import time { Date, TimeOfDay }
import server/auth
import server/db { Tx }
import server/http { SignedIn, Staff }
import server/row
import server/row_ids { Id }
import server/tables
import server/verbs
import ./money { Money }
import ./settlement { Status }

// ## Callers

// In order of rank, since the library knows a role by its number.
pub type Role = volunteer | host | coordinator
pub Role is Json
pub Role is Row

// A handler's first parameter is a User, who may have any role, or a Coordinator.

// A host's account acts for one host charity, which may have several.
pub type Party = volunteer | host(Id<Hosts>) | coordinator

pub check User { pub readonly id: Id<Accounts>, pub readonly party: Party }

data Account is Row { id: Id<Accounts>, role: Role, host_id: Id<Hosts>? }

pub User is verbs.Caller<Text> {
  checks = ["account"]

  fn admit(take by: SignedIn<Text>, _given: (), edit tx: Tx) -> User { user_of(by.id, edit tx) }
}

// The functions below give every row to whoever has one of these.
pub check Coordinator { pub readonly user: User } where user.party is :coordinator

pub Coordinator is verbs.Caller<Text> {
  checks = ["coordinator"]

  fn admit(take by: Staff<Text>, _given: (), edit tx: Tx) -> Coordinator {
    Coordinator { user: user_of(by.id, edit tx) }
  }
}

fn user_of(signed_in_id: Str, edit tx: Tx) -> User {
  id = signed_in_id.to_int() else panic("sign_in gives an account's number")
  account = row.required(tx.find<Account>(Accounts.rows(), id))
  party: Party = match account.role {
    :volunteer => :volunteer
    :host => :host(account.host_id else panic("the table requires a host's host_id"))
    :coordinator => :coordinator
  }

  User { id: account.id, party }
}

// A migration adds this account, which is the first coordinator.
const admin_id: Str = "1"

// The admin's token is a setting. Every other is stored, as its hash.
pub fn sign_in(request: http.SignInRequest, admin_token: keys.Key) -> auth.SignIn<Text> {
  proof = auth.verify_key("ADMIN_TOKEN", request.bearer(), admin_token) catch e {
    return auth.key_unavailable(e)
  }

  if proof is not none {
    return auth.by_proof_lookup(proof, _ => :found(copy admin_id, Int(Role.coordinator)))
  }

  auth.by_hash(request.bearer(), hash => {
    owner = Accounts.whole().find_by_token<Account>("token_hash", hash) else return :unknown
    :found("{owner.id.value}", Int(owner.role))
  })
}

// ## Tables

// Every row of a table, or those that a rule here has picked out.
pub type Table<T> = sql.Writable<T, sql.Everyone>

pub type Hosts {}
Hosts is tables.Shared { name = "host" }

pub Hosts is row_ids.Table {
  Key = Int
  fn column() -> row_ids.Column { Hosts.whole().ids_in("id") }
}

pub fn hosts() -> sql.Rows<Hosts> { Hosts.rows().read_only() }
pub fn all_hosts(_: Coordinator) -> Table<Hosts> { Hosts.rows() }

pub type Accounts {}

Accounts is tables.Shared {
  name = "account"
  fixed = ["role", "host_id"]
}

pub Accounts is row_ids.Table {
  Key = Int
  fn column() -> row_ids.Column { Accounts.whole().ids_in("id") }
}

pub fn all_accounts(_: Coordinator) -> Table<Accounts> { Accounts.rows() }

// Call this before a write that could overlap another of the volunteer's shifts or jobs. Two such
// writes can otherwise deadlock in the constraint. It's an update and not just a lock, so that one
// which had to wait is run again, and sees what the other saved.
pub fn take_turn(edit tx: Tx, volunteer_id: Id<Accounts>) {
  tx.execute("update {Accounts.rows()} set name = name where id = {volunteer_id}")
}

// A host sees who has logged a shift with it.
pub fn visible_accounts(user: User) -> sql.Rows<Accounts> {
  Accounts.rows().read_only().where(match user.party {
    :volunteer => "id = {user.id}"
    :host(_) => "id = {user.id} or id in (select shift.volunteer_id from {shifts(user)})"
    :coordinator => "true"
  })
}

// The volunteers whose jobs and claims the user may see.
pub fn volunteers(user: User) -> sql.Rows<Accounts> {
  Accounts.rows().read_only().where(match user.party {
    :volunteer => "id = {user.id}"
    :host(_) => "false"
    :coordinator => "role = 'volunteer'"
  })
}

pub type Employers {}
Employers is tables.Shared { name = "employer" }

pub Employers is row_ids.Table {
  Key = Int
  fn column() -> row_ids.Column { Employers.whole().ids_in("id") }
}

pub fn employers() -> sql.Rows<Employers> { Employers.rows().read_only() }
pub fn all_employers(_: Coordinator) -> Table<Employers> { Employers.rows() }

pub type EmployerTerms {}
EmployerTerms is tables.Shared { name = "terms" }

pub fn terms() -> sql.Rows<EmployerTerms> { EmployerTerms.rows().read_only() }
pub fn all_terms(_: Coordinator) -> Table<EmployerTerms> { EmployerTerms.rows() }

pub type Employments {}

Employments is tables.Shared {
  name = "employment"
  fixed = ["volunteer_id"]
}

pub Employments is row_ids.Table {
  Key = Int
  fn column() -> row_ids.Column { Employments.whole().ids_in("id") }
}

pub fn employments(user: User) -> Table<Employments> {
  Employments.rows().restrict_to(match user.party {
    :volunteer => "volunteer_id = {user.id}"
    :host(_) => "false"
    :coordinator => "true"
  })
}

pub type Shifts {}

Shifts is tables.Shared {
  name = "shift"
  fixed = ["volunteer_id", "host_id"]
}

pub Shifts is row_ids.Table {
  Key = Int
  fn column() -> row_ids.Column { Shifts.whole().ids_in("id") }
}

pub fn all_shifts(_: Coordinator) -> Table<Shifts> { Shifts.rows() }

pub fn shifts(user: User) -> sql.Rows<Shifts> {
  Shifts.rows().read_only().where(match user.party {
    :volunteer => "volunteer_id = {user.id}"
    :host(host_id) => "host_id = {host_id}"
    :coordinator => "true"
  })
}

pub fn shifts_to_log(user: User) -> Table<Shifts> {
  if user.party is not :volunteer { fail error.forbidden("Only a volunteer logs shifts.") }
  Shifts.rows().restrict_to("volunteer_id = {user.id}")
}

pub fn shifts_to_decide(user: User) -> Table<Shifts> {
  :host(host_id) = user.party else fail error.forbidden("Only its host decides on a shift.")
  Shifts.rows().where("host_id = {host_id}")
}

// This looks at every host's shifts, so it only says yes or no.
pub fn is_time_taken(
  edit tx: Tx,
  volunteer_id: Id<Accounts>,
  day: Date,
  start: TimeOfDay,
  minutes: Int,
  except: Id<Shifts>?,
) -> Bool {
  row.required(tx.one<Bool>("""
    select exists (
      select 1 from {Shifts.rows()}
      where volunteer_id = {volunteer_id} and day = {day} and status <> 'rejected'
        and id is distinct from {except}
        and (day + start, minutes * interval '1 minute')
          overlaps (day + {start}::time, {minutes} * interval '1 minute'))
    """))
}

pub type Claims {}

Claims is tables.Shared {
  name = "claim"
  fixed = [
    "volunteer_id", "employer_id", "employee_number", "made_on", "last_year", "minutes", "amount",
  ]
}

pub Claims is row_ids.Table {
  Key = Int
  fn column() -> row_ids.Column { Claims.whole().ids_in("id") }
}

pub fn claims(user: User) -> sql.Rows<Claims> {
  Claims.rows().read_only().where(match user.party {
    :volunteer => "volunteer_id = {user.id}"
    :host(_) => "false"
    :coordinator => "true"
  })
}

pub fn all_claims(_: Coordinator) -> Table<Claims> { Claims.rows() }

// A host may not see claims, so this only says yes or no.
pub fn is_in_live_claim(user: User, edit tx: Tx, id: Id<Shifts>) -> Bool {
  row.required(tx.one<Bool>("""
    select exists (
      select 1 from {shifts(user)}
      join {ClaimLines.rows()} on claim_line.shift_id = shift.id
      join {Claims.rows()} on claim.id = claim_line.claim_id
      where shift.id = {id} and claim.is_live)
    """))
}

pub type ClaimLines {}

ClaimLines is tables.Shared {
  name = "claim_line"
  fixed = ["claim_id", "shift_id", "day", "minutes", "amount"]
}

pub fn claim_lines(user: User) -> sql.Rows<ClaimLines> {
  ClaimLines.rows().read_only().where(match user.party {
    :volunteer | :host(_) => "claim_id in (select claim.id from {claims(user)})"
    :coordinator => "true"
  })
}

pub fn all_claim_lines(_: Coordinator) -> Table<ClaimLines> { ClaimLines.rows() }

pub type Submissions {}

Submissions is tables.Shared {
  name = "submission"
  fixed = ["employer_id", "sent_on"]
}

pub Submissions is row_ids.Table {
  Key = Int
  fn column() -> row_ids.Column { Submissions.whole().ids_in("id") }
}

pub fn all_submissions(_: Coordinator) -> Table<Submissions> { Submissions.rows() }

pub type Payments {}

Payments is tables.Shared {
  name = "payment"
  fixed = ["employer_id", "amount"]
}

pub Payments is row_ids.Table {
  Key = Int
  fn column() -> row_ids.Column { Payments.whole().ids_in("id") }
}

pub fn all_payments(_: Coordinator) -> Table<Payments> { Payments.rows() }

pub type PaymentLines {}
PaymentLines is tables.Shared { name = "payment_line" }

pub fn all_payment_lines(_: Coordinator) -> Table<PaymentLines> { PaymentLines.rows() }

pub type Allocations {}
Allocations is tables.Shared { name = "allocation" }

pub fn all_allocations(_: Coordinator) -> Table<Allocations> { Allocations.rows() }

pub type Credits {}
Credits is tables.Shared { name = "credit" }

pub fn all_credits(_: Coordinator) -> Table<Credits> { Credits.rows() }

// The hosts whose money the user may see.
pub fn hosts_with_balances(user: User) -> sql.Rows<Hosts> {
  hosts().where(match user.party {
    :volunteer => "false"
    :host(host_id) => "id = {host_id}"
    :coordinator => "true"
  })
}

pub fn credits(user: User) -> sql.Rows<Credits> {
  Credits.rows().read_only().where("host_id in (select host.id from {hosts_with_balances(user)})")
}

// A host's part of a claim, less what it has been allocated. This doesn't show whose claim it is.
pub data Owed is Row { claim_id: Id<Claims>, status: Status, host_id: Id<Hosts>, amount: Money }

// Each line looks up its own shift. Given a join, Postgres may read every shift for each claim
// until it has analyzed the lines of a large gathering.
pub fn owed(user: User) -> sql.Rows<Owed> {
  """
    select claim.id as claim_id, claim.status, part.host_id,
      part.amount - (
        select coalesce(sum(allocation.amount), 0) from {Allocations.rows()}
        where allocation.claim_id = claim.id and allocation.host_id = part.host_id) as amount
    from {Claims.rows()}
    cross join lateral (
      select (select shift.host_id from {Shifts.rows()} where shift.id = claim_line.shift_id) as host_id,
        sum(claim_line.amount) as amount
      from {ClaimLines.rows()} where claim_line.claim_id = claim.id group by 1) part
    where part.host_id in (select host.id from {hosts_with_balances(user)})
    """
}

pub type Payouts {}
Payouts is tables.Shared { name = "payout" }

pub Payouts is row_ids.Table {
  Key = Int
  fn column() -> row_ids.Column { Payouts.whole().ids_in("id") }
}

pub fn all_payouts(_: Coordinator) -> Table<Payouts> { Payouts.rows() }

pub fn payouts(user: User) -> sql.Rows<Payouts> {
  Payouts.rows().read_only().where("host_id in (select host.id from {hosts_with_balances(user)})")
}
