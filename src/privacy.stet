// A second wall behind access.stet. That picks a caller's rows in SQL, which a proof can't follow.
// So each private row that's paged or found is also tested here, and a wrong one ends the request.
import sql
import server/db { Page, PageRequest, Tx }
import server/row_ids { Id }
import ./access { Accounts, Hosts, Role, User }

// Whose a record is.
pub type Owner =
  | volunteer(Id<Accounts>)
  | host(Id<Hosts>)
  | volunteer_and_host(Id<Accounts>, Id<Hosts>)
  | account(Id<Accounts>, Role)

pub trait Private { owner(self) -> Owner }

pub spec fn sees_records_of(user: User, volunteer_id: Id<Accounts>) -> Bool {
  user.party is :coordinator or (user.party is :volunteer and user.id == volunteer_id)
}

pub spec fn acts_for(user: User, host_id: Id<Hosts>) -> Bool {
  user.party is :coordinator or (user.party is :host(own) and own == host_id)
}

// Only the statement knows which volunteers have logged a shift with a host.
pub spec fn sees_account(user: User, id: Id<Accounts>, role: Role) -> Bool {
  user.party is :coordinator or user.id == id or (user.party is :host(_) and role == :volunteer)
}

fn may_see(user: User, owner: Owner) -> Bool {
  claim result == match owner {
    :volunteer(id) => sees_records_of(user, id)
    :host(id) => acts_for(user, id)
    :volunteer_and_host(volunteer_id, host_id) =>
      sees_records_of(user, volunteer_id) or acts_for(user, host_id)
    :account(id, role) => sees_account(user, id, role)
  }

  match user.party {
    :coordinator => true
    :volunteer => match owner {
      :volunteer(id) | :volunteer_and_host(id, _) | :account(id, _) => id == user.id
      :host(_) => false
    }
    :host(own) => match owner {
      :host(id) | :volunteer_and_host(_, id) => id == own
      :account(id, role) => id == user.id or role == :volunteer
      :volunteer(_) => false
    }
  }
}

pub inline fn page<R: sql.Row + Private>(
  user: User,
  edit tx: Tx,
  rows: any sql.Readable,
  order: sql.Order<R>,
  wanted: PageRequest,
) -> Page<R> {
  found = tx.page<R>(rows, order, wanted)
  if not found.items.all(item => may_see(user, item.owner())) {
    panic("a page has someone else's row")
  }

  found
}

pub inline fn find<R: sql.Row + Private>(
  user: User,
  edit tx: Tx,
  rows: any sql.Readable,
  id: any sql.Param,
) -> R? {
  found = try tx.find<R>(rows, id)
  if not may_see(user, found.owner()) { panic("someone else's row was found") }
  found
}
