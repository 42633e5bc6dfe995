// What could be claimed today, and who is just short of another grant.
import json { Json }
import time { Date }
import server/db { Page, PageRequest, Tx }
import server/http
import server/row_ids { Id }
import server/verbs { Verbs }
import ./access { Accounts, Employers, User }
import ./blocks { Shortfall }
import ./calendar
import ./history { Pool }
import ./inputs { Paging }
import ./money { Money }
import ./privacy
import ./volunteers { Volunteer }

pub fn add_routes(edit router: http.Router<Text>) {
  router.query("GET /prospects", list_prospects)
  router.query("GET /prospects/just-short", list_just_short)
}

data Prospect is Json {
  volunteer_id: Id<Accounts>,
  volunteer_name: Text,
  employer_id: Id<Employers>,
  spare_minutes: Int,
  next_deadline: Date,  // The earliest deadline of those minutes.
  claimable: Money,     // What gathering would ask for today.
  next_grant: Shortfall?,
}

// Goes through the volunteers until it has a page's worth of pools that `keep` accepts. So a page
// is only short if it's the last.
fn search(
  user: User,
  edit tx: Tx,
  filter: volunteers.Filter,
  wanted: PageRequest,
  keep: fn(Pool) -> Bool,
) -> Page<Prospect> {
  claim if succeeds {
    result.items.all(each => privacy.sees_records_of(user, each.volunteer_id))
  }

  today = calendar.today()
  var items = List<Prospect>(), after = copy wanted.after
  loop {
    page = volunteers.page(user, edit tx, filter, PageRequest { after, limit: wanted.limit }, today)
    for volunteer in page.items {
      for pool in volunteer.history.pools() {
        if keep(pool) { items.push(shown(volunteer, pool)) }
      }
    }

    after = page.next
    if after is none or items.size >= wanted.limit { return Page { items, next: after } }
  }
}

fn shown(volunteer: Volunteer, pool: Pool) -> Prospect {
  Prospect {
    volunteer_id: volunteer.id,
    volunteer_name: volunteer.name,
    employer_id: pool.kind.employer_id,
    spare_minutes: pool.spare.sum(shift => shift.minutes),
    next_deadline: pool.next_deadline(),
    claimable: pool.new_claim()?.amount else 0,
    next_grant: pool.next_grant(),
  }
}

fn list_prospects(
  user: User,
  edit tx: Tx,
  filter: volunteers.Filter,
  paging: Paging,
) -> Page<Prospect> {
  search(user, edit tx, filter, paging.page(), _ => true)
}

data Nearness is http.Query { within_minutes: Size = 180 }

fn list_just_short(
  user: User,
  edit tx: Tx,
  filter: volunteers.Filter,
  near: Nearness,
  paging: Paging,
) -> Page<Prospect> {
  search(user, edit tx, filter, paging.page(), pool => pool.is_just_short(near.within_minutes))
}
