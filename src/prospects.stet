// What could be claimed today, and who is just short of another grant.
import json { Json }
import time { Date }
import server/db { Page, PageRequest, Tx }
import server/http
import server/row_ids { Id }
import server/verbs { Verbs }
import ./access { Accounts, Employers, User }
import ./blocks { Shortfall }
import ./calendar
import ./inputs { Paging }
import ./money { Money }
import ./pools { Pool }

pub fn add_routes(edit router: http.Router<Text>) {
  router.query("GET /prospects", list_prospects)
  router.query("GET /prospects/just-short", list_just_short)
}

data Prospect is Json {
  volunteer_id: Id<Accounts>,
  volunteer_name: Text,
  employer_id: Id<Employers>,
  spare_minutes: Int,
  next_deadline: Date,  // The earliest deadline of those minutes.
  claimable: Money,     // What gathering would ask for today.
  next_grant: Shortfall?,
}

// Nobody can add to a pool from a job that they've left, or whose block or grant has been replaced.
fn next_grant(pool: Pool, today: Date) -> Shortfall? {
  if not pool.is_current { return none }
  blocks.shortfall(pool.offer, today, pool.spare, pool.claimed)
}

// Goes through the volunteers until it has a page's worth of pools that `keep` accepts. So a page
// is only short if it's the last.
fn search(
  user: User,
  edit tx: Tx,
  filter: pools.Filter,
  wanted: PageRequest,
  today: Date,
  keep: fn(Pool) -> Bool,
) -> Page<Pool> {
  var items = List<Pool>(), after = copy wanted.after
  loop {
    page =
      pools.of_volunteers(user, edit tx, filter, PageRequest { after, limit: wanted.limit }, today)
    items.append(page.items.filter(pool => keep(pool)))
    after = page.next
    if after is none or items.size >= wanted.limit { return Page { items, next: after } }
  }
}

fn shown(page: Page<Pool>, today: Date) -> Page<Prospect> {
  items = page.items.map(pool => Prospect {
    volunteer_id: pool.program.volunteer_id,
    volunteer_name: pool.program.volunteer_name,
    employer_id: pool.program.employer_id,
    spare_minutes: pool.spare.sum(shift => shift.minutes),
    next_deadline: pool.spare.map(shift => shift.deadline).min() else panic("no pool is empty"),
    claimable: pool.lines(today).sum(line => line.amount),
    next_grant: next_grant(pool, today),
  })

  Page { items, next: page.next }
}

fn list_prospects(user: User, edit tx: Tx, filter: pools.Filter, paging: Paging) -> Page<Prospect> {
  today = calendar.today()
  shown(search(user, edit tx, filter, paging.page(), today, _ => true), today)
}

data Nearness is http.Query { within_minutes: Size = 180 }

fn list_just_short(
  user: User,
  edit tx: Tx,
  filter: pools.Filter,
  near: Nearness,
  paging: Paging,
) -> Page<Prospect> {
  today = calendar.today()
  found = search(user, edit tx, filter, paging.page(), today, pool => {
    next_grant(pool, today) is some(next) and next.minutes_short <= near.within_minutes
  })

  shown(found, today)
}
