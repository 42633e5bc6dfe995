// A claim asks one employer for whole blocks of one volunteer's hours.
import json { Json }
import sql { Row }
import time { Date }
import server/db { Page, Tx }
import server/http
import server/row
import server/row_ids { Id }
import server/verbs { Verbs }
import ./access { Accounts, Claims, Coordinator, Employers }
import ./calendar
import ./inputs { Paging }
import ./money { Money }
import ./pools { Pool }

pub fn add_routes(edit router: http.Router<Text>) { router.change("POST /claims/gather", gather) }

type Status = unpaid
Status is Json
Status is Row

data Claim is Json, Row {
  id: Id<Claims>,
  volunteer_id: Id<Accounts>,
  employer_id: Id<Employers>,
  made_on: Date,
  file_by: Date,  // The earliest deadline of its hours.
  minutes: Int,
  amount: Money,
  status: Status,
}

// Claims every full block that can be claimed today.
fn gather(
  coordinator: Coordinator,
  edit tx: Tx,
  filter: pools.Filter,
  paging: Paging,
) -> Page<Claim> {
  today = calendar.today()
  ready = pools.search(
    coordinator.user,
    edit tx,
    filter,
    paging.page(),
    today,
    pool => not pool.lines(today).is_empty(),
  )
  Page {
    items: ready.items.map(pool => make_claim(coordinator, edit tx, pool, today)),
    next: ready.next,
  }
}

data NewLine is Row { claim_id: Id<Claims>, shift_id: Int, minutes: Int, amount: Money }

fn make_claim(coordinator: Coordinator, edit tx: Tx, pool: Pool, today: Date) -> Claim {
  (program, lines) = (pool.program, pool.lines(today))
  file_by = program.terms.deadline(lines[0].day)
  made = row.required(tx.execute_one<Claim>("""
    insert into {access.all_claims(coordinator)}
      (volunteer_id, employer_id, made_on, file_by, minutes, amount)
    values ({program.volunteer_id}, {program.employer_id}, {today}, {file_by},
      {lines.sum(line => line.minutes)}, {lines.sum(line => line.amount)})
    returning *
    """))

  _ = tx.insert_all(
    access.all_claim_lines(coordinator),
    lines.map(line => NewLine {
      claim_id: made.id,
      shift_id: line.shift_id,
      minutes: line.minutes,
      amount: line.amount,
    }),
  )
  made
}
