// Saves the claims that history.stet finds for each volunteer.
import json { Json }
import sql { Row }
import time { Date }
import server/db { Page, PageRequest, Tx }
import server/http
import server/row
import server/row_ids { Id }
import server/verbs { Verbs }
import ./access { Accounts, Claims, Coordinator }
import ./bulk_requests
import ./calendar
import ./claims { Claim, Listed }
import ./history { NewClaim }
import ./money { Money }
import ./volunteers

pub fn add_routes(edit router: http.Router<Text>) {
  router.with(http.Options { time_limit: 10m }, group => group.write("POST /claims/gather", gather))
}

data Gathered is Json { items: List<Listed> }

const volunteers_per_transaction = 50

// Claims every full block that can be claimed today. It saves in short transactions, since a long
// one would conflict with everyone who logs a shift. If it stops partway, a second call finishes.
fn gather(
  coordinator: Coordinator,
  request: http.Request,
  filter: volunteers.Filter,
  body: http.Body,
) -> Gathered {
  bulk_requests.check_nothing_is_ignored("gathering", request, body)

  var items = List<Listed>(), after: Text? = none
  loop {
    wanted = PageRequest { after, limit: volunteers_per_transaction }
    made = db.transaction(tx => gather_page(coordinator, edit tx, filter, wanted))
    items.extend(made.items)
    after = made.next
    if after is none { return Gathered { items } }
  }
}

fn gather_page(
  coordinator: Coordinator,
  edit tx: Tx,
  filter: volunteers.Filter,
  wanted: PageRequest,
) -> Page<Listed> {
  today = calendar.today()
  page = volunteers.page(coordinator.user, edit tx, filter, wanted, today)
  var items = List<Listed>()
  for volunteer in page.items {
    for new in volunteer.history.new_claims() {
      items.push(save(coordinator, edit tx, volunteer.id, new).listed(today))
    }
  }

  Page { items, next: page.next }
}

data NewLine is Row { claim_id: Id<Claims>, shift_id: Int, day: Date, minutes: Int, amount: Money }

// The claim takes the number of the volunteer's latest job at its employer that has one.
fn save(coordinator: Coordinator, edit tx: Tx, volunteer_id: Id<Accounts>, new: NewClaim) -> Claim {
  last_year = new.lines.map(line => line.day.year).max() else panic("a claim has hours")
  made = row.required(tx.execute_one<Claim>("""
    insert into {access.all_claims(coordinator)}
      (volunteer_id, employer_id, made_on, file_by, last_year, minutes, amount, employee_number)
    values ({volunteer_id}, {new.kind.employer_id}, {new.made_on}, {new.file_by}, {last_year},
      {new.minutes}, {new.amount}, (
        select employment.employee_number from {access.employments(coordinator.user)}
        where employment.volunteer_id = {volunteer_id}
          and employment.employer_id = {new.kind.employer_id}
          and employment.employee_number is not null
        order by employment.first_day desc limit 1))
    returning *
    """))

  _ = tx.insert_all(
    access.all_claim_lines(coordinator),
    new.lines.map(line => NewLine {
      claim_id: made.id,
      shift_id: line.shift_id,
      day: line.day,
      minutes: line.minutes,
      amount: line.amount,
    }),
  )
  made
}
