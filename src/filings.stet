// A filing is one claim, with all that an employer's form asks for.
import error
import format
import json { Json }
import sql { Row }
import time { Date }
import server/db { Tx }
import server/http
import server/row
import server/row_ids { Id }
import server/verbs { Verbs }
import ./access { Claims, Hosts, Shifts, User }
import ./calendar
import ./claims { Claim, Listed }
import ./money { Money }
import ./privacy

pub fn add_routes(edit router: http.Router<Text>) { router.query("GET /claims/:id", show_claim) }

data Filer is Json { name: Text, employee_number: Text? }

data ClaimedShift is Json, Row {
  shift_id: Id<Shifts>,
  host_id: Id<Hosts>,
  host_name: Text,
  day: Date,
  minutes: Int,
  amount: Money,
}

data Filing is Json { listed: format.Flat<Listed>, volunteer: Filer, shifts: List<ClaimedShift> }

fn show_claim(user: User, edit tx: Tx, id: Id<Claims>) -> Filing {
  claim if succeeds {
    privacy.sees_records_of(user, result.listed.value.details.value.volunteer_id)
  }

  found = error.found(privacy.find<Claim>(user, edit tx, access.claims(user), id))
  name = row.required(
    tx.one<Text>("select name from {access.visible_accounts(user)} where id = {found.volunteer_id}")
  )
  volunteer = Filer { name, employee_number: found.employee_number }

  shifts = tx.all<ClaimedShift>("""
    select shift.id as shift_id, host.id as host_id, host.name as host_name, claim_line.day,
      claim_line.minutes, claim_line.amount
    from {access.claim_lines(user)}
    join {access.shifts(user)} on shift.id = claim_line.shift_id
    join {access.hosts()} on host.id = shift.host_id
    where claim_line.claim_id = {id}
    order by claim_line.day, shift.start, shift.id
    """)
  Filing { listed: format.Flat(found.listed(calendar.today())), volunteer, shifts }
}
