// A submission's sheet is the CSV that the coordinator uploads to the employer.
import csv
import error
import sql { Row }
import time { Date }
import server/db
import server/http
import server/row_ids { Id }
import server/sheets
import server/verbs { Verbs }
import ./access { Claims, Coordinator, Submissions }
import ./money { Money }

pub fn add_routes(edit router: http.Router<Text>) {
  claim before http.Router.adds(_, route, _) { route.entry is :staff }

  router.with(
    http.Options { time_limit: 2m },
    group => group.read("GET /submissions/:id/sheet", show_sheet),
  )
}

data Line is Row {
  claim_id: Id<Claims>,
  volunteer: Text,
  employee_number: Text?,
  host: Text,
  day: Date,
  minutes: Int,
  amount: Money,
}

const header: List<Text> = [
  "claim_id", "volunteer", "employee_number", "host", "day", "minutes", "amount",
]

fn Line.cells(self) -> List<Text> {
  [
    "{@claim_id.value}",
    defused(@volunteer),
    defused(@employee_number else ""),
    defused(@host),
    "{@day}",
    "{@minutes}",
    "{@amount}",
  ]
}

// Keeps a spreadsheet from running the text as a formula. csv.Writer.for_people won't do, since
// it lets -5 and +15 through, and also marks signs in the middle of a cell.
fn defused(text: Str) -> Text {
  first = text.trim_chars(ascii_set("\t\r\n")).get(0) else return text
  if first is '=' | '+' | '-' | '@' { "'{text}" } else { text }
}

// It reads in batches, since nothing limits how many shifts a submission has.
fn show_sheet(coordinator: Coordinator, id: Id<Submissions>) -> http.Response {
  lines: sql.Statement<Line> = """
    select claim.id as claim_id, account.name as volunteer, claim.employee_number, host.name as host,
      claim_line.day, claim_line.minutes, claim_line.amount
    from {access.all_claims(coordinator)}
    join {access.all_accounts(coordinator)} on account.id = claim.volunteer_id
    join {access.all_claim_lines(coordinator)} on claim_line.claim_id = claim.id
    join {access.all_shifts(coordinator)} on shift.id = claim_line.shift_id
    join {access.hosts()} on host.id = shift.host_id
    where claim.submission_id = {id}
    order by claim.id, claim_line.day, shift.start, shift.id
    """

  var sheet = csv.Writer.for_programs(','), is_empty = true
  sheet.write_row(header)
  db.each_batch<Line>(lines, batch => {
    is_empty = false
    for line in batch { sheet.write_row(line.cells()) }
  })

  // Every submission has a claim, and every claim a shift.
  if is_empty { fail error.not_found() }
  sheets.download("submission-{id.value}.csv", sheet)
}
