import ./scenes { date, usual_terms }

const acme = Id<Employers>(1)
const bolt = Id<Employers>(2)

fn worked(id: Int, day: Str, minutes: Size, hour: Int = 9) -> Shift {
  start = TimeOfDay.parse("{hour.zero_pad(2)}:00") else panic("that's a time")
  Shift { id, day: date(day), start, minutes, status: :approved, is_set_aside: false }
}

// The history of someone who has been with Acme since 2020, as of 2027-03-01.
fn at_acme(take all: List<Shift>, take lines: List<ClaimLine> = []) -> History {
  History.new(
    date("2027-03-01"),
    [Job { employer_id: acme, first_day: date("2020-01-01"), last_day: none }],
    Map.of_pairs([(acme, [DatedTerms { from_year: 2020, terms: usual_terms }])]),
    all,
    lines,
  )
}

// Shows each pool's shifts, as "id:minutes".
fn History.shown(self) -> List<Text> {
  @pools().map(pool => pool.spare.map(shift => "{shift.shift_id}:{shift.minutes}").join(" "))
}

expect at_acme([]).shown().is_empty()

test "shifts are pooled oldest first, in whatever order they're read" {
  all: List<Shift> = [
    worked(1, "2027-02-01", 10, 15),
    worked(2, "2027-02-01", 20),
    worked(3, "2027-01-31", 30, 20),
  ]
  expect at_acme(all).shown() == ["3:30 2:20 1:10"]
}

test "only a refused or a withdrawn claim gives its minutes back" {
  status = each(settlement.Status.all)
  line = ClaimLine {
    shift_id: 1,
    day: date("2027-02-01"),
    minutes: 600,
    amount: 250,
    employer_id: acme,
    status,
  }

  left = if status is :refused | :withdrawn { "1:700" } else { "1:100" }
  expect at_acme([worked(1, "2027-02-01", 700)], [line]).shown() == [left]
}

test "a claim on another employer uses none of this one's cap" {
  line = ClaimLine {
    shift_id: 9,
    day: date("2027-01-01"),
    minutes: 1200,
    amount: 500,
    employer_id: each(acme, bolt),
    status: :paid,
  }

  [pool] = at_acme([worked(1, "2027-02-01", 600)], [line]).pools() else panic("there's one pool")
  expect (pool.new_claim() is none) == (line.employer_id == acme)
}
