// Terms can leave a volunteer over a year's cap, so long as the employer has all of their live
// claims in that year. The database enforces that, but can't say which claim is in the way.
import error
import sql { Row }
import server/db { Tx }
import server/row_ids { Id }
import ./access { Claims, Coordinator }
import ./claims

// Call this after a write that lowers a cap over these claims, or may leave one unsent.
pub fn check_unsent(coordinator: Coordinator, edit tx: Tx, rows: access.Table<Claims>) {
  unsent = rows.where(claims.is_unsent())
  over = first_over_a_cap(coordinator, edit tx, unsent) else return
  fail error.conflict(
    "Claim {over.claim_id.value} would be unsent, and over the cap for {over.year}.",
    code: "over_cap",
  )
}

// Call this for claims that are live again. They need room even if they've been sent.
pub fn check_revived(coordinator: Coordinator, edit tx: Tx, rows: access.Table<Claims>) {
  over = first_over_a_cap(coordinator, edit tx, rows) else return
  fail error.conflict(
    "Claim {over.claim_id.value} would be live again, and over the cap for {over.year}.",
    code: "over_cap",
  )
}

data ClaimYear is Row { claim_id: Id<Claims>, year: Int }

// Each volunteer looks up their own claims, and each claim its own lines. Given a join, Postgres
// may read all of the employer's for each volunteer, until it has analyzed a large gathering.
fn first_over_a_cap(
  coordinator: Coordinator,
  edit tx: Tx,
  rows: access.Table<Claims>,
) -> ClaimYear? {
  lines = access.all_claim_lines(coordinator)
  tx.one<ClaimYear>("""
    select asked.claim_id, asked.year
    from (
      select claim.volunteer_id, claim.employer_id, own.year, min(claim.id) as claim_id
      from {rows} cross join lateral (
        select distinct extract(year from line.day)::int as year
        from {lines} line where line.claim_id = claim.id) own
      group by claim.volunteer_id, claim.employer_id, own.year) asked
    where (
      select sum((
        select sum(line.amount) from {lines} line
        where line.claim_id = held.id and extract(year from line.day) = asked.year
      )) filter (where held.is_live and held.employer_id = asked.employer_id)
      from {access.all_claims(coordinator)} held
      where held.volunteer_id = asked.volunteer_id and held.last_year >= asked.year
    ) > (
      select terms.yearly_cap from {access.terms()}
      where terms.employer_id = asked.employer_id and terms.from_year <= asked.year
      order by terms.from_year desc limit 1)
    order by asked.claim_id, asked.year limit 1
    """)
}
