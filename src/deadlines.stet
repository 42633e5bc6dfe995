// An unpaid claim's file_by follows its employer's terms.
import sql { Row }
import time { Date }
import server/db { Tx }
import server/row_ids { Id }
import ./access { Claims, Coordinator }

data LineDeadline is Row { claim_id: Id<Claims>, deadline: Date? }

// Brings file_by up to date, for claims that are unpaid, or have been since the terms changed.
// If that left an hour with no terms, the database refuses the commit.
pub fn follow_terms(coordinator: Coordinator, edit tx: Tx, rows: access.Table<Claims>) {
  // Within a year, a claim's first day has its earliest deadline.
  lines: sql.Rows<LineDeadline> = """
    select first.claim_id, (
      select terms.deadline_days + case terms.deadline_from
        when 'shift' then first.day
        when 'year_end' then make_date(extract(year from first.day)::int, 12, 31) end
      from {access.terms()}
      where terms.employer_id = claim.employer_id and terms.from_year <= extract(year from first.day)
      order by terms.from_year desc limit 1) as deadline
    from (
      select claim_line.claim_id, min(claim_line.day) as day
      from {access.all_claim_lines(coordinator)}
      group by claim_line.claim_id, extract(year from claim_line.day)) first
    join {access.all_claims(coordinator)} on claim.id = first.claim_id
    """
  tx.execute("""
    update {rows}
    set file_by = (select min(line.deadline) from {lines} line where line.claim_id = claim.id)
    where file_by <> (select min(line.deadline) from {lines} line where line.claim_id = claim.id)
    """)
}
