// Employers, and the terms on which they give.
import error
import json { Json }
import sql { Row }
import time { Year }
import unicode
import server/db { Page, Tx }
import server/http { Created }
import server/row_ids { Id }
import server/verbs { Verbs }
import ./access { Coordinator, Employers, User }
import ./caps
import ./database
import ./deadlines
import ./inputs { Name, Paging }
import ./money { Money }
import ./terms { DatedTerms, Terms }

pub fn add_routes(edit router: http.Router<Text>) {
  router.query("GET /employers", list_employers)
  router.change("POST /employers", add_employer)
  router.query("GET /employers/:id/terms", list_terms)

  // The database checks the employer's claims from that year on against the new terms.
  router.with(http.Options { time_limit: database.long_write_limit }, group => {
    group.change("PUT /employers/:id/terms/:from_year", set_terms)
    group.change("DELETE /employers/:id/terms/:from_year", remove_terms)
  })
}

data Employer is Json, Row { id: Id<Employers>, name: Text }

pub fn check_exists(edit tx: Tx, id: Id<Employers>) {
  if tx.find<Employer>(access.employers(), id) is none {
    fail error.not_found("There's no such employer.")
  }
}

fn list_employers(_: User, edit tx: Tx, paging: Paging) -> Page<Employer> {
  tx.page<Employer>(access.employers(), "id", paging.page())
}

data NewEmployer is Json { name: Name }

fn add_employer(coordinator: Coordinator, edit tx: Tx, new: NewEmployer) -> Created<Employer> {
  added = tx.execute_one<Employer>("""
    insert into {access.all_employers(coordinator)} (name, name_key)
    values ({new.name}, {unicode.name_key(new.name)})
    on conflict (name_key) do nothing returning *
    """)
  Created(added else fail error.conflict("An employer already has that name.", code: "name_taken"))
}

fn list_terms(_: User, edit tx: Tx, id: Id<Employers>, paging: Paging) -> Page<DatedTerms> {
  check_exists(edit tx, id)
  tx.page<DatedTerms>(access.terms().where("employer_id = {id}"), "from_year", paging.page())
}

fn set_terms(
  coordinator: Coordinator,
  edit tx: Tx,
  id: Id<Employers>,
  from_year: Year,
  new: Terms,
) {
  check_exists(edit tx, id)
  old_cap = cap_in(edit tx, id, from_year)
  tx.execute("""
    insert into {access.all_terms(coordinator)}
      (employer_id, from_year, block_minutes, per_block, yearly_cap, deadline_days, deadline_from)
    values ({id}, {from_year}, {new.block_minutes}, {new.per_block}, {new.yearly_cap},
      {new.deadline_days}, {new.deadline_from})
    on conflict (employer_id, from_year) do update set
      block_minutes = excluded.block_minutes, per_block = excluded.per_block,
      yearly_cap = excluded.yearly_cap, deadline_days = excluded.deadline_days,
      deadline_from = excluded.deadline_from
    """)
  follow_change(coordinator, edit tx, id, from_year, old_cap)
}

fn remove_terms(coordinator: Coordinator, edit tx: Tx, id: Id<Employers>, from_year: Year) {
  old_cap = cap_in(edit tx, id, from_year)
  tx.must_change(
    "delete from {access.all_terms(coordinator)} where employer_id = {id} and from_year = {from_year}"
  )
  follow_change(coordinator, edit tx, id, from_year, old_cap)
}

fn cap_in(edit tx: Tx, id: Id<Employers>, year: Year) -> Money? {
  tx.one<Money>("""
    select yearly_cap from {access.terms()} where employer_id = {id} and from_year <= {year}
    order by from_year desc limit 1
    """)
}

// The years whose terms changed all had `old_cap`, and all have the same one now.
fn follow_change(
  coordinator: Coordinator,
  edit tx: Tx,
  id: Id<Employers>,
  from_year: Year,
  old_cap: Money?,
) {
  // Next year's terms are the usual change. One lookup shows that they affect no claim.
  own = access.all_claims(coordinator).where("employer_id = {id}")
  last_year = tx.one<Int>("select last_year from {own} order by last_year desc limit 1") else return
  if last_year < from_year { return }

  rows = own.where("last_year >= {from_year}")
  if old_cap is some(before) and cap_in(edit tx, id, from_year) is some(after) and after < before {
    caps.check_unsent(coordinator, edit tx, rows)
  }

  deadlines.follow_terms(coordinator, edit tx, rows.where("status = 'unpaid'"))
}
