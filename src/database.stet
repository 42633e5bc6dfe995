// The tables, and the rules that the database checks before each commit, whoever made the change.
import server/db
import server/idempotency_sql

pub type Migrations {}

// At startup the server runs any of these that it hasn't run before. To change a table, add a step
// at the end, and never edit one that has run.
pub Migrations is db.Schema {
  steps = [
    // Another app has another id, so neither starts on the other's database.
    db.app_id("55487a0acbd7ccf1"),
    idempotency_sql.create_table,
    db.step(
      "create_host",
      """
        create table host (
          id bigserial primary key,
          name text not null,
          name_key text not null unique)
        """,
    ),
    db.step(
      "create_account",
      """
        create table account (
          id bigserial primary key,
          name text not null,
          role text not null,
          host_id bigint references host,
          token_hash bytea unique,
          check ((role = 'host') = (host_id is not null)));
        insert into account (name, role) values ('admin', 'coordinator')
        """,
    ),
    db.step(
      "create_employer",
      """
        create table employer (
          id bigserial primary key,
          name text not null,
          name_key text not null unique);
        create table terms (
          employer_id bigint not null references employer,
          from_year integer not null,
          block_minutes integer not null check (block_minutes > 0),
          per_block numeric(18, 2) not null check (per_block > 0),
          yearly_cap numeric(18, 2) not null check (yearly_cap >= 0),
          deadline_days integer not null check (deadline_days >= 0),
          deadline_from text not null,
          primary key (employer_id, from_year))
        """,
    ),
    db.step(
      "create_employment",
      """
        create table employment (
          id bigserial primary key,
          volunteer_id bigint not null references account,
          employer_id bigint not null references employer,
          employee_number text,
          first_day date not null,
          last_day date check (last_day >= first_day),
          constraint one_employer_at_a_time exclude using gist (
            int8range(volunteer_id, volunteer_id, '[]') with &&,
            daterange(first_day, last_day, '[]') with &&));
        create index employment_by_volunteer on employment (volunteer_id, first_day);
        create index employment_by_employer on employment (employer_id, employee_number)
        """,
    ),
    db.step(
      "create_shift",
      """
        create table shift (
          id bigserial primary key,
          volunteer_id bigint not null references account,
          host_id bigint not null references host,
          day date not null,
          start time not null,
          minutes integer not null check (minutes > 0),
          status text not null default 'pending',
          constraint one_shift_at_a_time exclude using gist (
            int8range(volunteer_id, volunteer_id, '[]') with &&,
            tsrange(day + start, day + start + minutes * interval '1 minute') with &&
          ) where (status <> 'rejected'));
        create index shift_by_volunteer on shift (volunteer_id, day);
        create index shift_by_host on shift (host_id, id)
        """,
    ),
    db.step(
      "create_claim",
      """
        create table claim (
          id bigserial primary key,
          volunteer_id bigint not null references account,
          employer_id bigint not null references employer,
          made_on date not null,
          file_by date not null check (file_by >= made_on),
          minutes bigint not null check (minutes > 0),
          amount numeric(18, 2) not null check (amount > 0),
          status text not null default 'unpaid',
          is_live boolean not null generated always as (status not in ('refused', 'withdrawn')) stored);
        create index claim_by_volunteer on claim (volunteer_id, id);
        create index claim_by_employer on claim (employer_id, id);
        create index claim_by_status on claim (status, id);
        create table claim_line (
          claim_id bigint not null references claim,
          shift_id bigint not null references shift,
          minutes integer not null check (minutes > 0),
          amount numeric(18, 2) not null check (amount >= 0),
          primary key (claim_id, shift_id));
        create index claim_line_by_shift on claim_line (shift_id)
        """,
    ),
  ]
}
