-- The tables and rules as they are today, once every step in migrations.stet has run. This file is
-- for reading, and the server never runs it. test/schema.py fails if its columns, constraints or
-- indexes differ from a migrated database's, or if it doesn't list just the checks that are in force.
--
-- Three things enforce a rule:
-- - A constraint, which is written out here.
-- - A "rule", which is the server/db_rules step of that name. It's checked at the commit, and holds
--   at any isolation level.
-- - A "trigger", which is also checked at the commit. Those that check caps and terms rely on every
--   writer being serializable. Each gives, in brackets, the names by which it refuses a write.
--
-- A name_key or a reference_key is its text without case or outer spaces. The libraries' own tables
-- are left out.

create table host (
  id bigserial primary key,
  name text not null,
  name_key text not null unique);

-- Account 1 is the first coordinator.
create table account (
  id bigserial primary key,
  name text not null,
  role text not null,  -- volunteer, host or coordinator
  host_id bigint references host,
  token_hash bytea unique,
  check ((role = 'host') = (host_id is not null)));

create table employer (
  id bigserial primary key,
  name text not null,
  name_key text not null unique);

-- They cover the hours that are worked from from_year, until the year of the next terms.
create table terms (
  employer_id bigint not null references employer,
  from_year integer not null,
  block_minutes integer not null check (block_minutes > 0),
  per_block numeric(18, 2) not null check (per_block > 0),
  yearly_cap numeric(18, 2) not null check (yearly_cap >= 0),
  deadline_days integer not null check (deadline_days >= 0),
  deadline_from text not null,  -- shift or year_end
  primary key (employer_id, from_year));
-- rule terms_keep_their_employer_and_year: Neither is ever updated.
-- rule live_claims_keep_their_terms: Deleting terms leaves no live claim's hours without any.
-- trigger terms_come_or_go: Adding or deleting terms leaves no unsent claim over a cap.
--   (unsent_claim_is_within_the_cap)
-- trigger cap_is_lowered: Nor does lowering their cap. (unsent_claim_is_within_the_cap)

create table employment (
  id bigserial primary key,
  volunteer_id bigint not null references account,
  employer_id bigint not null references employer,
  employee_number text,
  first_day date not null,
  last_day date check (last_day >= first_day),
  constraint one_employer_at_a_time exclude using gist (
    int8range(volunteer_id, volunteer_id, '[]') with &&,
    daterange(first_day, last_day, '[]') with &&));
create index employment_by_volunteer on employment (volunteer_id, first_day);
create index employment_by_employer on employment (employer_id, employee_number);

create table shift (
  id bigserial primary key,
  volunteer_id bigint not null references account,
  host_id bigint not null references host,
  day date not null,
  start time not null,
  minutes integer not null check (minutes > 0),
  status text not null default 'pending',  -- or approved or rejected
  is_set_aside boolean not null default false,
  constraint one_shift_at_a_time exclude using gist (
    int8range(volunteer_id, volunteer_id, '[]') with &&,
    tsrange(day + start, day + start + minutes * interval '1 minute') with &&
  ) where (status <> 'rejected'));
create index shift_by_volunteer on shift (volunteer_id, day);
create index shift_by_host on shift (host_id, id);
-- rule hours_are_claimed_once: Live claims have no more of a shift than its host approved.
-- rule claims_go_to_the_days_employer: A live claim that has a shift is its volunteer's, and is on
--   the employer that they had that day.
-- rule claimed_shifts_keep_their_day: A shift is on the day that each of its live claims has for it.

create table submission (
  id bigserial primary key,
  employer_id bigint not null references employer,
  reference text not null,
  reference_key text not null,
  sent_on date not null,
  unique (employer_id, reference_key),
  unique (id, employer_id, sent_on));

create table claim (
  id bigserial primary key,
  volunteer_id bigint not null references account,
  employer_id bigint not null references employer,
  made_on date not null,
  file_by date not null,  -- A corrected deadline can put this before made_on or sent_on.
  minutes bigint not null check (minutes > 0),
  amount numeric(18, 2) not null check (amount > 0),
  status text not null default 'unpaid',  -- or paid, short_paid, refused or withdrawn
  is_live boolean not null generated always as (status not in ('refused', 'withdrawn')) stored,
  paid numeric(18, 2) not null default 0,
  refusal text,
  employee_number text,
  submission_id bigint,
  sent_on date,
  last_year integer not null,  -- Terms from a later year can't affect the claim, so they skip it.
  constraint paid_no_more_than_asked check (paid between 0 and amount),
  constraint paid_hours_stay_claimed check (is_live or paid = 0),
  constraint claim_agrees_with_its_submission foreign key (submission_id, employer_id, sent_on)
    references submission (id, employer_id, sent_on),
  constraint submitted_claim_has_a_date check ((submission_id is null) = (sent_on is null)),
  constraint claim_is_sent_once_made check (sent_on >= made_on),
  constraint sent_hours_stay_claimed check (submission_id is null or status <> 'withdrawn'));
create index claim_by_volunteer on claim (volunteer_id, id);
create index claim_by_employer on claim (employer_id, id);
create index claim_by_status on claim (status, id);
create index claim_by_number on claim (employer_id, employee_number);
create index claim_by_submission on claim (submission_id, id) where submission_id is not null;
create index claim_by_last_year on claim (employer_id, last_year);
-- rule claim_adds_up: Its minutes and amount are the sums of its lines'.
-- rule claim_has_its_last_year: last_year is the year of its latest line.
-- rule claim_agrees_with_its_payments: paid is the sum of what payments' lines have paid it.
-- rule lines_are_claimed_in_time: A new claim's file_by is the earliest of its lines' deadlines, each
--   by the terms of its own year.
-- rule claim_is_made_in_time: A new claim's file_by isn't before its made_on.
-- rule claim_is_sent_once_and_in_time: It only goes into a submission that's dated by its file_by,
--   and only leaves one that's deleted.
-- trigger claim_is_made: A new live claim has terms for each of its years, and is within their caps.
--   (live_claim_has_terms, live_claim_is_within_the_cap)
-- trigger claim_asks_anew: So is one that's live again, or has a new volunteer, employer or amount.
--   (live_claim_has_terms, live_claim_is_within_the_cap)
-- trigger claim_is_unsent: One that becomes unsent is within its years' caps.
--   (unsent_claim_is_within_the_cap)
-- trigger claim_takes_other_lines: Its id and minutes never change, so it can't gain a line.
--   (claim_keeps_its_lines)

-- The part of one shift that a claim has.
create table claim_line (
  claim_id bigint not null references claim,
  shift_id bigint not null references shift,
  minutes integer not null check (minutes > 0),
  amount numeric(18, 2) not null check (amount >= 0),
  day date not null,  -- What the employer is told. The shift can move once the claim isn't live.
  primary key (claim_id, shift_id));
create index claim_line_by_shift on claim_line (shift_id);
-- rule claim_line_is_final: A line is never updated.
-- trigger line_is_deleted: A line is only deleted with its claim. (claim_keeps_its_lines)

create table payment (
  id bigserial primary key,
  employer_id bigint not null references employer,
  reference text not null,
  reference_key text not null,
  received_on date not null,
  amount numeric(18, 2) not null check (amount >= 0),
  is_matched boolean not null default false,
  fee numeric(18, 2) not null default 0 check (fee >= 0),
  unrelated numeric(18, 2) not null default 0 check (unrelated between 0 and amount),
  unique (employer_id, reference_key));
-- rule payment_adds_up: Its lines, less its fee, plus its unrelated money, are its amount. If it
--   isn't matched, they pay nothing.
-- rule hosts_get_all_of_a_payment: Its credits, less their fees, are its amount less its unrelated
--   money. If it isn't matched, they come to nothing.

-- What a matched payment says of one claim.
create table payment_line (
  id bigserial primary key,
  payment_id bigint not null references payment,
  claim_id bigint not null references claim,
  paid numeric(18, 2) not null check (paid >= 0),
  refusal text,
  refused_hosts bigint[],
  unique (payment_id, claim_id),
  constraint only_a_refusal_names_hosts check (refused_hosts is null or refusal is not null));
create index payment_line_by_claim on payment_line (claim_id, id);

-- One host's share of a payment's line, before the fee.
create table allocation (
  payment_id bigint not null,
  claim_id bigint not null,
  host_id bigint not null references host,
  amount numeric(18, 2) not null check (amount >= 0),
  primary key (payment_id, claim_id, host_id),
  foreign key (payment_id, claim_id) references payment_line (payment_id, claim_id));
create index allocation_by_claim on allocation (claim_id, host_id);

-- All that a payment brought one host, and that host's part of its fee.
create table credit (
  payment_id bigint not null references payment,
  host_id bigint not null references host,
  gross numeric(18, 2) not null,
  fee numeric(18, 2) not null check (fee between 0 and gross),
  primary key (payment_id, host_id));
create index credit_by_host on credit (host_id);

create table payout (
  id bigserial primary key,
  host_id bigint not null references host,
  reference text not null,
  reference_key text not null,
  paid_on date not null,
  amount numeric(18, 2) not null check (amount > 0),
  unique (host_id, reference_key));
-- rule payout_is_due: A new payout is no more than its host is then due.
