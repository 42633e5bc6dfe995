// The steps that have made the database, oldest first. Later ones alter or drop what earlier ones
// made, so read today.sql for what's in force.
part of database

import server/db
import server/db_rules
import server/idempotency_sql

pub type Migrations {}

// At startup the server runs any of these that it hasn't run before. To change a table, add a step
// at the end and bring today.sql up to date. Never edit a step that has run.
pub Migrations is db.Schema {
  steps = [
    // Another app has another id, so neither starts on the other's database.
    db.app_id("55487a0acbd7ccf1"),
    idempotency_sql.create_table,
    db.step(
      "create_host",
      """
        create table host (
          id bigserial primary key,
          name text not null,
          name_key text not null unique)
        """,
    ),
    db.step(
      "create_account",
      """
        create table account (
          id bigserial primary key,
          name text not null,
          role text not null,
          host_id bigint references host,
          token_hash bytea unique,
          check ((role = 'host') = (host_id is not null)));
        insert into account (name, role) values ('admin', 'coordinator')
        """,
    ),
    db.step(
      "create_employer",
      """
        create table employer (
          id bigserial primary key,
          name text not null,
          name_key text not null unique);
        create table terms (
          employer_id bigint not null references employer,
          from_year integer not null,
          block_minutes integer not null check (block_minutes > 0),
          per_block numeric(18, 2) not null check (per_block > 0),
          yearly_cap numeric(18, 2) not null check (yearly_cap >= 0),
          deadline_days integer not null check (deadline_days >= 0),
          deadline_from text not null,
          primary key (employer_id, from_year))
        """,
    ),
    db.step(
      "create_employment",
      """
        create table employment (
          id bigserial primary key,
          volunteer_id bigint not null references account,
          employer_id bigint not null references employer,
          employee_number text,
          first_day date not null,
          last_day date check (last_day >= first_day),
          constraint one_employer_at_a_time exclude using gist (
            int8range(volunteer_id, volunteer_id, '[]') with &&,
            daterange(first_day, last_day, '[]') with &&));
        create index employment_by_volunteer on employment (volunteer_id, first_day);
        create index employment_by_employer on employment (employer_id, employee_number)
        """,
    ),
    db.step(
      "create_shift",
      """
        create table shift (
          id bigserial primary key,
          volunteer_id bigint not null references account,
          host_id bigint not null references host,
          day date not null,
          start time not null,
          minutes integer not null check (minutes > 0),
          status text not null default 'pending',
          constraint one_shift_at_a_time exclude using gist (
            int8range(volunteer_id, volunteer_id, '[]') with &&,
            tsrange(day + start, day + start + minutes * interval '1 minute') with &&
          ) where (status <> 'rejected'));
        create index shift_by_volunteer on shift (volunteer_id, day);
        create index shift_by_host on shift (host_id, id)
        """,
    ),
    db.step(
      "create_claim",
      """
        create table claim (
          id bigserial primary key,
          volunteer_id bigint not null references account,
          employer_id bigint not null references employer,
          made_on date not null,
          file_by date not null check (file_by >= made_on),
          minutes bigint not null check (minutes > 0),
          amount numeric(18, 2) not null check (amount > 0),
          status text not null default 'unpaid',
          is_live boolean not null generated always as (status not in ('refused', 'withdrawn')) stored);
        create index claim_by_volunteer on claim (volunteer_id, id);
        create index claim_by_employer on claim (employer_id, id);
        create index claim_by_status on claim (status, id);
        create table claim_line (
          claim_id bigint not null references claim,
          shift_id bigint not null references shift,
          minutes integer not null check (minutes > 0),
          amount numeric(18, 2) not null check (amount >= 0),
          primary key (claim_id, shift_id));
        create index claim_line_by_shift on claim_line (shift_id)
        """,
    ),
    db_rules.always(
      "hours_are_claimed_once",
      "shift",
      """
        (select coalesce(sum(claim_line.minutes), 0)
          from claim_line join claim on claim.id = claim_line.claim_id
          where claim_line.shift_id = shift.id and claim.is_live)
        <= case when shift.status = 'approved' then shift.minutes else 0 end
        """,
      message: "Those hours support a live claim.",
    ),
    db_rules.always(
      "claims_go_to_the_days_employer",
      "shift",
      """
        not exists (
          select 1 from claim_line join claim on claim.id = claim_line.claim_id
          where claim_line.shift_id = shift.id and claim.is_live and not exists (
            select 1 from employment
            where employment.volunteer_id = shift.volunteer_id
              and employment.volunteer_id = claim.volunteer_id
              and employment.employer_id = claim.employer_id
              and shift.day between employment.first_day and coalesce(employment.last_day, shift.day)))
        """,
      message: "A live claim needs the volunteer to have had its employer on the days of its shifts.",
    ),
    // Dropped below, for the triggers of check_claims_against_terms and check_terms_against_claims.
    db_rules.always(
      "claims_are_within_the_cap",
      "account",
      """
        not exists (
          select 1 from claim
          join claim_line on claim_line.claim_id = claim.id
          join shift on shift.id = claim_line.shift_id
          join terms on terms.employer_id = claim.employer_id
          where claim.volunteer_id = account.id and claim.is_live
            and terms.from_year <= extract(year from shift.day)
            and not exists (
              select 1 from terms later
              where later.employer_id = claim.employer_id and later.from_year > terms.from_year
                and later.from_year <= extract(year from shift.day))
          group by claim.employer_id, extract(year from shift.day), terms.yearly_cap
          having sum(claim_line.amount) > terms.yearly_cap)
        """,
      message: "A volunteer's live claims would be over the yearly cap.",
    ),
    // Dropped below, for check_claims_against_terms and live_claims_keep_their_terms.
    db_rules.always(
      "live_claims_have_terms",
      "claim",
      """
        not claim.is_live or not exists (
          select 1 from claim_line join shift on shift.id = claim_line.shift_id
          where claim_line.claim_id = claim.id and not exists (
            select 1 from terms
            where terms.employer_id = claim.employer_id
              and terms.from_year <= extract(year from shift.day)))
        """,
      message: "A live claim needs those terms.",
    ),
    db_rules.always(
      "claim_adds_up",
      "claim",
      """
        claim.minutes = (select sum(minutes) from claim_line where claim_id = claim.id)
        and claim.amount = (select sum(amount) from claim_line where claim_id = claim.id)
        """,
    ),
    db.step(
      "create_payment",
      """
        create table payment (
          id bigserial primary key,
          employer_id bigint not null references employer,
          reference text not null,
          reference_key text not null,
          received_on date not null,
          amount numeric(18, 2) not null check (amount >= 0),
          is_matched boolean not null default false,
          fee numeric(18, 2) not null default 0 check (fee >= 0),
          unrelated numeric(18, 2) not null default 0 check (unrelated between 0 and amount),
          unique (employer_id, reference_key))
        """,
    ),
    db.step(
      "create_payment_line",
      """
        alter table claim
          add paid numeric(18, 2) not null default 0,
          add refusal text,
          add constraint paid_no_more_than_asked check (paid between 0 and amount),
          add constraint paid_hours_stay_claimed check (is_live or paid = 0);
        create table payment_line (
          id bigserial primary key,
          payment_id bigint not null references payment,
          claim_id bigint not null references claim,
          paid numeric(18, 2) not null check (paid >= 0),
          refusal text,
          unique (payment_id, claim_id));
        create index payment_line_by_claim on payment_line (claim_id, id)
        """,
    ),
    db_rules.always(
      "claim_agrees_with_its_payments",
      "claim",
      """
        claim.paid = (select coalesce(sum(paid), 0) from payment_line where claim_id = claim.id)
        """,
    ),
    db_rules.always(
      "payment_adds_up",
      "payment",
      """
        (select coalesce(sum(paid), 0) from payment_line where payment_id = payment.id)
        = case when payment.is_matched then payment.amount + payment.fee - payment.unrelated else 0 end
        """,
    ),
    db.step(
      "create_credit",
      """
        create table allocation (
          payment_id bigint not null,
          claim_id bigint not null,
          host_id bigint not null references host,
          amount numeric(18, 2) not null check (amount >= 0),
          primary key (payment_id, claim_id, host_id),
          foreign key (payment_id, claim_id) references payment_line (payment_id, claim_id));
        create index allocation_by_claim on allocation (claim_id, host_id);
        create table credit (
          payment_id bigint not null references payment,
          host_id bigint not null references host,
          gross numeric(18, 2) not null,
          fee numeric(18, 2) not null check (fee between 0 and gross),
          primary key (payment_id, host_id));
        create index credit_by_host on credit (host_id)
        """,
    ),
    db_rules.always(
      "hosts_get_all_of_a_payment",
      "payment",
      """
        (select coalesce(sum(gross - fee), 0) from credit where payment_id = payment.id)
        = case when payment.is_matched then payment.amount - payment.unrelated else 0 end
        """,
    ),
    db.step(
      "create_payout",
      """
        create table payout (
          id bigserial primary key,
          host_id bigint not null references host,
          reference text not null,
          reference_key text not null,
          paid_on date not null,
          amount numeric(18, 2) not null check (amount > 0),
          unique (host_id, reference_key))
        """,
    ),
    db_rules.on_insert(
      "payout_is_due",
      "payout",
      """
        (select sum(amount) from payout where host_id = new.host_id)
        <= (select coalesce(sum(gross - fee), 0) from credit where host_id = new.host_id)
        """,
      message: "That's more than the host is due.",
    ),
    db.step(
      "set_shifts_aside",
      "alter table shift add is_set_aside boolean not null default false",
    ),
    // Dropped below, for lines_are_claimed_in_time.
    db_rules.on_insert(
      "hours_are_claimed_in_time",
      "claim",
      """
        new.file_by = (
          select min((
            select terms.deadline_days + case terms.deadline_from
              when 'shift' then shift.day
              when 'year_end' then make_date(extract(year from shift.day)::int, 12, 31) end
            from shift join terms on terms.from_year <= extract(year from shift.day)
            where shift.id = claim_line.shift_id and terms.employer_id = new.employer_id
            order by terms.from_year desc limit 1))
          from claim_line where claim_line.claim_id = new.id)
        """,
    ),
    db.step(
      "let_lines_refuse_hosts",
      """
        alter table payment_line
          add refused_hosts bigint[],
          add constraint only_a_refusal_names_hosts check (refused_hosts is null or refusal is not null)
        """,
    ),
    db.step("number_claims", "alter table claim add employee_number text"),
    // Each keeps the number that its filing showed.
    db.step(
      "number_old_claims",
      """
        update claim set employee_number = (
          select employment.employee_number from employment
          where employment.volunteer_id = claim.volunteer_id
            and employment.employer_id = claim.employer_id
            and employment.employee_number is not null
          order by employment.first_day desc limit 1)
        """,
    ),
    db.step(
      "index_claim_by_number",
      "create index concurrently if not exists claim_by_number on claim (employer_id, employee_number)",
    ),
    // A corrected deadline can put file_by before made_on, so only a new claim is held to that.
    db_rules.on_insert("claim_is_made_in_time", "claim", "new.file_by >= new.made_on"),
    db.step("let_file_by_pass", "alter table claim drop constraint claim_check"),
    db.step(
      "correct_file_by",
      """
        update claim set file_by = (
          select min((
            select terms.deadline_days + case terms.deadline_from
              when 'shift' then shift.day
              when 'year_end' then make_date(extract(year from shift.day)::int, 12, 31) end
            from shift join terms on terms.from_year <= extract(year from shift.day)
            where shift.id = claim_line.shift_id and terms.employer_id = claim.employer_id
            order by terms.from_year desc limit 1))
          from claim_line where claim_line.claim_id = claim.id)
        where status = 'unpaid'
        """,
    ),
    db.step(
      "create_submission",
      """
        create table submission (
          id bigserial primary key,
          employer_id bigint not null references employer,
          reference text not null,
          reference_key text not null,
          sent_on date not null,
          unique (employer_id, reference_key),
          unique (id, employer_id, sent_on))
        """,
    ),
    // The foreign key gives a claim its submission's employer and date.
    db.step(
      "put_claims_in_submissions",
      """
        alter table claim
          add submission_id bigint,
          add sent_on date,
          add constraint claim_agrees_with_its_submission foreign key (submission_id, employer_id, sent_on)
            references submission (id, employer_id, sent_on),
          add constraint submitted_claim_has_a_date check ((submission_id is null) = (sent_on is null)),
          add constraint claim_is_sent_once_made check (sent_on >= made_on),
          add constraint sent_hours_stay_claimed check (submission_id is null or status <> 'withdrawn')
        """,
    ),
    db.step(
      "index_claim_by_submission",
      """
        create index concurrently if not exists claim_by_submission on claim (submission_id, id)
        where submission_id is not null
        """,
    ),
    // A corrected deadline can put file_by before sent_on, so it only counts as the claim goes in.
    db_rules.on_update(
      "claim_is_sent_once_and_in_time",
      "claim",
      """
        case
          when new.submission_id is not distinct from old.submission_id then true
          when old.submission_id is null then new.sent_on <= new.file_by
          else not exists (select 1 from submission where submission.id = old.submission_id)
            and new.submission_id is null end
        """,
    ),
    // The next step renames this column, and claimed shifts no longer move.
    db.step("let_claimed_shifts_move", "alter table claim_line add moved_from date"),
    // A line has its own day, which is the one that the employer is told. moved_from held that
    // where it wasn't the shift's.
    db.step(
      "give_lines_their_days",
      """
        alter table claim_line rename moved_from to day;
        update claim_line set day = shift.day from shift
          where shift.id = claim_line.shift_id and claim_line.day is null;
        alter table claim_line alter day set not null
        """,
    ).block_rollback(),
    db_rules.on_update("claim_line_is_final", "claim_line", "false"),
    db_rules.always(
      "claimed_shifts_keep_their_day",
      "shift",
      """
        not exists (
          select 1 from claim_line join claim on claim.id = claim_line.claim_id
          where claim_line.shift_id = shift.id and claim.is_live and claim_line.day <> shift.day)
        """,
      message: "A live claim needs its shifts to be on the days that it has.",
    ),
    // The year of a claim's latest hours. Terms from a later year can't affect it, so they skip it.
    db.step(
      "give_claims_their_last_year",
      """
        alter table claim add last_year integer;
        update claim set last_year =
          (select max(extract(year from day)) from claim_line where claim_id = claim.id)
        """,
    ),
    db.step("require_last_year", "alter table claim alter last_year set not null"),
    db.step(
      "index_claim_by_last_year",
      "create index concurrently if not exists claim_by_last_year on claim (employer_id, last_year)",
    ),
    db_rules.always(
      "claim_has_its_last_year",
      "claim",
      "last_year = (select max(extract(year from day)) from claim_line where claim_id = claim.id)",
    ),
    // Says whether a live claim has hours in a year that's over its cap. `is not distinct from`
    // keeps Postgres off the employer's indexes. Until it has analyzed a large gathering, it may
    // use those to read all of the employer's claims for each volunteer.
    db.step(
      "create_is_over_a_cap",
      """
        create function is_over_a_cap(asked claim) returns boolean language plpgsql stable as $$
        declare
          first_year integer :=
            (select min(extract(year from day)) from claim_line where claim_id = asked.id);
        begin
          return exists (
            select 1 from claim join claim_line on claim_line.claim_id = claim.id
            where claim.volunteer_id = asked.volunteer_id and claim.is_live
              and claim.employer_id is not distinct from asked.employer_id
              and claim.last_year >= first_year
            group by extract(year from claim_line.day)
            having bool_or(claim.id = asked.id) and sum(claim_line.amount) > (
              select terms.yearly_cap from terms
              where terms.employer_id = asked.employer_id
                and terms.from_year <= extract(year from min(claim_line.day))
              order by terms.from_year desc limit 1));
        end $$
        """,
    ),
    // Only terms take a volunteer over a cap, and only if the employer has all of that year's live
    // claims. That depends on what changed. As db_rules it takes five rules, which slow every write
    // of a claim, so these are triggers. They rely on transactions being serializable. Each reads
    // its claims again at the commit, since only how they end up counts.
    db.step(
      "check_claims_against_terms",
      """
        create function check_live_claim() returns trigger language plpgsql as $$
        begin
          if exists (select 1 from claim where id = new.id and is_over_a_cap(claim)) then
            raise check_violation using constraint = 'live_claim_is_within_the_cap';
          end if;
          if exists (
            select 1 from claim join claim_line on claim_line.claim_id = claim.id
            where claim.id = new.id and claim.is_live and not exists (
              select 1 from terms
              where terms.employer_id = claim.employer_id
                and terms.from_year <= extract(year from claim_line.day))
          ) then
            raise check_violation using constraint = 'live_claim_has_terms';
          end if;
          return null;
        end $$;
        create constraint trigger claim_is_made after insert on claim initially deferred
          for each row execute function check_live_claim();
        create constraint trigger claim_asks_anew after update on claim initially deferred
          for each row when (new.is_live and (old.is_live, old.volunteer_id, old.employer_id, old.amount)
            <> (true, new.volunteer_id, new.employer_id, new.amount))
          execute function check_live_claim();

        create function check_unsent_claim() returns trigger language plpgsql as $$
        begin
          if exists (
            select 1 from claim
            where id = new.id and submission_id is null and paid = 0 and is_over_a_cap(claim)
          ) then
            raise check_violation using constraint = 'unsent_claim_is_within_the_cap';
          end if;
          return null;
        end $$;
        create constraint trigger claim_is_unsent after update on claim initially deferred
          for each row when (new.submission_id is null and new.paid = 0
            and (old.submission_id is not null or old.paid > 0))
          execute function check_unsent_claim()
        """,
    ),
    db.step(
      "check_terms_against_claims",
      """
        create function check_terms() returns trigger language plpgsql as $$
        declare
          changed terms := coalesce(new, old);
        begin
          if exists (
            select 1 from claim
            where employer_id = changed.employer_id and last_year >= changed.from_year
              and is_live and submission_id is null and paid = 0 and is_over_a_cap(claim)
          ) then
            raise check_violation using constraint = 'unsent_claim_is_within_the_cap';
          end if;
          return null;
        end $$;
        create constraint trigger terms_come_or_go after insert or delete on terms initially deferred
          for each row execute function check_terms();
        create constraint trigger cap_is_lowered after update on terms initially deferred
          for each row when (new.yearly_cap < old.yearly_cap) execute function check_terms()
        """,
    ),
    db_rules.on_update(
      "terms_keep_their_employer_and_year",
      "terms",
      "(new.employer_id, new.from_year) = (old.employer_id, old.from_year)",
    ),
    db_rules.drop("claims_are_within_the_cap"),
    // An `always` rule would check all of an employer's claims at each change of its terms.
    db_rules.on_delete(
      "live_claims_keep_their_terms",
      "terms",
      """
        exists (
          select 1 from terms
          where terms.employer_id = old.employer_id and terms.from_year <= old.from_year)
        or not exists (
          select 1 from claim join claim_line on claim_line.claim_id = claim.id
          where claim.employer_id = old.employer_id and claim.is_live
            and claim.last_year >= old.from_year
            and not exists (
              select 1 from terms
              where terms.employer_id = old.employer_id
                and terms.from_year <= extract(year from claim_line.day)))
        """,
      message: "A live claim needs those terms.",
    ),
    db_rules.drop("live_claims_have_terms"),
    // With claim_is_made_in_time, no hour is claimed after its deadline. Writers of the tables that
    // one rule reads take turns. This goes by the lines' own days, so that new shifts needn't take
    // turns with terms.
    db_rules.on_insert(
      "lines_are_claimed_in_time",
      "claim",
      """
        new.file_by = (
          select min((
            select terms.deadline_days + case terms.deadline_from
              when 'shift' then claim_line.day
              when 'year_end' then make_date(extract(year from claim_line.day)::int, 12, 31) end
            from terms
            where terms.employer_id = new.employer_id
              and terms.from_year <= extract(year from claim_line.day)
            order by terms.from_year desc limit 1))
          from claim_line where claim_line.claim_id = new.id)
        """,
    ),
    db_rules.drop("hours_are_claimed_in_time"),
    // A claim's caps, terms and deadline are checked for the lines that it's made with, so it has
    // to keep those. No route fires this trigger or the next, whereas db_rules would add to each
    // write.
    db.step(
      "keep_lines_in_their_claims",
      """
        create function check_deleted_line() returns trigger language plpgsql as $$
        begin
          if exists (select 1 from claim where id = old.claim_id) then
            raise check_violation using constraint = 'claim_keeps_its_lines';
          end if;
          return null;
        end $$;
        create constraint trigger line_is_deleted after delete on claim_line initially deferred
          for each row execute function check_deleted_line()
        """,
    ).ignorable(),
    // Since a claim adds up, it can only gain a line by gaining minutes, or taking another's id.
    db.step(
      "keep_claims_from_gaining_lines",
      """
        create function refuse_other_lines() returns trigger language plpgsql as $$
        begin
          raise check_violation using constraint = 'claim_keeps_its_lines';
        end $$;
        create constraint trigger claim_takes_other_lines after update of id, minutes on claim
          initially deferred for each row when ((new.id, new.minutes) <> (old.id, old.minutes))
          execute function refuse_other_lines()
        """,
    ).ignorable(),
  ]
}
