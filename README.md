# Grants for Volunteer Hours

Many employers give money to a charity when their staff volunteer there. This is an HTTP service on
Postgres that collects that money. It turns approved hours into claims on employers, matches the
lump payments that arrive, and works out what each charity is due.

[SPEC.md](SPEC.md) is the owner's brief. [NOTES.md](NOTES.md) has the rules that must always hold,
and the finer ones that this page leaves out.

## The words
- A **volunteer** works a **shift** for a **host**, which is a charity. A **coordinator** deals with
  the employers for all of the hosts.
- An employer's **terms** say how it gives. Each full **block** of minutes earns one **grant**, which
  is a fixed sum. A block can mix hosts, who share its grant by their minutes.
- The terms also have a **cap**, which is the most that this employer gives for one volunteer's hours
  in a calendar year, and a **deadline** for claiming each hour.
- A **claim** asks one employer for whole blocks of one volunteer's hours. **Gathering** makes the
  claims, and the minutes that don't fill a block are **leftovers**.
- A claim is `unpaid` until it's `paid`, `short_paid`, `refused` or `withdrawn`. It's **live** unless
  it's `refused` or `withdrawn`. A live claim holds its hours and its part of the cap.
- A **submission** records that some claims went to their employer together. An unpaid claim is
  **unsent** if it's in none, and hasn't been paid anything.
- A **payment** is a lump from an employer. Its **match** has a **line** for each claim that it pays
  or refuses. A **payout** passes money on to a host.

## Running it
You need Stet, and Postgres 14 or later. This builds the program, and serves 127.0.0.1:8080 on a
development database:

    stet build
    export ADMIN_TOKEN=$(openssl rand -hex 16)
    sh kit/bin/with-database tmp/main &
    until curl -fs 127.0.0.1:8080/healthz; do sleep 1; done

While that database is still empty, this takes one shift all the way to a host's balance. It needs
curl 7.82 or later.

    send() { curl -s -X "$2" "127.0.0.1:8080$3" -H "Authorization: Bearer $1" ${4:+--json "$4"}; echo; }
    admin() { send "$ADMIN_TOKEN" "$@"; }
    today=$(date -u +%F)

    admin POST /hosts '{"name": "Food Bank"}'
    admin POST /employers '{"name": "Acme"}'
    admin PUT /employers/1/terms/2020 '{"block_minutes": 600, "per_block": 250, "yearly_cap": 500,
      "deadline_days": 90, "deadline_from": "shift"}'
    admin POST /accounts '{"name": "Ann", "role": "volunteer"}'
    admin POST /accounts '{"name": "Hal", "role": "host", "host_id": 1}'
    ann=$(admin POST /accounts/2/token | cut -d'"' -f4)
    hal=$(admin POST /accounts/3/token | cut -d'"' -f4)

    send "$ann" POST /volunteers/2/employments '{"employer_id": 1, "employee_number": "E7", "first_day": "2020-01-01"}'
    send "$ann" POST /shifts '{"host_id": 1, "day": "'$today'", "start": "08:00", "minutes": 720}'
    send "$hal" POST /shifts/1/approve

    admin POST /claims/gather  # claims 250.00, and leaves 120 minutes
    admin GET '/prospects/just-short?within_minutes=480'
    admin POST /submissions '{"employer_id": 1, "reference": "BATCH-1"}'  # the claim is now sent
    admin GET /submissions/1/sheet  # the CSV to upload to Acme
    admin POST /payments '{"employer_id": 1, "reference": "ACH-1", "received_on": "'$today'", "amount": 242.50}'
    admin POST /payments/1/match '{"fee": 7.50, "lines": [{"employee_number": "E7", "paid": 250}]}'
    send "$hal" GET /balances  # 242.50 is due

To use a database of your own, set `DATABASE_URL` and run tmp/main by itself. `ADMIN_TOKEN` signs in
the first coordinator. Set `TIME_ZONE`, as in `America/Chicago`, or deadlines go by UTC. `HOST`,
`PORT` and `HOSTS` set the server's address and names.

The program migrates its database as it starts. To upgrade from a build that let claimed shifts
move, stop that build first. It won't start again afterward.

## The work, in order
Every request but `GET /healthz` needs a bearer token, and shows only the records that its caller
may see. A list is `{"items", "next"}`, and takes `limit` and `after`. Filters go in the query, as
in `GET /claims?volunteer_id=2`. A write may have an `Idempotency-Key` header, so that a retry gets
the first reply. Gathering and making a token ignore that header.

### 1. Add hosts, employers and people
| Route | Who | What it does |
|-|-|-|
| `POST /hosts`, `/employers` | Coordinator | Adds one, by its `name`. |
| `POST /accounts` | Coordinator | Adds a `volunteer`, a `host` or a `coordinator`. |
| `POST`, `DELETE /accounts/:id/token` | Coordinator | Replaces or revokes an account's token. |
| `PUT`, `DELETE /employers/:id/terms/:from_year` | Coordinator | Enters or deletes terms. |
| `GET /me`, `/accounts`, `/accounts/:id`, `/hosts`, `/employers`, `/employers/:id/terms` | Anyone | Shows them. |
| `GET`, `POST /volunteers/:id/employments` | The volunteer, or a coordinator | Lists or adds jobs. |
| `PUT`, `DELETE /employments/:id` | The volunteer, or a coordinator | Corrects or deletes a job. |

Terms cover the hours that are worked from `from_year` until the year of the next terms. Hours from
before an employer's first terms earn nothing, and a cap of 0 ends its program. The deadline is
`deadline_days` after the `shift` or the `year_end`, as `deadline_from` says.

A volunteer has at most one employer on a day, and a past job has a `last_day`.

### 2. Log and approve shifts
| Route | Who | What it does |
|-|-|-|
| `POST /shifts` | Volunteer | Logs a shift, which is then `pending`. |
| `DELETE /shifts/:id` | The volunteer | Deletes a pending shift. |
| `POST /shifts/:id/approve`, `/shifts/:id/reject` | The shift's host | Decides on it. |
| `GET /shifts` | Anyone | Lists them, by `status`, `volunteer_id` or `host_id`. |

A shift is within one day, which is today or earlier. It's a 409 `overlap` if the volunteer has
another shift at that time, and neither is rejected.

### 3. Gather claims
| Route | Who | What it does |
|-|-|-|
| `GET /prospects` | Anyone | Lists spare hours, their next deadline, and what could be claimed today. |
| `GET /prospects/just-short` | Anyone | Lists those who are `within_minutes` (180 by default) of another grant. |
| `POST /claims/gather` | Coordinator | Claims every full block. |
| `GET /claims` | Anyone | Lists them, also by `status` or `stage`. Employers still owe on `status=unpaid`. |
| `GET /claims/:id` | Anyone | Shows a claim's filing, which has all that an employer's form asks for. |

The first four can be filtered by `volunteer_id` and `employer_id`. A gathering with an unknown or
blank filter, or with a body other than none or `{}`, is a 400 and claims nothing.

A gathering uses the oldest hours first, and doesn't claim a block that the caps only have room for
part of. A volunteer's hours with one employer make blocks together whenever their terms have the
same `block_minutes` and `per_block`, whatever terms came between. They're one entry in prospects,
and count toward being just short if a shift today would join them.

Each hour keeps the cap and the deadline of the year in which it was worked, whenever it's claimed.
So December's leftovers can make a block with January's hours, and each year's cap then bears its
own part. A claim's `file_by`, a prospect's `next_deadline` and a next grant's `by` are each the
earliest deadline among their hours, which need not be the oldest hour's.

A claim is made under the employee number of the volunteer's latest job at that employer that has
one, or else under none. Its filing always shows that number.

### 4. Send them
| Route | Who | What it does |
|-|-|-|
| `POST /submissions` | Coordinator | Takes an `employer_id` and a `reference`, and optionally `sent_on` and `claim_ids`. |
| `GET /submissions/:id/sheet` | Coordinator | Gives the CSV to upload, with a row for each shift of each claim. |
| `GET /submissions`, `/submissions/:id` | Coordinator | Shows what each asked, was `paid` and has `outstanding`. The filters are `employer_id` and `is_open`. |

The service sends nothing itself. The coordinator uploads the sheet, and the submission records
that.

An unpaid claim has a `stage`. That's `sent` if it's in a submission or has been paid anything.
Otherwise it's `to_send` through its `file_by`, and `missed` after. A claim in a submission also
shows `submission_id` and `sent_on`, whatever its status.

A submission's `sent_on` is today by default, and can't be later. A claim is ready for it if it's
that employer's and unsent, and `sent_on` is from its `made_on` through its `file_by`. Without
`claim_ids`, the submission takes every ready claim, or is a 409 `nothing_to_send` if none is. With
them, it takes just those. If any of them isn't ready, it takes none, and a 409 `not_ready` says why
for the first 20.

### 5. Match payments
| Route | Who | What it does |
|-|-|-|
| `POST /payments` | Coordinator | Records a payment as it arrives. |
| `GET /payments` | Coordinator | Lists them, by `is_matched` or `employer_id`. |
| `DELETE /payments/:id` | Coordinator | Deletes one that isn't matched. |
| `POST`, `GET /payments/:id/match` | Coordinator | Makes or shows its match. |

Each line of a match has a `claim_id` or an `employee_number`. It has what was `paid`, a `refusal`
that gives the reason for not paying the rest, or both. The lines, less the `fee`, plus any
`unrelated` money, have to equal the payment. If an employer refuses claims and sends nothing,
record a payment of 0.

A claim that's refused with nothing paid is `refused`. Its hours, and its part of the cap, can then
be claimed again until their deadline. One that has been paid anything becomes `short_paid`, and
keeps them.

A `claim_id` can name any claim on that employer, and a claim needn't be sent to be paid. A line that
names an employee finds its claim in three steps:
1. It considers the unpaid claims that were made under that number by the payment's `received_on`, and
   weren't sent after that day. With none, it's a 409 `no_claim`.
2. If any of those is in a submission, it skips the ones that aren't `sent`.
3. It goes to the only one left, or else to the oldest that it pays exactly and no other line has.
   Otherwise, or if they're two volunteers', it's a 409 `ambiguous` and needs a `claim_id`. That's so
   even if the other lines leave only one claim.

A claim's hosts share a line's money by what each is still owed. A line with a `refusal` may also
have `refused_hosts`, which lists the ids of hosts that have hours in its claim. Those get none of
that line's money, and keep what earlier lines brought them. Paying more than the others are owed is
a 409 `overpaid`. The hosts bear the fee in proportion to what the payment brought each.

### 6. Pay the hosts
| Route | Who | What it does |
|-|-|-|
| `GET /balances` | Anyone | Shows what each host awaits, is due and has been sent. |
| `POST /payouts` | Coordinator | Takes a `host_id`, a `reference` and an `amount`, up to what's due. |
| `GET /payouts` | Anyone | Lists them, by `host_id`. |
| `DELETE /payouts/:id` | Coordinator | Deletes one that was recorded by mistake. |

## Putting things right
Only its host corrects a shift. The other routes here are a coordinator's.

### Correcting a shift
`POST /shifts/:id/correct` takes any of `day`, `start` and `minutes`. A field that's left out or
null stays as it is. The reply is the whole shift, which keeps its status and stays set aside if it
was. It's a 400 if it gives none of the three, gives any other, or leaves values that logging would
refuse as a 400. It's a 409 `overlap` just as logging is.

A shift in a live claim can have its start and minutes corrected. Its claims keep their minutes and
money, and any minutes that are added are leftovers. It's a 409 `claimed` to change its day, or to
make it shorter than what's claimed of it, and that reply is the same whether or not the claim has
been sent or paid. Either correction can be made once the claim is withdrawn or refused, and its
filing and sheet keep the days that it had.

### Setting a shift aside
`PUT /shifts/:id/set-aside` keeps a shift out of new claims, as when an employer has refused a claim
because of it. `DELETE` lets it back. Setting it aside is a 409 `claimed` while it's in an unsent
claim, and names the claim to withdraw. Once its claim is sent it can be set aside, and that changes
no sheet.

### Withdrawing claims
`POST /claims/:id/withdraw` frees an unsent claim's hours. It's a 409 `sent` if the claim is in a
submission, whatever its status, and a 409 `closed` if it isn't `unpaid` or has been paid anything.

A missed claim ties up hours that may still be open, until you withdraw it. `POST
/claims/withdraw-missed` withdraws every one, and then you can gather again. It takes the same
filters as gathering, and refuses the same requests.

**Record earlier sendings first,** each as a submission with its real `sent_on` and its `claim_ids`.
A claim that you've sent but not recorded looks `missed` once its `file_by` has passed, and
withdrawing it would let its hours go to the employer twice.

### Deleting a submission
`DELETE /submissions/:id` says that it never went, and frees its claims and its reference. That's
the only way for a claim to leave one. It's a 409 `answered` while a matched line has any of its
claims.

### Mending an employee number
If a claim's number is wrong or missing, correct the employment first. If the claim is unsent, withdraw
it and gather again. Do that by its `file_by`, since hours that are past their deadline aren't gathered.
If it has been sent, do one of these:
- If the employer pays it anyway, or has paid part, match that by its `claim_id`.
- Otherwise have the employer refuse it, and record that by its `claim_id`, on a payment of 0 if no
  money came. Then gather again and send the new claim, before its hours' deadlines.
- Only if the submission never went, delete it, withdraw the claim, gather, and send them all again.

### Undoing or replacing a match
`DELETE /payments/:id/match` undoes a match. It's a 404 if the payment isn't matched, and a 409
`later_match` if a later match has one of its claims, so undo the newest first. A refused claim
becomes live again, so its hours have to be free, and its job and terms still there. It's a 409
`claimed` unless its shifts are on the days that it has, and a 409 `over_cap` that names it if a cap
has no room.

`PUT /payments/:id/match` replaces a match, with the body and the reply of matching. It does what
undoing and matching again would, all or nothing, but it judges hours, days, jobs, terms and caps on
the result alone. So a claim that's `refused` both before and after blocks nothing, and keeps its
days and `file_by`. If its hours have been claimed again, refuse it by its `claim_id`.

After a payout, either request can leave a host with a negative balance, which later grants make up.

### Changing terms
When terms are added, corrected or deleted, an unpaid claim's `file_by` follows them, even to a day
that has passed. Nothing else about a claim changes. Any other claim keeps the date that it last
had, until undoing a match makes it unpaid again.

Terms can leave a volunteer over a year's cap if the employer has all of their live claims with
hours in that year, so that each is `sent`, `paid` or `short_paid`. Those claims stand, and that
year gives no more minutes. Otherwise the change is a 409 `over_cap` that names an unsent claim.
Withdraw that, change the terms, and gather again. Deleting a submission or undoing a match is also
an `over_cap` if it would leave a claim unsent and over a cap.

## Limits
1. A person with two accounts gets two caps, and can claim the same hour on each. Nothing warns of that,
   even if both have the same employee number.
2. Nobody but the employer verifies a job or its number. If a volunteer gives someone else's number
   before a gathering, their claim is made under it, and a line for that number can pay it.
3. A shift's day only has to have begun. Hours later today can be logged, approved, claimed and sent
   before they're worked.
4. If `block_minutes` or `per_block` differs between two terms, nothing says what a mixed block is worth,
   so their hours stay apart. If the grant for ten hours rises from 250 to 260, nine hours from December
   and nine from January earn nothing.
5. A claim that went to its employer after its `file_by` can't be recorded as sent, and a deadline that's
   shortened before a sending is recorded has the same effect. Nothing marks such a claim. If it's
   withdrawn as missed, its newer hours can go to the employer again, so use the filters to leave it out.
6. A claim that's paid in part keeps all of its hours, and counts in full against the cap. So the hours
   that are refused in it can't be claimed again, and their part of the cap is lost.
7. A paid claim can't be withdrawn, so its shift can never be cut below what was claimed, even if the
   volunteer has other hours to spare. Nothing takes the excess out of their leftovers.
8. By trying one correction after another, a host can find when its volunteer has other shifts, and how
   much of its own shift is claimed.
9. Deleting a submission or undoing a match can leave a claim unsent with a set-aside shift in it. It's
   then sent like any other, so withdraw it, or the next sheet has that shift.

## What's proved, checked and tested
Each proof starts once the rows are read, and stops before the answer is saved or sent. So fetching
the right rows, telling the date, saving the answer and filling in the reply are only tested.

### Proved of gathering and prospects
- A new claim only has shifts that are approved and not set aside, and goes to the employer of each
  one's day. What it lists for a shift is no more than that shift's unclaimed minutes. The database
  checks the total, so that no hour is claimed twice.
- Each hour goes by the terms of the year in which it was worked. It isn't gathered after its
  deadline, and the new claims never take that year's live claims over its cap, or further over.
- A claim is whole blocks, and asks one grant for each. When it's made, `file_by` is its earliest
  deadline.
- Every unclaimed minute that's approved, not set aside and covered by an employer's terms stays
  available through its deadline. The old years that aren't fetched are past every deadline.
- A volunteer's minutes with the same employer, block and grant are one **pool**, whatever terms came
  between. A pool is one entry in prospects, and its `next_deadline` is its minutes' earliest.
- A gathering misses no grant: no other choice of a pool's minutes would earn one more and still keep
  the deadlines and the caps. Rounding to cents never costs a grant. It doesn't plan for later
  gatherings.
- A next grant's `minutes_short` is the least work today that would earn it, and `by` is the
  earliest deadline of the leftovers that it would use. A pool is just short exactly when work
  today, of less than a block and no more than `within_minutes`, would earn it a grant.

### Proved of stages and submissions
- Only an unpaid claim has a stage, and it's the one that's described above. Filtering by stage and
  finding the missed claims to withdraw are only tested.
- A submission only takes ready claims. If it names some, it takes just those, and is refused exactly
  when one isn't ready. If it names none, it takes every ready one. The reasons in a refusal are only
  tested.

### Proved of matching a payment
- A line never takes a claim past what it asked, and never marks a claim that has brought in money as
  `refused`.
- All of a line's money goes to the hosts that it doesn't refuse, and it never pays more than they're
  owed. Finding what each host is owed, and whether it's refused, is only tested.
- Sharing out a payment or a fee loses no cent. Each share is within a cent of its proportion, and is
  no more than the part that it's a share of. That each host is then credited with its own shares is
  only tested.
- A line that names an employee only reaches a claim that was made under that number by the day its
  payment arrived, and has no `sent_on` after that day.
- If one of those claims is in a submission, the line skips just those that aren't `sent`.
- Of the claims that are left, it goes to the only one, or else to the oldest that it pays exactly and
  no other line has. It's refused if there's none, or if the claims are two volunteers'.

The last two are each proved alone. That a match applies both, with the oldest claim first and
knowing which claims the other lines have, is only tested. So is that a line only reaches claims on
the employer that paid.

### Proved of the routes
All but `/healthz` need a token, and those under `/payments` and `/submissions` need a
coordinator's. Telling whose token it is, and their role, is only tested.

### Checked on every call
A volunteer gets only their own records. A host gets only its own shifts and money, its own account
and volunteers' accounts. SQL picks those rows, and no proof can follow that, so the server checks
each row's owner again, and answers 500 if it's someone else's. It's proved that the routes which
read accounts, employments, shifts, claims, prospects, balances and payouts can't return a row that
would fail that check. It doesn't cover which volunteers a host sees, or the rows behind a filing, a
prospect or a balance.

### Checked by the database
It checks these at every commit, whichever route or copy of the server writes.
[src/database/today.sql](src/database/today.sql) has the tables, and says what enforces each rule.
- Live claims have no more of a shift than its host approved, and go to that day's employer.
- A live claim has terms for each of its years.
- A claim keeps the lines that it was made with, so its days never change. A live claim's shifts are
  on those days.
- A claim is within its years' caps when it's made or becomes live again. A volunteer is only over a
  cap while all of their live claims in that year are sent or paid.
- A new claim's `file_by` is the earliest of its hours' deadlines, each by its own year's terms, and
  isn't before the day that the server says it was made.
- A claim is in at most one submission, which is to its own employer. It only leaves that if the
  submission is deleted, and isn't withdrawn while it's in it.
- A claim's `sent_on` isn't before it was made, or after the `file_by` that it had when it went in.
- A volunteer's shifts don't overlap, unless they're rejected, and nor do their employments.
- Claims and payments agree with their lines, and the hosts' credits add up to a matched payment,
  less its unrelated money. No payout is more than its host is then due.

The checks of caps, and that a new or revived claim has terms, rely on every writer being
serializable. This program's transactions all are. Another program's, or psql's, aren't unless they
ask to be, and such a write can cross with another and take a volunteer over a cap.

### Only tested
These have tests, and no proof:
- Signing in, who may change what, and that callers do get their own records.
- That no count, order or refusal gives away someone's records, apart from what
  [NOTES.md](NOTES.md) lists in rule 6.
- That only a shift's host can correct it, and that a refused correction changes nothing.
- That a shift in an unsent claim can't be set aside, and which claim a refusal names.
- That a gathering ignores no part of its request, which employee number a claim gets and keeps, and
  that an unpaid claim's `file_by` follows the terms.
- A submission's totals, and that an answered one can't be deleted.
- A sheet's rows, that they add up to its `amount`, and that no text in them starts a formula.
- Undoing or replacing a match, and the balances.
- Races, retries, and that a long write finishes while others use the service.

The whole service is also compared with a model that follows each hour.

## How long it takes
These times are for 10,000 volunteers with a claim each, on four cores. Most come from
slow/largest.sh. "While others write" means that someone keeps logging shifts, and a host keeps
approving them. A long write can conflict with those, and then has to be tried again. A blank wasn't
measured.

| Job | Alone | While others write |
|-|-|-|
| Gathering, by one coordinator or two at once | 30 to 55 s | |
| Sending all of the claims | under 1 s | under 1 s |
| Getting their sheet | under 1 s | |
| Deleting that submission | | about 3 s |
| Withdrawing them all as missed | about 3 s | 20 to 40 s |
| Matching a payment of 10,000 lines | 2 to 5 s | 10 to 12 s, if it refuses a line |
| Undoing that match | 2 to 5 s | 15 to 18 s, if it had refused a line |
| Replacing it with one that refuses every claim | | about 22 s |
| Replacing that with one that pays them all | | 40 to 45 s |
| Shortening their deadline | | about 1 s |
| Lowering their cap | about 3 s | about 3 s |

slow/years_of_claims.sh gives those volunteers three years of paid claims, with 1.4 million shifts.
Entering or deleting terms for a year after all of them takes under 0.1 s, while others write.
Changing those three years' own terms takes about 0.1 s alone. Upgrading a database of that size
from a build that let claimed shifts move takes about 45 s.
