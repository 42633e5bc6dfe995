# Grants for Volunteer Hours

An HTTP service on Postgres that turns approved volunteer hours into claims on employers' giving
programs, and matches the lump payments that arrive. Volunteers log shifts, and host charities
approve them. A coordinator gathers claims, sends them in submissions, matches payments, and passes
the money on to the hosts. [NOTES.md](NOTES.md) has the rules, and the owner's answers where the spec
is silent.

## Running it
Build it with `stet build`, which writes tmp/main. It needs Postgres 14 or later.

    export ADMIN_TOKEN=$(openssl rand -hex 16)
    sh kit/bin/with-database tmp/main &

That serves 127.0.0.1:8080 on a development database. For your own, set `DATABASE_URL` and run the
program by itself. `ADMIN_TOKEN` signs in the first coordinator. Set `TIME_ZONE`, as in
`America/Chicago`, or deadlines go by UTC. `HOST`, `PORT` and `HOSTS` set its address and names.

To upgrade from a build that let claimed shifts move, stop that first. It won't start again afterward.
The migrations take about a minute for 1.4 million claimed shifts.

Once it's up, this takes a shift all the way to a host's balance:

    send() { curl -s -X "$2" "127.0.0.1:8080$3" -H "Authorization: Bearer $1" ${4:+--json "$4"}; echo; }
    admin() { send "$ADMIN_TOKEN" "$@"; }
    today=$(date -u +%F)

    admin POST /hosts '{"name": "Food Bank"}'
    admin POST /employers '{"name": "Acme"}'
    admin PUT /employers/1/terms/2020 '{"block_minutes": 600, "per_block": 250, "yearly_cap": 500,
      "deadline_days": 90, "deadline_from": "shift"}'
    admin POST /accounts '{"name": "Ann", "role": "volunteer"}'
    admin POST /accounts '{"name": "Hal", "role": "host", "host_id": 1}'
    ann=$(admin POST /accounts/2/token | cut -d'"' -f4)
    hal=$(admin POST /accounts/3/token | cut -d'"' -f4)

    send "$ann" POST /volunteers/2/employments '{"employer_id": 1, "employee_number": "E7", "first_day": "2020-01-01"}'
    send "$ann" POST /shifts '{"host_id": 1, "day": "'$today'", "start": "08:00", "minutes": 720}'
    send "$hal" POST /shifts/1/approve

    admin POST /claims/gather  # claims 250.00, and leaves 120 minutes
    admin GET '/prospects/just-short?within_minutes=480'
    admin POST /submissions '{"employer_id": 1, "reference": "BATCH-1"}'  # the claim is now sent
    admin GET /submissions/1/sheet  # the CSV to upload to Acme
    admin POST /payments '{"employer_id": 1, "reference": "ACH-1", "received_on": "'$today'", "amount": 242.50}'
    admin POST /payments/1/match '{"fee": 7.50, "lines": [{"employee_number": "E7", "paid": 250}]}'
    send "$hal" GET /balances  # 242.50 is due

## Routes
Callers send a bearer token. A list is `{"items", "next"}`, and takes `limit` and `after`. A write
may have an `Idempotency-Key` header, so that a retry gets the first reply. Gathering and making a
token ignore it. `GET /healthz` needs no token.

| Anyone signed in, for the records that they may see | |
|-|-|
| `GET /me`, `/accounts`, `/accounts/:id`, `/hosts`, `/employers`, `/employers/:id/terms` | |
| `GET /shifts` | Filters: `status`, `volunteer_id`, `host_id` |
| `GET /claims` | `?status=unpaid` is what employers still owe. Also `stage`, `volunteer_id`, `employer_id` |
| `GET /claims/:id` | All that's needed to file it |
| `GET /prospects` | Spare hours, their next deadline, and what could be claimed today. Filters: `volunteer_id`, `employer_id` |
| `GET /prospects/just-short` | Those `within_minutes` (180 by default) of another grant |
| `GET /balances`, `/payouts` | What each host awaits, is due and has been sent |

| Volunteers and hosts | |
|-|-|
| `GET`, `POST /volunteers/:id/employments`; `PUT`, `DELETE /employments/:id` | The volunteer, or a coordinator. A past job has a `last_day` |
| `POST /shifts`; `DELETE /shifts/:id` | The volunteer |
| `POST /shifts/:id/approve`, `/shifts/:id/reject` | The shift's host |
| `POST /shifts/:id/correct` | The shift's host. Any of `day`, `start` and `minutes` |

| Coordinators | |
|-|-|
| `POST /hosts`, `/employers`, `/accounts`; `POST`, `DELETE /accounts/:id/token` | A role is `volunteer`, `host` or `coordinator` |
| `PUT`, `DELETE /employers/:id/terms/:from_year` | `deadline_from` is `shift` or `year_end` |
| `POST /claims/gather` | Claims every full block. Filters: `volunteer_id`, `employer_id` |
| `POST /claims/:id/withdraw` | Frees its hours. It's a 409 `sent` if it's in a submission |
| `POST /claims/withdraw-missed` | Withdraws every `missed` claim, and lists them. Filters as for gathering |
| `POST /submissions` | `{"employer_id", "reference"}`, and optionally `sent_on` and `claim_ids` |
| `GET /submissions`, `/submissions/:id` | What each asked, was `paid` and has `outstanding`. Filters: `employer_id`, `is_open` |
| `GET /submissions/:id/sheet` | The CSV to upload, with a row for each shift of each claim |
| `DELETE /submissions/:id` | Says that it never went, and frees its claims and its reference |
| `PUT`, `DELETE /shifts/:id/set-aside` | Keeps a shift out of new claims, or lets it back |
| `GET`, `POST /payments`; `DELETE /payments/:id` | Filters: `is_matched`, `employer_id` |
| `GET`, `POST`, `PUT`, `DELETE /payments/:id/match` | See below |
| `POST /payouts`; `DELETE /payouts/:id` | `{"host_id", "reference", "amount"}` |

Filters go in the query, as in `POST /claims/gather?volunteer_id=2`. A gathering with an unknown or
blank filter, or with a body other than none or `{}`, is a 400 and claims nothing. Withdrawing the
missed claims refuses the same requests.

A correction replies with the whole shift, which keeps its status and stays set aside if it was. A
field that's left out or null stays as it is. It's a 400 if it gives none of the three, gives any
other, or leaves values that logging would refuse as a 400. It's a 409 `overlap` if the volunteer has
another shift at that time, and neither is rejected.

A shift in a live claim can have its start and minutes corrected, and its claims keep their minutes
and money. It's a 409 `claimed` to change its day, or to make it shorter than what's claimed of it.
The reply is the same whether or not the claim has been sent or paid.

Either correction can be made once that claim is withdrawn or refused. The claim's filing and sheet
keep the days that it had, and undoing its refusal is a 409 `claimed` unless its shifts are on those
days.

**A limit:** a paid claim can't be withdrawn, so its shift can never be cut below what was claimed,
even if the volunteer has other hours to spare. Nothing takes the excess out of their leftovers.

**A limit:** by trying one correction after another, a host can find when its volunteer has other
shifts, and how much of its own shift is claimed.

**A limit:** a shift's day only has to have begun. Hours later today can be logged, approved, claimed
and sent before they're worked.

Setting a shift aside is a 409 `claimed` while it's in a `to_send` or `missed` claim, and names the
claim to withdraw. Once its claim is sent it can be set aside, and that changes no sheet.

**A limit:** if that submission is then deleted, or a match is undone, the claim can be `to_send`
again with the shift still in it. Withdraw it, or the next sheet has the shift.

An unpaid claim has a `stage`. That's `sent` if it's in a submission or has been paid anything.
Otherwise it's `to_send` through its `file_by`, and `missed` after. A claim in a submission also shows
`submission_id` and `sent_on`, whatever its status.

A submission's `sent_on` is today by default, and can't be later. A claim is ready for it if it's that
employer's, unpaid and not `sent`, and `sent_on` is from its `made_on` through its `file_by`. Without
`claim_ids` it takes every ready claim, or is a 409 `nothing_to_send` if none is. With them it takes
just those. If any isn't ready, it takes none, and a 409 `not_ready` says why for the first 20. A
claim stays in its submission until that's deleted, which is a 409 `answered` while a matched line
has any of its claims.

A missed claim ties up hours that may still be open. Withdraw the missed claims, and gather again.
**Record earlier sendings first,** each as a submission with its real `sent_on` and its `claim_ids`.
Existing claims start in no submission, so one that you've sent looks `missed` once its `file_by` has
passed, and withdrawing it would let its hours go to the employer twice. One that went after its
`file_by` can't be recorded, so while you await its answer, use the filters to leave it out.

**A limit:** nothing marks such a claim, and a deadline that's shortened before a sending is recorded
can make one. If it's withdrawn as missed, its newer hours can go to the employer again.

A volunteer's hours with one employer make blocks together whenever their terms have the same
`block_minutes` and `per_block`, whatever terms came between. They're one entry in prospects, and
count toward being just short if a shift today would join them. Each hour keeps the cap and the
deadline of the year in which it was worked. So `file_by`, `next_deadline` and a next grant's `by`
are each the earliest deadline among their hours, which need not be the oldest hour's. An unpaid
claim's `file_by` moves when terms are added, corrected or deleted, even to a day that has passed.
Any other claim keeps the date that it last had, until undoing a match makes it unpaid again.

Terms can leave a volunteer over a year's cap if the employer has all of their live claims with hours
in that year: each is `sent`, `paid` or `short_paid`. Those stand, and that year gives no more minutes.
Otherwise entering or deleting the terms is a 409 `over_cap` that names an unsent claim. Withdraw it,
change the terms, and gather again. Deleting a submission or undoing a match is also an `over_cap` if
it would leave one of those claims unsent. A refused claim only becomes live again within the caps.

**A limit:** if `block_minutes` or `per_block` differs, nothing says what a mixed block is worth, so
those hours stay apart. Changing either for a new year can leave the old year's leftovers unclaimed.

Each line of a match has a `claim_id` or an `employee_number`. It has what was `paid`, a `refusal`
that gives the reason for not paying the rest, or both. The lines, less the `fee`, plus any
`unrelated` money, have to equal the payment. If an employer refuses claims and sends nothing, record
a payment of 0. A claim is `unpaid` until it's `paid`, `short_paid`, `refused` or `withdrawn`.

`DELETE` undoes a match, and `PUT` replaces it, with the body and reply of matching. That does what
undoing and matching again would, all or nothing, but hours, days, jobs, terms and caps are judged on
the result alone. So a claim that's `refused` both before and after blocks nothing, and keeps its days
and `file_by`. If its hours have been claimed again, refuse it by its `claim_id`. Either request is a
404 if the payment isn't matched, and a 409 `later_match` if a later match has one of its claims.

A line that names an employee considers only the unpaid claims that were made under that number, on
or before the payment's `received_on`. It skips any whose `sent_on` is after that day. If any of the
rest is in a submission, it also skips those that aren't `sent`. With none it's `no_claim`. A
`claim_id` can name any claim on that employer, and a claim needn't be sent to be paid.

A claim's employee number is fixed when it's made, and its filing shows it. To mend one that's wrong
or missing, correct the employment, withdraw the claim and gather again. Do that by its `file_by`,
since hours that are past their deadline aren't gathered.

A sent claim can't be withdrawn, so correct the employment, and then mend its number in one of these
ways:
- If the employer pays it anyway, or has paid part, match that by its `claim_id`.
- Otherwise have the employer refuse it, and record that by its `claim_id`, on a payment of 0 if no
  money came. Then gather again and send the new claim, before its hours' deadlines.
- Only if the submission never went, delete it, withdraw the claim, gather, and send them all again.

**A limit:** nobody but the employer verifies a number. If a volunteer gives someone else's before a
gathering, their claim is made under it, and a line for that number can pay it.

**A limit:** a person with two accounts gets two caps, and can claim the same hour on each. Nothing
warns of that, even if both have the same number.

A line with a `refusal` may also have `refused_hosts`, a list of the ids of hosts that have hours in
its claim. They get none of that line's money, and keep what earlier lines brought them. The other
hosts share it by what each is still owed, and paying more than that is `overpaid`.

**A limit:** a claim that's paid in part keeps all of its hours, and counts in full against the cap. So
the hours that are refused in it can't be claimed again, and their part of the cap is lost.

## What's proved, checked and tested
Each proof starts once the rows are read, and stops before the answer is saved or sent. So fetching
the right rows, telling the date, saving the answer and filling in the reply are only tested.

**Proved of gathering and prospects:**
- A new claim only has shifts that are approved and not set aside, and goes to the employer of each
  one's day. What it lists for a shift is no more than that shift's unclaimed minutes. The database
  checks the total, so that no hour is claimed twice.
- Each hour goes by the terms of the year in which it was worked. It isn't gathered after its
  deadline, and the new claims never take that year's live claims over its cap, or further over.
- A claim is whole blocks, and asks one grant for each. When it's made, `file_by` is its earliest
  deadline.
- Every unclaimed minute that's approved, not set aside and covered by an employer's terms stays
  available through its deadline. The old years that aren't fetched are past every deadline.
- A volunteer's minutes with the same employer, block and grant are one pool, whatever terms came
  between. A pool is one entry in prospects, and its `next_deadline` is its minutes' earliest.
- A gathering misses no grant: no other choice of a pool's minutes would earn one more and still keep
  the deadlines and the caps. Rounding to cents never costs a grant. It doesn't plan for later
  gatherings.
- A next grant's `minutes_short` is the least work today that would earn it, and `by` is the
  earliest deadline of the leftovers that it would use. A pool is just short exactly when work
  today, of less than a block and no more than `within_minutes`, would earn it a grant.

**Proved of stages and submissions:**
- Only an unpaid claim has a stage, and it's the one that's described above. Filtering by stage and
  finding the missed claims to withdraw are only tested.
- A submission only takes ready claims. If it names some, it takes just those, and is refused exactly
  when one isn't ready. If it names none, it takes every ready one. The reasons in a refusal are only
  tested.

**Proved of matching a payment:**
- A line never takes a claim past what it asked, and never marks a claim that has brought in money as
  `refused`.
- All of a line's money goes to the hosts that it doesn't refuse, and it never pays more than they're
  owed. Finding what each host is owed, and whether it's refused, is only tested.
- Sharing out a payment or a fee loses no cent. Each share is within a cent of its proportion, and is
  no more than the part that it's a share of. That each host is then credited with its own shares is
  only tested.
- A line that names an employee only reaches a claim that was made under that number by the day its
  payment arrived, and has no `sent_on` after that day.
- If one of those claims is in a submission, the line skips just those that aren't `sent`.
- Of the claims that are left, it goes to the only one, or else to the oldest that it pays exactly and
  no other line has. It's refused if there's none, or if the claims are two volunteers'.

The last two are each proved alone. That a match applies both, with the oldest claim first and knowing
which claims the other lines have, is only tested. So is that a line only reaches claims on the
employer that paid.

**Proved of the routes:** all but `/healthz` need a token, and those under `/payments` and
`/submissions` need a coordinator's. Telling whose token it is, and their role, is only tested.

**Checked on every call:** a volunteer gets only their own records. A host gets only its own shifts
and money, its own account and volunteers' accounts. SQL picks those rows, and no proof can follow
that, so the server checks each row's owner again, and answers 500 if it's someone else's. It's proved
that the routes which read accounts, employments, shifts, claims, prospects, balances and payouts
can't return a row that would fail that check. It doesn't cover which volunteers a host sees, or the
rows behind a filing, a prospect or a balance.

**Checked by the database** at every commit, whichever route or copy of the server writes:
- Live claims have no more of a shift than its host approved, and go to that day's employer.
- A live claim has terms for each of its years.
- A claim keeps the lines that it was made with, so its days never change. A live claim's shifts are
  on those days.
- A claim is within its years' caps when it's made or becomes live again. A volunteer is only over a
  cap while all of their live claims in that year are sent or paid. These cap checks rely on every
  writer being serializable, as this program is.
- A new claim's `file_by` is the earliest of its hours' deadlines, each by its own year's terms, and
  isn't before the day that the server says it was made.
- A claim is in at most one submission, which is to its own employer. It only leaves that if the
  submission is deleted, and isn't withdrawn while it's in it.
- A claim's `sent_on` isn't before it was made, or after the `file_by` that it had when it went in.
- A volunteer's shifts don't overlap, unless they're rejected, and nor do their employments.
- Claims and payments agree with their lines, and the hosts' credits add up to a matched payment,
  less its unrelated money. No payout is more than its host is then due.

**Only tested:**
- Signing in, who may change what, and that callers do get their own records.
- That no count, order or refusal gives away someone's records, apart from what
  [NOTES.md](NOTES.md) lists in question 8.
- That only a shift's host can correct it, and that a refused correction changes nothing.
- That a shift in an unsent claim can't be set aside, and which claim a refusal names.
- That a gathering ignores no part of its request, which employee number a claim gets and keeps, and
  that an unpaid claim's `file_by` follows the terms.
- A submission's totals, and that an answered one can't be deleted.
- A sheet's rows, that they add up to its `amount`, and that no text in them starts a formula.
- Undoing or replacing a match, and the balances.
- Races, retries, and that a long write finishes while others use the service.

The whole service is also compared with a model that follows each hour. slow/largest.sh runs 10,000
volunteers through it. On four cores, gathering takes 25 to 50 s. Matching takes about 3 s, or 12 s
if it refuses a line while others are logging shifts. Sending all 10,000 claims takes under a second,
as does their sheet, and withdrawing them as missed about 3 s. Replacing a match of 10,000 lines takes
6 to 12 s, or about 35 s if it makes them all live again while others are logging shifts.

slow/years_of_claims.sh gives those volunteers three years of paid claims. Entering or deleting terms
for a year after all of them takes under 0.1 s. Other changes of terms take up to 4 s.
