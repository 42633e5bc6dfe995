# Reviews

## 2027-01-09, after "Let a host correct a shift"
**No bug found.** The gaps below could hurt a user, and are the owner's to decide.

### Tried, on the built program and Postgres
- Corrections with odd bodies, at the edges of a day, across a year's cap, from outsiders, and
  repeated under one `Idempotency-Key`. Also odd names, filters, years and cursors, formulas and line
  breaks on a sheet, sums of 1,000,000,000.00, and README.md's walk-through with a restart.
- About 53,000 random requests, from six callers at once to two copies of the server, with one copy
  killed while busy. They mixed corrections with terms, jobs, gatherings, submissions, matches, undoing
  and payouts. A separate check of minutes, employers, caps, overlaps, `file_by`, spare hours, sheets
  and balances never failed, and no reply was a 5xx.
- 10,000 volunteers with 50 shifts each. Gathering took 111 s, and no read took over 5 s. While others
  logged and corrected shifts, refusing all 10,000 claims took 24 s, undoing that 66 s, and shortening
  the deadline 62 s. No request got a 5xx.

### Gaps for the owner, worst first
Each was seen. Unless it says otherwise, Acme gives 250.00 for 600 minutes, within 90 days of the shift.

1. **Moving a sent or paid shift lets the employer be asked twice for one day, and past its cap.** The
   cap is 250.00. Ann's 600 minutes on 2026-12-30 are sent and paid. The host moves them to 2027-01-02.
   Ann logs 2026-12-30 again, and that's approved, gathered and sent. Acme now has two sheets with the
   same volunteer, host, day and minutes, asking 500.00 for 2026. The service's copy of the first
   sheet now says 2027-01-02, so the coordinator can't see what was sent. NOTES.md names the repeated
   day, but not the cap. Should the move be refused, or the day that was sent be kept?
2. **A sent claim can come to have work that was done after it was sent.** A claim is made and sent on
   January 9. On January 10 the host moves its shift to January 10, and gets a 200. The filing and the
   sheet show that day, under a `sent_on` of January 9. Should a shift move past its claim's `made_on`?
3. **Once a claim is paid, its shift can't be cut below what was claimed.** Ann logs 480 minutes on each
   of two days, and 600 are claimed and paid. She really worked 360 on the first. `{"minutes": 360}` is
   a 409 `claimed`, though her other shift has 360 spare, and a paid claim can't be withdrawn. Her
   prospects still count 360 spare minutes, where 240 would be true, so 120 that she never worked go
   toward her next grant. Nobody but the host learns of it. Should the excess come out of her leftovers?
4. **A host can work out a volunteer's other shifts and a job's dates.** By moving a shift through the 24
   hours of a day, the Food Bank found that Ann was elsewhere from 14:00 to 16:00. By moving a claimed
   one a day at a time, it found the first day of her job. NOTES.md has this as an open question.
5. **A volunteer can be paid under a colleague's number.** Bo gives Ann's number, E7, and has the only
   claim under it. Acme's line for E7 pays Bo's claim with no warning. README.md names this limit.
6. **A sending that wasn't recorded in time can lead to a second claim on its hours.** A claim is
   uploaded but not recorded, and then the deadline is corrected to one that had already passed.
   Recording it is a 409 `not_ready`. Withdrawing the missed claims takes it, and gathering claims its
   newer hours again. README.md says to leave it out by the filters, but nothing marks it.
7. **A raised grant strands the old year's leftovers.** With 250.00 for 2026 and 260.00 for 2027, 540
   minutes on December 30 and 540 on January 2 earn nothing. The owner has settled this, in question 13.

## 2027-01-09, a second look where that review didn't
**One bug,** which only shows in a large installation. No wrong answer or lost data was found.

### Tried, on the built program and Postgres
- A service that has run for years: 10,000 volunteers with three years of paid claims, taken through
  gathering, sending, matching, undoing and new terms. Also 100 volunteers with ten years of daily
  shifts still open, and searches for prospects that find nobody, at page sizes down to 1.
- Postgres crashed 18 times and had a busy connection cut 55 times, during a gathering and 50 rounds
  of sending, matching, payouts and undoing for 1,500 claims. Each failure was retried under its
  `Idempotency-Key`. Nothing was lost or done twice, no sheet was cut short, and the balances were exact.
- An upgrade from the build at 628f507, with 119 claims and 110 matches made through it. Only stages,
  `file_by` and missing employee numbers changed, as the later tickets meant them to.
- Repeated and mangled filters on a gathering, repeated JSON fields, fractions of a cent, and one
  `Idempotency-Key` used by several callers.

### Bug: entering next year's terms stalls every volunteer for half a minute, and fails some
**Input.** Acme's terms from 2020 give 250.00 for 600 minutes, with a cap of 2,500.00 and 90 days from
the shift. It has 10,000 volunteers, each with 50 approved shifts of 120 minutes in each of 2024, 2025
and 2026. All but each one's last ten are in paid claims of ten shifts, so there are 140,000 claims and
1.4 million claimed shifts. Those rows were loaded by SQL and analyzed, on the development database and
four cores. The coordinator sends `PUT /employers/1/terms/2031` with the same terms, for a year that has
no shifts. Meanwhile one of Acme's volunteers logs a shift each second, and its host approves it.

**Right answer.** Each shift is a 201. NOTES.md says that other writes are held "for up to 15 s" by a
long write. Terms for a year with no hours change no claim, and entering them is a yearly chore.

**What it did.** The terms took 54 s. Of 54 shifts, **24 got a 503,** some saying "it may or may not have
been done", and the longest wait was 35 s.
- In a second run, 12 of 42 got a 503, and a read (`/me` or `/healthz`) waited 21 s.
- With one shift every 15 s, one of the three got a 503.
- When only volunteers with no job logged shifts, none failed, but they were held for up to 26 s. One at
  another employer was held for 20 s.
- With nobody else writing, the terms took 25 s. For an employer with no claims they took 0.1 s.

### More gaps for the owner, worst first
Each was seen. Acme gives 250.00 for 600 minutes, with a cap of 1,000.00 unless it says otherwise.

1. **One paid volunteer keeps a lower cap from being entered for anyone.** Ann is paid 500.00 for 2027.
   Acme then cuts 2027's cap to 250.00, or ends its program. Either is a 409 that doesn't say whose
   claim is in the way, and a paid claim can't be withdrawn. The next gathering asks 1,000.00 for Bo.
   NOTES.md names the refusal. Should a lower cap be allowed, and bind only new claims?
2. **One refused line can keep a whole match from being mended.** A match refuses Ann's claim, and by
   mistake pays Bo's instead of Cy's. Ann's hours are gathered and sent again, as question 5 allows.
   Undoing the match is now a 409 that names no claim, and her new claim can't be withdrawn, so the
   money stays with the wrong host. Ann can also block the undoing, by deleting the job behind her
   refused claim. Should one line be undone by itself?
3. **A person with two accounts gets two caps, and can claim the same hour twice.** The cap is 250.00.
   Ann has two accounts, both with her number, E7. Each logs January 2 from 08:00 to 18:00, at different
   hosts. One sheet has both rows and asks 500.00, with no warning. README.md says that numbers aren't
   verified, but not this. Should a gathering warn when two volunteers share a number?
4. **Hours that are refused in a part-paid claim are lost, and so is their part of the cap.** Ann's four
   blocks make one claim. Acme pays 250.00, and refuses the rest for unsigned forms. Those hours can't be
   gathered again, and a fifth block earns nothing, though Acme has given a quarter of its cap. NOTES.md
   has this rule. Had Acme paid nothing, all four could be claimed again.
5. **Hours later today can be claimed before they're worked.** At 13:02, a shift from 14:00 to midnight
   is logged, approved, gathered and sent. NOTES.md only asks that its day has begun.
6. **Setting aside a shift that's already gathered doesn't keep it from being sent.** It's a 204 with no
   warning, and the next sheet has it. README.md only promises to keep it out of new claims.
