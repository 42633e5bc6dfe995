# Reviews

## 2027-01-09, after "Let a host correct a shift"
**No bug found.** The gaps below could hurt a user, and are the owner's to decide.

### Tried, on the built program and Postgres
- Corrections with odd bodies, at the edges of a day, across a year's cap, from outsiders, and
  repeated under one `Idempotency-Key`. Also odd names, filters, years and cursors, formulas and line
  breaks on a sheet, sums of 1,000,000,000.00, and README.md's walk-through with a restart.
- About 53,000 random requests, from six callers at once to two copies of the server, with one copy
  killed while busy. They mixed corrections with terms, jobs, gatherings, submissions, matches, undoing
  and payouts. A separate check of minutes, employers, caps, overlaps, `file_by`, spare hours, sheets
  and balances never failed, and no reply was a 5xx.
- 10,000 volunteers with 50 shifts each. Gathering took 111 s, and no read took over 5 s. While others
  logged and corrected shifts, refusing all 10,000 claims took 24 s, undoing that 66 s, and shortening
  the deadline 62 s. No request got a 5xx.

### Gaps for the owner, worst first
Each was seen. Unless it says otherwise, Acme gives 250.00 for 600 minutes, within 90 days of the shift.

1. **Moving a sent or paid shift lets the employer be asked twice for one day, and past its cap.** The
   cap is 250.00. Ann's 600 minutes on 2026-12-30 are sent and paid. The host moves them to 2027-01-02.
   Ann logs 2026-12-30 again, and that's approved, gathered and sent. Acme now has two sheets with the
   same volunteer, host, day and minutes, asking 500.00 for 2026. The service's copy of the first
   sheet now says 2027-01-02, so the coordinator can't see what was sent. NOTES.md names the repeated
   day, but not the cap. Should the move be refused, or the day that was sent be kept?
2. **A sent claim can come to have work that was done after it was sent.** A claim is made and sent on
   January 9. On January 10 the host moves its shift to January 10, and gets a 200. The filing and the
   sheet show that day, under a `sent_on` of January 9. Should a shift move past its claim's `made_on`?
3. **Once a claim is paid, its shift can't be cut below what was claimed.** Ann logs 480 minutes on each
   of two days, and 600 are claimed and paid. She really worked 360 on the first. `{"minutes": 360}` is
   a 409 `claimed`, though her other shift has 360 spare, and a paid claim can't be withdrawn. Her
   prospects still count 360 spare minutes, where 240 would be true, so 120 that she never worked go
   toward her next grant. Nobody but the host learns of it. Should the excess come out of her leftovers?
4. **A host can work out a volunteer's other shifts and a job's dates.** By moving a shift through the 24
   hours of a day, the Food Bank found that Ann was elsewhere from 14:00 to 16:00. By moving a claimed
   one a day at a time, it found the first day of her job. NOTES.md has this as an open question.
5. **A volunteer can be paid under a colleague's number.** Bo gives Ann's number, E7, and has the only
   claim under it. Acme's line for E7 pays Bo's claim with no warning. README.md names this limit.
6. **A sending that wasn't recorded in time can lead to a second claim on its hours.** A claim is
   uploaded but not recorded, and then the deadline is corrected to one that had already passed.
   Recording it is a 409 `not_ready`. Withdrawing the missed claims takes it, and gathering claims its
   newer hours again. README.md says to leave it out by the filters, but nothing marks it.
7. **A raised grant strands the old year's leftovers.** With 250.00 for 2026 and 260.00 for 2027, 540
   minutes on December 30 and 540 on January 2 earn nothing. The owner has settled this, in question 13.
