# Notes
[README.md](README.md) explains the words, and how each step of the work goes.

## Open questions
There are none.

## Rules that must always hold
1. No hour is claimed twice, or is with an employer twice, even if requests cross. It supports at most
   one live claim, and that's in at most one submission. A claim in a submission keeps its hours until
   it's refused or the submission is deleted.
2. A claim only has hours that their host approved, and goes to the employer that the volunteer had on
   the day that they were worked. A live claim's hours never change their day.
3. No claim is made, or becomes live again, over its employer's cap as that then stands for the year
   in which the hours were worked, however many hosts they were for. Only terms may take a volunteer
   over a cap, or further over, and they're only over one while the employer has all of their live
   claims in that year.
4. Hours left over from a full block aren't lost before their deadline, and no hour is claimed after
   it. Each hour has the deadline of its own year's terms, as they stand when it's claimed. New terms
   with the same block and grant cost no leftovers, except as their own cap or deadline requires.
5. Every cent of a matched payment is accounted for, and a match is made or replaced whole or not at
   all. No claim is paid more than it asked, a host gets no cent from a line that refuses it, and no
   payout is more than its host is then due.
6. Volunteers see only their own records. Hosts see only their own shifts and money, and the names of
   those who have logged a shift with them. They may infer these things, and no more:
   - Ids count up, so they show how many records others have made.
   - A host that approves a shift it had rejected is told if the volunteer has since logged that time
     elsewhere, and one that rejects a shift is told if it's claimed.
   - A host sees which of its shifts are set aside, which hints at a refusal.
   - Terms are open to all, so a host's balance can hint at a volunteer's employer.
   - Corrections can show a host when its volunteer has other shifts, and how much of its own shift is
     claimed.
7. A claim's employee number is fixed when it's made. A line that names an employee only reaches a
   claim that was made under that number by the day its payment arrived, and wasn't sent after that.
8. No claim goes into a submission dated before it was made, or after its `file_by` as that then
   stands.
9. A submission's sheet adds up to its `amount`, to the cent.
10. Only a shift's own host can correct it. A correction is made whole, or else nothing changes.

## Other rules

### Any request
- No date is before 1900.
- All money is in one currency, and a request names at most 1,000,000,000.00.
- A list ignores a filter that's blank or misspelled.
- A change that would break a live claim is refused. That includes rejecting its shift, ending or
  moving the employment that it rests on, and leaving its year with no terms.
- Other writes can be held for up to 15 s so that a large match, or another long write, can finish.
  One that needs longer than that may get a 503 while the service is busy.
- Entering or deleting terms for a year after all of that employer's claimed hours holds nobody for
  more than 2 s.

### Names and accounts
- Two hosts, or two employers, can't have names that differ only in case or outer spaces. Nor can the
  references of an employer's payments, of its submissions, or of a host's payouts. A submission may
  share a payment's reference.
- An account has one role for life. Someone who both volunteers and approves needs two.
- Revoking the first coordinator's token doesn't stop `ADMIN_TOKEN`. Only changing the setting does.

### Jobs and shifts
- A volunteer can have at most 200 employments, and at most 1,000 pending shifts.
- A shift is measured in minutes on the clock.
- Moving a claimed shift onto another shift is refused as `claimed`, and not as an `overlap`.
- If several unsent claims have a shift, the refusal to set it aside names the oldest.

### Prospects and claims
- A volunteer is only just short if they have leftover hours, and working the difference today would
  earn a grant. Pending shifts don't count toward it.
- A next grant's `by` leaves out the work that's still to be done. So if this year's deadline is the
  shorter, a shift worked today can expire long before `by`.
- A list of prospects finishes its batch of volunteers, so a page can be longer than `limit`.
- The oldest hours go into a block first even if a new year's deadline is shorter. That can use up
  hours that had months to run, and leave ones that expire in days.
- A claim's running total is rounded down to a cent after each shift, and a cap counts those cents.
  A year with no room left gives no minutes, even ones that are worth less than a cent.
- A gathering that stops partway keeps the claims that it made. Its reply is never repeated, so after
  a failure, gather again and list the unpaid claims.
- Withdrawing the missed claims withdraws all of them or none, and lists them by id.
- A claim from before claims kept their days has the last ones that it followed while it was live.

### Submissions
- A null `claim_ids` is as if it were left out.
- A sheet keeps the rows of claims that have since been paid or refused. It's UTF-8 with no
  byte-order mark, and its lines end in CR LF.
- Text on a sheet that starts with `=`, `+`, `-` or `@` gets an apostrophe first, even if it looks
  like a number, or the sign comes after tabs or line breaks, which a spreadsheet may skip.

### Payments
- A match has at most 10,000 lines, and no two are for the same claim.
- A line has to spell an employee number just as its claim does.
- A host that's named twice in `refused_hosts` counts once, and the match shows it once.
- Replacing a match brings the `file_by` of its old claims up to date, even if they're paid again,
  unless they're refused both before and after.
- A payout is dated the day that it's recorded.
