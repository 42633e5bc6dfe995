# Notes

## Open questions
There are none.

## Rules that must always hold
1. No hour is claimed twice: it supports at most one live claim.
2. A claim only has hours that their host approved, and goes to the employer that I had on the day
   that I worked them.
3. No claim of mine is made, or becomes live again, over an employer's cap as it then stands for the
   year in which I worked the hours, however many hosts I help. Only terms may take me over a cap, or
   further over, and I'm only over one while the employer has all of my live claims in that year.
4. Hours left over from a full block aren't lost before their deadline, and no hour is claimed
   after it. Each hour has the deadline of its own year's terms, as they stand when it's claimed.
5. Every cent of a matched payment is accounted for. No claim is paid more than it asked, and no
   payout is more than its host is then due.
6. Volunteers see only their own records, and hosts only their own shifts and money.
7. Entering terms with the same block and grant costs me no leftover hours, except as their own cap
   or deadline requires.
8. A host gets no cent from a line that refuses it.
9. A line that names an employee only reaches a claim made under that number by the day its payment
   arrived.
10. No hour is with an employer twice: a claim is in at most one submission, and keeps its hours
    until it's refused or that submission is deleted, even if requests cross.
11. No claim goes into a submission dated before it was made, or after its `file_by` as that then
    stands.
12. A submission's sheet adds up to its `amount`, to the cent.
13. Nobody but a shift's own host can correct it.
14. A correction is made whole, or else it's refused and nothing changes.
15. A live claim's hours never change their day.
16. A match is replaced whole or not at all, with every cent accounted for.

## Settled questions
1. **What is a grant?** An employer's minimum hours are one block, and each full block earns a fixed
   sum. A block can mix hosts, who share its money by their minutes.
2. **Which year does the cap count?** The calendar year in which the hours were worked, whenever
   they're claimed. December's leftovers can make a block with January's hours, and each year's
   cap then bears its own part.
3. **Does the cap follow a person to a new employer?** No. Each employer's cap counts only the
   claims that were made to it.
4. **What if the cap has room for only part of a block?** That block isn't claimed.
5. **What happens to the hours of a refused line?** They, and their part of the cap, can be claimed
   again until their deadline. A coordinator sets aside any shift that shouldn't be.
6. **Who bears an employer's fee?** The hosts, in proportion to what the payment brought each.
7. **Does work that's still to be done count toward a next grant's `by`?** No. It's the earliest
   deadline of the leftovers that the grant would use, since a new shift is open on its own day. So
   if this year's deadline is the shorter, a shift worked today can expire long before `by`.
8. **May anyone infer what they can't see?** In these ways, yes. Ids count up, so they show how many
   records others have made. A host that approves a shift it had rejected is told if the volunteer
   has since logged that time elsewhere, and one that rejects a shift is told if it's claimed. A
   host sees which of its shifts are set aside, which hints at a refusal. Terms are open to all, so
   a host's balance can hint at a volunteer's employer. Corrections can show a host when its
   volunteer has other shifts, and how much of its own shift is claimed. Rule 6 allows no more.
9. **When an employer pays part of a claim and refuses the rest, who loses?** Any hosts that the line
   names in `refused_hosts` get none of its money. The others share it by what each is still owed.
10. **Whose is an employee number?** A claim's number is fixed when it's made: that of the
    volunteer's latest job at that employer that has one, or none. Its filing always shows that
    number, and a line that names an employee considers only the claims that have it.
11. **Can a line that names an employee go to a claim that was made after its payment arrived?** No.
    It considers only claims made on or before `received_on`, and skips any whose `sent_on` is after
    that. If any of the rest is in a submission, it skips those that aren't `sent`. A `claim_id` can
    name a claim of any date, number or stage.
12. **Which hours go into a block first?** The oldest. If a new year's deadline is shorter, that can
    use up hours that had months to run, and leave ones that expire in days.
13. **What are leftovers worth once the block or the grant changes?** Nothing, unless those terms
    come back. If a grant for ten hours rises from 250 to 260, nine hours from December and nine
    from January earn no grant.
14. **Does correcting a deadline move the `file_by` of an unpaid claim?** Yes. It's always the
    earliest of its hours' deadlines under the terms as they now stand. That may have passed, and
    the claim stays unpaid. Any other claim keeps the date that it last had.

## Other rules
- Two hosts, or two employers, can't have names that differ only in case or outer spaces.
- An account has one role for life. Someone who both volunteers and approves needs two.
- Revoking the first coordinator's token doesn't stop `ADMIN_TOKEN`. Only changing the setting does.
- Terms cover the hours worked from their year until the year of the next terms. Hours from before
  an employer's first terms earn nothing, and a cap of 0 ends a program.
- A volunteer has at most one employer on a day, and at most 200 employments in all. Nobody verifies
  that history but the employer, who can refuse a line.
- No date is before 1900.
- A shift is within one day, today or earlier, and is measured in minutes on the clock. It can't
  overlap another of the volunteer's that wasn't rejected.
- A correction can't make a shift overlap another, unless one of the two is rejected.
- A correction changes no claim's minutes or money. Minutes that it adds are leftovers.
- Moving a claimed shift onto another shift is refused as `claimed`, and not as an `overlap`.
- A claim from before claims kept their days has the last ones that it followed while it was live.
- A claim that becomes unsent with a set-aside shift in it is sent like any other.
- If several unsent claims have a shift, the refusal to set it aside names the oldest.
- A volunteer can delete a shift while it's pending, and can have at most 1,000 pending.
- A host sees the names of those who have logged a shift with it, but not who employs them.
- Claims are made when a coordinator gathers them, oldest hours first. The service sends nothing to
  an employer: the coordinator uploads a submission's sheet, and the submission records that.
- An unpaid claim is `sent` if it's in a submission or has been paid anything. Otherwise it's
  `to_send` through its `file_by`, and `missed` after. A missed claim is only withdrawn on request.
- A submission takes all of the claims that it names or none, and can't be dated in the future. Its
  claims are its employer's, unpaid and not yet `sent`. A null `claim_ids` is as if it were left
  out.
- A claim in a submission can't be withdrawn, and that's a 409 `sent` whatever its status.
- A claim only leaves its submission when that's deleted, which is refused while a matched line has
  any of its claims.
- A sheet keeps the rows of claims that have since been paid or refused. It's UTF-8 with no
  byte-order mark, and its lines end in CR LF.
- Text on a sheet that starts with `=`, `+`, `-` or `@` gets an apostrophe first, even if it looks
  like a number, or the sign comes after tabs or line breaks, which a spreadsheet may skip.
- Withdrawing the missed claims withdraws all of them or none, and lists them by id.
- A remittance line has to spell an employee number just as its claim does.
- A claim's running total is rounded down to a cent after each shift, and a cap counts those cents.
  A year with no room left gives no minutes, even ones that are worth less than a cent.
- Corrected terms change nothing about a claim that has been made, but an unpaid one's `file_by`, and
  so whether it's `to_send` or `missed`.
- A gathering that stops partway keeps the claims that it made. Its reply is never repeated, so
  after a failure, gather again and list the unpaid claims.
- A list ignores a filter that's blank or misspelled.
- A list of prospects finishes its batch of volunteers, so a page can be longer than `limit`.
- A change that would break a live claim is refused: rejecting its shift or correcting it to less than
  is claimed, ending or moving the employment that it rests on, or leaving its year with no terms.
- Undoing a refusal that has no room under a cap is an `over_cap` too, and names that claim.
- A volunteer is only just short if they have leftover hours, and working the difference today would
  earn a grant. Pending shifts don't count toward it.
- An employer's payments have different references, ignoring case, so none is recorded twice. So do
  its submissions, though one may share a payment's.
- All money is in one currency, and a request names at most 1,000,000,000.00.
- A payment is matched all at once or not at all, by at most 10,000 lines, and one for each claim.
- Other writes can be held for up to 15 s so that a large match, or another long write, can finish.
  One that needs longer than that may get a 503 while the service is busy.
- Entering or deleting terms for a year after all of that employer's claimed hours holds nobody for
  more than 2 s.
- A claim that has been paid anything keeps all of its hours, and counts in full against the cap,
  even if the rest is refused. It can't be withdrawn.
- A host that's named twice in `refused_hosts` counts once, and the match shows it once.
- A payout is dated the day that it's recorded, and a host's payouts have different references.
- A claim's matches are undone newest first. Undoing or replacing one after a payout can leave a host
  with a negative balance, which later grants make up.
- Replacing a match brings the `file_by` of its old claims up to date, even if they're paid again,
  unless they're refused both before and after.
- Of the unpaid claims that it considers, a line that names an employee goes to the only one, or else
  to the oldest that it pays exactly and no other line has. Otherwise, or if they're two volunteers',
  it needs a claim's id, even if the other lines leave only one claim.
