# Notes

## Open questions
None.

## Rules that must always hold
1. Approved sampling never exceeds a permit's allowance, counting approvals that haven't been carried out,
   whatever is corrected or amended. No request stays approved while its permit's samples, approvals and
   unwaived lost material together exceed the allowance.
2. A line closes only when its weight is accounted for within tolerance, and its promised results are in.
   Each of its samples needs a report of its analysis from that day or later.
3. A specimen leaves only under a permit that names it. It's due back within that permit's limits, unless
   an extension names it.
4. No part of a sample shows as approved if it's dated before its request's `approved_on`. Recording a sample
   twice running changes nothing more than recording it once.
5. A lab can't report a sample of more than it had that day.
6. No weight is written off unless a curator accepted it, and none shows as returned or destroyed. Drying
   never counts for more than a quarter of what's weighed in on its line, whatever is corrected later.
7. A fragment or a report is never credited to a line by guesswork. If its label fits no line, or fits
   several with no single one waiting for it, the curator decides.
8. A line's `first_sent_mg` and a permit's `first_allowance_mg` never change. Correcting a weight changes no
   other line and no sampling total, an amendment changes no sample, loss or other permit, and deleting a
   line removes no request, fragment, report or loss.
9. A lab sees and reports on only its own lines. Only the curator issues, approves and weighs in.
10. A token is checked in the same transaction as the work that it asks for, so a request that was under way
    can't undo a revocation, or start its work after one.

## Other rules

### Permits and days
- Days are South African days, and a due date is itself in time. Only a permit or an extension can be dated
  in the future. A correction of a sample or a receipt that gives no day keeps the one that it had.
- A permit's allowance is for all of its specimens and labs together. Its time away is for each trip.
- An amendment applies at once, even to an expired permit, and only the latest is kept. Unapproved samples
  and lost material don't stop a cut, so it may overdraw the permit.
- An extension has to move a due date later, and may go past the permit's expiry. It gives time for sampling
  too. It can be granted once the specimen is back, and can turn `late` into `in_time`.

### Dispatches
- A dispatch has to leave while its permit is valid. A specimen gets `left_since` if it has a later trip,
  under any permit. Otherwise it gets `still_away` if any of its lines was short of weight that day, and then
  `nothing_left` if nothing from its latest trip had been weighed in. Receipts and samples count up to and
  including that day, and `dried_mg` and `lost_mg` count whatever the day. So a part that's to travel
  separately needs a catalogue number of its own.
- A dispatch stands even if a correction or a cancelled loss later shows that its specimen wasn't all back.
  Weights aren't compared between trips, so a specimen can leave heavier than it came back.
- A line's weight can be corrected even once it's closed, and its tolerance follows. A weight below its
  samples, open approvals and `lost_mg` together gets `not_held`.
- A permit can be deleted until it has a dispatch. A line can until it has a request, fragment, report or
  loss, even one that has ended, and a dispatch until one of its lines has. After that they get `in_use`. A
  line's extensions go with it, and a dispatch goes with its last line.

### Labels
- Labels and permit numbers are compared without case, spaces, punctuation or symbols, except for a slash and
  for a break between two numbers. Accents count, and so does a number's form: M1, M¹ and M₁ all differ.
  A permit's number is shown as it was typed. Doubles that an earlier build stored go on working, each with
  its own allowance, and their number is taken while any of them is left.
- A fragment is labelled with its specimen's number, and then one letter after a digit, a slash and anything,
  or both. A label means the longest number that it could be from and that some permit names.
- A line is waiting for fragments while it's short of weight or has `lost_mg`, even once it's closed.

### Sampling
- A request is checked when it's made and again when it's approved, as things are today, even if the approval
  is given an earlier day. Its line has to be open and not past due. Its weight has to fit what the permit
  has left, and what the lab has free, which is what's unaccounted for, less what's in transit or reserved.
- A pending request reserves no allowance. An approval does, even after the due date, until it's carried out,
  withdrawn or suspended. What a sample didn't use is free again.
- When a sample, lost material or an amendment leaves too little for the open approvals, all of them are
  suspended. Freeing or raising the allowance approves nothing, but the curator can approve them again.
- `approved_on` is the day of a request's first approval. A day that's given with a second has to be in
  range, and is then ignored. An approval from before these days were kept has null for good.
- A lab can report a sample only under an open approval, within its weight, from its day until the due date,
  and of no more than it had that day. That's `sent_mg`, less the line's other samples, whatever their days,
  and what was weighed in before that day. Otherwise it gets the first that applies of `past_due`,
  `not_approved`, `beyond_approval`, `before_approval` and `not_held`, even if a curator reports for it.
- The curator can record any sample, so long as the line's samples weigh no more than was sent. Correcting one
  to 0 mg cancels it and its promise.
- A sample's cover is the part that counts as approved. The rest is `unapproved_mg`, and counts against the
  permit too. A sample has no cover if its request was never approved, or was withdrawn or refused, or if it's
  dated before its approval or after the due date. Otherwise it has the largest of these, up to the weight
  that was approved:
  - What it keeps, which is an open approval's weight, or the cover that it had before this correction.
  - What it regains, which is the most that it ever had, as far as the allowance has room beside the other
    samples' cover and the open and suspended approvals. Lost material and unapproved samples don't count
    against this, so even a wholly approved sample can overdraw the permit.
  - New cover from what the permit has left, even if its approval was suspended before it was taken. A
    correction has to leave room for the suspended approvals.
- Cover is worked out only when a sample is reported or recorded. So a later extension, receipt, loss or
  amendment, or the undoing of one, leaves it alone until the sample is recorded again. A sample that an earlier
  build stored starts from the cover that it was stored with.

### Losses
- A loss of any weight can be reported, on an open or a closed line. Accepting it can get `wrong_status`, then
  `not_held` if it's more than the lab has free, and then `beyond_drying` if the accepted drying would pass a
  quarter of what's weighed in.
- A line's `dried_mg` is its accepted drying, capped at that quarter, rounded down. Its `lost_mg` is its
  accepted or waived lost material. Neither excuses a result or makes a line late, but a line with `lost_mg`
  shows `lost` in place of `in_time`. If a lost piece is found or recorded as sampled, the line may show
  `surplus` until the loss is cancelled.
- Drying costs no allowance. Accepted lost material does, even past the allowance, until it's waived or
  cancelled. Nothing else can be waived. A waived loss that's cancelled goes on showing its `reference`.

### Closing
- Only the curator's weighing counts as returned. Until then, the lab's weight is shown as in transit. The
  tolerance works both ways, so a line with too much weight stays open too.
- A sample promises a result for its analysis, and one report may meet several samples. Any report of its
  analysis meets a promise on the dispatch. A report counts once it's matched, until it's deleted. An
  analysis is owed once, however many of its promises are unmet, and is never overdue.
- A pending, approved or suspended request keeps its line open, and so does a reported loss.
- A line reopens if anything unsettles it, and `closed_on` is the day that it last closed. But one that
  reported losses reopened gets its old day back if they're all cancelled without being accepted, and nothing
  else would have kept it open in between, as even a request that's then withdrawn would. A line that an
  earlier build reopened has no old day to get back.

### Access and limits
- Revoking a curator doesn't end the tokens that they handed out, and who issued a token isn't kept. So
  after a theft, look for new accounts and replace every token.
- A researcher sees the terms, specimens and sampling totals of each permit under which their lab was sent
  something. Ids run in order across all labs, so their gaps show how many rows others have added. And a label
  that goes unmatched can show that some permit names it as a specimen.
- A body has at most 2 MiB and 2,000 specimens or fragments, and a line lists at most 50 results. A weight is
  at most 1,000 tonnes, `max_days_away` is at most 36,500, and a tolerance is under 100%. An analysis has up to
  60 lower-case letters, digits and hyphens. No text may be blank. Findings have at most 20,000 bytes, a label
  100 characters, a name, a permit's number or an extension's reference 200, and any other reference or
  reason 500.
- A lab may have 2,000 requests under a permit, counting those that have ended, though the curator can still
  record a sample that it didn't ask for. It may have 20,000 fragments in transit and 100,000 reports. Nothing
  limits how many losses it reports, or how fast it calls.
