# Notes

## Open questions
SPEC.md is silent on these. Each says what the program does until the owner decides.

- **Does each sample need a report of its own?** No. One report meets all of a line's promises of that
  analysis, even those of samples that are taken after it. So a line can close with no result from
  its last sample. The alternative is to count only a report that's dated on or after that sample.
- **Does an approval cover a sample that's dated before it?** Yes, since an approval's day isn't kept.
  The alternative is to keep it, and show such a sample as unapproved.
- **Does an extension past the permit's expiry allow sampling too?** Yes. The alternative is that it
  only gives time to return the specimen.
- **Can an extension be granted once the specimen is back?** Yes, and it can turn `late` into
  `in_time`. The alternative is to refuse it.
- **Can a mistyped weight on a dispatch be corrected?** Not once its lab has made a request, even one
  that was withdrawn. The line then can't close, and while it's short its specimen can't leave again.
  The alternative is a route for the curator to correct it.
- **Should a specimen's weight be compared between trips?** It isn't, so one can leave heavier than it
  came back. The alternative is to refuse or flag that.
- **Are "SAHRA 1" and "sahra 1" the same permit?** No, so a permit that's entered under both has its
  allowance twice. The alternative is to compare numbers as labels are compared.
- **Should revoking a curator end the tokens that they handed out?** It doesn't, and who issued a token
  isn't kept. So after a theft, look for new accounts and replace every token.
- **Does a request that isn't approved yet hold allowance?** No. It's checked against what remains
  when it's made, and again when it's approved, and only holds allowance from then.
- **What if a lab has destroyed more than was approved?** The lab can't report that itself. The
  curator records it, since it has happened, and it's shown as unapproved and counts against the
  permit. If the approvals that are still open then no longer fit, all of them are suspended.
- **Does an approval still cover a sample once it's been reported or suspended?** In part. When the
  curator records the sample, it keeps the cover that it had, and gets more, up to the weight that was
  approved, only from what the permit has left. A correction also leaves room for the suspended
  approvals. So recording a sample again lowers what's unapproved only if something else has changed,
  such as a withdrawal. The alternative is that a report ends its approval for good.
- **Does an extension change a sample that's already recorded?** No, whether it's granted or deleted.
  A sample is judged by the due date that its line had when it was last reported or recorded.
- **Can lost material be written off?** No. Its line stays open, and the lab goes on owing it.
- **Is the allowance for a permit, or for each specimen?** For the whole permit, across all labs.
- **Is the time away for one trip, or for all of a specimen's trips together?** For one trip.
- **Do results have a deadline?** No. They're owed until they're in, but only material is overdue.
- **Must the curator accept a report?** No. It counts once it's matched, until the curator deletes it.
- **Can a specimen's trips be entered out of order?** No. A dispatch that's dated before another of
  the same specimen gets `left_since`, because its line would be short when that one left.
- **What if a correction shows that a specimen wasn't all back when it left again?** The correction
  and the later dispatch both stand. While the earlier line is short, it stops any further dispatch.

## Rules that must always hold
1. Approved sampling never exceeds a permit's allowance, counting approved requests that haven't
   been carried out yet.
2. A line closes only when its weight is accounted for within tolerance, and its promised results
   are in.
3. An extension covers only the specimens that it names.
4. A specimen leaves only under a permit that names it, and without an extension it's due back
   within that permit's limits.
5. A fragment or a report is never credited to a line by guesswork. If its label fits no line, or
   fits several with no single one waiting for it, the curator decides.
6. A lab sees and reports on only its own lines. Only the curator issues, approves and weighs in.
7. A token is checked in the same transaction as the work that it asks for, so a request that was
   under way can't undo a revocation, or start its work after one.

## Other rules
- Days are South African days, and a due date is itself in time.
- A dispatch has to leave while its permit is valid. Nothing can be dated in the future, but for a
  permit or an extension.
- A specimen can't leave, under any permit, while an earlier line of it is short of weight. Only the
  receipts and samples that are dated up to the day of the dispatch count, so it may leave again on
  the day that it's back. A part that's to travel separately needs a catalogue number of its own.
- Labels are compared without case, spaces, punctuation or symbols, except for a slash and for a break
  between two numbers. Accents count, and so does a number's form: M1, M¹ and M₁ all differ.
- A fragment is labelled with its specimen's number, and then one letter after
  a digit, a slash and anything, or both. A label that some permit names is always that specimen.
  Of several numbers that permits name and that a label could be from, it's the longest.
- Only the curator's weighing counts as returned. The lab's weight is kept beside it, and is shown
  as in transit until then.
- The tolerance works both ways, so a line with too much weight stays open too. It's under 100%.
- A sample promises a result for its analysis, which is spelled in lower-case letters, digits and
  hyphens.
- A pending, approved or suspended request keeps its line open.
- A line closes by itself, and reopens if a correction or a later fragment unsettles it. A closed
  line takes no new requests.
- Sampling can't be asked for or approved after a line's due date, or for more than the lab still
  has. A sample taken after that date is unapproved, and the curator has to record it.
- An approval holds its allowance, even after the due date, until it's carried out, withdrawn or
  suspended. What a sample didn't use is free again. A suspended request can be approved again.
- A line's samples can't weigh more than was sent. Correcting one to 0 mg cancels it and its promise.
- When the curator corrects a sample or a receipt and gives no day, it keeps the one that it had.
- An extension applies to each named specimen's latest trip under that permit, has to move its due
  date later, and may go past the permit's expiry. It adds no allowance.
- Permits and dispatches can't be edited. A permit can be deleted until it has a dispatch, and a
  dispatch until one of its lines has a request, a fragment or a report.
- A researcher sees the terms, the specimens and the sampling totals of each permit under which
  their lab was sent something, but no other lab's lines or requests. Ids run in order across
  all labs, so their gaps show how many rows others have added. And a label that goes unmatched can show
  that some permit names it as a specimen.
- A body has at most 2 MiB and 2,000 specimens or fragments, a line lists at most 50 results, findings
  have at most 20,000 bytes, a weight is at most 1,000 tonnes, and `max_days_away` at most 36,500. A lab
  may have 2,000 requests under a permit, counting those that have ended, 20,000 fragments in transit
  and 100,000 reports. Nothing limits how fast it calls.
