# Notes

## Open questions
None.

## Rules that must always hold
1. Approved sampling never exceeds a permit's allowance, counting approved requests that haven't
   been carried out yet.
2. A line closes only when its weight is accounted for within tolerance, and its promised results
   are in. It's never closed while one of its samples lacks a report of its analysis from that day or
   later.
3. An extension covers only the specimens that it names.
4. A specimen leaves only under a permit that names it, and without an extension it's due back
   within that permit's limits.
5. A fragment or a report is never credited to a line by guesswork. If its label fits no line, or
   fits several with no single one waiting for it, the curator decides.
6. A lab sees and reports on only its own lines. Only the curator issues, approves and weighs in.
7. A token is checked in the same transaction as the work that it asks for, so a request that was
   under way can't undo a revocation, or start its work after one.
8. Correcting a line's weight never changes its `first_sent_mg`, another line, or a permit's
   sampling totals.
9. No part of a sample shows as approved if it's dated before its request's `approved_on`.
10. Drying never counts for more than a quarter of what's weighed in on its line, whatever is
    corrected later.
11. No weight is written off unless a curator accepted it, and none shows as returned or destroyed.
12. No request stays approved while its permit's samples, approvals and unwaived lost material together
    exceed the allowance.
13. A permit's `first_allowance_mg` never changes.
14. An amendment changes no recorded sample, no loss and no other permit.
15. Correcting a sample never takes approved sampling past the allowance, and recording it twice running
    changes nothing more.
16. A lab can't report a sample of more than it had that day.
17. Deleting a line never removes a request, fragment, report or loss.

## Other rules
- Days are South African days, and a due date is itself in time.
- A permit's allowance is for all of its specimens and labs together. Its time away is for each trip.
- A dispatch has to leave while its permit is valid. Nothing can be dated in the future, but for a
  permit or an extension.
- A specimen can't leave, under any permit, while an earlier line of it is short of weight. Only the
  receipts and samples that are dated up to the day of the dispatch count, so it may leave again on
  the day that it's back. The line's `dried_mg` and `lost_mg` count whatever the day. A part that's to
  travel separately needs a catalogue number of its own.
- If no line is short, but nothing from the specimen's latest trip was weighed in by that day, the
  dispatch gets `nothing_left`, even if a piece from an earlier trip has been found since.
- A specimen's trips are entered in order. A dispatch that's dated before another of the same specimen
  gets `left_since`, even if all of that trip was lost.
- If a correction or a cancelled loss shows that a specimen wasn't all back when it left again, that and
  the later dispatch both stand. While the earlier line is short, it stops any further dispatch.
- A specimen's weight isn't compared between trips, so it can leave heavier than it came back.
- Labels are compared without case, spaces, punctuation or symbols, except for a slash and for a break
  between two numbers. Accents count, and so does a number's form: M1, M¹ and M₁ all differ.
- Permit numbers are compared as labels are, and shown as they were typed. Doubles that an earlier build
  stored go on working, each with its own allowance, and their number is taken while any of them is left.
- A fragment is labelled with its specimen's number, and then one letter after
  a digit, a slash and anything, or both. A label that some permit names is always that specimen.
  Of several numbers that permits name and that a label could be from, it's the longest.
- Only the curator's weighing counts as returned. The lab's weight is kept beside it, and is shown
  as in transit until then.
- The tolerance works both ways, so a line with too much weight stays open too. It's under 100%.
- A sample promises a result for its analysis, which is spelled in lower-case letters, digits and
  hyphens. Only a report from the sample's day or later meets that, and one may meet several samples.
  Any report of its analysis meets a promise on the dispatch. An analysis is owed once, however many of
  its promises are unmet.
- A report counts once it's matched, until the curator deletes it. Nobody has to accept it.
- Results have no deadline. They're owed until they're in, but only material is overdue.
- A pending, approved or suspended request keeps its line open, and so does a reported loss.
- A line closes by itself, and reopens if a correction, a loss or a later fragment unsettles it. Its
  `closed_on` is the day that it last closed. A closed line takes no new requests.
- A line that reported losses reopened gets its old `closed_on` back if they're all cancelled without being
  accepted, and nothing else would have kept it open at any time in between, as even a request that's then
  withdrawn would. A line that an earlier build reopened has no old day to get back.
- Sampling can't be asked for or approved after a line's due date, or for more than the lab still
  has. A sample taken after that date is unapproved, and the curator has to record it.
- A request's `approved_on` is the day of its first approval, and nothing later changes it. A lab that
  reports a sample from before that day gets `before_approval`, and the curator has to record it. A
  request that was approved before these days were kept has null, even if it's approved again, and no
  sample is too early for it.
- An approval that's given an earlier day is still checked against the line and the permit as they are
  today. A day that's given with a second approval has to be in range, and is then ignored.
- A pending request holds no allowance. It's checked against what remains when it's made, and again
  when it's approved.
- An approval holds its allowance, even after the due date, until it's carried out, withdrawn or
  suspended. What a sample didn't use is free again. A suspended request can be approved again.
- A lab can't report that it destroyed more than was approved. The curator records that, and the excess
  is shown as unapproved and counts against the permit. If the approvals that are still open then no
  longer fit, all of them are suspended.
- What a lab had on a day is `sent_mg`, less the line's other samples, whatever their days, and what was
  weighed in before that day. What's in transit or written off isn't taken off. A report of more gets
  `not_held` if nothing else refuses it, even if a curator sends it for the lab. The curator can still record
  that sample, with the usual cover. A receipt that's entered later changes no sample or approval.
- When the curator records a sample whose approval has been reported or suspended, it keeps the cover
  that it had, and gets more, up to the weight that was approved, only from what the permit has left. A
  correction also leaves room for the suspended approvals. So recording a sample again lowers what's
  unapproved only if something else has changed, such as a withdrawal or a higher allowance.
- A correction also gets back the most cover that the sample ever had, as far as the allowance has room
  beside the approved parts of the permit's other samples and its open and suspended approvals. Lost
  material and unapproved samples don't count against that, so it can overdraw the permit and suspend the
  open approvals even though the sample is wholly approved. A sample that's dated before its approval or
  after its due date gets nothing back until its day is corrected. One that an earlier build stored starts
  from the cover that it was stored with.
- A line's samples can't weigh more than was sent. Correcting one to 0 mg cancels it and its promise.
- When the curator corrects a sample or a receipt and gives no day, it keeps the one that it had.
- An extension applies to each named specimen's latest trip under that permit, has to move its due
  date later, and may go past the permit's expiry. It gives time for sampling too, but adds no allowance.
- An extension can be granted once the specimen is back, and can turn `late` into `in_time`.
- Granting or deleting an extension doesn't change a sample that's already recorded. A sample is judged
  by the due date that its line had when it was last reported or recorded.
- The curator can correct the weight of an open or a closed line, for a reason that isn't blank and has at
  most 500 characters. Its tolerance is worked out again. A weight below its samples, approved requests
  and `lost_mg` together gets `not_held`, and pending and suspended requests don't count toward that.
- A loss of any weight can be reported, on an open or a closed line. It's checked when it's accepted: for
  `wrong_status`, then `not_held` if it's more than what's unaccounted for, less what's in transit or
  reserved, and then `beyond_drying` if the accepted drying would pass a quarter of what's weighed in.
- A line's `dried_mg` is its accepted drying, capped at that quarter as it now stands, rounded down. Its
  `lost_mg` is its accepted or waived lost material. Both count as accounted for, but excuse no result.
- A loss's day doesn't make a line late. A line with `lost_mg` shows `lost` in place of `in_time`.
- Drying costs no allowance. Accepted lost material does, until it's waived or cancelled. It may overdraw
  the permit, and if the open approvals then no longer fit, all of them are suspended. Freeing the
  allowance approves nothing again, and no move of a loss changes a recorded sample.
- Only accepted lost material can be waived. A lab may cancel only a reported loss, and a curator any that
  isn't cancelled. A waived loss that's cancelled goes on showing its `reference`.
- A line with `lost_mg` is waiting for fragments, even once it's closed. Weighing in a found piece, or
  recording a sample, leaves the loss alone, so the line may show `surplus` until that's cancelled.
- The curator can amend a permit's allowance at any time, even once it has expired, and the new figure
  applies at once. A figure below the approved part of the permit's samples gets `already_sampled` and
  changes nothing, by rules 1 and 14. Unapproved samples and lost material don't stop it, so it may overdraw
  the permit.
- If the open approvals no longer fit an amended allowance, all of them are suspended. A pending request
  stays pending. A higher allowance approves nothing, neither a suspended request nor an unapproved sample.
- Of a permit's amendments, only the latest figure and reference are kept.
- Otherwise permits and dispatches can't be edited. A permit can be deleted until it has a dispatch. A line
  can until it has a request, a fragment, a report or a loss, even one that has ended, and a dispatch until
  one of its lines has. A line's extensions go with it, and a dispatch goes with its last line.
- Revoking a curator doesn't end the tokens that they handed out, and who issued a token isn't kept. So
  after a theft, look for new accounts and replace every token.
- A researcher sees the terms, the specimens and the sampling totals of each permit under which
  their lab was sent something, but no other lab's lines or requests. Ids run in order across
  all labs, so their gaps show how many rows others have added. And a label that goes unmatched can show
  that some permit names it as a specimen.
- A body has at most 2 MiB and 2,000 specimens or fragments, a line lists at most 50 results, findings
  have at most 20,000 bytes, a weight is at most 1,000 tonnes, and `max_days_away` at most 36,500. A lab
  may have 2,000 requests under a permit, counting those that have ended, 20,000 fragments in transit
  and 100,000 reports. Nothing limits how many losses it reports, or how fast it calls. A loss's reason
  or reference, or an amendment's reference, isn't blank, and has at most 500 characters.
