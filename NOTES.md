# Notes

## Open questions
SPEC.md is silent on these. Each says what the program does until the owner decides.

- **Does a request that isn't approved yet hold allowance?** No. It's checked against what remains
  when it's made, and again when it's approved, and only holds allowance from then.
- **What if a lab has destroyed more than was approved?** The lab can't report that itself. The
  curator records it, since it has happened, and it's shown as unapproved and counts against the
  permit. If the approvals that are still open then no longer fit, all of them are suspended.
- **Can lost material be written off?** No. Its line stays open, and the lab goes on owing it.
- **Is the allowance for a permit, or for each specimen?** For the whole permit, across all labs.
- **Is the time away for one trip, or for all of a specimen's trips together?** For one trip.
- **Do results have a deadline?** No. They're owed until they're in, but only material is overdue.

## Rules that must always hold
1. Approved sampling never exceeds a permit's allowance, counting approved requests that haven't
   been carried out yet.
2. A line closes only when its weight is accounted for within tolerance, and its promised results
   are in.
3. An extension covers only the specimens that it names.
4. A specimen leaves only under a permit that names it, and without an extension it's due back
   within that permit's limits.
5. A fragment or a report is never credited to a line by guesswork. If its label could mean two
   lines, or none, it waits for the curator.
6. A lab sees and reports on only its own lines. Only the curator issues, approves and weighs in.
