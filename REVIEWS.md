# Reviews

## 2027-01-08, of 20b3f1b
One bug, in `GET /owed`. I found no wrong weight, allowance or verdict, and no way into another lab's rows.

### What I tried
All of it was on the built server, with Postgres 15.
- Amendments at the edges of their range, with odd text, and meeting approvals, suspensions and corrections.
- Odd labels, permit numbers, tolerances and query strings, and days in the years 1 and 9999.
- No token, a bad one, a revoked one and another lab's.
- Repeats with an `Idempotency-Key`, and killing the server during 200 returns and then retrying them all.
  Each counted once.
- Up to 24 callers on two copies, and amendments racing approvals, dispatches and a permit's deletion.
- 2,000 requests on one line, 58,000 under one permit (inserted by SQL), 8,000 reports on one line, and
  20,000 fragments on one line and on 2,000.

I didn't try an upgrade from an earlier build, or a restart of the database.

### Bug: one line with many fragments stops the curator from seeing what any lab owes
**Input,** on an empty database, all within the limits in NOTES.md:
1. Send lab B 40,000 lines, as 20 permits and dispatches of 2,000 specimens. Send lab A one line, "Bag 1",
   of 10,000,000 mg. Wait a minute. The curator's `GET /owed` answers in 0.9 s.
2. Lab A sieves the bag, and sends `POST /returns` ten times, each with 2,000 items of 5 mg. They're
   labelled "Bag 1/0" to "Bag 1/19999". Each gets 201.
3. Wait 70 s, and send `GET /owed` as the curator. The wait matters: straight after step 2 it takes 0.9 s.

**Right answer:** 200 with both labs' totals, in about a second. SPEC.md says that the service shows what
every lab still owes, and README.md has it reading twice as many open lines. With the 20,000 fragments
spread over 2,000 lines, it does answer in 0.9 s.

**What it did:** 504 `the request took too long` after 30 s, three times running, and again on a newly
started copy. Each researcher's own `GET /owed` still answered.

Less input slows it too. With 20,000 open lines, it went from 0.5 s to 3 s after one such return, and to
25 s after ten. With 2,000 open lines, it took 2 s after ten.

### For the owner to decide
These follow NOTES.md or README.md, so I don't count them as bugs, but each could hurt. I saw each happen.
Permits allow 500 mg unless it says otherwise.

1. **A cut that's refused leaves the approvals open.** 100 mg is sampled and 400 mg more is approved.
   Amending to 0 gets 409 `already_sampled`, and the lab can then report the 400 mg, all as approved. The
   curator has to amend again, to 100, to stop it. The ticket says that the figure may be lower and applies
   at once. This is the open question in NOTES.md.
2. **Sampling under a suspended approval can show as approved.** Two approvals of 250 mg are suspended by
   a cut to 300 mg. A lab takes its 250 mg anyway, and the curator records it. It has `unapproved_mg` 0,
   though the curator never approved it again.
3. **A sample from before a cut can show as unapproved.** 400 mg is approved 20 days ago and taken 10 days
   ago, but not reported yet. Today the allowance is cut to 100 mg. The lab's report gets `not_approved`,
   and the curator's record shows 300 mg as unapproved, though all of it was approved on its day.
4. **After a raise, correcting a sample's day can approve it.** A 400 mg sample has 300 mg unapproved under
   an allowance of 100 mg. After a raise to 500 mg, recording the same weight with another day leaves 0 mg
   unapproved, without warning. The ticket says that an unapproved sample stays so.
5. **Earlier letters leave no trace on the permit.** After amending to 5000 mg and back to 500 mg, it
   shows only the second reference, so nothing on it explains what was approved in between.
6. **Tolerance and drying aren't limited by the allowance.** Under a permit that allows 0 mg, an 800 g line
   closes with 8 g missing, and a 5 g line closes with 1 g accepted as drying.
7. **Different numbers can be taken for one specimen.** A dispatch of "SK III" is accepted as a permit's
   "SK I-II", "SK 48'" as its "SK 48", and "StW 53 m1" as its "StW 53 M1". Case can tell a milk tooth
   from an adult one.

The owner has already accepted these, and they still happen: a specimen can leave at 5000 mg when 100 mg
came back, a report meets a sample that's taken later on the same day, an extension can turn `late` into
`in_time`, and the tokens that a revoked curator handed out go on working.
