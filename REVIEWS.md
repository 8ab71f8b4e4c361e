# Reviews

## 2027-01-08, of 20b3f1b
One bug, in `GET /owed`. I found no wrong weight, allowance or verdict, and no way into another lab's rows.

### What I tried
All of it was on the built server, with Postgres 15.
- Amendments at the edges of their range, with odd text, and meeting approvals, suspensions and corrections.
- Odd labels, permit numbers, tolerances and query strings, and days in the years 1 and 9999.
- No token, a bad one, a revoked one and another lab's.
- Repeats with an `Idempotency-Key`, and killing the server during 200 returns and then retrying them all.
  Each counted once.
- Up to 24 callers on two copies, and amendments racing approvals, dispatches and a permit's deletion.
- 2,000 requests on one line, 58,000 under one permit (inserted by SQL), 8,000 reports on one line, and
  20,000 fragments on one line and on 2,000.

I didn't try an upgrade from an earlier build, or a restart of the database.

### Bug: one line with many fragments stops the curator from seeing what any lab owes
**Input,** on an empty database, all within the limits in NOTES.md:
1. Send lab B 40,000 lines, as 20 permits and dispatches of 2,000 specimens. Send lab A one line, "Bag 1",
   of 10,000,000 mg. Wait a minute. The curator's `GET /owed` answers in 0.9 s.
2. Lab A sieves the bag, and sends `POST /returns` ten times, each with 2,000 items of 5 mg. They're
   labelled "Bag 1/0" to "Bag 1/19999". Each gets 201.
3. Wait 70 s, and send `GET /owed` as the curator. The wait matters: straight after step 2 it takes 0.9 s.

**Right answer:** 200 with both labs' totals, in about a second. SPEC.md says that the service shows what
every lab still owes, and README.md has it reading twice as many open lines. With the 20,000 fragments
spread over 2,000 lines, it does answer in 0.9 s.

**What it did:** 504 `the request took too long` after 30 s, three times running, and again on a newly
started copy. Each researcher's own `GET /owed` still answered.

Less input slows it too. With 20,000 open lines, it went from 0.5 s to 3 s after one such return, and to
25 s after ten. With 2,000 open lines, it took 2 s after ten.

### For the owner to decide
These follow NOTES.md or README.md, so I don't count them as bugs, but each could hurt. I saw each happen.
Permits allow 500 mg unless it says otherwise.

1. **A cut that's refused leaves the approvals open.** 100 mg is sampled and 400 mg more is approved.
   Amending to 0 gets 409 `already_sampled`, and the lab can then report the 400 mg, all as approved. The
   curator has to amend again, to 100, to stop it. The ticket says that the figure may be lower and applies
   at once. This is the open question in NOTES.md.
2. **Sampling under a suspended approval can show as approved.** Two approvals of 250 mg are suspended by
   a cut to 300 mg. A lab takes its 250 mg anyway, and the curator records it. It has `unapproved_mg` 0,
   though the curator never approved it again.
3. **A sample from before a cut can show as unapproved.** 400 mg is approved 20 days ago and taken 10 days
   ago, but not reported yet. Today the allowance is cut to 100 mg. The lab's report gets `not_approved`,
   and the curator's record shows 300 mg as unapproved, though all of it was approved on its day.
4. **After a raise, correcting a sample's day can approve it.** A 400 mg sample has 300 mg unapproved under
   an allowance of 100 mg. After a raise to 500 mg, recording the same weight with another day leaves 0 mg
   unapproved, without warning. The ticket says that an unapproved sample stays so.
5. **Earlier letters leave no trace on the permit.** After amending to 5000 mg and back to 500 mg, it
   shows only the second reference, so nothing on it explains what was approved in between.
6. **Tolerance and drying aren't limited by the allowance.** Under a permit that allows 0 mg, an 800 g line
   closes with 8 g missing, and a 5 g line closes with 1 g accepted as drying.
7. **Different numbers can be taken for one specimen.** A dispatch of "SK III" is accepted as a permit's
   "SK I-II", "SK 48'" as its "SK 48", and "StW 53 m1" as its "StW 53 M1". Case can tell a milk tooth
   from an adult one.

The owner has already accepted these, and they still happen: a specimen can leave at 5000 mg when 100 mg
came back, a report meets a sample that's taken later on the same day, an extension can turn `late` into
`in_time`, and the tokens that a revoked curator handed out go on working.

## 2027-01-08, a second review, of 6841a24
Two bugs, both of speed. Like the one above, which is still there, each needs very many lines and one line
with thousands of rows. I found no lost data, and no answer that the rules forbid.

### What I tried
I looked where the first review didn't, on the built server, with Postgres 15.
- Upgrades from four earlier builds (4bfead9, 622d115, e7cceab and 5831c94), each after 3,000 random calls.
  I killed the new build 19 times as it started, and then started two copies at once. The lists showed what
  they had, a retry from before the upgrade got its first answer, and the old builds wouldn't start again.
- Then 3,000 more random calls on each, from six callers on two copies. Each line's weight, results and
  status, and what each permit had left, agreed with a recount from the lists.
- Six crashes and a restart of the database, while four callers returned, sampled and lost material, and
  retried with an `Idempotency-Key`. Each of about 3,000 writes counted once.
- One key from two labs, with another body, after its row was deleted, and with the largest replies.
- Labels and analyses that look like SQL or an array's `NULL`, a NUL, broken JSON, and odd bodies for `approve`.
- Paging through 252 labs and their totals, and 2,000-item writes during a stream of small ones.

I didn't try midnight on a running server, a restore from a backup, or a pooler.

### Bug 1: many samples or reports on one line also stop the curator's `GET /owed`
This needs no fragments, so it isn't met by mending only the first review's input.

**Input,** on an empty database, all within the limits in NOTES.md:
1. Send lab A one line, "Bag 1", of 10,000,000 mg, under a permit that allows 1,000,000 mg. Send lab B 42,000
   lines, in permits and dispatches of 2,000 specimens.
2. On "Bag 1", 2,000 times: ask for 10 mg for `zooms`, approve that, and report the sample.
3. Wait 70 s, and send `GET /owed` as the curator.

**Right answer:** 200 in about a second, since SPEC.md has the service show what every lab owes. With the
same samples spread over 2,000 lines, it takes 0.9 s.

**What it did:** took 20 s, and 22 s on a newly started copy. With lab B's lines raised to 80,000, the number
that README.md tests, it got 504 after 30 s, twice.

Reports can do it too, and then slow dispatches as well. With 20,000 lines open, I inserted 99,000 reports on
"Bag 1" by SQL, each with its own 60-character analysis, and ran `analyze`. `GET /owed` got 504, also after a
`vacuum`. A new dispatch of 2,000 lines took 26 s, where it usually takes 0.5 s. With 30,000 reports of one
analysis, sent over HTTP, and 46,000 lines, `GET /owed` took at most 4.4 s.

### Bug 2: one line with many fragments makes an upgrade take minutes
**Input:**
1. On the build of e7cceab, the last before losses, follow steps 1 and 2 of the first review's bug. That's
   40,000 lines, and 20,000 fragments of "Bag 1".
2. Wait 75 s, stop that build, and start this one on its database.

**Right answer:** it's listening in a second or two. README.md has every old copy stopped first, so the
service is down until then. With the same fragments spread over 20,000 lines, it takes 1.3 s.

**What it did:** took 185 s to start listening. From 622d115, with all of the lines at one lab, it took 289 s
in place of 3 s. Both did finish. An upgrade from 5831c94, the previous build, takes 0.4 s on the same rows.

### For the owner to decide
NOTES.md and README.md allow these, or don't speak of them, but each could hurt. I saw each happen. Lines
weigh 5000 mg and permits allow 500 mg, unless it says otherwise.

1. **Undoing a typo can mark an approved sample as unapproved.** 400 mg is approved and sampled, and then
   600 mg is accepted as lost. The curator corrects the sample to 40 mg by mistake, and straight back to
   400 mg. It now has `unapproved_mg` 360, though the lab took just what was approved.
2. **A line that never left can't be removed once its dispatch is in use.** "SK 7" is listed by mistake
   beside "SK 6", and the lab makes a request for "SK 6". Even with that withdrawn, deleting the dispatch
   gets `in_use`, and correcting "SK 7" to 0 mg gets 400. The lab owes it, and it can't leave (`still_away`).
3. **A slash still lets one permit be entered twice,** each with its own allowance. "SAHRA/4012" and
   "SAHRA 4012" both get 201, and so do "SAHRA 2027/14" and "SAHRA 2027-14".
4. **A lab can sample a specimen that has gone to another lab.** Of an 800 g line that still owes a result,
   799 g is weighed in and leaves for lab B. 500 mg can still be asked for and approved on lab A's line, and
   lab B then gets `over_allowance`. On another, all 800 g is back, and lab A reports an approved 400 mg as
   taken ten days after that, while lab B had it. The sample shows as approved, and the line closes.
5. **A lab can cancel a loss that the curator reported.** The curator reports 8000 mg lost on an 800 g line
   that closed within tolerance, and the lab cancels it. The line is closed and `in_time` again, and the loss
   doesn't show who reported or cancelled it.
6. **The same thing entered twice counts twice, without warning.** "SK 10a", of 2500 mg, is reported and
   weighed in twice, which closes its line. A first trip's `ct` report, sent again word for word, is matched
   to the specimen's second trip, which promised its own.
7. **A bag of two specimens is credited to the first.** With "SK 48" and "SK 49" on one dispatch,
   "SK 48/49" and "SK 48/SK 49" are both matched to "SK 48", and aren't left for the curator.
8. **Deleting a dispatch deletes its extensions, without warning.** Entered again, its line is `overdue`.
9. **A crumb can make a closed line late.** 4990 mg is back in time, and the line closes. Weighing in 5 mg
   more after the due date turns it from `in_time` to `late`.
10. **What a route doesn't read is ignored.** Accepting a 1000 mg loss with `{"weight_mg": 100}` accepts all
    of it, and overdraws the permit. `GET /fragments?lab_id=2` and `/requests?lab_id=2` give the curator every
    lab's rows, and a request doesn't show its lab.
11. **A lab can be entered twice,** as "Leipzig", "leipzig" and "Leipzig ", and can't be renamed or deleted.
12. **A full dispatch uses up the limit on requests.** Once each of 2,000 specimens has been sampled, a
    second test of any of them gets `too_many`, even from the curator and with allowance left.
13. **A return of 2,000 items can fail while its lab sends reports without pause.** In about 50 tries beside
    a stream of reports, two got 503 after about 20 s. Around one of those, 462 reports got 503 too, as
    Postgres ran out of room for locks. I couldn't make either happen at will.
14. **`/healthz` answers 200 while the database is down,** and `GET /owed` gets 503.
