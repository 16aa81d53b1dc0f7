# Reviews
Each is of the commit that it names. Their three bugs have since been fixed, as have the `seq` that's
far too high and the journal that anyone could read. Free days and a change of plan stay as built.

## 2027-01-09, at c81a2eb

### What was tried
Everything here was run on the built program, with a pretend payment service.
- Twelve random runs of 150 customers over 250 restarts, with gifts, chosen days, changes of plan,
  declines and lines sent again. The dates, prices and credit of all 17,588 receipts matched a
  separate model, and the receipts matched the money taken.
- Odd input: bad `days`, broken UTF-8, lines that arrive in pieces, a 128 MB line, odd names, the year
  9999, the program's own output, and odd answers from the service.
- A journal cut at every byte, replaced while in use and reached through a link, and two collectors.
- A million accounts, with kills during a rewrite and a mass renewal. The rate, at 1, 2 and 25.
- Cards that always fail among good ones, which found the one bug.

### Bug: cards that never get an answer stop good customers from being charged
**Input,** at the default `--rate` and `--in-flight`:
1. On 1 February 2027, 4,000 customers sign up for `basic` (900 cents a month) and pay. On 2 February,
   `good` does too.
2. From then on the service answers charges on those 4,000 cards with 403, and their resolutions with
   `voided`. It would approve `good`'s card at once.
3. Run from 09:01 on 1 March until they're all being asked about every 5 minutes. (To save time, this
   step was 100 s at `--rate 100000`.) Then run from 09:00 on 2 March, as `good` comes due.

**Right answer:** `good` is charged within a few minutes, as one call for each of the others takes
160 s. SPEC.md has renewals collected from a service that may go silent. README.md says that such a
card is tried for ever, but not that other customers go uncollected.

**What it did:** in 18 minutes it made 26,925 calls, and none for `good`. From the sixth minute on, it
only went round the same 3,765 or so bad cards, and the other 235 got no call either. Nothing ages
those accounts out, so no later renewal can expect a turn, though everyone keeps their access. The
log names the bad cards' customers, but nothing says that others are waiting.

**It takes fewer if the calls hang, and it hits signups too.** 600 customers signed up with cards whose
charges get no answer in 10 s, and whose resolutions are `voided`. A good signup came 30 s later, and
a good renewal came due at 60 s. One try for each of the 600 takes about 6 minutes. After 25 minutes
and 4,529 calls, neither good customer had had a call, so the signup had no access. Nor had 231 of the
600 had their first, while the earliest were tried again and again.

### For the owner to decide
These are as README.md or NOTES.md describes, but could hurt someone. Each was seen.
1. **A change of plan wipes out free days.** A `basic` customer was given 90 days, to 30 June. He moved
   to `weekly` on 3 April, paid 300 at once and canceled, and his access ended on 11 April. If the
   change is already waiting, `days_given` announces an end that's gone a millisecond later. No notice
   says that the days were lost. This is the open question in NOTES.md.
2. **One card can pause everyone.** With one signup's card always answered with 503 and
   `Retry-After: 30`, 1,000 good renewals got about 17 calls every 30 s, and not 25 a second.
3. **An action that waits through a stop counts from when it's read.** A gift that's read 5 s after
   the period's end is refused, and the customer is charged. A good card that's read after the
   write-off is accepted, but the subscription stays ended. A cancellation that's sent 100 ms after a
   start comes after the renewal that was due.
4. **A journal that has lost its end can lose an accepted cancellation,** and the customer is then
   charged. If the cut is between lines, after the snapshot, there's no line in the log either.
5. **A new data folder with the same service gives periods away.** A signup for 9,000 cents on a closed
   card got a receipt and a year's access, from the answer to the older folder's charge of 900.
6. **One `seq` that's far too high shuts out all later actions,** even if its own action is refused.
   The next cancellation got `action_skipped`.
7. **A late renewal can be charged just before the next.** After a stop of nearly a week, a weekly
   customer paid 300 for a period with a minute left, and 300 again two minutes later.
8. **A million accounts can need more disk than README.md's 1 GB.** After a gift to each, the journal
   was 817 MB, and the next start wrote 529 MB beside it.

### What's called proved
README.md said that a renewal that's paid within four weeks keeps the billing day (10), and that one
paid before the short period is over makes the move (11). Neither holds after a suspension, as NOTES.md
says: a renewal of 1 April that was paid on 14 April ran to 14 May.

In a scratch copy with these five slips together, all 205 claims were still proved: leftover credit is
dropped, a paid period sends no `access_granted`, a cancellation ends a paid period at once, a renewal
takes today's price, and a silence is recorded as a rejection. README.md now calls those jobs only
tested.

## 2027-01-09, second review, at 8f36d78
The code hasn't changed since the review above, so its bug and its list still stand.

### What was tried
Everything here was run on the built program, with a pretend payment service.
- Retries, backups, reminders and changes of access, in six random runs of 100 customers over 500
  starts, with a plans file that went to months and back. All 61,349 notices passed a separate model.
- Journals from five older builds, each with an unanswered charge, and going back to those builds.
- 185 kills and stops while busy, with shared cards, late charges, lost answers and false rejections.
  The 2,192 receipts for charges matched the money taken, and no period or closed card was charged again.
- Redirects, a reset connection, an answer that trickles in, a 100 MB answer, a date in Retry-After,
  and a `PAYMENTS_URL` with a path.
- A cancellation that arrives while the output is blocked or the process is frozen, a named pipe as
  input, and a `seq` up to 2^63 - 1.
- `--in-flight 1000`, a signup with 3,000 cards, signups among debts at the smallest limits, and
  150,000 calls in one run, over which memory, open files and the journal stayed level.
- Outages and new cards during a grace period, which found both bugs.

### Bug 1: giving a rejected card again and again keeps access going unpaid
**Input.** `premium` is 1800 cents a month with a 7-day trial. The service answers each charge on
`junk` with 400 and each resolution with `voided`, both at once.
1. Bo signs up for `premium` with only `junk` at 09:00 on 1 March 2027. Run on 8, 9, 13 and 14 March.
   His `payment_overdue` and `grace_ending` say that access ends at 09:00:03 on 15 March.
2. Run from 08:59:55 on 15 March, and send `set_cards` for him with `["junk"]` once a second.

**Right answer:** he's suspended within seconds of that time, when the charge then under way has been
declined. Rule 8 in NOTES.md says that a card that the service keeps rejecting never keeps access
going unpaid, and README.md that it counts as a `do_not_honor` decline in every way. With a card that's
declined as `do_not_honor`, the same input did suspend him on time. NOTES.md does let a grace period
wait for a charge, but gives no such exception to rule 8.

**What it did:** he got 150 `declined` notices, and kept his access for the whole five minutes that the
lines were sent. `access_suspended` only came at 09:04:56, after they stopped. The same lines from just
before the trial's end held off `payment_overdue`, so the 7 days didn't even start. It takes a
customer who means to do it, but not many actions: one `set_cards` with 150 different rejected cards
also bought five minutes, at 2 s a card.

### Bug 2: an outage in a grace period loses `grace_ending`, and the suspension still comes
**Input.** Fay and Gil sign up for `basic` at 09:00 on 1 March 2027, and pay.
1. On 1 April her renewal is declined as `insufficient_funds`, and his as `expired`. Both get
   `payment_overdue`, with access ending on 8 April.
2. From her retry on 3 April, the service answers every call with 500. Run across 09:00 on each day
   from 3 to 8 April.
3. Run at 10:00 on 8 April, when the service has recovered. It voids her charge and declines the next.

**Right answer:** she gets `grace_ending` before she loses access. README.md says that it comes 2 days
before, and neither it nor NOTES.md gives an exception. The collector was running when it was due.

**What it did:** Gil got his `grace_ending` on 6 April, and Fay never got one. After 1 April, her next
notices were `declined` and `access_suspended`, together. The test "access outlasts the grace period
while a charge is unanswered" expects that same pair, so if this is wanted, the documents should say so.

### For the owner to decide
No document rules these out, but they could hurt someone. Each was seen.
1. **A named pipe is never read again once its writer has closed it.** A second writer, such as a
   sender that has restarted, wrote a cancellation with no error. It got no answer, and the customer
   was charged 3 s later. The log doesn't say that the input has ended.
2. **A grace period can be had for free.** A weekly customer removed his cards, and a minute before his
   suspension he canceled and signed up with a good one. He had three weeks' access for two weeks' price.
3. **A downgrade and a cancellation strand what was paid.** A day after paying 9,000 for a year, a
   customer moved to `weekly` and canceled. His access ended after a week, with 8,675 left in credit.
4. **A cancellation can't be taken back on a plan that has left the plans file.** The `sign_up` for
   the customer's own plan was refused as `unknown_plan`, and the subscription ended.
5. **A stop over a trial's last 3 days loses `trial_ending`.** The customer was charged with no reminder.
6. **The journal has every card's token, and anyone can read it if its folder was made beforehand.**
   The file is 0644 under the usual umask. A folder that the collector makes is 0700, but one that was
   0755 stays so.
