# Reviews

## 2027-01-09, at c81a2eb

### What was tried
Everything here was run on the built program, with a pretend payment service.
- Twelve random runs of 150 customers over 250 restarts, with gifts, chosen days, changes of plan,
  declines and lines sent again. The dates, prices and credit of all 17,588 receipts matched a
  separate model, and the receipts matched the money taken.
- Odd input: bad `days`, broken UTF-8, lines that arrive in pieces, a 128 MB line, odd names, the year
  9999, the program's own output, and odd answers from the service.
- A journal cut at every byte, replaced while in use and reached through a link, and two collectors.
- A million accounts, with kills during a rewrite and a mass renewal. The rate, at 1, 2 and 25.
- Cards that always fail among good ones, which found the one bug.

### Bug: cards that never get an answer stop good customers from being charged
**Input,** at the default `--rate` and `--in-flight`:
1. On 1 February 2027, 4,000 customers sign up for `basic` (900 cents a month) and pay. On 2 February,
   `good` does too.
2. From then on the service answers charges on those 4,000 cards with 403, and their resolutions with
   `voided`. It would approve `good`'s card at once.
3. Run from 09:01 on 1 March until they're all being asked about every 5 minutes. (To save time, this
   step was 100 s at `--rate 100000`.) Then run from 09:00 on 2 March, as `good` comes due.

**Right answer:** `good` is charged within a few minutes, as one call for each of the others takes
160 s. SPEC.md has renewals collected from a service that may go silent. README.md says that such a
card is tried for ever, but not that other customers go uncollected.

**What it did:** in 18 minutes it made 26,925 calls, and none for `good`. From the sixth minute on, it
only went round the same 3,765 or so bad cards, and the other 235 got no call either. Nothing ages
those accounts out, so no later renewal can expect a turn, though everyone keeps their access. The
log names the bad cards' customers, but nothing says that others are waiting.

**It takes fewer if the calls hang, and it hits signups too.** 600 customers signed up with cards whose
charges get no answer in 10 s, and whose resolutions are `voided`. A good signup came 30 s later, and
a good renewal came due at 60 s. One try for each of the 600 takes about 6 minutes. After 25 minutes
and 4,529 calls, neither good customer had had a call, so the signup had no access. Nor had 231 of the
600 had their first, while the earliest were tried again and again.

### For the owner to decide
These are as README.md or NOTES.md describes, but could hurt someone. Each was seen.
1. **A change of plan wipes out free days.** A `basic` customer was given 90 days, to 30 June. He moved
   to `weekly` on 3 April, paid 300 at once and canceled, and his access ended on 11 April. If the
   change is already waiting, `days_given` announces an end that's gone a millisecond later. No notice
   says that the days were lost. This is the open question in NOTES.md.
2. **One card can pause everyone.** With one signup's card always answered with 503 and
   `Retry-After: 30`, 1,000 good renewals got about 17 calls every 30 s, and not 25 a second.
3. **An action that waits through a stop counts from when it's read.** A gift that's read 5 s after
   the period's end is refused, and the customer is charged. A good card that's read after the
   write-off is accepted, but the subscription stays ended. A cancellation that's sent 100 ms after a
   start comes after the renewal that was due.
4. **A journal that has lost its end can lose an accepted cancellation,** and the customer is then
   charged. If the cut is between lines, after the snapshot, there's no line in the log either.
5. **A new data folder with the same service gives periods away.** A signup for 9,000 cents on a closed
   card got a receipt and a year's access, from the answer to the older folder's charge of 900.
6. **One `seq` that's far too high shuts out all later actions,** even if its own action is refused.
   The next cancellation got `action_skipped`.
7. **A late renewal can be charged just before the next.** After a stop of nearly a week, a weekly
   customer paid 300 for a period with a minute left, and 300 again two minutes later.
8. **A million accounts can need more disk than README.md's 1 GB.** After a gift to each, the journal
   was 817 MB, and the next start wrote 529 MB beside it.

### What's called proved
README.md said that a renewal that's paid within four weeks keeps the billing day (10), and that one
paid before the short period is over makes the move (11). Neither holds after a suspension, as NOTES.md
says: a renewal of 1 April that was paid on 14 April ran to 14 May.

In a scratch copy with these five slips together, all 205 claims were still proved: leftover credit is
dropped, a paid period sends no `access_granted`, a cancellation ends a paid period at once, a renewal
takes today's price, and a silence is recorded as a rejection. README.md now calls those jobs only
tested.
