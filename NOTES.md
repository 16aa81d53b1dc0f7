# Notes

## Rules that must always hold
1. Nobody pays twice for one billing period, whatever is lost, delayed or restarted.
2. While one of my charges is unanswered, no other is tried. A rejected charge is unanswered until
   it's resolved.
3. A card that was declined as closed is never charged again.
4. My credit for unused days is never more than I paid for them. Unused days are counted when the
   charge starts, however late its answer is.
5. If my money was taken, I get the period and a receipt.
6. Once I've canceled, no new charge is started. Another action's `seq` that's over the limit never
   keeps my cancellation from counting.
7. A new signup never waits behind an old debt. While I'm signing up, a card that I've just given
   goes ahead of old debts, as my first did. One call is kept free for signups, but the collector
   doesn't hang up on a debt's call, so a signup can still wait:
   - for any call to end (10 s at most), or for the next second, if the free call has gone to another
     signup or to its own last try, or if `--in-flight` or `--rate` is 1, which leaves none to keep;
   - for as long as a debt's charge on the same card is unanswered, even if it has a backup;
   - as any call does, for its own unanswered charge, a pause or the reading of waiting actions;
   - behind a debt, or anyone else, while it's stalled.
8. So long as my charges are tried and answered, a card that the service keeps rejecting never stops
   my backups from being tried, and nothing that I do with my cards or my plan keeps my access going
   unpaid. A rejected charge counts as answered once it's resolved. But my charge isn't tried while
   signups keep taking its card first, even if they come from a second account of mine.
9. An outage costs nobody their access. But one that answers charges with 400, 402 or 422 can't be
   told from bad cards, so those charges are declines once they're voided, and can cost access as any
   decline can.
10. While I renew on time and change nothing, each period starts where the last ended and my billing
    day never drifts, so a monthly plan bills me 12 times a year, less any month that I'm given free.
11. Moving my billing day never makes me pay for a day twice, or more than those days' share of my
    price.
12. Being given days never charges me anything, and never shortens my access.
13. A gift that was accepted survives any restart, and counts once, however often its line is sent.
14. Other people's unanswered cards can delay my charge, but never stop it. That's unless the
    unanswered charge is on my own card, which rule 3 has me wait for, or they're signups who keep
    giving cards, which rule 7 puts first.

## Other rules

### Periods
- A period in months ends at the time of day when it started. A month that's too short doesn't change
  the billing day.
- A renewal that starts at a paid period's end keeps the billing day, even if it's paid late. Any
  other period is whole, and its start sets the billing day.
- A late renewal starts at the last period's end. But a period starts at the payment if the customer
  had no access or was on another plan, or if it would already be over. Missed periods aren't charged
  for.
- A move from days to months is at the customer's own price, and is no change of plan. The first such
  period's start sets their billing day, unless they've chosen one. Once that period is paid for, the
  move is for good. Until then the plans file can undo it, and a chosen day does nothing in days.
- A charge that's under way keeps its amount and buys what it would have, whatever day is chosen or
  however the plans file changes. So `plan_in_days` goes by the plan that the next new charge is for.
- A price is at most a billion dollars, and a period in days or a trial at most 36,500 days. Gifts add
  up without a limit, but time stops in the year 20,237.

### A chosen billing day
- A renewal in months that starts at a paid period's end moves to the chosen day. It buys what's left
  of the whole period that would have begun on the latest chosen day on or before its start, and its
  price is rounded down.
- If that short period is over when its charge would start, the charge is for a whole one from the
  payment, and the next renewal makes the move. If only the approval is that late, it buys as many
  days from the approval.
- A choice of day applies to a renewal that's overdue, too. If credit covers the short period, that
  settles the debt at once.

### Free days
- Free days come after the paid ones. A trial that gets some has its reminder sent again, unless the
  customer has canceled.
- If free days end off the billing day, the renewal moves back to it as it would to a chosen day, which
  comes first. But if a whole period replaces that short one, it sets the billing day, unless one was
  chosen.
- A change of plan outside a trial ends even the free days that were given while it was waiting for its
  charge.

### Changes of plan and credit
- A change of plan takes effect once it's paid for, and starts a new period. If every card declines it
  while the old period is running, the old plan carries on and nothing is owed. If the period is over
  by then, the new plan's price becomes a debt, even if the change was asked for in time.
- Credit goes by the period's real number of days, and the day under way counts as used.
- The old plan runs on while a change's charge is unanswered, and the new period isn't backdated. So
  the business bears the cost of days that were credited and have since been used.
- A change of plan in a trial takes effect when the trial ends. A trial earns no credit.

### Signing up and canceling
- Only a customer's first signup gets a trial. A signup with no trial has no access until it's paid.
- A customer who signs up again after their subscription has ended pays today's price.
- A cancellation takes effect at the end of the period or trial, and signing up before then takes it
  back. If payment is due, it takes effect at once and the debt is forgiven.
- A charge that was under way at a cancellation still counts, and buys its period.

### Unpaid bills
- A decline counts toward ten if access is unpaid when it's heard. So a signup's don't count, nor do
  a change of plan's while the old period runs, nor those that a version without this count saw.
- A subscription isn't written off while a card is left to try, even after a suspension.
- Giving cards or changing plan ends the cards' rests, so a debt is tried again at once. That goes
  for a charge that's under way too, if it's then declined. Changing plan doesn't revive an expired
  card.
- A reminder gives the amount that's due when it's sent, and a decline gives its own charge's. While
  a charge is unanswered, what's due is what a new one would be for.

### Calls
- If a card is wanted next by both a stalled customer and another, the other has it first.
- Of the stalled customers who are ready, the one whose last call was longest ago is next, even across
  a restart. A charge and a resolution are a turn each.
- A stalled customer's own priority decides whether they may have the call that's kept for signups.
  While a turn waits for room, only a signup that isn't stalled goes past it.
- A call that a crash cut off doesn't count toward a stall.
- If one of a signup's cards has finished its rest before the others have all been declined, a card is
  still left to try, and that retry has a signup's priority.
- An unanswered charge is asked about after 2 s, 5 s, 15 s, a minute and then every 5 minutes, for
  as long as it takes, even if the clock is set back. Only an approval or a decline makes the waits
  short again.
- A rejection is remembered across a stop and a start. If a crash comes before it's saved, the charge
  counts as a silent one, so its card gets another try.
- A 429 or 503 with no Retry-After pauses all calls for a second, and so does a service that can't be
  reached. A restart forgets any pause and the rate's count.

### Input, output and the journal
- Actions carry no time of their own. So a write-off, or a renewal that credit pays for, that came
  due while the collector was stopped goes ahead of an action that was waiting to be read.
- An action that was refused as `seq_too_high` is judged afresh if it's sent again.
- A notice counts as delivered once it's written. One that's lost in a pipe or a power cut after
  that shows as a gap in the numbers, and isn't repeated.
- A charge's key is CUSTOMER:PERIOD:ATTEMPT, so a new data folder needs a payment service that
  hasn't seen an older folder's keys. Otherwise a customer who signs up afresh gets their old
  charge's answer, and so a period and a receipt with no money taken.
- A damaged journal stops the collector from starting, as does one with an unanswered charge on a
  card that's closed or has another. But bad lines at its end are taken for an entry that a crash
  cut short, and are dropped with a line in the log. If that was really damage, what was saved there
  is lost, even a cancellation that was accepted.
- A journal that can't be made private, such as another user's, stops the collector with 1.
- A journal from an older version opens. But once a newer version has saved fields of its own there,
  the older one refuses it and exits with 1.
