# Notes

## Open questions
- **Can an outage answer charges with 400, 402 or 422?** Those can't be told from bad cards, so they
  become declines, and rule 9 then only holds for as long as resolutions fail too. If resolutions
  work throughout, a renewal is overdue at once and loses access after 7 days. And someone who was
  overdue already, and whose grace ran out in the outage, is suspended at its end, even if they had
  given a good card in time.

## Rules that must always hold
1. Nobody pays twice for one billing period, whatever is lost, delayed or restarted.
2. While one of my charges is unanswered, no other is tried.
3. A card that was declined as closed is never charged again.
4. My credit for unused days is never more than I paid for them. Unused days are counted when the
   charge starts, however late its answer is.
5. If my money was taken, I get the period and a receipt.
6. Once I've canceled, no new charge is started.
7. A new signup never waits behind an old debt. While I'm signing up, a card that I've just given
   goes ahead of old debts, as my first did. One call is kept free for signups, but the collector
   doesn't hang up on a debt's call, so a signup can still wait:
   - for any call to end (10 s at most), or for the next second, if the free call has gone to another
     signup or to its own last try, or if `--in-flight` or `--rate` is 1, which leaves none to keep;
   - for as long as a debt's charge on the same card is unanswered, even if it has a backup;
   - as any call does, for its own unanswered charge, a pause or the reading of waiting actions.
8. A card that the service keeps rejecting never stops my backups from being tried, and never keeps
   my access going unpaid.
9. A rejected charge is resolved before another is tried, and an outage costs nobody their access.

## Other rules
- A billing period is a fixed number of days, and not a calendar month.
- A customer keeps the price that their plan had when they took it, even if the plans file changes.
  One who signs up again after their subscription has ended pays today's.
- A change of plan takes effect once it's paid for, and starts a new period. The day under way
  counts as used. If every card declines it while the old period is running, the old plan carries on
  and nothing is owed. If the period is over by then, the new plan's price becomes a debt, even if
  the change was asked for in time.
- The old plan runs on while a change's charge is unanswered, and the new period isn't backdated. So
  the business bears the cost of days that were credited and have since been used.
- A change of plan in a trial takes effect when the trial ends. A trial earns no credit.
- Credit that a charge doesn't need is kept for later periods, even after the subscription ends.
  It's never paid out.
- A late renewal keeps its billing day. But a period starts at the payment if the customer had no
  access or was on another plan, or if it would already be over. Missed periods aren't charged for.
- If the clock is set back, a period still starts no earlier than the last one's end, unless it's a
  change of plan while that one is running.
- Only a customer's first signup gets a trial. A signup with no trial has no access until it's paid.
- A cancellation takes effect at the end of the period or trial, and signing up before then takes it
  back. If payment is due, it takes effect at once and the debt is forgiven.
- A charge that was under way at a cancellation still counts, and buys its period.
- A grace period starts when no card is left to try, and doesn't end while a charge is waiting or
  unanswered. So an outage costs nobody their access.
- Giving cards or changing plan ends the cards' rests, so a debt is tried again at once. That goes
  for a charge that's under way too, if it's then declined. Changing plan doesn't revive an expired
  card, and nothing revives a closed one.
- A card has one unanswered charge at a time, and whoever else wants it waits.
- Debts get no share of a saturated service while newer work waits.
- Actions carry no time of their own. So a write-off, or a renewal that credit pays for, that came
  due while the collector was stopped goes ahead of an action that was waiting to be read.
- A notice counts as delivered once it's written. One that's lost in a pipe or a power cut after
  that shows as a gap in the numbers, and isn't repeated.
- A signup's second try lasts just as its first does. So if one card's rest is over before the others
  have all been declined, a card is still left to try, and that retry has a signup's priority.
- An unanswered charge is asked about after 2 s, 5 s, 15 s, a minute and then every 5 minutes, for
  as long as it takes, even if the clock is set back. That goes for a rejected charge too.
- A rejection is remembered across a stop and a start. If a crash comes before it's saved, the charge
  counts as a silent one, so its card gets another try.
- A 429 or 503 pauses all calls for its Retry-After, up to an hour, or else for a second. A service
  that can't be reached pauses them for a second. A restart forgets the pause and the rate's count.
- A charge's key is CUSTOMER:PERIOD:ATTEMPT, so a new data folder needs a payment service that
  hasn't seen an older folder's keys. Otherwise a customer who signs up afresh gets their old
  charge's answer, and so a period and a receipt with no money taken.
- A damaged journal stops the collector from starting, as does one with an unanswered charge on a
  card that's closed or has another. But bad lines at its end are taken for an entry that a crash
  cut short, and are dropped with a line in the log. If that was really damage, what was saved there
  is lost, even a cancellation that was accepted.
- A journal from an older version opens. But once a newer version has saved fields of its own there,
  the older one refuses it and exits with 1.
- A price is at most a billion dollars, and a period or trial at most 36,500 days.
