# Notes

## Open questions
SPEC.md is a brief, so these were decided without the owner.
- **Can the real payment service void a charge that it hasn't seen?** The collector resolves an
  unanswered charge by asking for its outcome, and needs the service to refuse that charge from then
  on if it had never arrived. A plain "not found" wouldn't do, since the charge may still be on its
  way.
- **Is a billing period a fixed number of days?** It's taken to be, and not a calendar month.
- **Should old debts get a share of a saturated service?** They get none while newer work waits.
- **Should the collector hang up on a debt's call to make room for a signup?** It doesn't, since the
  service would still be working on that call. It keeps one call free for signups instead, so rule 7
  still has two limits. If another signup has that call, the next waits for any call to end (10 s at
  most), or for the next second. And with `--in-flight 1` or `--rate 1`, there's no call to keep.

## Rules that must always hold
1. Nobody pays twice for one billing period, whatever is lost, delayed or restarted.
2. While one of my charges is unanswered, no other is tried.
3. A card that was declined as closed is never charged again.
4. My credit for unused days is never more than I paid for them.
5. If my money was taken, I get the period and a receipt.
6. Once I've canceled, no new charge is started.
7. A new signup never waits behind an old debt.

## Other rules
- A customer keeps the price that their plan had when they took it, even if the plans file changes.
  One who signs up again after their subscription has ended pays today's.
- A change of plan takes effect once it's paid for, and starts a new period. The day under way
  counts as used. If every card declines it, the old plan carries on and nothing is owed.
- A change of plan in a trial takes effect when the trial ends. A trial earns no credit.
- Credit that a charge doesn't need is kept for later periods, even after the subscription ends. It's
  never paid out.
- A late renewal keeps its billing day. But a period starts at the payment if the customer had no
  access or was on another plan, or if it would already be over. Missed periods aren't charged for.
- If the clock is set back, a period still starts no earlier than the last one's end, unless it's a
  change of plan while that one is running.
- Only a customer's first signup gets a trial. A signup with no trial has no access until it's paid.
- A cancellation takes effect at the end of the period or trial, and signing up before then takes it
  back. If payment is due, it takes effect at once and the debt is forgiven.
- A charge that was under way at a cancellation still counts, and buys its period.
- A grace period starts when no card is left to try, and doesn't end while a charge is waiting or
  unanswered. So an outage costs nobody their access.
- Giving cards or changing plan ends the cards' rests, so a debt is tried again at once. That goes
  for a charge that's under way too, if it's then declined. Changing plan doesn't revive an expired
  card, and nothing revives a closed one.
- A card has one unanswered charge at a time. So a signup does wait for a debt's charge that's
  already under way on the same card.
- A signup that every card has declined counts as a debt.
- An unanswered charge is asked about after 2 s, 5 s, 15 s, a minute and then every 5 minutes, for as
  long as it takes, even if the clock is set back. A 4xx is no answer either, so it's logged and costs the customer nothing.
- A 429 or 503 pauses all calls for its Retry-After, up to an hour, or else for a second. A service
  that can't be reached pauses them for a second.
- A charge's key is CUSTOMER:PERIOD:ATTEMPT, so a new data folder needs a payment service that hasn't
  seen an older folder's keys.
- A damaged journal stops the collector from starting, as does one with an unanswered charge on a
  card that's closed or has another. But a bad last entry is taken for one that a crash cut short,
  and is dropped with a line in the log.
- A price is at most a billion dollars, and a period or trial at most 36,500 days.
