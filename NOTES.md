# Notes

## Open questions
SPEC.md is a brief, so these were decided without the owner.
- **Can the real payment service void a charge that it hasn't seen?** The collector resolves an
  unanswered charge by asking for its outcome, and needs the service to refuse that charge from then
  on if it had never arrived. A plain "not found" wouldn't do, since the charge may still be on its
  way.
- **Is a billing period a fixed number of days?** It's taken to be, and not a calendar month.
- **Should old debts get a share of a saturated service?** They get none while newer work waits.

## Rules that must always hold
1. Nobody pays twice for one billing period, whatever is lost, delayed or restarted.
2. While one of my charges is unanswered, no other is tried.
3. A card that was declined as closed is never charged again.
4. My credit for unused days is never more than I paid for them.
5. If my money was taken, I get the period and a receipt.
6. Once I've canceled, no new charge is started.
7. A new signup never waits behind an old debt.
