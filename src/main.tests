// The end-to-end tests are in stories/, with a file for each topic, and what they share is in
// stories/helpers/. A new test goes in its topic's file, and a helper stays beside its tests until
// a second file needs it. The numbers are those of the rules in NOTES.md.
//
//     subscriptions   signups, renewals, changes of plan and cancellations    4, 5, 6
//     months          periods in months, and the move to them from days       10
//     billing_day     choosing the billing day                                11
//     free_days       gifts of days                                           12, 13
//     priority        the order and the pace of calls                         7
//     rejections      charges that get 400, 402 or 422                        2, 8, 9
//     unpaid_access   the ten declines that move a bill on                    8
//     outages         a service that's slow, overloaded or down               2, 9
//     stalls          cards that never get an answer                          14
//     actions         bad lines, `seq`, and actions that wait to be read      6
//     crashes         kills, power cuts, failing disks and lost calls         1, 3, 5, 13
//     stopping        signals, closed output, and what comes due in a stop
//     settings        the command line, the data folder and the plans file
import server/scenarios { Peers, peer_address }
import ./samples { all_plans }
import ./stories/helpers/bank { Bank }
import ./stories/helpers/runs { plans_file }

with scenarios
with Peers = Bank.new()

// Lets a story run the real main against a fake payment service, on a simulated disk, network and
// clock. It begins on 2027-03-01 at 09:00 UTC. This is here because only this file can name `main`.
pub fn with_bank(story: fn()) {
  variables: [Str] = ["PAYMENTS_URL={peer_address("bank")}", "PAYMENTS_TOKEN=placeholder-token"]
  scenarios.run(
    main,
    autostart: false,
    settings: variables,
    files: [("plans.json", plans_file(all_plans))],
    story,
  )
}
