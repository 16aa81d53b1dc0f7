// A fake payment service. A test reaches it as `Peers`.
import server/scenarios { Behavior, FakeResponse, PeerRequest, Peers, set_peer_behavior }

pub data Payment { customer: Text, period: Int, cents: Int }

// It declines a card whose name is a reason, such as "closed", voids "voided" and any that begins
// with "junk", and approves any other. It fails the test at any charge that breaks a rule that it
// can see.
pub shared type Bank {
  answers: Map<Text, Text> = Map(),
  closed_cards: Set<Text> = Set(),
  pub readonly payments: List<Payment> = [],
  pub readonly call_times: List<Moment> = [],
  pub readonly calls: List<Text> = [],

  // A charge on one of these cards gets just a status, and its answer has to be asked for. So does
  // any on a card that begins with "junk", whose status is 400 if it isn't here.
  statuses: Map<Text, Int> = Map(),
  unresolved: Map<Text, Text> = Map(),  // the customer of each such charge, by its key

  shortfalls: Int = 0,  // how many of the next charges find too little money on a good card

  // What a charge gets, without being carried out, on the crowd's cards: "card0", "card1" and so
  // on.
  crowd_response: FakeResponse? = none,
}

pub Bank is Peers {
  fn respond(edit self, request: PeerRequest) -> FakeResponse {
    expect request.header("authorization") == "Bearer placeholder-token"
    @call_times.push(request.at)
    key = request.text_at("key")
    match request.route {
      ["POST", "charges"] => {
        card = request.text_at("card")
        @calls.push("charge {key} {card}")
        if card.starts_with("card") and @crowd_response is some(response) { return response }
        if not @answers.has(key) {
          @answers[key] = @charge(request)
          if @status_for(card) is some(status) {
            @unresolved[key] = request.text_at("customer")
            return FakeResponse { status }
          }
        }
      }
      ["POST", "resolutions"] => {
        @calls.push("resolve {key}")
        @unresolved.swap_remove(key)
        if not @answers.has(key) { @answers[key] = `{"status":"voided"}` }
      }
      else => panic("there's no such route")
    }

    FakeResponse { body: @answers[key] }
  }
}

pub fn Bank.set_status(edit self, card: Str, status: Int) { @statuses[card] = status }
pub fn Bank.approve(edit self, key: Str) { @answers[key] = `{"status":"approved"}` }
pub fn Bank.set_shortfalls(edit self, count: Int) { @shortfalls = count }
pub fn Bank.fail_crowd(edit self, response: FakeResponse) { @crowd_response = response }

fn Bank.status_for(self, card: Str) -> Int? {
  if @statuses.get(card) is some(status) { return status }
  if card.starts_with("junk") { 400 } else { none }
}

fn Bank.charge(edit self, request: PeerRequest) -> Text {
  (customer, card) = (request.text_at("customer"), request.text_at("card"))
  expect not @closed_cards.has(card) and not @unresolved.values().has(customer)
  if card == "voided" or card.starts_with("junk") { return `{"status":"voided"}` }
  if card == "closed" { @closed_cards.add(card) }
  if card is "closed" | "expired" | "insufficient_funds" | "do_not_honor" {
    return "\{\"status\":\"declined\",\"reason\":\"{card}\"}"
  }

  if @shortfalls > 0 {
    @shortfalls -= 1
    return `{"status":"declined","reason":"insufficient_funds"}`
  }

  period = request.int_at("period")
  expect not @payments.any(paid => paid.customer == customer and paid.period == period)
  @payments.push(Payment { customer, period, cents: request.int_at("cents") })
  `{"status":"approved"}`
}

pub fn Bank.new() -> Bank { Bank {} }

with Peers = Bank.new()

pub fn has_paid(customer: Str) -> Bool { Peers.payments.any(paid => paid.customer == customer) }

// The next charge is carried out, but there's no answer until the bank is set to `:ok`.
pub fn withhold_answers() {
  Peers.set_status("visa", 500)
  set_peer_behavior("bank", Behavior { path: "/resolutions", response: :status(500) })
}
