import ./lines { Lane }
import ./samples { on_day }

// `order` is the day that the bill came due, or for the stalled, the number of their last call.
fn Agenda.join(
  edit self,
  customer: Customer,
  priority: Priority,
  order: Int,
  card: Card,
  is_stalled: Bool = false,
) {
  lane: Lane = if is_stalled { :stalled(last_call: order) } else { :main(due: on_day(order)) }
  @line_up(customer, Ticket { card, priority, lane })
}

fn Agenda.take_turns(edit self) -> List<Customer> {
  var order = List<Customer>()
  while @first_in_line() is some(customer) {
    @count_turn()
    @remove(customer)
    order.push(customer)
  }

  order
}

test "signups go first and debts last, however old they are" {
  var agenda = Agenda.new()
  agenda.join("debtor", :debt, 0, "a")
  agenda.join("due today", :renewal, 2, "b")
  agenda.join("due yesterday", :renewal, 1, "c")
  agenda.join("upgrader", :plan_change, 20, "d")
  agenda.join("newcomer", :signup, 99, "a")
  expect agenda.take_turns() == ["newcomer", "upgrader", "due yesterday", "due today", "debtor"]
}

test "a held card holds up only those who want it" {
  var agenda = Agenda.new()
  agenda.hold("family", "cy")
  agenda.join("ann", :signup, 0, "family")
  agenda.join("bo", :debt, 0, "own")
  expect agenda.take_turns() == ["bo"]
  agenda.release("family")
  expect agenda.take_turns() == ["ann"]
}

test "a card's holder gets the turn of whoever is waiting for it" {
  var agenda = Agenda.new()
  agenda.hold("family", "holder")
  agenda.join("debtor", :debt, 0, "own")
  agenda.join("holder", :debt, 1, "family")
  expect agenda.first_in_line() == "debtor"
  agenda.join("newcomer", :signup, 2, "family")
  expect agenda.take_turns() == ["holder", "debtor"]
}

test "after the signups, the stalled get every other turn, whatever their priority" {
  var agenda = Agenda.new()
  agenda.join("stalled debtor", :debt, 0, "a", is_stalled: true)
  agenda.join("stalled signup", :signup, 1, "b", is_stalled: true)
  agenda.join("debtor", :debt, 0, "c")
  agenda.join("regular", :renewal, 1, "d")
  agenda.join("newcomer", :signup, 2, "e")
  expect agenda.take_turns()
    == ["newcomer", "regular", "stalled debtor", "debtor", "stalled signup"]
}

type Who = ann | bo | cy | di
type Token = visa | amex
type Day = Int where 0 <= it <= 2

type Step =
  | wake(Who, Day)
  | line_up(Who, Priority, Day, Token, is_stalled: Bool)
  | remove(Who)
  | hold(Token, Who)
  | release(Token)
  | count_turn

table model_rank(priority: Priority) -> Int {
  :signup      => 0
  :plan_change => 1
  :renewal     => 2
  :debt        => 3
}

data ModelTurn {
  who: Who,
  priority: Priority,
  day: Day,
  token: Token,
  is_stalled: Bool,
  caller: Who,
}

fn ModelTurn.goes_first(self) -> Bool { @priority is :signup and not @is_stalled }

fn next_turn(turns: [ModelTurn], was_last_stalled: Bool) -> ModelTurn? {
  stalled = turns.filter(turn => turn.is_stalled).sorted_by(turn => (turn.day, turn.who.name))
  others = turns
    .filter(turn => not turn.is_stalled)
    .sorted_by(turn => (model_rank(turn.priority), turn.day, turn.who.name))
  other = others.first() else return copy stalled.first()
  if other.goes_first() or was_last_stalled or stalled.first()?.token == other.token {
    return other
  }

  stalled.first() else other
}

test "it agrees with a search of everyone's latest step" (steps: List<Step>) {
  var agenda = Agenda.new(), latest = Map<Who, Step>(), holders = Map<Token, Who>()
  var was_last_stalled = true, is_next_stalled: Bool? = none  // These leave out signups' turns.
  for step in steps {
    match step {
      :wake(who, day) => agenda.wake_at(who.name, on_day(day))
      :line_up(who, priority, day, token, is_stalled) =>
        agenda.join(who.name, priority, day, token.name, is_stalled)
      :remove(who) => agenda.remove(who.name)
      :hold(token, who) => agenda.hold(token.name, who.name)
      :release(token) => agenda.release(token.name)
      :count_turn => agenda.count_turn()
    }

    match step {
      :wake(who, _) | :line_up(who, _, _, _, _) | :remove(who) => latest[who] = step
      :hold(token, who) => {
        holders[token] = who
        latest[who] = step
      }
      :release(token) => holders.swap_remove(token)
      :count_turn => was_last_stalled = is_next_stalled else was_last_stalled
    }

    var timers = List<(Moment, Text)>(), turns = List<ModelTurn>()
    for who, last in latest {
      if last is :wake(_, day) { timers.push((on_day(day), who.name)) }
      :line_up(_, priority, day, token, is_stalled) = last else continue

      // The turn goes to the card's holder if it has one, who has to be in line for that card.
      caller = holders.get(token) else who
      if latest[caller] is :line_up(_, _, _, wanted, _) and wanted == token {
        turns.push(ModelTurn { who, priority, day, token, is_stalled, caller })
      }
    }

    next = next_turn(turns, was_last_stalled)
    is_next_stalled = if next is some(turn) and not turn.goes_first() {
      some(turn.is_stalled)
    } else {
      none
    }

    expect agenda.first_timer() == timers.min()
    expect agenda.first_priority() == next?.priority
    expect agenda.first_in_line() == next.map(turn => Text(turn.caller.name))
  }
}
