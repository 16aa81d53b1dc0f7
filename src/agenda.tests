import ./samples { on_day }

fn Agenda.take_turns(edit self) -> List<Customer> {
  var order = List<Customer>()
  while @first_in_line() is some(customer) {
    @remove(customer)
    order.push(customer)
  }

  order
}

test "signups go first and debts last, however old they are" {
  var agenda = Agenda.new()
  agenda.line_up("debtor", :debt, on_day(0), "a")
  agenda.line_up("due today", :renewal, on_day(2), "b")
  agenda.line_up("due yesterday", :renewal, on_day(1), "c")
  agenda.line_up("upgrader", :plan_change, on_day(20), "d")
  agenda.line_up("newcomer", :signup, on_day(99), "a")
  expect agenda.take_turns() == ["newcomer", "upgrader", "due yesterday", "due today", "debtor"]
}

test "a held card holds up only those who want it" {
  var agenda = Agenda.new()
  agenda.hold("family", "cy")
  agenda.line_up("ann", :signup, on_day(0), "family")
  agenda.line_up("bo", :debt, on_day(0), "own")
  expect agenda.take_turns() == ["bo"]
  agenda.release("family")
  expect agenda.take_turns() == ["ann"]
}

test "a card's holder gets the turn of whoever is waiting for it" {
  var agenda = Agenda.new()
  agenda.hold("family", "holder")
  agenda.line_up("debtor", :debt, on_day(0), "own")
  agenda.line_up("holder", :debt, on_day(1), "family")
  expect agenda.first_in_line() == "debtor"
  agenda.line_up("newcomer", :signup, on_day(2), "family")
  expect agenda.take_turns() == ["holder", "debtor"]
}

type Who = ann | bo | cy | di
type Token = visa | amex
type Day = Int where 0 <= it <= 2

type Step =
  | wake(Who, Day)
  | line_up(Who, Priority, Day, Token)
  | remove(Who)
  | hold(Token, Who)
  | release(Token)

table model_rank(priority: Priority) -> Int {
  :signup      => 0
  :plan_change => 1
  :renewal     => 2
  :debt        => 3
}

test "it agrees with a search of everyone's latest step" (steps: List<Step>) {
  var agenda = Agenda.new(), latest = Map<Who, Step>(), holders = Map<Token, Who>()
  for step in steps {
    match step {
      :wake(who, day) => agenda.wake_at(who.name, on_day(day))
      :line_up(who, priority, day, token) =>
        agenda.line_up(who.name, priority, on_day(day), token.name)
      :remove(who) => agenda.remove(who.name)
      :hold(token, who) => agenda.hold(token.name, who.name)
      :release(token) => agenda.release(token.name)
    }

    match step {
      :wake(who, _) | :line_up(who, _, _, _) | :remove(who) => latest[who] = step
      :hold(token, who) => {
        holders[token] = who
        latest[who] = step
      }
      :release(token) => holders.swap_remove(token)
    }

    var timers = List<(Moment, Text)>(), turns = List<(Int, Int, Text, Text)>()
    for who, last in latest {
      if last is :wake(_, day) { timers.push((on_day(day), who.name)) }
      :line_up(_, priority, day, token) = last else continue

      // The turn goes to the card's holder if it has one, who has to be in line for that card.
      caller = holders.get(token) else who
      if latest[caller] is :line_up(_, _, _, wanted) and wanted == token {
        turns.push((model_rank(priority), day, who.name, caller.name))
      }
    }

    expect agenda.first_timer() == timers.min()
    expect agenda.first_priority().map(priority => model_rank(priority))
      == turns.min().map(turn => turn.0)
    expect agenda.first_in_line() == turns.min().map(turn => turn.3)
  }
}
