// Writes the collector's input.
import json

// Returns a line of input, with whichever fields are given.
pub fn action(
  seq: Int,
  customer: Str,
  kind: Str,
  plan: Str = "",
  cards: [Str] = [],
  day: Int? = none,
  days: Int? = none,
) -> Text {
  var line = json.object().put("seq", seq).put("customer", customer).put("type", kind)
  line = line.put("plan", plan).raw_list("cards", cards.map(card => json.quote(card)))
  if day is some(chosen) { line = line.put("day", chosen) }
  if days is some(given) { line = line.put("days", given) }
  "{line.finish()}\n"
}

pub fn sign_up(seq: Int, customer: Str, cards: [Str]) -> Text {
  action(seq, customer, "sign_up", "basic", cards)
}

pub fn crowd(size: Int) -> Text {
  List<Text>.filled_by(size, at => sign_up(at + 1, "c{at}", ["card{at}"])).join("")
}

// Actions that change nothing, numbered from 101.
pub fn backlog(size: Int) -> Text {
  List<Text>.filled_by(size, at => action(101 + at, "stranger", "cancel")).join("")
}
