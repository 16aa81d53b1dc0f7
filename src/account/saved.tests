import /src/book { Entry }
import /src/samples { on_day }

// Its last line has an account with a rejected charge, from before accounts were reshaped.
const six_declines: [u8] = embed "../stories/journals/six_declines.txt"

test "an older version's account is read into its parts, and saved just as it was" {
  journal = six_declines.utf8_lossy()
  (_, some(line)) = journal.lines()[3].cut(' ') else panic("an entry follows its checksum")
  account = Account.from_saved(json.decode_saved<Entry>(line).accounts[0])

  open = account.open_charge else panic("it has a charge")
  expect open.charge.key() == "kim:1:7" and open.was_rejected and account.declines == 6
  expect account.calls == CallHistory { latest_number: 13, silences: 1 }
  expect line.contains(json.encode(account.to_saved()))
}

test "an older version's debt goes on from its late declines, however many came before them" {
  var story = overdue_since_day_30()
  story.account.set_cards(many_cards())
  debt = SavedDebt { since: on_day(30), late_declines: 7 }
  story.account =
    Account.from_saved(SavedAccount { ..story.account.to_saved(), declines: 25, debt })
  story.now = on_day(37)
  story.decline_times(3)
  expect story.news() == "declined declined declined access_suspended"
}
