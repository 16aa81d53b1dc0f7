import /src/book { Entry }

// Its last line has an account with a rejected charge, from before accounts were reshaped.
const six_declines: [u8] = embed "../stories/journals/six_declines.txt"

test "an older version's account is read into its parts, and saved just as it was" {
  journal = six_declines.utf8_lossy()
  (_, some(line)) = journal.lines()[3].cut(' ') else panic("an entry follows its checksum")
  account = Account.from_saved(json.decode_saved<Entry>(line).accounts[0])

  open = account.open_charge else panic("it has a charge")
  expect open.charge.key() == "kim:1:7" and open.was_rejected and account.declines == 6
  expect account.calls == CallHistory { latest_number: 13, silences: 1 }
  expect line.contains(json.encode(account.to_saved()))
}
