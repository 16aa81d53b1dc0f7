import file_details
import system { FakeDisk, FakeLog }
import ./actions { SignUp }
import ./book { ask }
import ./samples { catalog, on_day }

with Fs, Disk, FileInfo, FileControl = FakeDisk.new(), Log = FakeLog.new()

// Saves this many actions, each in an entry of its own.
fn write_journal(actions: Int) {
  var (journal, kept) = open("journal", catalog, on_day(0))
  for seq in 1..=actions {
    ask(edit kept, "ann", :sign_up(SignUp { plan: "basic", cards: ["visa"] }), on_day(0))
    if seq < actions { kept.clear_outbox() }
    journal.save(edit kept)
  }
}

fn last_saved_action() -> Int {
  var (_, kept) = open("journal", catalog, on_day(0))
  kept.take_changes().last_action
}

fn lines() -> List<Text> { io.read_text("journal").lines().map(line => copy line) }

test "what's saved is there at the next start, and the one after" {
  write_journal(3)
  expect last_saved_action() == 3 and last_saved_action() == 3
}

test "the file doesn't grow with time" {
  write_journal(600)
  expect io.read("journal").size < 70_000 and last_saved_action() == 600
}

test "a journal that anyone can read becomes private when it outgrows its snapshot" {
  var (journal, kept) = open("journal", catalog, on_day(0))
  file_details.chmod("journal", 0o644)
  for _ in 0..600 {
    ask(edit kept, "ann", :cancel, on_day(0))
    journal.save(edit kept)
    kept.clear_outbox()
  }

  expect file_details.metadata("journal", follow: true)?.mode == 0o600
}

test "an entry that was cut short is dropped" {
  write_journal(3)
  whole = io.read("journal")
  io.save("journal", whole[..whole.size - each(2, 50, lines()[5].size)])
  expect last_saved_action() == 2
}

test "an entry from an older file isn't taken for a new one" {
  write_journal(3)
  older = lines()[3]
  _ = last_saved_action()
  io.append_lines("journal", "{older}\n")
  expect last_saved_action() == 3
}

test "damage before the last entry is refused, and the file is left as it is" {
  write_journal(3)
  var damaged = lines()
  at = each(0..5)
  damaged[at] = "x{damaged[at][1..]}"
  io.save("journal", damaged.join("\n"))
  expect last_saved_action() fails Damaged { line: at + 1 }
  expect lines() == damaged
}

test "a snapshot that has lost its end is refused" {
  write_journal(3)
  kept_lines = each(0..3)
  io.save("journal", lines()[..kept_lines].join("\n"))
  expect last_saved_action() fails Damaged { line: kept_lines + 1 }
}
