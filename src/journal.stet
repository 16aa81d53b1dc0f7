// Keeps the book in a file. The file has a snapshot of the whole book, and then an entry for each
// batch of changes. It's rewritten at each start and whenever it has doubled, so it doesn't grow
// with time.
//
//     renewals journal SALT
//     CHECKSUM ENTRY        (one or more)
//     CHECKSUM              (with no entry, which ends the snapshot)
//     CHECKSUM ENTRY        (any number)
//
// The checksums depend on SALT, so bytes that a power cut brings back from an older file don't
// pass.
import crc
import file_details
import io
import json
import ./book { Book, Entry }
import ./plans { Catalog }

const header = "renewals journal "
const checksum_size = 8
const min_growth = 64 << 10

pub data Damaged { line: Int }

Damaged is Shown {
  fn text(self) -> LogLine {
    "the journal is damaged at line {@line}, so nothing was collected"
  }
}

pub type Journal { path: Path, file: io.Appender, salt: u32, snapshot_size: Size }

// Restores the book, or starts a new one if there's no file. What was read may never have been
// synced, so it's saved again before anything acts on it.
pub fn open(path: Path, catalog: Catalog, now: Moment) -> (Journal, Book) {
  // `rewrite` does this too, but a journal that's damaged never gets that far, and still has
  // tokens.
  keep_private(path)
  var restored =
    Book.restore(catalog, now, replay => if io.exists(path) { read_entries(path, replay) })
  (rewrite(path, edit restored), restored)
}

// The book's changes are durable when this returns. After a failure, open the journal again.
pub fn Journal.save(edit self, edit changed: Book) {
  claim if succeeds and old changed.has_changes() {
    io.Appender.sync returned _ or rewrite returned _
  }

  claim before io.Appender.sync(_) { io.Appender.add returned _ }

  if not changed.has_changes() { return }
  if @file.size > 2 * @snapshot_size + min_growth {
    self = rewrite(@path, edit changed)
    return
  }

  @file.add(sealed(@salt, json.encode(changed.take_changes())))
  @file.sync()
}

fn rewrite(path: Path, edit whole: Book) -> Journal {
  salt = u32(Random.below(1 << 32))
  keep_private(path)
  io.save_with(path, add => {
    add("{header}{salt}\n")
    whole.take_snapshot(entry => add(sealed(salt, json.encode(entry))))
    add(sealed(salt, ""))
  })

  file = io.open_appender(path)
  Journal { path, salt, snapshot_size: file.size, file }
}

// The journal has the cards' tokens. `main` has new files made private, but a rewrite takes the
// mode of the file that it replaces.
fn keep_private(path: Path) {
  if io.exists(path) {
    file_details.set_metadata(io.open_to_write(path), mode: 0o600)
  }
}

fn sealed(salt: u32, record: [u8]) -> List<u8> {
  concat([checksum(salt, record), " ", record, "\n"])
}

fn checksum(salt: u32, record: [u8]) -> Text { Int(crc.crc32c(salt, record)).hex(checksum_size) }

fn unsealed(salt: u32, line: [u8]) -> [u8]? {
  (sum, rest) = line.cut(' ')
  record = try rest
  if sum == checksum(salt, record).bytes { record } else { none }
}

fn salt_of(first_line: [u8]) -> u32? { u32.of(try (try first_line.strip_prefix(header)).to_int()) }

// A crash can only tear the last entry, which nothing has acted on yet. Anything else that's wrong
// is damage, and carrying on without that line could charge someone again.
fn read_entries(path: Path, replay: fn(take Entry)) {
  var reader = io.reader(path)
  salt = salt_of(reader.read_line() else []) else fail Damaged { line: 1 }

  var line_number = 1, has_snapshot = false, first_bad: Int? = none
  while reader.read_line() is some(line) {
    line_number += 1
    record = unsealed(salt, line) else {
      first_bad = first_bad else line_number
      continue
    }

    if first_bad is some(bad) { fail Damaged { line: bad } }
    if record.is_empty() { has_snapshot = true } else { replay(json.decode_saved<Entry>(record)) }
  }

  if not has_snapshot { fail Damaged { line: first_bad else line_number + 1 } }
  if first_bad is some(bad) {
    Log.line("dropped line {bad} of the journal, which was left unfinished")
  }
}
