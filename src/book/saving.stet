// Hands a book over to be saved, as entries, and restores one from them.
part of book

// ## Saving

// Part of a book, to be laid over the entries before it. Its accounts replace theirs, its cards add
// to theirs, and the rest is the whole book's.
pub data Entry {
  accounts: List<SavedAccount>,
  closed_cards: List<Card>,
  last_action: Int,
  last_notice: Int,
  outbox: List<Announcement>,
}

pub Entry is Json { is_saved = true }

const accounts_per_entry = 1000

// Every new action changes the outbox, so `last_action` needs no test of its own.
pub fn Book.has_changes(self) -> Bool {
  claim result or every customer: Customer { not @touched.has(customer) }

  @has_outbox_changed or not @touched.is_empty()
}

// Returns what has changed since the last call.
pub fn Book.take_changes(edit self) -> Entry {
  claim every customer in old @touched { result.accounts.has(@accounts[customer].to_saved()) }
  claim result.closed_cards == old @newly_closed
  claim result.last_action == @last_action
    and result.last_notice == @last_notice
    and result.outbox == @outbox

  accounts = @touched.map(customer => @accounts[customer].to_saved())
  entry = @entry_of(accounts, @newly_closed, @outbox)
  @forget_changes()
  entry
}

// Passes on the whole book, in entries of a modest size.
pub fn Book.take_snapshot<E>(edit self, write: fn(Entry) fails E) {
  var entry = @entry_of([], [], [])
  for _, account in @accounts {
    entry.accounts.push(account.to_saved())
    if entry.accounts.size == accounts_per_entry {
      write(entry)
      entry.accounts.clear()
    }
  }

  write(@entry_of(entry.accounts, @closed_cards.keys(), @outbox))
  @forget_changes()
}

fn Book.entry_of(
  self,
  take accounts: List<SavedAccount>,
  take closed_cards: List<Card>,
  take outbox: List<Announcement>,
) -> Entry {
  Entry { accounts, closed_cards, last_action: @last_action, last_notice: @last_notice, outbox }
}

fn Book.forget_changes(edit self) {
  @touched = Set()
  @newly_closed = []
  @has_outbox_changed = false
}

// ## Restoring

// The collector never saves such a charge, so the entries have been altered or mixed up.
pub data CardConflict { customer: Customer }

CardConflict is Shown {
  fn text(self) -> LogLine {
    "the saved charge for {@customer} is on a card that's closed or in use, so nothing was collected"
  }
}

// Builds a book from the entries that `read_entries` passes on, oldest first. The calls that were
// under way are lost, so their charges are lined up to be resolved.
pub fn Book.restore<E>(
  catalog: Catalog,
  now: Moment,
  read_entries: fn(fn(take Entry)) fails E,
) -> Book {
  var restoring = Restoring { book: Book.new(catalog) }
  read_entries(entry => restoring.replay(entry))
  restoring.finish(now)
}

// What the entries so far add up to. A book's accounts all have their places in its agenda, so they
// wait outside it until the last entry has been read.
type Restoring { book: Book, accounts: Map<Customer, Account> = Map() }
  claim @book.accounts.is_empty()
  claim every customer, account in @accounts { account.customer == customer }

fn Restoring.replay(edit self, take entry: Entry) {
  for saved in take entry.accounts {
    account = Account.from_saved(saved)
    @book.last_call = max(@book.last_call, account.last_call())
    @accounts[copy account.customer] = account
  }

  @book.closed_cards.extend(entry.closed_cards)
  @book.last_action = entry.last_action
  @book.last_notice = entry.last_notice
  @book.has_leftovers = not entry.outbox.is_empty()
  @book.outbox = entry.outbox
}

// Brings each account up to date, gives it its place, and moves them all into the book.
fn Restoring.finish(take self, now: Moment) -> Book {
  var Restoring { book, accounts } = take self
  var agenda = Agenda.new()
  customers = accounts.keys()
  for at, customer in customers {
    invariant every key, account in accounts { account.customer == key }
    invariant every key: Customer {
      if agenda.has_place(key) { accounts.has(key) }
    }

    invariant every key, _ in accounts { customers.has(key) }
    invariant every done in customers[..at] {
      accounts.get(done) is some(account)
        and holds_its_card(account, agenda, book.closed_cards)
        and has_its_place(account, agenda)
    }

    invariant every card, holder in agenda.holders {
      accounts.get(holder) is some(account) and account.unanswered()?.card == card
    }

    edit account = accounts[customer]
    hold_card_again(account, edit agenda, book.closed_cards)
    var notices = List<Notice>()
    schedule(edit account, edit agenda, book.catalog, book.closed_cards, now, edit notices)
    book.announce_all(customer, notices, now)
  }

  Book { ..book, accounts, agenda, touched: Set.of(customers) }
}

fn hold_card_again(account: Account, edit agenda: Agenda, closed: Set<Card>) {
  claim agenda.only_moved(account.customer, old agenda)
  claim if succeeds { holds_its_card(account, agenda, closed) }
  claim every card, holder in old agenda.holders { agenda.holders.get(card) == holder }
  claim every card, holder in agenda.holders {
    (old agenda).holders.get(card) == holder
      or (holder == account.customer and account.unanswered()?.card == card)
  }

  charge = account.unanswered() else return
  if agenda.holders.has(charge.card) or closed.has(charge.card) {
    fail CardConflict { customer: account.customer }
  }

  agenda.hold(charge.card, account.customer)
}
