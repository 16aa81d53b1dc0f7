// Hands a book over to be saved, as entries, and restores one from them.
part of book

// Part of a book, to be laid over the entries before it. Its accounts replace theirs, its cards add
// to theirs, and the rest is the whole book's.
pub data Entry {
  accounts: List<SavedAccount>,
  closed_cards: List<Card>,
  last_action: Int,
  last_notice: Int,
  outbox: List<Announcement>,
}

pub Entry is Json { is_saved = true }

const accounts_per_entry = 1000

// Every new action changes the outbox, so `last_action` needs no test of its own.
pub fn Book.has_changes(self) -> Bool {
  claim result or every customer: Customer { not @touched.has(customer) }

  @has_outbox_changed or not @touched.is_empty()
}

// Returns what has changed since the last call.
pub fn Book.take_changes(edit self) -> Entry {
  claim every customer in old @touched { result.accounts.has(@accounts[customer].to_saved()) }
  claim result.closed_cards == old @newly_closed
  claim result.last_action == @last_action
    and result.last_notice == @last_notice
    and result.outbox == @outbox

  entry = Entry {
    accounts: @touched.map(customer => @accounts[customer].to_saved()),
    closed_cards: @newly_closed,
    last_action: @last_action,
    last_notice: @last_notice,
    outbox: @outbox,
  }

  @forget_changes()
  entry
}

// Passes on the whole book, in entries of a modest size.
pub fn Book.take_snapshot<E>(edit self, write: fn(Entry) fails E) {
  var entry = Entry {
    accounts: [],
    closed_cards: [],
    last_action: @last_action,
    last_notice: @last_notice,
    outbox: [],
  }

  for _, account in @accounts {
    entry.accounts.push(account.to_saved())
    if entry.accounts.size == accounts_per_entry {
      write(entry)
      entry.accounts.clear()
    }
  }

  write(Entry { ..entry, closed_cards: @closed_cards.keys(), outbox: @outbox })
  @forget_changes()
}

fn Book.forget_changes(edit self) {
  @touched = Set()
  @newly_closed = []
  @has_outbox_changed = false
}

// The collector never saves such a charge, so the entries have been altered or mixed up.
pub data CardConflict { customer: Customer }

CardConflict is Shown {
  fn text(self) -> LogLine {
    "the saved charge for {@customer} is on a card that's closed or in use, so nothing was collected"
  }
}

// Builds a book from the entries that `read_entries` passes on, oldest first. The calls that were
// under way are lost, so their charges are lined up to be resolved.
pub fn Book.restore<E>(
  catalog: Catalog,
  now: Moment,
  read_entries: fn(fn(take Entry)) fails E,
) -> Book {
  var saved = Saved {}
  read_entries(entry => saved.replay(entry))
  Book.from_saved(saved, catalog, now)
}

fn Book.from_saved(take saved: Saved, catalog: Catalog, now: Moment) -> Book {
  Saved { accounts, closed_cards, last_action, last_notice, outbox } = take saved
  var kept = accounts, agenda = Agenda.new(), news = List<(Customer, List<Notice>)>()
  var last_call = 0
  customers = kept.keys()
  for at, customer in customers {
    invariant every key, account in kept { account.customer == key }
    invariant every key: Customer {
      if agenda.has_place(key) { kept.has(key) }
    }

    invariant every key, _ in kept { customers.has(key) }
    invariant every done in customers[..at] {
      kept.get(done) is some(account)
        and holds_its_card(account, agenda, closed_cards)
        and has_its_place(account, agenda)
    }

    invariant every card, holder in agenda.holders {
      kept.get(holder) is some(account) and account.unanswered()?.card == card
    }

    edit account = kept[customer]
    last_call = max(last_call, account.last_call())
    if account.unanswered() is some(charge) {
      if agenda.holders.has(charge.card) or closed_cards.has(charge.card) {
        fail CardConflict { customer }
      }

      agenda.hold(charge.card, customer)
    }

    var notices = List<Notice>()
    schedule(edit account, edit agenda, catalog, closed_cards, now, edit notices)
    if not notices.is_empty() { news.push((customer, notices)) }
  }

  touched = Set.of(customers)
  var book = Book {
    catalog,
    accounts: kept,
    closed_cards,
    last_action,
    last_notice,
    has_leftovers: not outbox.is_empty(),
    outbox,
    agenda,
    last_call,
    touched,
  }

  for (customer, notices) in take news { book.announce_all(customer, notices, now) }
  book
}

// What the entries so far add up to.
type Saved {
  accounts: Map<Customer, Account> = Map(),
  closed_cards: Set<Card> = Set(),
  last_action: Int = 0,
  last_notice: Int = 0,
  outbox: List<Announcement> = [],
}
  claim every customer, account in @accounts { account.customer == customer }

fn Saved.replay(edit self, take entry: Entry) {
  for saved in take entry.accounts {
    account = Account.from_saved(saved)
    @accounts[copy account.customer] = account
  }

  @closed_cards.extend(entry.closed_cards)
  @last_action = entry.last_action
  @last_notice = entry.last_notice
  @outbox = entry.outbox
}
