// Runs the collector. One task reads customers' actions, several call the payment service, and
// all of them report to the inbox of the one task that owns the book.
import io
import json
import queue { Queue, Request, Response }
import tasks
import ./actions { Action }
import ./book { Book }
import ./charges { Call, Customer }
import ./journal { Journal }
import ./notices { Unreadable }
import ./pacer { InFlight, Pacer, Rate }
import ./payments { Reply, Service }
import ./plans { Catalog }

// When the inbox is full, input isn't read, so a fast sender can't use up the memory.
const inbox_size = 1024

// Actions that are waiting are read before a call is chosen, since any of them may be a
// cancellation. The first lull in the input ends that, or else a time limit does, so that a flood
// can't stop collection.
const lull = 10ms
const longest_catch_up = 10s

// A sleep doesn't follow the date when that's changed, so the date is looked at this often.
const longest_sleep = 1m

pub data Settings {
  catalog: Catalog,
  rate: Rate,
  max_in_flight: InFlight,
  clock_offset: Duration,  // added to the machine's clock
  runs_once: Bool,
}

fn Settings.now(self) -> Moment { Clock.now() + @clock_offset }

type News =
  | action(Action)
  | unreadable(Unreadable)
  | input_ended
  | input_failed(io.Error)
  | reply(Customer, Reply)
  | flags_changed

// What the worker has to know at once, whatever is in its inbox.
data Flags { is_behind: Bool = true, is_stopping: Bool = false }

fn Flags.get(self) -> Flags { self }
fn Flags.set_behind(edit self, is_behind: Bool) { @is_behind = is_behind }
fn Flags.stop(edit self) { @is_stopping = true }

shared port Status = Flags { get, set_behind, stop }
shared port Inbox = Queue<News> { handle }
shared port Calls = Queue<Call> { handle }

fn inbox(take request: Request<News>) -> Response<News> { Inbox.handle(request) }
fn calls(take request: Request<Call>) -> Response<Call> { Calls.handle(request) }

type Worker {
  settings: Settings,
  book: Book,
  journal: Journal,
  pacer: Pacer,
  has_input_ended: Bool = false,
  behind_since: MonotonicTime? = none,
  is_stopping: Bool = false,
}

// Runs until it's canceled, or a single run has finished. After a cancel, it starts no more calls,
// but waits for the ones under way and records how they end.
pub fn run(journal_path: Path, service: Service, settings: Settings) {
  // A call only leaves by way of a round, which saves it first.
  claim never uses Worker.dispatch except [Worker.run_round]
  claim never uses Service.send except [make_calls]

  with Status = Flags {},
      Inbox = Queue<News>.new(inbox_size),
      Calls = Queue<Call>.new(settings.max_in_flight) {
    tasks.cancel_when(
      () => tasks.uncanceled(forever, () => run_tasks(journal_path, service, settings)),
      report_cancel,
    )
  }
}

fn report_cancel() {
  // The worker may be asleep, and only looks at the flags when it runs a round.
  claim after Status.stop() returned _ { wake_worker called }

  _ = tasks.sleep(forever)
  Status.stop()
  wake_worker()
}

// If the inbox is full, the worker has a round to run anyway.
fn wake_worker() { _ = queue.try_put(inbox, :flags_changed) }

fn run_tasks(journal_path: Path, service: Service, settings: Settings) {
  tasks.cancel_when(
    () => keep_book(journal_path, settings),
    () => {
      _ = tasks.all(
        read_actions,
        () => tasks.each_index(settings.max_in_flight, _ => make_calls(service)),
      )
    },
  )
}

fn make_calls(service: Service) {
  while queue.pop(calls) is :ok(call) {
    reply = service.send(call)
    if not queue.put(inbox, :reply(call.about().customer, reply)) { return }
  }
}

fn read_actions() {
  var input = io.stdin(), line_number = 0
  loop {
    line = next_line(edit input) catch e {
      _ = queue.put(inbox, :input_failed(e))
      return
    } else break

    line_number += 1
    if line.trim().is_empty() { continue }

    news = News.action(json.decode<Action>(line)) catch e {
      News.unreadable(Unreadable { line: line_number, problem: "{e}" })
    }

    if queue.try_put(inbox, news) { continue }
    Status.set_behind(true)
    if not queue.put(inbox, news) { return }
  }

  Status.set_behind(false)
  _ = queue.put(inbox, :input_ended)
}

// Tells the worker once a backlog has all been read. For a file, that's only at its end.
fn next_line(edit input: io.Reader) -> List<u8>? {
  // The worker hears of the lull before this waits for more input, which may never come.
  claim before io.Reader.read_line(_) {
    after Status.set_behind(_) returned _ { wake_worker called }
  }

  if not Status.get().is_behind or input.size() is not none { return input.read_line() }

  tasks.limit_waits(lull, () => input.read_line()) catch e {
    if e.reason is not :busy | :canceled { fail e }
    Status.set_behind(false)
    wake_worker()
    input.read_line()
  }
}

fn keep_book(journal_path: Path, settings: Settings) {
  (opened, restored) = journal.open(journal_path, settings.catalog, settings.now())
  var worker = Worker {
    settings,
    book: restored,
    journal: opened,
    pacer: Pacer.new(settings.rate, settings.max_in_flight, Clock.monotonic()),
  }

  loop {
    worker.run_round(queue.drain(inbox))
    if worker.is_finished() { return worker.journal.save(edit worker.book) }
    _ = tasks.limit_waits(worker.time_to_spare(), () => queue.wait_for_item(inbox))
  }
}

// A round's changes are saved together, and nothing leaves the program until they have been. So
// after a crash, the journal knows of every charge that may have been sent.
fn Worker.run_round(edit self, batch: [News]) {
  claim before Worker.dispatch(_, _) { Journal.save returned _ }
  claim before io.write_stdout(_) { Journal.save returned _ }
  claim before Book.start_call(_, _, _) { not Journal.save called }

  // This batch's cancellations and signups, and all that's due, are known before a call is chosen.
  claim before Book.start_call(_, _, _) {
    Worker.handle.calls.size == batch.size and Book.run_timers returned _
  }

  now = @settings.now()
  @read_flags()
  for news in batch { @handle(news, now) }
  @book.run_timers(now)

  started = @start_calls(now, Clock.monotonic())
  @journal.save(edit @book)

  for call in take started { @dispatch(call) }
  @announce()
}

fn Worker.read_flags(edit self) {
  flags = Status.get()
  @is_stopping = flags.is_stopping
  @behind_since = if flags.is_behind { some(@behind_since else Clock.monotonic()) } else { none }
}

fn Worker.start_calls(edit self, now: Moment, instant: MonotonicTime) -> List<Call> {
  // The pacer counts each call at the priority that the book gave it.
  claim before Pacer.start_call(_, _, counted, _) {
    last Book.start_call(_, given, _) returned _ and given == counted
  }

  // No call is left waiting while there's room for it.
  claim if @may_call(instant) and @book.waiting() is some(priority) {
    not @pacer.has_room(priority, instant)
  }

  var started = List<Call>()
  while @may_call(instant)
      and @book.waiting() is some(priority)
      and @pacer.has_room(priority, instant) {
    call = @book.start_call(priority, now) else continue
    @pacer.start_call(call.about().customer, priority, instant)
    started.push(call)
  }

  started
}

fn Worker.dispatch(edit self, take call: Call) {
  @pacer.send_call(Clock.monotonic())
  if not queue.try_put(calls, call) { panic("there's room for each call in flight") }
}

fn Worker.handle(edit self, news: News, now: Moment) {
  claim if news is :action(action) { Book.act(action: action) called }

  // The book hears how each call ended, and is never told of an outcome or a rejection that the
  // service didn't give.
  claim if news is :reply(customer, _) { Book.end_call(customer: customer) called }
  claim before Book.end_call(_, _, ending, _) {
    news is :reply(_, reply) and ending == reply.ending
  }

  match news {
    :action(action) => @book.act(action, now)
    :unreadable(line) => @book.report_unreadable(line, now)
    :input_ended => @has_input_ended = true
    :input_failed(e) => fail e
    :flags_changed => {}
    :reply(customer, reply) => {
      if reply.problem is some(problem) {
        Log.line("a charge for {customer} is unanswered: {problem}")
      }

      @pacer.end_call(customer, reply.pause, Clock.monotonic())
      @book.end_call(customer, reply.ending, now)
    }
  }
}

fn Worker.announce(edit self) {
  if @book.outbox.is_empty() { return }

  // The last run may have left part of a line, which would spoil the first of these. A spare copy
  // guards against that, and unlike a blank line, it's something that every reader can cope with.
  var lines = if @book.has_leftovers { "{json.encode(@book.outbox[0])}\n" } else { "" }
  for announcement in @book.outbox { lines.add("{json.encode(announcement)}\n") }
  io.write_stdout(lines)
  @book.clear_outbox()
}

// A single run reads all of its input first, since a cancellation may be on the last line.
fn Worker.may_call(self, instant: MonotonicTime) -> Bool {
  if @is_stopping { return false }
  if @settings.runs_once { return @has_input_ended }
  since = @behind_since else return true
  instant >= since + longest_catch_up
}

fn Worker.is_finished(self) -> Bool {
  if @is_stopping { return @pacer.is_idle() }
  @settings.runs_once
    and @has_input_ended
    and @book.waiting() is none
    and not @book.has_unanswered()
}

// Returns how long the next round can wait if there's no news.
fn Worker.time_to_spare(self) -> Duration {
  if @book.has_changes() { return 0s }

  instant = Clock.monotonic()
  var wait = longest_sleep
  if @book.next_timer() is some(time) { wait = min(wait, time - @settings.now()) }
  if @may_call(instant) and @book.waiting() is some(priority) {
    wait = min(wait, @pacer.time_until_room(priority, instant))
  }

  wait
}
