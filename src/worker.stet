// Runs the collector. One task reads customers' actions, several call the payment service, and
// all of them report to the inbox of the one task that owns the book.
import io
import json
import queue { Queue }
import tasks
import ./actions { Action }
import ./book { Book }
import ./charges { Call, Customer }
import ./journal { Journal }
import ./notices { Unreadable }
import ./pacer { InFlight, Pacer, Rate }
import ./payments { Reply, Service }
import ./plans { Catalog }

// When the inbox is full, input isn't read, so a fast sender can't use up the memory.
const inbox_size = 1024

// A sleep doesn't follow the date when that's changed, so the date is looked at this often.
const longest_sleep = 1m

pub data Settings {
  catalog: Catalog,
  rate: Rate,
  max_in_flight: InFlight,
  clock_offset: Duration,  // added to the machine's clock
  runs_once: Bool,
}

fn Settings.now(self) -> Moment { Clock.now() + @clock_offset }

type News =
  | action(Action)
  | unreadable(Unreadable)
  | input_ended
  | input_failed(io.Error)
  | reply(Customer, Reply)

type Worker {
  settings: Settings,
  book: Book,
  journal: Journal,
  pacer: Pacer,
  has_input_ended: Bool = false,
}

pub fn run(journal_path: Path, service: Service, settings: Settings) {
  (opened, restored) = journal.open(journal_path, settings.now())
  var worker = Worker {
    settings,
    book: restored,
    journal: opened,
    pacer: Pacer.new(settings.rate, settings.max_in_flight, Clock.monotonic()),
  }

  Queue<News>.new(inbox_size).with_handle(inbox => {
    Queue<Call>.new(settings.max_in_flight).with_handle(calls => {
      tasks.cancel_when(
        () => worker.work(
          wait => tasks.limit_waits(wait, () => queue.pop_many(inbox, inbox_size)),
          call => if not queue.try_put(calls, call) {
            panic("there's room for each call in flight")
          },
        ),
        () => {
          _ = tasks.all(
            () => read_actions(news => queue.put(inbox, news)),
            () => tasks.each_index(settings.max_in_flight, _ => {
              while queue.pop(calls) is :ok(call) {
                _ = queue.put(inbox, :reply(call.about().customer, service.send(call)))
              }
            }),
          )
        },
      )
    })
  })
}

// `report` returns false once nobody is listening.
fn read_actions(report: fn(take News) -> Bool) {
  var input = io.stdin(), line_number = 0
  loop {
    line = input.read_line() catch e {
      _ = report(:input_failed(e))
      return
    } else break

    line_number += 1
    if line.trim().is_empty() { continue }

    news = News.action(json.decode<Action>(line)) catch e {
      News.unreadable(Unreadable { line: line_number, problem: "{e}" })
    }

    if not report(news) { return }
  }

  _ = report(:input_ended)
}

fn Worker.work(edit self, receive: fn(Duration) -> tasks.Next<List<News>>, send: fn(take Call)) {
  var batch = List<News>()
  loop {
    @run_round(batch, send)
    if @is_finished() { return @journal.save(edit @book) }
    batch = if receive(@time_to_spare()) is :ok(received) { received } else { [] }
  }
}

// A round's changes are saved together, and nothing leaves the program until they have been. So
// after a crash, the journal knows of every charge that may have been sent.
fn Worker.run_round(edit self, batch: [News], send: fn(take Call)) {
  now = @settings.now()
  for news in batch { @handle(news, now) }
  @book.run_timers(now)

  var calls = List<Call>()
  room = if @may_call() { @pacer.room(Clock.monotonic()) } else { 0 }
  while calls.size < room and @book.start_call(now) is some(call) { calls.push(call) }

  @journal.save(edit @book)

  for call in take calls {
    @pacer.start_call(Clock.monotonic())
    send(call)
  }

  @announce()
}

fn Worker.handle(edit self, news: News, now: Moment) {
  match news {
    :action(action) => @book.act(action, @settings.catalog, now)
    :unreadable(line) => @book.report_unreadable(line, now)
    :input_ended => @has_input_ended = true
    :input_failed(e) => fail e
    :reply(customer, :ended(outcome)) => {
      @pacer.end_call(0s, Clock.monotonic())
      @book.end_call(customer, outcome, now)
    }
    :reply(customer, :silence(problem, pause)) => {
      Log.line("a charge for {customer} is unanswered: {problem}")
      @pacer.end_call(pause, Clock.monotonic())
      @book.end_call(customer, none, now)
    }
  }
}

fn Worker.announce(edit self) {
  if @book.outbox.is_empty() { return }

  var lines = ""
  for announcement in @book.outbox { lines.add("{json.encode(announcement)}\n") }
  io.write_stdout(lines)
  @book.clear_outbox()
}

// A single run reads all of its input first, since a cancellation may be on the last line.
fn Worker.may_call(self) -> Bool { @has_input_ended or not @settings.runs_once }

fn Worker.is_finished(self) -> Bool {
  @settings.runs_once
    and @has_input_ended
    and not @book.has_call_waiting()
    and not @book.has_unanswered()
}

// Returns how long the next round can wait if there's no news.
fn Worker.time_to_spare(self) -> Duration {
  if @book.has_changes() { return 0s }

  var wait = longest_sleep
  if @book.next_timer() is some(time) { wait = min(wait, time - @settings.now()) }
  if @may_call() and @book.has_call_waiting() {
    wait = min(wait, @pacer.time_until_room(Clock.monotonic()))
  }

  wait
}
