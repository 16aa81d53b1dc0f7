// collector --plans FILE --data FOLDER [--rate N] [--in-flight N] [--once] [--now TIME]
//
// Reads customers' actions from standard input, collects what's due through the payment service at
// PAYMENTS_URL, and writes receipts, reminders and changes of access to standard output.
import cli
import client
import io
import settings
import sockets
import system
import time
import ./pacer { InFlight, Rate }
import ./payments
import ./plans { PlansFile }
import ./worker

// Collects subscription renewals. Set PAYMENTS_URL and PAYMENTS_TOKEN for the payment service.
data Options {
  plans: cli.File,           // the plans on offer, as JSON
  folder: cli.File,          // where to keep the accounts
  rate: Rate = 25,           // the most calls to the payment service in any second
  in_flight: InFlight = 16,  // the most calls to it at once
  once: Bool,                // read all the input, collect what's due, and exit
  now: time.Timestamp?,      // start the clock at this time, to try out a later date
}

Options is cli.Cli {
  plans as "--plans FILE", folder as "--data FOLDER", now as "--now TIME"
}

fn collect(folder: Path, service: payments.Service, chosen: worker.Settings) -> u8 {
  system.private_file_modes()
  io.make_private_folders(folder)
  _lock = io.lock("{folder}/", 0s) catch io.Error { reason: :busy, .. } {
    return io.report(1, "collector: another collector is using {folder.display()}")
  }

  // The worker logs each silence itself, with the customer that it's about.
  with Http = client.new_pool(quiet: true) { worker.run("{folder}/journal", service, chosen) }
  0
}

fn main() -> u8 {
  options = cli.read<Options>("collector") catch e { return cli.report(e) }
  plans_file = settings.json_file<PlansFile>(options.plans.path()) catch e {
    return io.report(2, "collector: {e}")
  }

  service = payments.configured() catch e { return io.report(2, "collector: {e}") }
  chosen = worker.Settings {
    catalog: plans_file.catalog(),
    rate: options.rate,
    max_in_flight: options.in_flight,
    clock_offset: if options.now is some(start) { start.moment() - Clock.now() } else { 0s },
    runs_once: options.once,
  }

  // A signal cancels the worker, which then needs long enough for its calls to end.
  (exit_code, _) = sockets.until_signal([:int, :term, :hup], payments.call_timeout * 2, () => {
    collect(options.folder.path(), service, chosen) catch e { io.report(1, "collector: {e}") }
  })

  exit_code
}
