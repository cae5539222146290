// The command that drives the queue.
import cli
import io
import system
import ./certificate { Certificate, Name }
import ./import_lines { BadLine }
import ./page { Damaged }
import ./pager { Unconfirmed }
import ./queue { Refusal }
import ./schedule { Update, Conflict, TooDistant }
import ./storage { Storage }
import ./times

// There's no way round the redo log.
claim never uses files except [
  files.read,
  io.make_folders,
  io.Folder.open_to_edit,
  io.Folder.lock,
  pager.write_through,
  Storage.withdraw_log,
]

// Nor is there a way round the functions that are proved to leave a sound queue.
claim never uses pager.write_through except [pager.open, queue.save]
claim never uses queue.save except [queue.create, queue.change]

// Keeps certificate renewal deadlines in the folder QUEUE, and prints each certificate as
// NAME DEADLINE RETRIES, and then EXPIRY if it has one. A time or an expiry is 2027-03-01,
// 2027-03-01T09:30:00Z, or a wait such as +6h.
data Options {
  folder: cli.File,
  now: Text?,  // use TIME in place of the clock
  command: Command,
}

Options is cli.Cli { folder as "QUEUE", now as "--now TIME", command as "COMMAND" }

type Command =
  | init                                        // make an empty queue
  | add(name: Name, time: Text, expiry: Text?)  // queue a certificate
  // queue each line of standard input, as NAME TIME [EXPIRY], or none if one is refused
  | import_lines
  | remove(name: Name)  // take a certificate off the queue
  // count a failed attempt, and reschedule for TIME or after a wait
  | retry(name: Name, time: Text?)
  | renewed(name: Name, expiry: Text)  // record a success, and reschedule by the new expiry
  // record or correct an expiry, without counting an attempt
  | set_expiry(name: Name, expiry: Text)
  | show(name: Name)       // print one certificate
  | next                   // print the certificate that's due soonest
  | due(time: Text?)       // print those that are due by TIME, or by now, soonest first
  | expiring(time: Text?)  // print those that expire by TIME, or by now, earliest expiry first
  | list                   // print them all, soonest first
  | check                  // read every page, and report any damage

Command is cli.Cli { import_lines as "import" }

data BadInput { problem: Text }

fn read_time(text: Str, now: Moment) -> Moment {
  times.parse(text, now) else fail BadInput {
    problem: "\"{text}\" isn't a time such as 2027-03-01, 2027-03-01T09:30:00Z or +6h",
  }
}

fn read_time_or_now(text: Str?, now: Moment) -> Moment {
  if text is some(given) { read_time(given, now) } else { now }
}

// Returns the certificates to print. By then any change is saved, and other runs can go ahead.
fn run(folder: Path, options: Options) -> List<Certificate> {
  now = read_time_or_now(options.now, Clock.now())  // Every wait counts from this one time.
  match options.command {
    :init => {
      queue.create(folder)
      []
    }
    :add(name, time, expiry_text) => {
      deadline = read_time(time, now)
      expiry: Moment? = if expiry_text is some(text) { read_time(text, now) } else { none }
      added = Certificate { name, deadline, expiry }
      [queue.change(folder, renewals => renewals.add(added, now))]
    }
    :import_lines => {
      // It's all read before the queue is opened, so that a slow pipe holds nobody up.
      added = import_lines.read(now)
      queue.change(folder, renewals => renewals.add_all(added, now))
      []
    }
    :remove(name) => [queue.change(folder, renewals => renewals.remove(name))]
    :retry(name, time) => {
      update: Update = if time is some(text) { :retry_at(read_time(text, now)) } else { :retry }
      [queue.reschedule(folder, name, update, now)]
    }
    :renewed(name, expiry) => [
      queue.reschedule(folder, name, :renewed(read_time(expiry, now)), now),
    ]
    :set_expiry(name, expiry) => [
      queue.reschedule(folder, name, :set_expiry(read_time(expiry, now)), now),
    ]
    :show(name) => [queue.view(folder, renewals => renewals.get(name))]
    :next => if queue.view(folder, renewals => renewals.next()) is some(next) { [next] } else { [] }
    :due(time) => {
      by = read_time_or_now(time, now)
      queue.view(folder, renewals => renewals.due(by))
    }
    :expiring(time) => {
      by = read_time_or_now(time, now)
      queue.view(folder, renewals => renewals.expiring(by))
    }
    :list => queue.view(folder, renewals => renewals.list())
    :check => {
      queue.view(folder, renewals => renewals.check())
      []
    }
  }
}

fn explain(refusal: Refusal) -> Text {
  match refusal {
    :no_queue => "there's no queue in that folder (init makes one)"
    :queue_exists => "there's already a queue in that folder"
    :already_queued(name) => "{name} is already queued"
    :not_queued(name) => "{name} isn't queued"
  }
}

fn explain_conflict(conflict: Conflict) -> Text {
  match conflict {
    :deadline_after_expiry(name) => "the deadline for {name} would be later than its expiry"
    :expiry_not_ahead(name) => "the new expiry for {name} has to be later than now"
    :same_expiry(name) => "{name} already has that expiry"
  }
}

fn report(exit_code: u8, message: Str) -> u8 {
  io.report(exit_code, "renewals: {system.unquoted_line(message)}")
}

fn main() -> u8 {
  options = cli.read<Options>("renewals") catch e { return cli.report(e) }
  certificates = run(options.folder.path(), options) catch e {
    return match e {
      Refusal(refusal) => report(1, explain(refusal))
      Conflict(conflict) => report(1, explain_conflict(conflict))
      BadInput(input) => report(2, input.problem)
      BadLine(line) => report(2, "line {line.number} {line.flaw.message}")
      TooDistant(late) => report(2, "the deadline for {late.name} would be after the year 9999")
      io.Error(cause) => report(3, "{cause}")
      Damaged(damage) => report(4, "the queue is damaged: {damage.problem}")
      Unconfirmed(save) => report(5, "the change may or may not have been saved: {save.cause}")
    }
  }

  io.with_stdout(print => for each_one in certificates { print("{each_one.line()}\n") }) catch e {
    return report(6, "the command was carried out, but its output was lost: {e}")
  }

  0
}
