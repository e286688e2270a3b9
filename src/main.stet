// markup BILL [REQUESTS...] [--out FILE] [--journal FILE]
part file_checks

import cli
import file_details
import io
import semaphore { Semaphore }
import system
import ./bill { Bill }
import ./input { standard_input }
import ./journal { Backlog, Turn, Unsaved }
import ./session { Sections, Session }
import ./worker

// There's no way to change a section but by an amendment, so the claims about those cover them all.
claim never uses Sections except [Sections.printed, Sections.traced, session.Session.amend]

// Nor is there a way to amend the bill that goes around the journal.
claim never uses session.Session.amend except [journal.amend, journal.resume]

// Applies many committees' amendments to a bill at once, while readers fetch it.
data Options {
  bill: cli.File,                  // the bill as introduced
  requests: List<cli.FileOrDash>,  // a file, a named pipe or - for each committee or reader
  out: cli.File?,                  // save the final bill here, and don't print it
  journal: cli.File?,              // record each amendment here, and carry on from those it has
} where requests.count(stream => stream.file() is none) <= 1, "- can only be given once"

Options is cli.Cli {
  bill as "BILL", requests as "REQUESTS", out as "-o --out FILE", journal as "--journal FILE"
}

type Failure = bad_input(Text) | output_lost(Text)

const exit_refused: u8 = 1
const exit_bad_input: u8 = 2
const exit_output_lost: u8 = 3

fn read_bill(file: cli.File) -> Bill {
  text = input.read_text(file.path())
    else fail Failure.bad_input("{file.text()}: the bill is cut short, with no last newline")
  bill.parse(text) catch bill.BadBill(e) {
    line = if e.line_number is some(number) { ":{number}" } else { "" }
    fail Failure.bad_input("{file.text()}{line}: {e.message}")
  }
}

fn journal_lost(failure: journal.Unwritable) -> Failure {
  :output_lost("the journal can't be written: {failure.cause}")
}

fn open_journal(file: cli.File, shared_bill: Session) -> journal.Writer {
  journal.resume(file.path(), shared_bill) catch failure {
    fail match failure {
      journal.Unusable(e) => Failure.bad_input("--journal {file.text()} {e.reason}")
      journal.Unwritable(e) => journal_lost(e)
    }
  }
}

fn publish(text: Str, out: cli.File?) {
  file = out else return io.write_stdout(text)
  io.save_or_print(file.path(), add => add(text)) catch e {
    // The session can't be run again if its requests came through pipes.
    io.write_stdout(text)
    fail Failure.output_lost("the bill was printed, since it couldn't be saved: {e}")
  }
}

fn serve_and_publish(shared_bill: Session, options: Options) -> worker.Outcome {
  outcome = worker.serve(shared_bill, options.requests) catch failure {
    fail match failure {
      worker.OutputLost(e) => Failure.output_lost("the session was abandoned: {e.cause}")
      journal.Unwritable(e) => journal_lost(e)
    }
  }

  // A bill that may lack a committee's amendments mustn't replace a saved one.
  out = if outcome is :unreadable_stream { none } else { options.out }
  publish(shared_bill.fetch_bill(), out) catch io.Error(e) {
    fail Failure.output_lost("the final bill was lost: {e}")
  }

  outcome
}

fn run(options: Options) -> worker.Outcome {
  introduced = {
    check_files(options)
    read_bill(options.bill)
  } catch io.Error(e) {
    fail Failure.bad_input("{e}")
  }

  (shared_bill, sections) = session.open(introduced)
  with Sections = take sections {
    writer = if options.journal is some(file) { open_journal(file, shared_bill) } else { none }

    // This keeps other sessions out of the journal until the final bill has been published.
    with Turn = Semaphore.new(1), Backlog = Unsaved.new(writer) {
      serve_and_publish(shared_bill, options)
    }
  }
}

// Prints the message on standard error, with any control characters escaped, and returns the code.
fn report_error(exit_code: u8, message: Str) -> u8 {
  io.report(exit_code, "markup: {system.unquoted_line(message)}")
}

fn main() -> u8 {
  options = cli.read<Options>("markup") catch e { return cli.report(e) }
  outcome = run(options) catch failure {
    return match failure {
      :bad_input(message) => report_error(exit_bad_input, message)
      :output_lost(message) => report_error(exit_output_lost, message)
    }
  }

  match outcome {
    :all_done => 0
    :some_refused => exit_refused
    :unreadable_stream => report_error(
      exit_bad_input,
      "the bill was printed and not saved, since some requests are missing",
    )
  }
}
