// Serves each stream of requests in a task of its own, on as many cores as there are.
import cli
import cores
import io
import semaphore { Semaphore }
import tasks
import ./input { Line }
import ./journal
import ./prose { Malformed }
import ./request
import ./section { Refusal }
import ./session { Session }

// How a session went. Later cases are worse.
pub type Outcome = all_done | some_refused | unreadable_stream

locked port Report = WorstOutcome { note, worst }

type WorstOutcome { outcome: Outcome = :all_done }

fn WorstOutcome.note(edit self, outcome: Outcome) {
  if Int(outcome) > Int(@outcome) { @outcome = outcome }
}

fn WorstOutcome.worst(self) -> Outcome { @outcome }

pub data OutputLost { cause: io.Error }

// Answers and errors may go down one pipe, so a stream has to have the floor to print either.
locked port Floor = Semaphore

fn with_floor<E>(print: fn() fails E) {
  // Whatever has begun is finished, or the error that ends the session would come inside it.
  semaphore.with_permit(Floor, () => tasks.uncanceled(forever, print))
}

fn report_unreadable(error: io.Error) {
  // A cancel comes from another stream's failure to write, which is reported instead.
  with_floor(() => io.print_error("markup: {error}")) catch tasks.CancelReason(_) {}
  Report.note(:unreadable_stream)
}

// What's fetched is indented, so that none of its lines can pass for the start of another answer.
fn fetched(text: Str) -> Text {
  var answer = "fetched"
  for line in text.lines() {
    answer.add(if line.is_empty() { "\n" } else { "\n  " })
    answer.add(line)
  }

  answer
}

fn carry_out(bill: Session, line: Line) -> Text {
  if line.may_be_cut {
    fail Malformed { message: "the stream ended in the middle of this line" }
  }

  text = line.bytes.utf8() else fail Malformed { message: "the line isn't UTF-8" }
  match request.parse(text) {
    :fetch_bill => fetched(bill.fetch_bill())
    :fetch_section(number) => fetched(bill.fetch_section(number))
    :trace(number, revision) => "traced: {bill.trace_section(number, revision)}"
    :amend(amendment) => {
      revisions = journal.amend(bill, amendment, text)
      "applied: " + revisions.map(new => "section {new.section} revision {new.revision}").join(", ")
    }
  }
}

fn answer(bill: Session, line: Line) -> Text {
  carry_out(bill, line) catch failure {
    complaint = match failure {
      Malformed(malformed) => "not understood: {malformed.message}"
      Refusal(refusal) => "refused: {refusal}"
      tasks.CancelReason(reason) => fail reason
    }

    Report.note(:some_refused)
    complaint
  }
}

fn respond(bill: Session, line: Line, source: Str) {
  // The answer is worked out, then the journal is saved, and only then is anything shown.
  claim before answer(_, _) { journal.save never called }
  claim before io.write_stdout(_) { journal.save returned _ }

  text = answer(bill, line)

  // A fetch or a refusal can show another committee's amendment, so every answer waits.
  journal.save()
  with_floor(() => io.write_stdout("{source}: {text}\n")) catch io.Error(cause) {
    fail OutputLost { cause }
  }
}

// Answers a stream's lines in order, each as soon as it arrives.
fn serve_stream(bill: Session, stream: cli.FileOrDash) {
  var requests = input.open(stream.path()), line_number = 0

  // Yielding stops a long file from holding up the other streams on this core.
  while tasks.yield_now() and requests.read_line() is some(line) {
    line_number += 1
    if line.bytes.trim().is_empty() or line.bytes.trim().starts_with("#") { continue }
    respond(bill, line, "{stream.text()}:{line_number}") catch tasks.CancelReason(_) { return }
  }
}

// Returns once every stream has ended. One that can't be read doesn't stop the others.
pub fn serve(bill: Session, streams: [cli.FileOrDash]) -> Outcome {
  claim never uses Stdout except [respond]
  claim never uses Stderr except [report_unreadable]
  claim never uses session.Sections except [respond]

  if streams.is_empty() { return :all_done }
  core_count = min(cores.count(), streams.size)
  with Report = WorstOutcome {}, Floor = Semaphore.new(1) {
    cores.each(core_count, core => {
      tasks.each_index((streams.size - core).ceil_div(core_count), turn => {
        serve_stream(bill, streams[core + turn * core_count]) catch io.Error(e) {
          report_unreadable(e)
        }
      })
    })

    Report.worst()
  }
}
