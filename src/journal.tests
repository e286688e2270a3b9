import system { FakeDisk }
import ./bill
import ./request { amendment_of }
import ./session { Sections }

with Fs, Disk, FileInfo, FileControl = FakeDisk.new()

const introduced = "Section 1 (revision 0). Terms\n(a) A\n"

// Runs a session that carries on from the journal, and returns the bill that it leaves.
fn resumed_bill(lines: [Str]) -> Text {
  (shared_bill, sections) = session.open(bill.parse(introduced))
  with Sections = take sections {
    with Turn = Semaphore.new(1), Backlog = Unsaved.new(resume("log", shared_bill)) {
      for line in lines { _ = amend(shared_bill, amendment_of(line), line) }
      save()
      shared_bill.fetch_bill()
    }
  }
}

test "a session doesn't build on a record whose sync failed, and which wasn't removed" {
  _ = resumed_bill([])
  var chain = journal_format.read(io.read("log"), introduced).chain
  file = io.open_to_write("log")
  file.add(chain.record([`in section 1, insert first "B"`]))
  Fs.failing_syncs = 1
  expect file.sync() fails io.Error(_)
  Fs.lose_added_bytes()
  _ = take file

  // The record still reads back, until the power is cut.
  shown = resumed_bill([`in section 1, insert first "C"`])
  expect shown == "Section 1 (revision 2). Terms\n(a) C\n(b) B\n(c) A\n"
  Disk.restart(0)
  expect resumed_bill([]) == shown
}

test "once an amendment has missed the journal, no stream can answer, even if the disk recovers" {
  line = "in section 1, strike (a)"
  (shared_bill, sections) = session.open(bill.parse(introduced))
  with Sections = take sections {
    with Turn = Semaphore.new(1), Backlog = Unsaved.new(resume("log", shared_bill)) {
      _ = amend(shared_bill, amendment_of(line), line)
      Fs.free_bytes = 0
      expect save() fails Unwritable(_)

      Fs.free_bytes = 1000
      expect save() fails Unwritable(_)
    }
  }
}
