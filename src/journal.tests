import system { FakeDisk }
import ./bill
import ./session { Sections }

with Fs, Disk, FileInfo, FileControl = FakeDisk.new()

test "once an amendment has missed the journal, no stream can answer, even if the disk recovers" {
  line = "in section 1, strike (a)"
  :amend(amendment) = request.parse(line) else panic("not an amendment")
  (shared_bill, sections) = session.open(bill.parse("Section 1. Terms\n(a) A\n"))
  with Sections = take sections {
    with Turn = Semaphore.new(1), Backlog = Unsaved.new(resume("log", shared_bill)) {
      _ = amend(shared_bill, amendment, line)
      Fs.free_bytes = 0
      expect save() fails Unwritable(_)

      Fs.free_bytes = 1000
      expect save() fails Unwritable(_)
    }
  }
}
