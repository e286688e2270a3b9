// Keeps a session's applied amendments on disk, so that a later session can carry on from them.
//
// An amendment is applied in memory first, since only that shows whether it's refused. So any
// answer may show one that isn't on disk yet, and has to wait for `save`.
import io
import semaphore { Semaphore }
import ./journal_format { Chain }
import ./prose { Malformed }
import ./request
import ./section { Refusal }
import ./session { Session }

// An open journal, which no other session can open until this is dropped. `original` is the file
// that it was copied from, which may have other names, and so stays locked too.
pub unique type Writer { file: io.Appender, original: io.Appender, chain: Chain }

// Says why a journal can't be carried on from. It has lost none of its amendments.
pub data Unusable { reason: Text }

pub data Unwritable { cause: io.Error }

const in_use = "is in use by another session"

fn open_locked(path: Path) -> io.Appender {
  io.open_appender(path, wait: 0s) catch e {
    match e.reason {
      :busy => fail Unusable { reason: in_use }
      :is_folder | :not_file => fail Unusable { reason: "isn't a journal" }
      else => fail Unwritable { cause: e }
    }
  }
}

// Applies the journal's amendments to the bill, which has to be as it was introduced.
pub fn resume(path: Path, bill: Session) -> Writer {
  claim if succeeds { io.save returned _ }

  // Nothing is written until the whole journal has been found good.
  claim before io.save(_, _) {
    journal_format.read returned _ and replay never returned false
  }

  claim before replay(_, _) { io.save never called }
  claim io.Appender.cut_to never called and io.Appender.add never called

  original = open_locked(path)
  introduced = bill.fetch_bill()
  bytes = original.file.read_all() catch e { fail Unusable { reason: "can't be read: {e}" } }
  contents = journal_format.read(bytes, introduced) catch problem {
    fail Unusable { reason: problem.message }
  }

  for line in contents.amendments {
    if not replay(bill, line) {
      fail Unusable { reason: "has an amendment that can't be applied" }
    }
  }

  // An earlier session may have left bytes that it didn't sync, or whose sync failed. Those read
  // back, but a failed sync's never reach the disk, so this one carries on in a fresh copy.
  header = journal_format.header(introduced)
  kept = if contents.size == 0 { header.bytes } else { bytes[..contents.size] }
  io.save(path, kept) catch cause { fail Unwritable { cause } }

  // Another session may have got to the copy first.
  file = open_locked(path)
  if file.size != kept.size { fail Unusable { reason: in_use } }
  Writer { file, original, chain: contents.chain }
}

fn replay(bill: Session, line: Str) -> Bool {
  request = request.parse(line) catch Malformed(_) { return false }
  :amend(amendment) = request else return false
  _ = bill.amend(amendment) catch Refusal(_) { return false }
  true
}

fn Writer.append(edit self, amendments: List<Text>) {
  claim if succeeds {
    any Chain.record(_, recorded) returned record {
      recorded == amendments and @file.added == old @file.added + record.bytes
    }
  }

  claim if succeeds { @file.synced_size == @file.size }

  @file.add(@chain.record(amendments))
  @file.sync()
}

// Whoever has the turn may amend the bill or write to the journal. So amendments are recorded in
// the order that they were applied, and whoever gets the turn next finds all of them in the
// backlog.
pub locked port Turn = Semaphore

pub locked port Backlog = Unsaved { is_kept, add, begin_batch, end_batch, abandon }

// A lock can't be held during a sync, so the writer is lent out with each batch.
pub type Unsaved { state: State, amendments: List<Text> = [] }
  // A session that has a journal never carries on without it.
  claim every method { @is_kept() or not (old self).is_kept() }

type State = no_journal | ready(Writer) | lent | broken(Unwritable)

type Batch { writer: Writer, amendments: List<Text> }

pub fn Unsaved.new(take writer: Writer?) -> Unsaved {
  claim result.is_kept() == (old writer is not none)

  Unsaved { state: if take writer is some(open) { :ready(open) } else { :no_journal } }
}

fn Unsaved.is_kept(self) -> Bool { @state is not :no_journal }

fn Unsaved.add(edit self, line: Str) {
  claim @amendments == old @amendments + [line]

  @amendments.push(line)
}

// Returns none if everything is on disk already.
fn Unsaved.begin_batch(edit self) -> Batch? fails Unwritable {
  claim fails == (old @state is :broken(_))
  claim if succeeds {
    match result {
      some(batch) => batch.amendments == old @amendments and @amendments.is_empty()
      none => (old @amendments).is_empty()
    }
  }

  if @state is :broken(failure) { fail failure }
  if @amendments.is_empty() { return none }
  :ready(writer) = replace(edit @state, :lent) else panic("only one stream has the turn")
  Batch { writer, amendments: replace(edit @amendments, []) }
}

fn Unsaved.end_batch(edit self, take writer: Writer) { @state = :ready(writer) }

// The bill now has amendments that the journal lacks, so nothing more can be answered.
fn Unsaved.abandon(edit self, failure: Unwritable) { @state = :broken(failure) }

// Applies an amendment that was read from `line`, and leaves it for `save` to write.
pub fn amend(bill: Session, amendment: request.Amendment, line: Str) -> List<session.NewRevision> {
  // A refused amendment is never recorded, and an applied one is left to be recorded once.
  claim before Backlog.add(added) { added == line and Session.amend returned _ }
  claim Backlog.add.calls.size <= 1
  claim if succeeds { Backlog.is_kept returned false or Backlog.add called }
  claim if fails { Session.amend never returned _ }

  if not Backlog.is_kept() { return bill.amend(amendment) }
  semaphore.with_permit(Turn, () => {
    revisions = bill.amend(amendment)
    Backlog.add(line)
    revisions
  })
}

// Returns once every amendment that the caller could have seen is on disk. Those that several
// committees have waiting share one sync.
pub fn save() {
  claim after Writer.append(_, _) failed _ { Backlog.abandon called }
  claim if succeeds {
    Backlog.is_kept returned false or Backlog.begin_batch returned _
  }

  claim if succeeds {
    after Backlog.begin_batch() returned some(batch) {
      Writer.append(amendments: batch.amendments) returned _
    }
  }

  if not Backlog.is_kept() { return }
  semaphore.with_permit(Turn, () => {
    var batch = Backlog.begin_batch() else return
    batch.writer.append(batch.amendments) catch cause {
      Backlog.abandon(Unwritable { cause })
      fail Unwritable { cause }
    }

    Backlog.end_batch(take batch.writer)
  })
}
