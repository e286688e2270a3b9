// Checks the files that the command line names, before any of them is opened or made: that each
// input is there, that neither the journal nor --out would write over one or over each other, and
// that no pipe has two readers.
part of main

// Something that the session will read. `name` is as it was given.
type Source { name: Text, path: Path, role: Role }

type Role = bill | requests | requests_on_standard_input

fn Options.sources(self) -> List<Source> {
  requests = @requests.map(stream => match stream.path() {
    some(path) => Source { name: stream.text(), path, role: :requests }
    none => Source { name: stream.text(), path: standard_input, role: :requests_on_standard_input }
  })

  requests + [Source { name: @bill.text(), path: @bill.path(), role: :bill }]
}

// Only the first fault is reported, and that's all that the order decides. The journal comes first,
// since an input that's also a new journal would otherwise only be called missing. Standard input
// comes after the named files, since the name of one that --out would overwrite says more.
fn check_files(options: Options) {
  sources = options.sources()
  if options.journal is some(file) { check_journal_is_apart(file, sources, options.out) }
  for source in sources.sorted_by(each => each.role is :requests_on_standard_input) {
    source.check_exists()
    if options.out is some(out) { source.check_not_overwritten(out) }
  }

  check_no_pipe_is_shared(sources)
}

// Catches a mistyped name, which would otherwise only be found once the session had started.
fn Source.check_exists(self) {
  if @role is :requests_on_standard_input { return }
  if not io.exists(@path) { fail io.error(@path, :missing) }
}

fn Source.check_not_overwritten(self, out: cli.File) {
  is_standard_input = @role is :requests_on_standard_input

  // Writing to a terminal or a device overwrites nothing that was read from it.
  if is_standard_input and io.stat(@path)?.kind is not some(:file) { return }
  if io.is_same_file(out.path(), @path) {
    described = if is_standard_input { "the file on standard input" } else { @name }
    fail Failure.bad_input("--out would overwrite {described}")
  }
}

fn check_journal_is_apart(file: cli.File, sources: [Source], out: cli.File?) {
  // A journal that can't be looked at can't be written either, which has its own exit code.
  _ = io.stat(file.path()) catch cause { fail journal_lost(journal.Unwritable { cause }) }

  if sources.any(source => is_or_will_be_same_file(file.path(), source.path)) {
    fail Failure.bad_input("--journal {file.text()} is also an input")
  }

  if out is some(saved) and is_or_will_be_same_file(file.path(), saved.path()) {
    fail Failure.bad_input("--journal {file.text()} is also --out")
  }
}

// `io.is_same_file` only knows files that exist. That's enough for --out, which is made last, and
// so can only harm an input that was there to be read. But a new journal is made first, and another
// name that leads nowhere yet may then lead to it.
fn is_or_will_be_same_file(first: Path, second: Path) -> Bool {
  if io.stat(first) is not none or io.stat(second) is not none {
    return io.is_same_file(first, second)
  }

  {
    (one, other) = (file_details.resolve_link(first), file_details.resolve_link(second))
    io.is_within(one, other) and io.is_within(other, one)
  } catch io.Error { reason: :not_folder, .. } {
    false  // No file can be made at that name.
  }
}

// Two readers of one pipe would each get pieces of its lines. The bill is read to its end before
// any requests are, so it never shares one.
fn check_no_pipe_is_shared(sources: [Source]) {
  var names = Map<(Int, Int), Text>()
  for source in sources {
    if source.role is :bill { continue }
    stat = io.stat(source.path) else continue
    if stat.kind is not :pipe | :socket { continue }
    identity = (stat.device, stat.inode)
    if names.get(identity) is some(earlier) {
      fail Failure.bad_input("{earlier} and {source.name} are the same pipe")
    }

    names[identity] = source.name
  }
}
