// With a journal, what has been answered stays true through kills, power cuts and failing disks.
import file_details
import server/scenarios {
  CommandResult, becomes_true, main_host, power_loss, read_file, run_command, set_disk_fault,
  start_command, write_file,
}
import tasks
import ../main { expect_dialogue, strike_c, with_tool, without_c }
import ../model

with scenarios

test "a draft doesn't land on the wrong paragraph after an interruption" {
  with_tool([], () => {
    first = start_command("bill - --out final --journal day1")
    first.type_text("in section 2, strike (c)\n")
    expect becomes_true(1s, () => first.stdout() == "-:1: applied: section 2 revision 1\n")
    first.signal(:kill)
    _ = first.wait_for_exit(1s)

    // The second line was drafted to strike "Lamp".
    dialogue = """
      > in section 2, strike (f)
      refused: can't find section 2(f) of revision 0
      > in section 2 revision 1, strike (c)
      applied: section 2 revision 2
      """

    expect_dialogue("bill - --out final --journal day1", dialogue)
    expect read_file("final") is some(final) and not final.contains("Lamp")
  })
}

// Puts a paragraph first in both sections. It's long enough for a power cut to tear its record.
fn insertion_of(name: Str) -> Text {
  "in section 1, insert first \"{name}\"; in section 2, insert first \"{name} {"x".repeat(600)}\"\n"
}

// Returns the bill as it is after the insertions of these names, in this order.
fn bill_after(names: [Text]) -> Text {
  count = names.size
  duties = names.reversed()
    + ["Tend [section 2{model.label(count + 3)}].", "Sound [section 2{model.label(count + 2)}]."]
  terms = names.reversed().map(name => "{name} {"x".repeat(600)}")
    + ["Harbor", "Keeper", "Horn", "Lamp", "Dusk", "Dawn"]
  "Section 1 (revision {count}). Duties\n{designated(duties)}\n"
    + "Section 2 (revision {count}). Definitions\n{designated(terms)}"
}

fn designated(texts: [Text]) -> Text {
  List.filled_by(texts.size, at => "{model.label(at)} {texts[at]}\n").join("")
}

// Resumes, expects a bill that whole insertions have made, and returns their names in order.
fn resume() -> List<Text> {
  ran = run_command("bill --journal log")
  lines = ran.stdout.lines().filter(line => line.words().count() == 2)
  names = lines.filter_map(line => line.words().last()).filter(word => word.has(':'))
  order = names.reversed().map(name => copy name)
  expect ran == CommandResult { stdout: bill_after(order) }
  order
}

// Expects all that a session printed to be true of this order of insertions. Each insertion is
// named for the line that sent it.
fn expect_still_so(output: Str, order: [Text]) {
  for line in output.lines() {
    if line.cut_text(": applied: ") is (name, some(revisions)) {
      at = order.find_where(other => other == name) else panic("{name} was lost")
      expect revisions == "section 1 revision {at + 1}, section 2 revision {at + 1}"
    }

    if line.ends_with("can't find section 2(z) of revision 1") { expect order.size >= 1 }
  }

  for fetched in output.replace("\n  ", "\n").split_text("Section 1 (revision ").list()[1..] {
    revision = fetched.cut(')').0.to_int() else panic("no revision")
    expect 0 <= revision <= order.size
    expect "Section 1 (revision {fetched}".starts_with(bill_after(order[..revision]))
  }
}

// Runs a test's commands on a machine that has requests for two sessions.
fn with_committees(scene: fn()) {
  // This is always refused, but its refusal shows whether there's a revision 1.
  refused = "in section 1, insert first \"R:1\"; in section 2 revision 1, strike (z)\n"
  files: List<(Str, [u8])> = [
    ("one", insertion_of("one:1") + insertion_of("one:2")),
    ("two", insertion_of("two:1") + refused),
    ("reader", "{refused}fetch bill\nfetch bill\n"),
    ("late", "fetch bill\n" + insertion_of("late:2")),
  ]

  with_tool(files, scene)
}

test "whatever fails, all that committees and readers were told is still so" {
  with_committees(() => {
    (first, second) = simulate(
      () => (
        run_command("bill one two reader --journal log"),
        run_command("bill late --journal log"),
      )
    )

    power_loss()
    order = resume()
    expect not order.has("R:1") and Set.of(order).size == order.size
    expect_still_so(first.stdout, order)
    expect_still_so(second.stdout, order)
  })
}

test "a refusal doesn't show a revision that could still be lost" {
  probes = "in section 2 revision 1, strike (z)\n".repeat(8)
  with_tool([("one", insertion_of("one:1")), ("prober", probes)], () => {
    ran = simulate(() => run_command("bill one prober --journal log"))
    power_loss()
    expect_still_so(ran.stdout, resume())
  })
}

test "a trace doesn't show a conformed strike that could still be lost" {
  files: List<(Str, [u8])> = [
    ("one", "in section 2, strike (a)\nconform in section 2, strike (d)\n"),
    ("reader", "trace section 2\n".repeat(6)),
  ]

  with_tool(files, () => {
    ran = simulate(() => run_command("bill one reader --journal log"))
    power_loss()
    resumed = run_command("bill - --journal log", input: "trace section 2\n")
    expect resumed.exit_code == 0
    for line in ran.stdout.lines() {
      expect not line.contains("was struck") or resumed.stdout.contains(line)
    }
  })
}

test "what a session shows of a killed one's work survives a power cut" {
  with_committees(() => {
    _ = simulate(only: [:crash], () => run_command("bill one --journal log"))
    shown = resume()
    main_host().edit_disk(disk => disk.restart(0))  // All that wasn't synced is lost.
    expect resume() == shown
  })
}

test "in whatever order committees work, their amendments are recorded in it" {
  with_committees(() => {
    ran = simulate(only: [], () => run_command("bill one two reader --journal log"))
    order = resume()
    expect ran.exit_code == 1 and ran.stdout.ends_with(bill_after(order))
    expect order.sorted() == ["one:1", "one:2", "two:1"]
    expect_still_so(ran.stdout, order)
  })
}

test "of two sessions that start together, neither loses the other's work" {
  with_committees(() => {
    (first, second) = simulate(
      only: [],
      () => tasks.all(
        () => run_command("bill one --journal log"),
        () => run_command("bill late --journal log"),
      ),
    )

    order = resume()
    for ran in [first, second] {
      expect ran.exit_code == 0 or ran.stderr.contains("log is in use by another session")
      expect_still_so(ran.stdout, order)
    }

    expect first.exit_code == 0 or second.exit_code == 0
  })
}

test "a session carries on from a journal whose last record was cut off" {
  with_tool([], () => {
    lines = insertion_of("kept:1") + insertion_of("cut:2")
    expect run_command("bill - --journal log", input: lines).exit_code == 0
    recorded = read_file("log") else panic("no journal")
    write_file("log", recorded[..recorded.size - each(1, 100)])

    expect run_command("bill - --journal log", input: insertion_of("next:1")).exit_code == 0
    expect resume() == ["kept:1", "next:1"]
  })
}

test "a journal that's made through a link survives a power cut" {
  with_tool([("elsewhere/other", "")], () => {
    main_host().run_function(() => file_details.make_symlink("elsewhere/log", "log"))
    expect run_command("bill - --journal log", input: insertion_of("-:1")).exit_code == 0
    main_host().edit_disk(disk => disk.restart(0))  // All that wasn't synced is lost.
    expect resume() == ["-:1"]
  })
}

test "the session ends, with nothing shown or saved, if its journal can't be written" {
  with_tool([], () => {
    worker = start_command("bill - -o final --journal log")
    worker.type_text(strike_c)
    expect becomes_true(1s, () => worker.stdout().contains("applied"))

    set_disk_fault(each(:full, :error))
    worker.type_text(insertion_of("lost:2") + "fetch bill\n")
    expect worker.wait_for_exit(1m) == 3
    expect worker.stdout() == "-:1: applied: section 2 revision 1\n"
    expect worker.stderr().contains("the journal can't be written") and read_file("final") is none

    set_disk_fault(:ok)
    expect run_command("bill --journal log") == CommandResult { stdout: without_c }
  })
}
