import concurrency_check { Call, Timing }
import cores
import sim
import ./model { Cite, Clause, Insert, Model, Step }

const introduced = """
  Section 10 (revision 0). Duties
  (a) See [section 20(b)] and [section 20(c)].
  (b) Despite [section 10(a)].

  Section 20 (revision 0). Terms
  (a) A
  (b) B
  (c) C, as in [section 10(b)]

  Section 30 (revision 0). Dates
  (a) D

  """

fn Session.submit(self, line: Str) {
  :amend(amendment) = request.parse(line) else panic("not an amendment")
  _ = @amend(amendment)
}

fn Session.paragraphs(self, number: SectionNumber) -> Text {
  @fetch_section(number).lines()[1..].join(" ")
}

test "references from other sections, and from the same one, follow an amendment" {
  (session, sections) = open(bill.parse(introduced))
  with Sections = take sections {
    session.submit(`in section 20, strike (b); in section 10, insert first "N"`)
    expect session.paragraphs(10)
      == "(a) N (b) See [section 20(b), struck] and [section 20(b)]. (c) Despite [section 10(b)]."
    expect session.paragraphs(20) == "(a) A (b) C, as in [section 10(c)]"
  }
}

test "an inserted reference follows its own amendment, and later ones" {
  (session, sections) = open(bill.parse(introduced))
  with Sections = take sections {
    session.submit(`in section 20, strike (a); in section 30, insert first "[section 20(c)]"`)
    expect session.paragraphs(30) == "(a) [section 20(b)] (b) D"
    session.submit("in section 20 revision 1, strike (a)")
    expect session.paragraphs(30) == "(a) [section 20(a)] (b) D"
  }
}

test "an inserted reference is refused if its designation is gone" {
  (session, sections) = open(bill.parse(introduced))
  with Sections = take sections {
    session.submit("in section 20, strike (a)")
    line = `in section 30, insert first "[section 20(b)]"`
    expect session.submit(line) fails Refusal.not_found(Citation { section: 20, position: 1 }, 0)
    session.submit("{line}; citing section 20 revision 1")
    expect session.paragraphs(30) == "(a) [section 20(b)] (b) D"
  }
}

test "an amendment that's refused in its last part changes nothing" {
  (session, sections) = open(bill.parse(introduced))
  last_part = each(
    "in section 30, strike (b)",
    "in section 40, strike (a)",
    "in section 30, redesignate (a) as (b)",
    `in section 30, insert first "[section 10(c)]"`,
    `in section 30, insert first "[section 40(a)]"`,
    `in section 30, insert first "[section 10(a)]"; citing section 10 revision 1`,
  )

  with Sections = take sections {
    expect session.submit("in section 20, strike (a); {last_part}") fails Refusal(_)
    expect session.fetch_bill() == introduced
  }
}

test "a run of millions of designations is refused without being listed" {
  run = "(a) through ({"z".repeat(100_000)})"
  line = "in section 30, " + each("strike {run}", "redesignate {run} as {run}")
  (session, sections) = open(bill.parse(introduced))
  with Sections = take sections {
    allocated = sim.bytes_allocated(() => {
      expect session.submit(line) fails Refusal.not_found(Citation { section: 30, position: 1 }, 0)
    })

    expect allocated < line.size
  }
}

// Generated requests, over few enough sections and designations that they often meet.
type Number = Int where 1 <= it <= 3
type Letter = Int where 0 <= it <= 3

type Instruction =
  | strike(Letter)
  | redesignate(Letter, Letter)
  | trade(Letter, Letter)
  | insert(Letter?, cited: (Number, Letter)?)

type Intent =
  | fetch_bill
  | fetch_section(Number)
  | amend(Number, Instruction)
  | amend_twice(Number, Instruction, Number, Instruction)

// Returns the step for an intent, drafted against these revisions of sections 1 to 3. `tag` makes
// the names of its new paragraphs unique.
fn draft(intent: Intent, revisions: [Int], tag: Str) -> Step {
  instructions: List<(Number, Instruction)> = match intent {
    :fetch_bill => return :fetch_bill
    :fetch_section(number) => return :fetch_section(number)
    :amend(number, instruction) => [(number, instruction)]
    :amend_twice(first, one, second, other) => [(first, one), (second, other)]
  }

  var clauses = Map<Int, Clause>()
  for index, (number, instruction) in instructions {
    revision = revisions[number - 1]
    edit clause = clauses.get_or_insert(number, Clause {
      section: number,
      revision,
      strikes: [],
      redesignations: [],
      inserts: [],
    })

    match instruction {
      :strike(position) => if not has_fate(clause, position) { clause.strikes.push(position) }
      :redesignate(from, to) => redesignate(edit clause, from, to)
      :trade(one, other) => {
        redesignate(edit clause, one, other)
        redesignate(edit clause, other, one)
      }
      :insert(after, cited) => {
        cite =
          cited.map(((at, position)) => Cite { section: at, revision: revisions[at - 1], position })
        clause.inserts.push(Insert { after, name: "{tag}.{index}", cite })
      }
    }
  }

  :amend(clauses.values())
}

// The parser refuses a line that gives one paragraph two fates, so none reaches a session.
fn has_fate(clause: Clause, position: Int) -> Bool {
  clause.strikes.has(position) or clause.redesignations.any(pair => pair.0 == position)
}

fn redesignate(edit clause: Clause, from: Int, to: Int) {
  if not has_fate(clause, from) { clause.redesignations.push((from, to)) }
}

fn Session.perform(self, step: Step) -> Text {
  match step {
    :fetch_bill => @fetch_bill()
    :fetch_section(number) => @fetch_section(Size(number))
    :amend(clauses) => {
      :amend(amendment) = request.parse(model.line_of(clauses)) else panic("not an amendment")

      // With three sections, this limit has some amendments hold the whole bill and others not.
      revisions = @amend(amendment, max_held: 2)
      "applied {revisions.map(each => (each.section, each.revision))}"
    }
  } catch Refusal(refusal) {
    "{refusal}"
  }
}

// How many revisions old a draft is. At -1, it's against one that's still to come.
type Age = Int where -1 <= it <= 3

test "one caller gets the answers that the model gives" (intents: List<(Intent, Age)>) {
  var expected = Model.new()
  (session, sections) = open(bill.parse(expected.bill_text()))
  with Sections = take sections {
    for index, (intent, age) in intents {
      revisions = List.filled_by(3, at => max(expected.revision(at + 1) - age, 0))
      step = draft(intent, revisions, "N{index}")
      expect expected.step(step).has(session.perform(step))
      expect session.fetch_bill() == expected.bill_text()
    }
  }
}

type Record = Call<Step, Text>

fn Session.record(self, step: Step) -> Record {
  concurrency_check.call(step, Timing {}, each => @perform(each))
}

// Drafts each intent against the last copy of the whole bill that this caller fetched.
fn Session.act_as(self, caller: Int, intents: [Intent]) -> List<Record> {
  var records = List<Record>(), revisions: List<Int> = [0, 0, 0]
  for index, intent in intents {
    record = @record(draft(intent, revisions, "N{caller}.{index}"))
    if intent is :fetch_bill and record.result is some(text) {
      fetched = bill.parse(text) catch e { panic("a reader got a broken bill: {e.message}") }
      revisions = fetched.sections.map(each => Int(each.revision))
    }

    records.push(record)
  }

  records
}

// Runs each caller on a core of its own, and expects their answers, and the bill that they leave,
// to be those of some order of their calls.
fn expect_as_if_in_turn(callers: [List<Intent>]) {
  (session, sections) = open(bill.parse(Model.new().bill_text()))
  with Sections = take sections {
    indexes = List.filled_by(callers.size, index => index)
    var records =
      simulate(only: [], () => cores.map(indexes, at => session.act_as(at, callers[at])))
    records.push([session.record(:fetch_bill)])

    calls = concurrency_check.merge(records)
    expect calls.all(call => call.result is not none)
    expect concurrency_check.find_violation(
      Model.new(),
      calls,
      (edit expected, call) => expected.step(call.request).has(call.result else panic("no answer")),
    ) is none
  }
}

type Intents = List<Intent> where it.size <= 5

test "concurrent committees and readers match some order of their calls" (
  first: Intents,
  second: Intents,
  third: Intents,
) {
  expect_as_if_in_turn([first, second, third])
}

test "two committees strike the same paragraph, while a reader watches" {
  strike = Intent.amend(2, :strike(0))
  expect_as_if_in_turn([[strike], [strike], [:fetch_section(2), :fetch_section(1), :fetch_bill]])
}

test "a section gains its first citer while it's being renumbered" {
  expect_as_if_in_turn([
    [:amend(1, :insert(none, (3, 2))), :fetch_section(1)],
    [:amend(3, :strike(0)), :fetch_section(1)],
    [:fetch_section(3), :fetch_section(1), :fetch_bill],
  ])
}

test "two amendments take the same sections in opposite orders" {
  expect_as_if_in_turn([
    [:amend_twice(1, :strike(2), 3, :insert(2, (2, 1)))],
    [:amend_twice(3, :trade(0, 1), 1, :strike(1))],
    [:amend(2, :strike(0)), :fetch_bill],
  ])
}
