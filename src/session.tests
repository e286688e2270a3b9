import concurrency_check { Call, Timing }
import cores
import random
import sim
import ./model { Cite, Clause, Insert, Model, Quoted, Replace, Shift, Span, Start, Step }
import ./request { amendment_of }

const introduced = """
  Section 10 (revision 0). Duties
  (a) See [section 20(b)] and [section 20(c)].
  (b) Despite [section 10(a)].

  Section 20 (revision 0). Terms
  (a) A
  (b) B
  (c) C, as in [section 10(b)]

  Section 30 (revision 0). Dates
  (a) D

  """

// A session with its sections, for one caller. A helper's `with` wouldn't reach into a test's
// closure, so these methods provide the sections for each call.
type TestSession { session: Session, sections: List<LockedSection> }

fn TestSession.new(text: Str) -> TestSession {
  (session, sections) = open(bill.parse(text))
  TestSession { session, sections }
}

fn TestSession.submit(edit self, line: Str) {
  with Sections = edit @sections { _ = @session.amend(amendment_of(line)) }
}

fn TestSession.perform(edit self, step: Step) -> Text {
  with Sections = edit @sections { @session.perform(step) }
}

fn TestSession.fetch_bill(edit self) -> Text { @perform(:fetch_bill) }
fn TestSession.fetch_section(edit self, number: Int) -> Text { @perform(:fetch_section(number)) }

fn TestSession.paragraphs(edit self, number: Int) -> Text {
  @fetch_section(number).lines()[1..].join(" ")
}

test "references from other sections, and from the same one, follow an amendment" {
  var session = TestSession(introduced)
  session.submit(`in section 20, strike (b); in section 10, insert first "N"`)
  expect session.paragraphs(10)
    == "(a) N (b) See [section 20(b), struck] and [section 20(b)]. (c) Despite [section 10(b)]."
  expect session.paragraphs(20) == "(a) A (b) C, as in [section 10(c)]"
}

test "an inserted reference follows its own amendment, and later ones" {
  var session = TestSession(introduced)
  session.submit(`in section 20, strike (a); in section 30, insert first "[section 20(c)]"`)
  expect session.paragraphs(30) == "(a) [section 20(b)] (b) D"
  session.submit("in section 20 revision 1, strike (a)")
  expect session.paragraphs(30) == "(a) [section 20(a)] (b) D"
}

test "an inserted reference is refused if its designation is gone" {
  var session = TestSession(introduced)
  session.submit("in section 20, strike (a)")
  line = `in section 30, insert first "[section 20(b)]"`
  expect session.submit(line) fails Refusal.not_found(Citation { section: 20, position: 1 }, 0)
  session.submit("{line}; citing section 20 revision 1")
  expect session.paragraphs(30) == "(a) [section 20(b)] (b) D"
}

test "a reference in a replacement's new words follows its own amendment, and later ones" {
  var session = TestSession(introduced)
  line = `in section 30, replace "D" with "As [section 20(c)]" in (a)`
  session.submit("{line}; in section 20, strike (a)")
  expect session.paragraphs(30) == "(a) As [section 20(b)]"
  session.submit("in section 20 revision 1, strike (a)")
  expect session.paragraphs(30) == "(a) As [section 20(a)]"
}

test "old words don't match a reference to a paragraph that has taken their designation" {
  var session = TestSession(introduced)
  session.submit("in section 20, strike (a)")
  expect session.paragraphs(10).starts_with("(a) See [section 20(a)] and [section 20(b)].")

  line = `in section 10, replace "[section 20(b)]" with "X" in (a)`
  expect session.submit(line) fails Refusal.not_found(Citation { section: 20, position: 1 }, 0)
  expect session.submit("conform {line}") fails Refusal.has_moved(Citation {
    section: 20,
    position: 1,
  })

  (sent, expected) = each(
    ("conform {line}; citing section 20", "(a) See X and [section 20(b)]."),
    ("{line}; citing section 20 revision 1", "(a) See [section 20(a)] and X."),
  )

  session.submit(sent)
  expect session.paragraphs(10).starts_with(expected)
}

test "a refusal gives the old words' references as they were drafted" {
  var session = TestSession(introduced)
  session.submit(`in section 20, strike (a); in section 10, insert first "N"`)
  line = `conform in section 10, replace " or [section 20(c)]" with "X" in (a); citing section 20`
  expect session.submit(line) fails Refusal(refusal)
    and "{refusal}" == `section 10(a) of revision 0 doesn't now say "or [section 20(c)]"`
}

test "a struck reference can be replaced, unless another is printed alike" {
  var session = TestSession(introduced)
  session.submit("in section 20, strike (b)")
  session.submit("in section 20 revision 1, strike (b)")
  conform = each("", "conform ")
  line = `in section 10, replace "[section 20(b), struck]" with "X" in (a)`
  expect session.submit(conform + line) fails Refusal.cant_replace(_, :mismatch(:repeated))
  session.submit(
    conform + `in section 10, replace "[section 20(b), struck]." with "[section 20(a)]." in (a)`
  )

  expect session.paragraphs(10).starts_with("(a) See [section 20(b), struck] and [section 20(a)].")
}

test "an amendment that's refused in its last part changes nothing" {
  var session = TestSession(introduced)
  last_part = each(
    "in section 30, strike (b)",
    "in section 40, strike (a)",
    "in section 30, redesignate (a) as (b)",
    `in section 30, insert first "[section 10(c)]"`,
    `in section 30, insert first "[section 40(a)]"`,
    `in section 30, insert first "[section 10(a)]"; citing section 10 revision 1`,
    `in section 30, replace "D" with "E" in (a) and replace "D" with "F" in (a)`,
    `in section 30, replace "D" with "[section 10(c)]" in (a)`,
    `in section 30, replace "D" with "[sic]" in (a) and replace "sic" with "(a)" in (a)`,
  )

  expect session.submit("in section 20, strike (a); {last_part}") fails Refusal(_)
  expect session.fetch_bill() == introduced
}

test "a run of millions of designations is refused without being listed" {
  run = "(a) through ({"z".repeat(100_000)})"
  line = "in section 30, " + each("strike {run}", "redesignate {run} as {run}")
  var session = TestSession(introduced)
  allocated = sim.bytes_allocated(() => {
    expect session.submit(line) fails Refusal.not_found(Citation { section: 30, position: 1 }, 0)
  })

  expect allocated < line.size
}

// Generated requests, over few enough sections and designations that they often meet. A Letter
// counts from the end of the bill's padding, so 2 may stand for (c), (f) or (aa).
type Number = Int where 1 <= it <= 3
type Letter = Int where 0 <= it <= 3
type Length = Int where 2 <= it <= 3
type Citations = List<(Number, Letter)> where it.size <= 3

// Every paragraph starts out saying "a fee".
type Phrase = a | fee | a_fee | fee_fee | reference(Number, Letter) | fee_under(Number, Letter)

fn Phrase.quoted(self, base: Int, revisions: [Int]) -> List<Quoted> {
  match self {
    :a => [:plain("a")]
    :fee => [:plain("fee")]
    :a_fee => [:plain("a"), :plain("fee")]
    :fee_fee => [:plain("fee"), :plain("fee")]
    :reference(at, letter) => [
      :cite(Cite { section: at, revision: revisions[at - 1], position: base + letter }),
    ]
    :fee_under(at, letter) =>
      Phrase.fee.quoted(base, revisions) + Phrase.reference(at, letter).quoted(base, revisions)
  }
}

type Instruction =
  | strike(Letter)
  | strike_run(Letter, Length)
  | close_up(Letter)   // Strikes a paragraph, and redesignates the next in its place.
  | make_room(Letter)  // Inserts after a paragraph, and redesignates the next out of the way.
  | redesignate(Letter, Letter)
  | redesignate_run(Letter, Length, Letter)
  | trade(Letter, Letter)
  | rotate(Letter, Length)  // Moves a paragraph to the end of the run that follows it.
  | insert(Letter?, Citations)
  | replace(Letter, sought: Phrase, new: Phrase)

// An instruction, with the section that it's for.
type Part = (Number, Instruction)

// A generated list of one or two would be slower to draw, and so leave the tests fewer runs.
type Parts { first: Part, second: Part? }

fn Parts.new(parts: [Part]) -> Parts {
  require 1 <= parts.size <= 2

  Parts { first: parts[0], second: parts.get(1) }
}

fn Parts.all(self) -> List<Part> {
  if @second is some(second) { [@first, second] } else { [@first] }
}

// These are one case of an Intent, so that most generated intents are amendments.
type Query = fetch_bill | fetch_section(Number) | trace(Number)

type Intent = query(Query) | amend(Parts) | conform(Parts, has_citing: Bool)

fn amend(parts: [Part]) -> Intent { :amend(Parts(parts)) }
fn conform(parts: [Part], has_citing: Bool = true) -> Intent { :conform(Parts(parts), has_citing) }

// Returns the step for an intent, drafted against these revisions of sections 1 to 3. `tag` makes
// the names of its new paragraphs unique.
fn draft(intent: Intent, start: Start, revisions: [Int], tag: Str) -> Step {
  match intent {
    :query(:fetch_bill) => :fetch_bill
    :query(:fetch_section(number)) => :fetch_section(number)
    :query(:trace(number)) => :trace(number, revisions[number - 1])
    :amend(parts) => :amend(draft_clauses(parts, has_citing: true, start, revisions, tag))
    :conform(parts, has_citing) => :conform(draft_clauses(parts, has_citing, start, revisions, tag))
  }
}

fn draft_clauses(
  parts: Parts,
  has_citing: Bool,
  start: Start,
  known_revisions: [Int],
  tag: Str,
) -> List<Clause> {
  // A section that the line doesn't name is read in revision 0.
  revisions = List.filled_by(3, at => {
    is_named = has_citing or parts.all().any(((number, _)) => number == at + 1)
    if is_named { known_revisions[at] } else { 0 }
  })

  var clauses = Map<Int, Clause>()
  base = start.padding.size
  for index, (number, instruction) in parts.all() {
    revision = revisions[number - 1]
    edit clause = clauses.get_or_insert(number, Clause {
      section: number,
      revision,
      strikes: [],
      shifts: [],
      inserts: [],
      has_citing,
    })

    match instruction {
      :strike(letter) => strike(edit clause, base + letter, 1)
      :strike_run(letter, count) => strike(edit clause, base + letter, count)
      :close_up(letter) => {
        strike(edit clause, base + letter, 1)
        redesignate(edit clause, base + letter + 1, 1, base + letter)
      }
      :make_room(letter) => {
        clause.inserts.push(Insert { after: base + letter, name: "{tag}.{index}", cites: [] })
        redesignate(edit clause, base + letter + 1, 1, base + letter + 2)
      }
      :redesignate(from, to) => redesignate(edit clause, base + from, 1, base + to)
      :redesignate_run(from, count, to) => redesignate(edit clause, base + from, count, base + to)
      :trade(one, other) => {
        redesignate(edit clause, base + one, 1, base + other)
        redesignate(edit clause, base + other, 1, base + one)
      }
      :rotate(letter, count) => {
        redesignate(edit clause, base + letter, 1, base + letter + count)
        redesignate(edit clause, base + letter + 1, count, base + letter)
      }
      :insert(after, cited) => clause.inserts.push(Insert {
        after: after.map(letter => base + letter),
        name: "{tag}.{index}",
        cites: cited.map(((at, letter)) => Cite {
          section: at,
          revision: revisions[at - 1],
          position: base + letter,
        }),
      })
      :replace(letter, sought, new) => if not clause.struck().has(base + letter) {
        clause.replaces.push(Replace {
          position: base + letter,
          sought: sought.quoted(base, revisions),
          new: new.quoted(base, revisions),
        })
      }
    }
  }

  clauses.values()
}

// The parser refuses a line that gives one paragraph two fates, or strikes one whose words it
// replaces, so none reaches a session.
fn strike(edit clause: Clause, first: Int, count: Int) {
  span = Span { first, count }
  has_replacement = clause.replaced_in().any(position => first <= position < first + count)
  if not clause.has_fate_in(span) and not has_replacement { clause.strikes.push(span) }
}

fn redesignate(edit clause: Clause, first: Int, count: Int, to: Int) {
  from = Span { first, count }
  if not clause.has_fate_in(from) { clause.shifts.push(Shift { from, to }) }
}

fn Session.perform(self, step: Step) -> Text {
  match step {
    :fetch_bill => @fetch_bill()
    :fetch_section(number) => @fetch_section(Size(number))
    :trace(number, revision) => "{@trace_section(Size(number), Revision(revision))}"
    :amend(clauses) | :conform(clauses) => {
      prefix = if step is :conform(_) { "conform " } else { "" }

      // With three sections, this limit has some amendments hold the whole bill and others not.
      revisions = @amend(amendment_of(prefix + model.line_of(clauses)), max_held: 2)
      "applied {revisions.map(each => (each.section, each.revision))}"
    }
  } catch Refusal(refusal) {
    "{refusal}"
  }
}

// How many revisions old a draft is. At -1, it's against one that's still to come.
type Age = Int where -1 <= it <= 3

fn Model.revisions_at(self, age: Age) -> List<Int> {
  List.filled_by(3, at => max(@revision(at + 1) - age, 0))
}

// Expects each answer, and the whole bill after it, to be the model's. Returns the answers.
fn expect_like_model(start: Start, intents: [(Intent, Age)]) -> List<Text> {
  var expected = Model.new(start), answers = List<Text>()
  var session = TestSession(expected.bill_text())
  for index, (intent, age) in intents {
    step = draft(intent, start, expected.revisions_at(age), "N{index}")
    answer = session.perform(step)
    expect expected.step(step).has(answer)
    expect session.fetch_bill() == expected.bill_text()
    answers.push(answer)
  }

  answers
}

test "one caller gets the answers that the model gives" (
  start: Start,
  intents: List<(Intent, Age)>,
) {
  _ = expect_like_model(start, intents)
}

// Generated drafts are often refused, so this makes sure that each kind is applied too.
test "runs and paragraphs with several references are applied as in the model" {
  start = Start { revisions: [each(0, 2), 1, 0], padding: each(model.Padding.all) }
  intents: List<Intent> = [
    amend([(3, :insert(1, [(2, 2), (3, 0), (2, 0)]))]),
    amend([(2, :rotate(0, 2))]),
    amend([(3, :strike(0)), (3, :redesignate_run(1, 3, 0))]),
    amend([(2, :strike_run(1, 2))]),
    amend([(1, :strike_run(0, 2))]),
  ]

  answers = expect_like_model(start, intents.map(intent => (intent, Age(0))))
  expect answers.all(answer => answer.starts_with("applied"))
}

test "drafts against the first revision are conformed as in the model" {
  start = Start { revisions: [0, 0, 0], padding: each(model.Padding.all) }
  intents: List<Intent> = [
    conform([(3, :make_room(0))]),
    conform([(2, :rotate(0, 2))]),
    conform([(1, :close_up(0)), (3, :insert(1, [(2, 0), (1, 0), (3, 2)]))]),
    conform([(3, :strike_run(0, 3))]),
    conform([(2, :strike_run(0, 2)), (2, :insert(0, [(1, 2), (2, 2)]))]),
  ]

  answers = expect_like_model(start, intents.map(intent => (intent, Age(3))))
  expect answers.all(answer => answer.starts_with("applied"))
}

test "replacements of words and references are applied and conformed as in the model" {
  start = Start { revisions: [0, 0, 0], padding: each(model.Padding.all) }
  intents: List<Intent> = [
    amend([(2, :replace(2, :fee_under(2, 0), :reference(3, 1))), (2, :trade(0, 2))]),
    amend([(3, :replace(0, :a, :fee_fee)), (3, :make_room(0))]),
    conform([(2, :replace(2, :reference(3, 1), :fee_under(2, 2))), (1, :strike(1))]),
    conform([(1, :replace(2, :reference(2, 2), :a_fee)), (3, :replace(2, :a_fee, :fee))]),
    conform([(2, :replace(2, :a, :reference(1, 2)))]),
  ]

  answers = expect_like_model(start, intents.map(intent => (intent, Age(3))))
  expect answers.all(answer => answer.starts_with("applied"))
}

test "old words with no revision for their section are refused or applied as in the model" {
  first = each(
    Instruction.strike(0),
    Instruction.strike(1),
    Instruction.trade(1, 2),
    Instruction.insert(2, []),
  )

  second =
    each(Instruction.trade(1, 2), Instruction.insert(none, []), Instruction.replace(1, :a, :fee))
  intents: List<Intent> = [
    amend([(2, first)]),
    amend([(2, second)]),
    conform([(1, :replace(0, :reference(2, 1), :reference(2, 0)))], has_citing: false),
    conform([(1, :replace(2, :fee, :fee_under(2, 2)))], has_citing: false),
  ]

  _ = expect_like_model(Start {}, intents.map(intent => (intent, Age(0))))
}

// Generated bills are far too short to meet the limit.
test "a section around 1,000 paragraphs grows and shrinks as in the model" {
  var expected = Model.new(Start {})
  expected.lengthen(3, each(998, 999, 1000, 1001, 1003))
  strikes = List.filled_by(each(0, 1), at => Span { first: at, count: 1 })
  inserts = List.filled_by(each(1, 2), at => Insert { after: none, name: "N{at}", cites: [] })
  clause = Clause { section: 3, revision: 0, strikes, shifts: [], inserts }
  step = each(Step.amend([clause]), Step.conform([clause]))

  var session = TestSession(expected.bill_text())
  expect expected.step(step) == [session.perform(step)]
  expect session.fetch_bill() == expected.bill_text()
}

type Record = Call<Step, Text>

fn Session.record(self, step: Step) -> Record {
  concurrency_check.call(step, Timing {}, each => @perform(each))
}

// Drafts each intent against the last copy of the whole bill that this caller fetched.
fn Session.act_as(self, start: Start, caller: Int, intents: [Intent]) -> List<Record> {
  var records = List<Record>(), revisions = start.revisions.map(each => Int(each))
  for index, intent in intents {
    record = @record(draft(intent, start, revisions, "N{caller}.{index}"))
    if intent is :query(:fetch_bill) and record.result is some(text) {
      fetched = bill.parse(text) catch e { panic("a reader got a broken bill: {e.message}") }
      revisions = fetched.sections.map(each => Int(each.revision))
    }

    records.push(record)
  }

  records
}

// Runs each caller on a core of its own, and expects their answers, and the bill that they leave,
// to be those of some order of their calls.
fn expect_as_if_in_turn(callers: [List<Intent>], start: Start = Start {}) {
  // The callers share the sections, so they're provided once for all of them.
  TestSession { session, sections } = TestSession(Model.new(start).bill_text())
  with Sections = take sections {
    indexes = List.filled_by(callers.size, index => index)
    var records =
      simulate(only: [], () => cores.map(indexes, at => session.act_as(start, at, callers[at])))
    records.push([session.record(:fetch_bill)])

    calls = concurrency_check.merge(records)
    expect calls.all(call => call.result is not none)
    expect concurrency_check.find_violation(
      Model.new(start),
      calls,
      (edit expected, call) => expected.step(call.request).has(call.result else panic("no answer")),
    ) is none
  }
}

type Intents = List<Intent> where it.size <= 5

test "concurrent committees and readers match some order of their calls" (
  start: Start,
  first: Intents,
  second: Intents,
  third: Intents,
) {
  expect_as_if_in_turn([first, second, third], start)
}

test "two committees strike the same paragraph, while a reader watches" {
  strike = amend([(2, :strike(0))])
  expect_as_if_in_turn([
    [strike],
    [strike],
    [:query(:fetch_section(2)), :query(:fetch_section(1)), :query(:fetch_bill)],
  ])
}

test "a section gains its first citer while it's being renumbered" {
  expect_as_if_in_turn([
    [amend([(1, :insert(none, [(3, 2)]))]), :query(:fetch_section(1))],
    [amend([(3, :strike(0))]), :query(:fetch_section(1))],
    [:query(:fetch_section(3)), :query(:fetch_section(1)), :query(:fetch_bill)],
  ])
}

test "two amendments take the same sections in opposite orders" {
  expect_as_if_in_turn([
    [amend([(1, :strike(2)), (3, :insert(2, [(2, 1)]))])],
    [amend([(3, :trade(0, 1)), (1, :strike(1))])],
    [amend([(2, :strike(0))]), :query(:fetch_bill)],
  ])
}

test "committees conform to paragraphs that are being moved, while a reader traces them" {
  expect_as_if_in_turn([
    [conform([(3, :close_up(0))]), conform([(1, :insert(1, [(3, 2)]))])],
    [conform([(3, :insert(1, [(1, 2)])), (1, :strike(0))]), conform([(3, :strike(2))])],
    [:query(:trace(3)), :query(:fetch_section(3)), :query(:trace(3)), :query(:trace(1))],
  ])
}

test "committees replace the same words, and a reference whose paragraph is being moved" {
  expect_as_if_in_turn([
    [amend([(1, :replace(0, :fee, :reference(3, 2)))]), :query(:fetch_section(1))],
    [conform([(1, :replace(0, :fee_under(2, 1), :a))]), :query(:fetch_section(1))],
    [
      amend([(2, :strike(0)), (3, :strike(0))]),
      conform([(1, :insert(none, []))]),
      :query(:fetch_bill),
    ],
  ])
}

// Returns the answers to these steps, and the bill that they leave.
fn outcome_of(start: Start, steps: [Step]) -> (List<Text>, Text) {
  var session = TestSession(Model.new(start).bill_text())
  answers = steps.map(step => session.perform(step))
  (answers, session.fetch_bill())
}

// Drafts each intent in turn, and returns the steps and the model that they leave.
fn play(start: Start, intents: [(Intent, Age)]) -> (List<Step>, Model) {
  var played = Model.new(start), steps = List<Step>()
  for index, (intent, age) in intents {
    step = draft(intent, start, played.revisions_at(age), "N{index}")
    _ = played.step(step)
    steps.push(step)
  }

  (steps, played)
}

test "whatever is applied without conform is applied the same way with it" (
  start: Start,
  intents: List<(Intent, Age)>,
) {
  (steps, _) = play(start, intents)
  plain = outcome_of(start, steps)
  conforming: List<Step> = List.filled_by(steps.size, at => match steps[at] {
    :amend(clauses) if plain.0[at].starts_with("applied") => :conform(clauses)
    else => steps[at]
  })

  expect outcome_of(start, conforming) == plain
}

// Says whether both strike, replace words in, insert after or cite one paragraph, or both insert
// first in a section.
fn meet(one: Clause, other: Clause) -> Bool {
  one.relied_on().any(cite => other.relied_on().has(cite))
    or (one.section == other.section
      and [one, other].all(clause => clause.inserts.any(new => new.after is none)))
}

// A struck cross-reference shows its paragraph's last designation, which depends on the order.
fn without_struck_references(text: Str) -> Text {
  parts = text.split('[')
    .map(part => if part.cut_text(", struck]").1 is some(rest) { rest } else { part })
  parts.join("[")
}

test "conforming amendments that don't meet are all applied, and in any order leave the same bill" (
  start: Start,
  earlier: Intents,
  age: Age,
  drafts: List<(Number, Instruction, Number, Instruction)>,
  seed: u64,
) {
  (history, played) = play(start, earlier.map(intent => (intent, Age(0))))
  var chosen = List<Step>(), taken = List<Clause>()
  for index, (first, one, second, other) in drafts {
    for part, intent in [conform([(first, one), (second, other)]), conform([(first, one)])] {
      step = draft(intent, start, played.revisions_at(age), "C{index}.{part}")
      :conform(clauses) = step else panic("not conforming")
      var alone = copy played
      if not alone.step(step)[0].starts_with("applied") { continue }
      if clauses.any(new => played.reorders(new) or taken.any(old => meet(new, old))) { continue }
      taken.extend(clauses)
      chosen.push(step)
    }
  }

  (answers, text) = outcome_of(start, history + chosen)
  var rng = random.new(seed)
  rng.shuffle(edit chosen)
  (other_answers, other_text) = outcome_of(start, history + chosen)
  expect (answers[history.size..] + other_answers[history.size..]).all(
    answer => answer.starts_with("applied")
  )
  expect without_struck_references(text) == without_struck_references(other_text)
}

// The harm: the line doesn't show when the clerk fetched the words, so it has to be safe for any.
test "a cross-reference that's copied from any fetch is the one replaced, or the line is refused" (
  moves: List<Instruction>,
  quoted: Letter,
) {
  text = "Section 1. Duties\n(a) [section 2(a)] [section 2(b)] [section 2(c)] [section 2(d)]\n"
    + "Section 2. Terms\n(a) a fee\n(b) a fee\n(c) a fee\n(d) a fee\nSection 3. Dates\n"
  var session = TestSession(text)
  var copies: List<Text> = [session.references()[quoted]]
  for index, instruction in moves {
    revisions = [0, session.sections[1].section.revision, 0]
    _ = session.perform(draft(amend([(2, instruction)]), Start {}, revisions, "N{index}"))
    copies.push(session.references()[quoted])
  }

  var expected = session.references()
  expected[quoted] = "[X]"
  for copied in copies.filter(each => not each.contains("struck")) {
    line = "conform in section 1, replace \"{copied}\" with \"[X]\" in (a)"
    session.submit(line) catch Refusal(_) { continue }
    expect session.references() == expected
  }
}

// Returns each piece of bracketed text in section 1.
fn TestSession.references(edit self) -> List<Text> {
  @paragraphs(1).split('[').list()[1..].map(rest => "[{rest.trim()}")
}

// Returns each of a fetched section's designations, with the name of its paragraph.
fn designated_names(fetched: Str) -> List<(Text, Text)> {
  fetched.lines()[1..].map(line => {
    words = line.words().list()
    (copy words[0], copy words[1])
  })
}

test "a trace agrees with what fetches showed then and show now" (
  start: Start,
  intents: List<(Intent, Age)>,
  number: Number,
) {
  var session = TestSession(Model.new(start).bill_text())
  var seen: List<List<(Text, Text)>> = [designated_names(session.fetch_section(number))]
  for step in play(start, intents).0 {
    answer = session.perform(step)
    if answer.starts_with("applied") and answer.contains("({number}, ") {
      seen.push(designated_names(session.fetch_section(number)))
    }
  }

  first = start.revisions[number - 1]
  for age, then in seen {
    expected = then.map(((label, name)) => {
      match seen[age..].find_where(later => not later.any(each => each.1 == name)) {
        some(steps) => "  {label} was struck in revision {first + age + steps}"
        none => {
          now = seen[seen.size - 1].first_where(each => each.1 == name) else panic("it's there")
          "  {label} is now {now.0}"
        }
      }
    })

    expect session.perform(:trace(number, first + age)).lines()[1..].map(line => copy line)
      == expected
  }
}
