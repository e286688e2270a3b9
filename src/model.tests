// A slow, plain model of the bill, which shares no code with the program. A paragraph is known by
// its name, a cross-reference holds that name, and every revision of every section is kept.

pub data Cite { section: Int, revision: Int, position: Int }
pub data Insert { after: Int?, name: Text, cites: List<Cite> }

pub type Quoted = plain(Text) | cite(Cite)
pub data Replace { position: Int, sought: List<Quoted>, new: List<Quoted> }

// A paragraph's text is its name and then words, each after a space.
type Word = plain(Text) | target(section: Int, name: Text)

// Every paragraph begins with these. The first is also in many cross-references.
const first_words: List<Word> = [:plain("a"), :plain("fee")]

fn citing(targets: [(Int, Text)]) -> List<Word> {
  first_words + targets.map(((section, name)) => Word.target(section, name))
}

pub data Span { first: Int, count: Int }
pub data Shift { from: Span, to: Int }

fn Span.positions(self) -> List<Int> { List.filled_by(@count, offset => @first + offset) }

pub data Clause {
  section: Int,
  revision: Int,
  strikes: List<Span>,
  shifts: List<Shift>,
  inserts: List<Insert>,
  replaces: List<Replace> = [],
  has_citing: Bool = true,  // Without `citing`, what it cites of other sections is of revision 0.
}

pub fn Clause.struck(self) -> List<Int> { @strikes.flat_map(span => span.positions()) }

// Returns each redesignated paragraph's old position and its new one.
fn Clause.redesignations(self) -> List<(Int, Int)> {
  @shifts.flat_map(
    shift => shift.from.positions().map(from => (from, from - shift.from.first + shift.to))
  )
}

pub fn Clause.has_fate_in(self, span: Span) -> Bool {
  named = @struck() + @redesignations().map(pair => pair.0)
  span.positions().any(position => named.has(position))
}

pub type Step =
  | fetch_bill
  | fetch_section(Int)
  | trace(section: Int, revision: Int)
  | amend(List<Clause>)
  | conform(List<Clause>)

pub type Model {
  // For each section, its paragraphs in each revision. Those from before the session have none.
  history: Map<Int, List<List<Text>>>,

  // The revisions that sections 1 to 3 started with.
  first_revisions: [StartRevision; 3],

  // Each paragraph's words, unless it has just the first ones.
  wordings: Map<Text, List<Word>>,
}

// How the bill begins: the revisions of sections 1 to 3, and how many paragraphs come before each
// one's three named paragraphs.
pub data Start { revisions: [StartRevision; 3] = [0, 0, 0], padding: Padding = :no_padding }

pub type StartRevision = Int where 0 <= it <= 2

pub table Padding | size: Int {
  no_padding      | 0
  from_d          | 3
  from_y          | 24
}

pub fn label(position: Int) -> Text {
  letter = "abcdefghijklmnopqrstuvwxyz"[position % 26..position % 26 + 1]
  "({letter.repeat(position / 26 + 1)})"
}

// Sections 1 and 2 cite themselves and each other, and section 3 starts out with no ties to them.
// Section 2's only reference to section 1 is neither the first nor the last in its paragraph.
pub fn Model.new(start: Start) -> Model {
  var model = Model { history: Map(), first_revisions: start.revisions, wordings: Map() }
  for index, named in ["A B C", "D E F", "G H I"] {
    padding = List.filled_by(start.padding.size, position => "P{index}.{position}")
    var revisions = List.filled(start.revisions[index], List<Text>())
    revisions.push(padding + named.words().map(name => copy name))
    model.history[index + 1] = revisions
  }

  model.wordings["A"] = citing([(2, "E")])
  model.wordings["B"] = citing([(1, "C")])
  model.wordings["C"] = citing([(2, "F")])
  model.wordings["F"] = citing([(2, "D"), (1, "A"), (2, "E")])
  model
}

// Adds paragraphs to the end of a section, as if the bill had begun with them.
pub fn Model.lengthen(edit self, section: Int, size: Int) {
  revision = @revision(section)
  edit names = @history[section][revision]
  while names.size < size { names.push("L{names.size}") }
}

pub fn Model.revision(self, section: Int) -> Int { @history[section].size - 1 }

fn Model.names(self, section: Int) -> List<Text> { @history[section][@revision(section)] }

fn Model.words_of(self, name: Text) -> List<Word> { @wordings.get(name) else first_words }

fn Model.reference(self, section: Int, name: Text) -> Text {
  for revision, names in reverse @history[section] {
    position = names.find(name) else continue
    mark = if revision == @revision(section) { "" } else { ", struck" }
    return " [section {section}{label(position)}{mark}]"
  }

  panic("a paragraph that's cited was once in its section")
}

fn Model.section_text(self, section: Int) -> Text {
  var text = "Section {section} (revision {@revision(section)}). Heading\n"
  for position, name in @names(section) {
    words = @words_of(name).map(word => match word {
      :plain(letters) => " {letters}"
      :target(at, cited) => @reference(at, cited)
    })

    text.add("{label(position)} {name}{words.join("")}\n")
  }

  text
}

pub fn Model.bill_text(self) -> Text {
  @history.keys().map(section => @section_text(section)).join("\n")
}

// Returns the first revision that lacks a paragraph which this one has.
fn Model.struck_in(self, section: Int, revision: Int, name: Text) -> Int? {
  @history[section][revision..].find_where(names => not names.has(name)).map(age => revision + age)
}

fn Model.trace_text(self, section: Int, revision: Int) -> Text {
  if revision > @revision(section) { return "section {section} has no revision {revision} yet" }
  if revision < @first_revisions[section - 1] {
    return "can't find section {section} revision {revision}"
  }

  var text = "section {section} from revision {revision} to {@revision(section)}"
  for position, name in @history[section][revision] {
    fate = if @names(section).find(name) is some(now) {
      "is now {label(now)}"
    } else {
      "was struck in revision {@struck_in(section, revision, name) else panic("it's gone")}"
    }

    text.add("\n  {label(position)} {fate}")
  }

  text
}

// A designation exists if one paragraph has had it in every revision since the draft.
fn Model.objections_to(self, cite: Cite) -> List<Text> {
  if cite.revision > @revision(cite.section) {
    return ["section {cite.section} has no revision {cite.revision} yet"]
  }

  since = @history[cite.section][cite.revision..]
  if since.all(
    names => cite.position < names.size and names[cite.position] == since[0][cite.position]
  ) {
    return []
  }

  ["can't find section {cite.section}{label(cite.position)} of revision {cite.revision}"]
}

// Returns each paragraph that the clause leaves of these, with its new position.
fn Clause.outcome(self, before: [Text]) -> List<(Int, Text)> {
  struck = @struck()
  redesignations = @redesignations()
  var names = @inserts.filter(new => new.after is none).map(new => copy new.name)
  for position, name in before {
    if not struck.has(position) { names.push(name) }
    for new in @inserts {
      if new.after == position { names.push(new.name) }
    }
  }

  var placed = List<(Int, Text)>()
  for position, name in names {
    stated = redesignations.first_where(((from, _)) => before[from] == name)
    placed.push((if stated is some((_, to)) { to } else { position }, name))
  }

  placed
}

fn Clause.cite(self, position: Int) -> Cite {
  Cite { section: @section, revision: @revision, position }
}

fn Clause.named(self) -> List<Cite> {
  positions = @struck() + @redesignations().map(pair => pair.0) + @anchors() + @replaced_in()
  positions.map(position => @cite(position))
}

fn Clause.anchors(self) -> List<Int> { @inserts.filter_map(new => new.after) }
pub fn Clause.replaced_in(self) -> List<Int> { @replaces.map(each => each.position) }

fn Clause.cites(self) -> List<Cite> {
  quoted = @replaces.flat_map(each => each.sought + each.new)
  @inserts.flat_map(new => new.cites)
    + quoted.filter_map(word => if word is :cite(cite) { cite } else { none })
}

// Returns the paragraphs that it strikes, replaces words in, inserts after or cites.
pub fn Clause.relied_on(self) -> List<Cite> {
  (@struck() + @replaced_in() + @anchors()).map(position => @cite(position)) + @cites()
}

// Returns the gaps, repeats and misplaced insertions that the clause would make of these.
fn Clause.misfits(self, before: [Text]) -> List<Text> {
  var objections = List<Text>()
  placed = @outcome(before)
  for (position, _) in placed {
    at = "section {@section}{label(position)}"
    if position >= placed.size { objections.push("there would be a gap before {at}") }
    if placed.count(other => other.0 == position) > 1 {
      objections.push("two paragraphs would be {at}")
    }
  }

  // Reading back from a new paragraph, the first old one has to be the one that it names.
  names = placed.sorted().map(pair => copy pair.1)
  for new in @inserts {
    after = new.after else continue
    at = names.find(new.name) else panic("every new paragraph is placed")
    previous = names[..at].last_where(name => before.has(name))
    if names.has(before[after]) and previous != before[after] {
      objections.push("can't insert after section {@section}{label(after)} while reordering it")
    }
  }

  objections
}

fn Model.size_objections(self, clause: Clause) -> List<Text> {
  growth = clause.inserts.size - clause.struck().size
  if growth <= 0 or @names(clause.section).size + growth <= 1000 { return [] }
  ["section {clause.section} would have more than 1000 paragraphs"]
}

// Without `conform`, a designation that's gone is compared with the text as it now reads. The
// amendment is refused either way, so that only decides which reasons it may be given.
fn Model.word_for(self, quoted: Quoted, is_conforming: Bool) -> Word {
  match quoted {
    :plain(letters) => :plain(letters)
    :cite(cite) if is_conforming => :target(cite.section, @name_of(cite))
    :cite(cite) => :target(cite.section, @names(cite.section).get(cite.position) else "{cite}")
  }
}

// Makes the clause's replacements in order, and returns the objection to the first that fails.
fn Model.make_replacements(edit self, clause: Clause, is_conforming: Bool) -> List<Text> {
  for each in clause.replaces {
    name = @name_of(clause.cite(each.position))
    words = @words_of(name)
    sought = each.sought.map(quoted => @word_for(quoted, is_conforming))
    new = each.new.map(quoted => @word_for(quoted, is_conforming))
    named = "section {clause.section}{label(each.position)} of revision {clause.revision}"
    match List
        .filled_by(words.size, at => at)
        .filter(at => words[at..].first_items(sought.size) == sought) {
      [] => return ["{named} doesn't now say {in_quotes(each.sought)}"]
      [at] => @wordings[name] = words[..at] + new + words[at + sought.size..]
      else => return ["{named} says {in_quotes(each.sought)} more than once"]
    }
  }

  []
}

fn Model.replacement_objections(self, clause: Clause, is_conforming: Bool) -> List<Text> {
  var trial = copy self
  trial.make_replacements(clause, is_conforming)
}

fn Model.objections(self, clause: Clause) -> List<Text> {
  section = clause.section
  if clause.revision > @revision(section) {
    return ["section {section} has no revision {clause.revision} yet"]
  }

  gone = clause.named().flat_map(cite => @objections_to(cite))
  if not gone.is_empty() { return gone }

  clause.misfits(@names(section))
    + @size_objections(clause)
    + @replacement_objections(clause, is_conforming: false)
    + clause.cites().flat_map(cite => @objections_to(cite))
}

fn Model.names_after(self, clause: Clause) -> List<Text> {
  clause.outcome(@names(clause.section)).sorted().map(pair => copy pair.1)
}

fn Model.name_of(self, cite: Cite) -> Text { @history[cite.section][cite.revision][cite.position] }

// Gives each clause's section the paragraphs in `names`.
fn Model.enact(edit self, clauses: [Clause], names: [List<Text>]) -> List<Text> {
  for index, clause in clauses {
    for new in clause.inserts {
      @wordings[new.name] = citing(new.cites.map(cite => (cite.section, @name_of(cite))))
    }

    // Each designation is good by now, and so means the paragraph that had it in its revision.
    _ = @make_replacements(clause, is_conforming: true)
    @history[clause.section].push(names[index])
  }

  ["applied {clauses.map(clause => (clause.section, @revision(clause.section)))}"]
}

fn Model.amend(edit self, clauses: [Clause]) -> List<Text> {
  objections = clauses.flat_map(clause => @objections(clause))
  if not objections.is_empty() { return objections }
  @enact(clauses, clauses.map(clause => @names_after(clause)))
}

// With `conform`, a designation is good until its paragraph is struck.
fn Model.conforming_objections_to(self, cite: Cite) -> List<Text> {
  if cite.revision > @revision(cite.section) {
    return ["section {cite.section} has no revision {cite.revision} yet"]
  }

  named = "section {cite.section}{label(cite.position)} of revision {cite.revision}"
  name = @history[cite.section][cite.revision].get(cite.position) else return ["can't find {named}"]

  later = @struck_in(cite.section, cite.revision, name) else return []
  ["{named} was struck in revision {later}"]
}

pub fn Model.reorders(self, clause: Clause) -> Bool {
  then = @history[clause.section][clause.revision]
  clause.outcome(then) != Clause { ..clause, shifts: [] }.outcome(then)
}

fn Model.conforming_objections(self, clause: Clause) -> List<Text> {
  then = @history[clause.section].get(clause.revision)
    else return ["section {clause.section} has no revision {clause.revision} yet"]

  unseen = clause.named().filter(cite => cite.position >= then.size)
  if not unseen.is_empty() {
    return unseen.flat_map(cite => @conforming_objections_to(cite))
  }

  misfits = clause.misfits(then)
  if not misfits.is_empty() { return misfits }

  gone = clause.relied_on().flat_map(cite => @conforming_objections_to(cite))
  moved = if @reorders(clause) { clause.named().flat_map(cite => @objections_to(cite)) } else { [] }
  replacing = if gone.is_empty() {
    @replacement_objections(clause, is_conforming: true)
  } else {
    []
  }

  gone + moved + @size_objections(clause) + replacing
}

fn Model.conformed_names_after(self, clause: Clause) -> List<Text> {
  if @reorders(clause) { return @names_after(clause) }

  then = @history[clause.section][clause.revision]
  struck = clause.struck().map(position => copy then[position])
  var names = clause.inserts.filter(new => new.after is none).map(new => copy new.name)
  for name in @names(clause.section) {
    if not struck.has(name) { names.push(name) }
    for new in clause.inserts {
      if new.after is some(position) and then[position] == name { names.push(new.name) }
    }
  }

  names
}

// Old words can only cite a paragraph that has moved if the line names its section.
fn Model.ambiguities(self, clauses: [Clause]) -> List<Text> {
  named = clauses.map(clause => clause.section)
    + clauses
      .filter(clause => clause.has_citing)
      .flat_map(clause => clause.cites().map(cite => cite.section))

  var objections = List<Text>()
  for word in clauses.flat_map(clause => clause.replaces.flat_map(each => copy each.sought)) {
    :cite(cite) = word else continue
    is_there = @conforming_objections_to(cite).is_empty()
    if is_there and not named.has(cite.section) and not @objections_to(cite).is_empty() {
      objections.push(
        "section {cite.section}{label(cite.position)} has moved, "
          + "so say which revision of section {cite.section} you're citing"
      )
    }
  }

  objections
}

fn Model.conform(edit self, clauses: [Clause]) -> List<Text> {
  objections = clauses.flat_map(clause => @conforming_objections(clause)) + @ambiguities(clauses)
  if not objections.is_empty() { return objections }
  @enact(clauses, clauses.map(clause => @conformed_names_after(clause)))
}

// Takes the step, and returns the answers that would be right. An amendment that has several
// faults may be refused for any of them.
pub fn Model.step(edit self, step: Step) -> List<Text> {
  match step {
    :fetch_bill => [@bill_text()]
    :fetch_section(section) => [@section_text(section)]
    :trace(section, revision) => [@trace_text(section, revision)]
    :amend(clauses) => @amend(clauses)
    :conform(clauses) => @conform(clauses)
  }
}

fn Insert.instruction(self) -> Text {
  place = if @after is some(position) { "after {label(position)}" } else { "first" }
  references = @cites.map(cite => " [section {cite.section}{label(cite.position)}]")
  "insert {place} \"{@name} a fee{references.join("")}\""
}

fn in_quotes(words: [Quoted]) -> Text {
  texts: List<Text> = words.map(word => match word {
    :plain(letters) => letters
    :cite(cite) => "[section {cite.section}{label(cite.position)}]"
  })

  "\"{texts.join(" ")}\""
}

fn Replace.instruction(self) -> Text {
  "replace {in_quotes(@sought)} with {in_quotes(@new)} in {label(@position)}"
}

fn Span.words(self) -> Text {
  if @count == 1 { label(@first) } else { "{label(@first)} through {label(@first + @count - 1)}" }
}

fn Shift.instruction(self) -> Text {
  "redesignate {@from.words()} as {Span { ..@from, first: @to }.words()}"
}

// Writes an amendment as a committee would. It has to have one revision for each section.
pub fn line_of(clauses: [Clause]) -> Text {
  var parts = List<Text>(), sections = clauses.map(clause => clause.section)
  for clause in clauses {
    instructions = clause.strikes.map(span => "strike {span.words()}")
      + clause.shifts.map(shift => shift.instruction())
      + clause.inserts.map(new => new.instruction())
      + clause.replaces.map(each => each.instruction())
    parts.push(
      "in section {clause.section} revision {clause.revision}, {instructions.join(" and ")}"
    )
    for cite in clause.cites() {
      if sections.has(cite.section) or not clause.has_citing { continue }
      sections.push(cite.section)
      parts.push("citing section {cite.section} revision {cite.revision}")
    }
  }

  parts.join("; ")
}
