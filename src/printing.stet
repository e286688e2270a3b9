// Prints a section as a reader gets it.
part of section

// Says that the text is a heading, and then each paragraph on a line of its own, designated in
// order from (a).
pub spec fn Section.is_shown_by(self, text: [u8]) -> Bool {
  text.parts('\n') == [@heading_line()] + @paragraph_lines(@paragraphs.size) + [[]]
}

spec fn Section.heading_line(self) -> [u8] {
  claim not result.has('\n')

  "Section ".bytes
    + signed_decimal(@number)
    + " (revision ".bytes
    + signed_decimal(@revision)
    + "). ".bytes
    + @heading.bytes
}

spec fn Section.paragraph_lines(self, count: Int) -> [[u8]] {
  require 0 <= count <= @paragraphs.size

  range_list(0, count)
    .map(at => designation.spelled(at) + " ".bytes + @paragraphs[at].prose.spelled())
}

pub fn Section.printed(self) -> Text {
  claim @is_shown_by(result.bytes)

  var output = "Section {@number} (revision {@revision}). {@heading}\n"
  prove output.bytes == @heading_line() + ['\n']
  proof parts_join(@heading_line(), '\n', [])
  for position, paragraph in @paragraphs {
    invariant output.bytes.parts('\n') == [@heading_line()] + @paragraph_lines(position) + [[]]
    invariant output.size > 0 and output.bytes[output.size - 1] == '\n'

    spec before = output.bytes
    spec line = designation.spelled(position) + " ".bytes + paragraph.prose.spelled()
    output.add("{designation.label(position)} ")
    paragraph.prose.print_to(edit output)
    output.add("\n")
    prove output.bytes == before + line + ['\n']
    proof one_more_line(before, line)
  }

  output
}

proof fn one_more_line(text: [u8], line: [u8]) {
  require text.size > 0 and text[text.size - 1] == '\n', not line.has('\n')

  spec lines = text.parts('\n')
  claim (text + line + ['\n']).parts('\n') == lines[..lines.size - 1] + [line] + [[]]
}
