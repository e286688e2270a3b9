// What an amendment's replacements do to a section's text.
part of section

// Replaces the words `sought` in the paragraph at `position`.
pub data Replacement { position: Position, sought: Prose, new: Prose, drafted: Quotation }

// A replacement's old words and their paragraph, as its drafter wrote them. A refusal gives these,
// since conforming may change the designations in either.
pub data Quotation { words: Text, paragraph: Citation, revision: Revision }

pub type WordingFault = mismatch(Mismatch) | false_reference

fn Quotation.complaint(self, fault: WordingFault) -> Text {
  quoted = "\"{@words.replace("\"", "\"\"")}\""
  "{@paragraph} of revision {@revision} " + match fault {
    :mismatch(:absent) => "doesn't now say {quoted}"
    :mismatch(:repeated) => "says {quoted} more than once"
    :false_reference => "would have bracketed text that could be taken for a cross-reference"
  }
}

// Returns the paragraphs with the replacements made, in the order given.
fn Section.reworded(self, replacements: [Replacement]) -> List<Paragraph> {
  proved require every each in replacements { each.position < @paragraphs.size }

  var paragraphs = copy @paragraphs
  for each in replacements {
    paragraphs[each.position].prose.replace(each.sought, each.new) catch mismatch {
      fail Refusal.cant_replace(each.drafted, :mismatch(mismatch))
    }
  }

  // Such text would go stale unnoticed, and a bill that was saved with it couldn't be read again.
  for each in replacements {
    if paragraphs[each.position].prose.has_false_reference() {
      fail Refusal.cant_replace(each.drafted, :false_reference)
    }
  }

  paragraphs
}
