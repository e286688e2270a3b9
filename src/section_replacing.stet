// What an amendment's replacements do to a section's text.
part of section

// Replaces the words `sought` in the paragraph at `position`.
pub data Replacement { position: Position, sought: Prose, new: Prose, drafted: Quotation }

pub spec fn Replacement.cites(self, cited: Citation) -> Bool {
  @sought.pieces.has(:reference(cited)) or @new.pieces.has(:reference(cited))
}

// A replacement's old words and their paragraph, as its drafter wrote them. A refusal gives these,
// since conforming may change the designations in either.
pub data Quotation { words: Text, paragraph: Citation, revision: Revision }

pub type ReplacementFault = mismatch(Mismatch) | false_reference

fn Quotation.complaint(self, fault: ReplacementFault) -> Text {
  quoted = "\"{@words.replace("\"", "\"\"")}\""
  "{@paragraph} of revision {@revision} " + match fault {
    :mismatch(:absent) => "doesn't now say {quoted}"
    :mismatch(:repeated) => "says {quoted} more than once"
    :false_reference => "would have bracketed text that could be taken for a cross-reference"
  }
}

// Says that `after` is `before` with each of the paragraph's replacements made in turn, and with
// nothing else changed. So putting their old words back, from the last to the first, gives
// `before`.
pub spec fn results_from_replacing(
  before: [u8],
  after: [u8],
  position: Int,
  replacements: [Replacement],
) -> Bool {
  last = replacements.last() else return after == before
  earlier = replacements[..replacements.size - 1]
  if last.position != position {
    return results_from_replacing(before, after, position, earlier)
  }

  (sought, new) = (last.sought.spelled(), last.new.spelled())
  any at in 0..=after.size {
    prose.is_at(new, after, at)
      and results_from_replacing(
        before,
        prose.spliced(after, at, new.size, sought),
        position,
        earlier,
      )
  }
}

// Says that `after` is the text that the change leaves in the paragraph at `position`.
pub spec fn Change.leaves_text(self, position: Int, before: Prose, after: Prose) -> Bool {
  results_from_replacing(before.spelled(), after.spelled(), position, @replacements)
    and (@replaces_words_in(position) or after == before)
}

pub spec fn Change.quotes(self, drafted: Quotation) -> Bool {
  any each in @replacements { each.drafted == drafted }
}

// Returns the paragraphs with the replacements made, in the order given.
fn Section.paragraphs_with_replacements(self, change: Change) -> List<Paragraph> {
  proved require every each in change.replacements { each.position < @paragraphs.size }

  claim if fails {
    fails Refusal.cant_replace(drafted, _) and change.quotes(drafted)
  }

  claim if succeeds {
    result.size == @paragraphs.size and every at, paragraph in result {
      paragraph.designated_in == @paragraphs[at].designated_in
        and change.leaves_text(at, @paragraphs[at].prose, paragraph.prose)
    }
  }

  claim if succeeds {
    every at, paragraph in result {
      not change.replaces_words_in(at) or not paragraph.prose.has_false_reference()
    }
  }

  claim if succeeds {
    every at, paragraph in result {
      every number: SectionNumber {
        if paragraph.prose.refers_to(number) {
          @paragraphs[at].prose.refers_to(number)
            or any each in change.replacements { each.new.refers_to(number) }
        }
      }
    }
  }

  var paragraphs = copy @paragraphs
  for index, each in change.replacements {
    invariant paragraphs.size == @paragraphs.size
    invariant every at, paragraph in paragraphs {
      before = @paragraphs[at].prose.spelled()
      results_from_replacing(before, paragraph.prose.spelled(), at, change.replacements[..index])
    }

    paragraphs[each.position].prose.replace(each.sought, each.new) catch mismatch {
      fail Refusal.cant_replace(each.drafted, :mismatch(mismatch))
    }
  }

  // Such text would go stale unnoticed, and a bill that was saved with it couldn't be read again.
  for each in change.replacements {
    if paragraphs[each.position].prose.has_false_reference() {
      fail Refusal.cant_replace(each.drafted, :false_reference)
    }
  }

  paragraphs
}
