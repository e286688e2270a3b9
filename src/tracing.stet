// Says what has become of the paragraphs of an earlier revision.
part of section

// What has become of each paragraph of the revision `from`, as of the revision `to`.
pub data Trace {
  section: SectionNumber,
  from: Revision,
  to: Revision,
  paragraphs: List<Whereabouts>,
}

pub Trace is Shown {
  fn text(self) -> Text {
    var text = "section {@section} from revision {@from} to {@to}"
    for position, whereabouts in @paragraphs {
      text.add("\n  {designation.label(position)} ")
      text.add(match whereabouts {
        :at(now) => "is now {designation.label(now)}"
        :struck_in(revision) => "was struck in revision {revision}"
      })
    }

    text
  }
}

pub fn Section.traced(self, history: History, revision: Revision) -> Trace {
  require history.latest == @revision
  claim succeeds == (history.first <= revision <= @revision)
  claim if succeeds {
    result.section == @number and result.from == revision and result.to == @revision
  }

  claim if succeeds {
    result.paragraphs.size == history.size_in(revision)
      and every position, now in result.paragraphs {
        now == history.whereabouts(position, revision)
      }
  }

  @check_revision(revision)
  if revision < history.first { fail Refusal.before_history(@number, revision) }
  paragraphs = List.filled_by(history.size_in(revision), at => history.look_up(at, revision))
  Trace { section: @number, from: revision, to: @revision, paragraphs }
}
