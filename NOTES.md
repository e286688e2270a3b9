# Notes

## Open questions about the spec
- **Does a designation still exist once its paragraph has been redesignated?** We say no. If (d) has
  become (c), an amendment drafted before that, which names (d), is refused. It doesn't follow the
  paragraph to (c). It's refused even if the paragraph has since gone back to (d).
- **What becomes of a cross-reference to a struck paragraph?** The strike is applied, and the
  reference is marked as struck in the same step. The other choice was to refuse the strike.
- **Must an amendment that's been answered as applied outlive a crash?** It doesn't. The bill is
  held in memory until the session ends, so a session that's killed or interrupted, or whose answers
  can't be written, saves nothing. A new session from the same bill then gives out the same revision
  numbers again, so a draft against a lost revision can land on the wrong paragraph, against rule 3.
  The other choice is to save each amendment before it's answered.
- **May one amendment reorder a paragraph and insert after it?** We refuse it, so that takes two
  amendments. A redesignation that only closes up or makes room is fine. The other choice was to
  have the new paragraph travel with it, which would move paragraphs that the amendment doesn't
  name.
- **What comes after (aa)?** We use (bb), (cc) … (zz), (aaa), as United States bills do, and not
  (ab) as a spreadsheet does.

## Rules that must always hold
1. In every section that I read, designations run from (a) with no gap and no repeat.
2. A position's designation converts back to the same position, past (z) too.
3. My amendment never lands on a paragraph that I didn't mean. If a designation that it names is
   gone, it's refused, and I'm told which one.
4. Every cross-reference that I read names the paragraph that it was written about, or says that
   the paragraph was struck. So does every designation in bracketed text.
5. An amendment is applied whole or not at all, and no paragraph that it didn't strike is lost.
6. However many committees and readers work at once, each gets an answer that they could have got
   by taking turns.

## Other rules
- Every designation in an amendment, including those in the text that it inserts, means the
  paragraph that had it before the amendment. So new text can't cite a paragraph that the same
  amendment inserts. Only what follows `as` is a new designation.
- A stated redesignation moves just the paragraphs that it names. The others go where closing up
  puts them, and if that makes a gap or a repeat, the amendment is refused. To swap two paragraphs,
  redesignate both.
- New paragraphs after the same one go in the order given.
- Striking (b) and inserting after (b) in one amendment replaces it. The new (b) is a different
  paragraph, so references to the old one are marked as struck.
- An amendment has at most one clause for each section, and strikes or redesignates a paragraph at
  most once.
- A section's revision doesn't change when only its cross-references are updated.
- A saved bill keeps its revision numbers. A session that starts from it refuses designations from
  any earlier revision.
- A bill may begin with a section of more than 1,000 paragraphs. It can be amended, but can't grow,
  even back to the size that it had. Nothing else has a limit.
- Sections are never added, removed or renumbered, and one may be left with no paragraphs. Their
  numbers needn't be consecutive.
- Brackets that open with "section", "sections", "sec.", "secs." or "§" and then a number or a
  designation, in any case or spacing, have to be a cross-reference. So a bill or an amendment with
  `[Section 2(d)]` or `[ section 2(d)]` is rejected. Extra spaces around the number are dropped.
- Bracketed text ends with its paragraph or heading, but may run over several lines of the title.
  Whatever is spelled like a designation counts as one there, so `[26 U.S.C. 501(c)]` and
  `[lamp(s)]` are rejected, even in a bill that was saved earlier.
- A cross-reference that's written as struck is taken at its word, even if that paragraph is still
  there or its section never was.
- A bill that starts with a gap, a repeat or a broken cross-reference is rejected. So is a
  cross-reference in a title or a heading, a line of the title that begins with a designation, and
  any control character but a tab.
- A named pipe's stream ends when its writers close it. A file is read only as far as it went when
  the session opened it, so a committee that's still writing has to use a pipe.
- If a stream can't be read, the others carry on, and the final bill is printed and not saved. It's
  also printed if saving it fails. `--out` can't be one of the inputs.
- A pipe can only be given once, by whatever name. A file that's given twice is served twice.
