# Notes

## Rules that must always hold
1. In every section that I read, designations run from (a) with no gap and no repeat.
2. A position's designation converts back to the same position, past (z) too.
3. My amendment strikes, replaces words in, inserts after and cites exactly the paragraphs that I
   saw, or is refused. If a designation that it names is gone, it's refused, and I'm told which one,
   unless I asked for it to be conformed to wherever that paragraph has moved.
4. Every cross-reference that I read names the paragraph that it was written about, or says that
   the paragraph was struck. So does every designation in bracketed text.
5. An amendment is a whole line that I wrote. Each time that I send it, it's either applied whole
   and once, losing no paragraph that it didn't strike, or else changes nothing, now or after a
   restart.
6. However many committees and readers work at once, each gets an answer that they could have got
   by taking turns, and a trace agrees with what a fetch at that moment would show.
7. With a journal, whatever I've been told is applied, or have read, is still so after any crash,
   and no revision number that I've seen ever means another text. A journal that loses its end in
   some other way isn't covered.
8. Whatever would be applied without `conform` is applied the same way with it.
9. Take conforming amendments against one revision that reorder nothing, where no two strike,
   replace words in, insert after or cite the same paragraph, or both insert first in a section.
   If each would be applied alone, then short of the size limit all are applied, and leave the same
   paragraphs in the same order, whichever comes first. There are two exceptions. Old words with a
   struck cross-reference may be left in their paragraph more than once by another's strike. Old
   words that cite a section which their line doesn't name are refused once that paragraph moves.
10. A replacement changes only the words that I quoted, and never part of a figure, as README.md
    defines one. It's then still the same paragraph, to whatever cites it, conforms to it or traces
    it.

## Other rules
These are the ones that neither SPEC.md nor README.md gives.

### Bills
- A bill that starts with a gap, a repeat or a broken cross-reference is rejected. So is a
  cross-reference in a title or a heading, a line of the title that begins with a designation, and
  any control character but a tab.
- Sections are never added, removed or renumbered, and one may be left with no paragraphs. Their
  numbers needn't be consecutive.
- Brackets that open with "section", "sections", "sec.", "secs." or "§" and then a number or a
  designation, in any case or spacing, have to be a cross-reference. So a bill or an amendment with
  `[Section 2]` or `[ section 2(d)]` is rejected. Extra spaces around the number are dropped.
- Bracketed text ends with its paragraph or heading, but may run over several lines of the title.
  Whatever is spelled like a designation counts as one there, so `[26 U.S.C. 501(c)]` and
  `[lamp(s)]` are rejected, even in a bill that was saved earlier.
- A cross-reference that's written as struck is taken at its word, with or without `conform`, even
  if that paragraph is still there or its section never was.

### Amendments
- An amendment has at most one clause for each section, and strikes or redesignates a paragraph at
  most once.
- Every designation in an amendment, including those in the text that it quotes, means the
  paragraph that had it before the amendment. So new text can't cite a paragraph that the same
  amendment inserts. Only what follows `as` is a new designation.
- A draft that names a paragraph which has since been redesignated is refused, even if the paragraph
  has gone back to that designation. With `conform`, that only goes for a clause that reorders.
- A stated redesignation moves just the paragraphs that it names. The others go where closing up
  puts them, and if that makes a gap or a repeat, the amendment is refused. To swap two paragraphs,
  redesignate both.
- An amendment that inserts after a paragraph may still redesignate it, if that only closes up or
  makes room.
- Striking (b) and inserting after (b) in one amendment gives a new (b). That's a different
  paragraph, so references to the old one are marked as struck.
- A section's revision doesn't change when only its cross-references are updated.
- A clause that only inserts first names no designation, so it can be against a revision from before
  the bill was saved.

### Replacing words
- To a replacement, letters, digits and fractions are those of any script. An accent or other
  combining mark counts as a letter, and the fraction slash (U+2044) as a digit.
- Matches that overlap each count, so "that that" is more than once in "that that that".
- Replacing words with the same words is applied, and makes a new revision.
- Brackets are checked once all of an amendment's replacements are made, and not after each.

### Conforming
- A conforming clause that reorders gets `can't find`, and not `was struck`, for a struck paragraph
  that it strikes, redesignates, replaces words in or inserts after.
- A conforming clause's redesignations have to name paragraphs that its revision had, even if
  they're then dropped. A clause that's left with nothing to do still makes a new revision.
- A conformed insertion goes directly after its paragraph, ahead of any inserted there since.

### Files and pipes
- A named pipe's stream ends when its writers close it.
- A pipe can only be given once for requests, by whatever name. A file that's given twice is served
  twice.
- A bill or a file of requests that changes in the moment that it's being read counts as one that
  can't be read, unless it only gains whole lines, which are then read too. Standard input that's a
  partly read file, or is open for writing, can't even gain lines in that moment.
- A bill from a terminal, a socket or a device counts as piped, and an empty one as cut short.
- If a stream can't be read, the others carry on, and the final bill is printed and not saved. It's
  also printed if saving it fails. `--out` can't be one of the inputs.
- An error waits for the answers that are ahead of it, however slowly they're read, even if standard
  error goes elsewhere. So does the end of a session whose journal can't be written.

### The journal
- A journal belongs to its bill from the first session, even if nothing is amended. Two bills are
  the same if they'd be printed the same, so blank lines, indents and line endings don't matter.
- A journal has to be a regular file. A folder, a pipe or a device "isn't a journal" (exit 2).
  One that can't be created or opened for writing gives exit 3, before any request is read.
- A symbolic link to a journal is followed. Another hard link to it keeps the journal as it was
  before the next session, like a backup.
- If the journal can't be written, the final bill is neither printed nor saved.
- What a crash left of a journal's last record is dropped without a message. It may be cut short, or
  have whole 512-byte sectors of zeros. Any other bytes there count as damage.
