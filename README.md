# markup

When several committees amend one bill at the same time, a clerk has to strike, insert and reletter
paragraphs, and correct every cross-reference to them. markup does that job. It applies all of the
committees' amendments as they arrive, while readers fetch the bill. No reader sees a skipped or
repeated letter, or a cross-reference that's out of date.

Before you rely on it, read [Limits and warnings](#limits-and-warnings).

## A first run
Run `stet build` once in this folder, which makes the program `tmp/main`. This is the example bill:

```console
$ cat example/bill
A bill to light the harbors.

Section 1. Duties
(a) The keeper shall tend each lamp, as defined in [section 2(d)].
(b) The keeper shall sound the horn, as defined in [section 2(c)].

Section 2. Definitions
(a) A "harbor" is a sheltered anchorage.
(b) A "keeper" is an officer of a harbor.
(c) A "horn" is a fog signal.
(d) A "lamp" is a light that can be seen at sea.
(e) "Dusk" is half an hour after sunset.
(f) "Dawn" is half an hour before sunrise.
```

The letter that begins a paragraph, such as (c), is its *designation*. A *cross-reference*, such as
`[section 2(d)]`, points to a paragraph by its section and designation.

The Commerce Committee has sent two amendments, each on one line:

```console
$ cat example/commerce
in section 2, strike (c) and redesignate (d) through (f) as (c) through (e)

# This is refused: the (d) of revision 0 is gone, though another paragraph now has that letter.
in section 2, strike (d)
```

Give the program the bill and then the amendments. It answers each one, with its file and line
number, and then prints the amended bill:

```console
$ tmp/main example/bill example/commerce
example/commerce:1: applied: section 2 revision 1
example/commerce:4: refused: can't find section 2(d) of revision 0
A bill to light the harbors.

Section 1 (revision 0). Duties
(a) The keeper shall tend each lamp, as defined in [section 2(c)].
(b) The keeper shall sound the horn, as defined in [section 2(c), struck].

Section 2 (revision 1). Definitions
(a) A "harbor" is a sheltered anchorage.
(b) A "keeper" is an officer of a harbor.
(c) A "lamp" is a light that can be seen at sea.
(d) "Dusk" is half an hour after sunset.
(e) "Dawn" is half an hour before sunrise.
```

"Horn" is gone, and the paragraphs after it have closed up. In section 1, the reference to "lamp"
has followed it to (c), and the reference to "horn" is marked as struck.

Each heading now shows a *revision*, which counts the amendments to that section. Revision 0 is the
bill as introduced, and an amendment is read against that unless it says otherwise. So the second
amendment meant the (d) that was "lamp". That has moved, so the amendment was refused, and didn't
strike "Dusk" by mistake.

## Running a session
    tmp/main BILL [REQUESTS...] [--out FILE] [--journal FILE]

One run of the program is a *session*. Each file after the bill has one committee's or reader's
requests, and may be a named pipe, or `-` for standard input. All are served at once, each in its
own order, so answers to different files can come in any order. When they've all ended, the final
bill is printed, or saved with `--out FILE`:

    tmp/main example/bill example/commerce example/finance example/reader --out final

For real work, add `--journal FILE`, or [a crash loses everything](#resuming-after-a-crash).

The exit code is 0 if every request was carried out, 1 if any was refused or not understood, 2 for a
bad bill, option or file, and 3 if output or the journal couldn't be written. Answers go to standard
output. Errors go to standard error, each on its own line and between answers, even with `2>&1`.

## Writing a bill
A bill has an optional title, and then sections with one paragraph on each line. After (z) come
(aa), (bb) and so on.

Write a cross-reference in brackets, as in `[section 2(d)]`. It follows its paragraph, and becomes
`[section 2(d), struck]` if that's struck. Any other designation in brackets is rejected, since it
would go out of date, as in `[Section 2(d)]`, `[see section 2(d)]` or `[subsection (d)]`. `[sic]`,
`[Reserved (2027)]` and `[see [section 2(d)]]` are fine.

## Writing requests
Each request is one line. Blank lines, and lines that begin with `#`, are skipped. Any one of these
can be sent to the example bill as it was introduced:

    fetch bill
    fetch section 2
    trace section 2
    in section 2, strike (c) and redesignate (d) through (f) as (c) through (e)
    in section 2, insert after (b) "A ""pier"" is part of a harbor."
    in section 1, insert first "See [section 2(c)]."
    in section 1, strike (b); in section 2, strike (e) through (f)
    in section 2, replace "half an hour" with "an hour" in (e)
    conform in section 2, strike (d)

An amendment is applied whole or not at all. It has a *clause* for each section that it amends, with
`;` between them. Inside quotes, `""` stands for one quote.

Paragraphs close up or make room by themselves, so `redesignate` is optional, unless it's to reorder
them. An amendment can't insert after a paragraph that it reorders. New paragraphs after the same
one go in the order given.

### Giving a revision
Give the revision that you drafted against for each section that you amend, and use `citing` to give
it for any other that you cite. If a paragraph that you name has been struck or redesignated since
that revision, the amendment is refused with that designation. Fetch the section and draft it again,
or [conform it](#conforming).

```console
$ tmp/main example/bill - --out final <<'END'
in section 2, strike (a)
in section 2, strike (e)
in section 2 revision 1, strike (e)
in section 1, insert first "See [section 2(c)]."; citing section 2 revision 2
fetch section 1
END
-:1: applied: section 2 revision 1
-:2: refused: can't find section 2(e) of revision 0
-:3: applied: section 2 revision 2
-:4: applied: section 1 revision 1
-:5: fetched
  Section 1 (revision 1). Duties
  (a) See [section 2(c)].
  (b) The keeper shall tend each lamp, as defined in [section 2(c)].
  (c) The keeper shall sound the horn, as defined in [section 2(b)].
```

### Replacing words
`replace` changes a few words, and leaves the paragraph in its place. It's still the same paragraph
to whatever cites it, conforms to it or traces it, and earlier drafts that name it still apply.

Both texts are quoted like inserted text, lose the spaces at their ends, and can't be blank. The old
words are sought in the paragraph as it now reads, with exact case and spacing. They have to be
there just once:

```console
$ tmp/main example/bill - --out final <<'END'
in section 2, replace "half an hour" with "an hour" in (e)
in section 2, replace "half an hour" with "ten minutes" in (e)
in section 2, replace "sunset" with "sunset, and lasts an hour" in (e)
in section 2, replace "an hour" with "two hours" in (e)
END
-:1: applied: section 2 revision 1
-:2: refused: section 2(e) of revision 0 doesn't now say "half an hour"
-:3: applied: section 2 revision 2
-:4: refused: section 2(e) of revision 0 says "an hour" more than once
```

A match can't begin or end between two letters or digits, so "30" isn't in "300". **Part of a figure
doesn't match,** so "$30" isn't in `$30,000`, nor "30" in `30½`. A fraction counts as a digit, and
so does a `,` `.` `:` or `/` with a digit directly on each side. A soft hyphen counts as a letter.

Several replacements in one paragraph are made in the order given. The amendment may also
redesignate that paragraph or insert after it, but can't strike it. It's refused if its replacements
would leave bracketed text that a bill can't have, as replacing "sic" with "see (c)" would in
`[sic]`.

**A cross-reference is matched whole or not at all,** so "(c)" isn't in `[section 2(c)]`. To change
one, quote all of it. In the old words as in the new, it's read in the revision that you give for
its section, and is refused like one in inserted text if its paragraph has moved since.

### Conforming
To *conform* an amendment is to bring it up to date with those that came before it. Begin the line
with `conform`, and each designation that it strikes, replaces words in, inserts after or cites
means the paragraph that had it in the revision given, wherever that is now. If one of those
paragraphs has been struck, the amendment is refused:

```console
$ tmp/main example/bill - --out final <<'END'
in section 2, strike (c)
conform in section 2, strike (d)
conform in section 2, insert after (c) "A ""bell"" is a fog signal."
END
-:1: applied: section 2 revision 1
-:2: applied: section 2 revision 2
-:3: refused: section 2(c) of revision 0 was struck in revision 1
```

That covers the whole line. New cross-references get today's designations, and a run such as
`(c) through (e)` means just the paragraphs that were in it then.

Redesignations are judged against the revision given. If they only closed up or made room there,
they're dropped, and the section closes up as it now stands. A clause that reorders is refused with
`can't find` if any paragraph that it strikes, redesignates, replaces words in or inserts after has
moved.

A cross-reference in a replacement's old words is conformed only if the line names its section, by
`in` or `citing`, with or without a revision. Otherwise you may have copied it from any fetch, so
it's refused if its paragraph has been redesignated since revision 0, even back again, and isn't
struck:

```console
$ tmp/main example/bill - --out final <<'END'
in section 2, strike (a)
conform in section 1, replace "[section 2(c)]" with "the Code" in (a)
conform in section 1, replace "[section 2(c)]" with "the Code" in (a); citing section 2 revision 1
END
-:1: applied: section 2 revision 1
-:2: refused: section 2(c) has moved, so say which revision of section 2 you're citing
-:3: applied: section 1 revision 1
```

### Tracing
`trace section 2`, or `trace section 2 revision 1`, says what became of each paragraph of that
revision, which is 0 unless it's given. It changes nothing, and doesn't list later paragraphs.

```console
$ tmp/main example/bill - --out final <<'END'
in section 2, strike (b)
trace section 2
END
-:1: applied: section 2 revision 1
-:2: traced: section 2 from revision 0 to 1
  (a) is now (a)
  (b) was struck in revision 1
  (c) is now (b)
  (d) is now (c)
  (e) is now (d)
  (f) is now (e)
```

Conforming and tracing can use any revision since the bill started, and with a journal that holds
across restarts.

## Resuming after a crash
A *journal* is a file that records each amendment. With `--journal FILE`, an amendment is safely on
disk before any answer shows it, so it outlives a kill or a power cut. To resume, give the same bill
and the same journal:

    tmp/main example/bill - --journal day1 --out final    # This is interrupted.
    tmp/main example/bill - --journal day1 --out final    # This carries on.
    tmp/main example/bill --journal day1                  # This prints the bill so far.

The session carries on as if it had never stopped, but doesn't repeat earlier answers or count them
in its exit code. If FILE is missing or empty, it starts from the bill.

A journal is refused, with exit code 2 and no file changed, if it was started from a different bill,
isn't a journal, is damaged, is in use, or is also an input or `--out`. To start from a saved bill,
use a new journal.

A journal from an older version resumes to the same text, or is refused in the same way if it has an
amendment that would now be refused, such as one that replaced part of a figure.

## Limits and warnings
### Crashes and saved bills
- **Without `--journal`, a crash or an interruption loses everything,** even amendments that were
  answered as applied. The next session then gives their revision numbers to other texts.
- **An amendment that's sent again is a new amendment,** so an insertion may go in twice. Don't give
  a resumed session the files of requests that it has already had. An amendment that wasn't answered
  is wholly there or wholly absent, so fetch its section before you send it again.
- **A journal that has lost its end isn't refused,** since it can't be told from one that a crash
  cut off. A partial copy, an older backup, or one whose last record has disk sectors that read as
  zeros opens with the amendments that are left. The lost revision numbers are then given to other
  texts.
- **A journal's folder has to be writable and have room,** since each session begins by replacing
  the journal with a fresh copy.
- **A saved bill keeps its revision numbers, but has no history.** So a revision from before it was
  saved gets `can't find`, even with `conform` or `trace`.

### Cross-references
- **Text outside brackets is never updated,** since it may be about another law. That goes for
  "section 501(c) of the Code", but also for "section 2(d)" with no brackets.
- **Nested brackets aren't matched.** Bracketed text runs from a `[` to the next `]`, with no other
  `[` between. So the (c) in `[see (c) and [section 2(d)]]` and the (e) in
  `[see [section 2(d)] and (e)]` are outside it. They're accepted, and can go out of date.
- **A cross-reference that you copy from a fetch can be misread.** With `conform`, new words and
  inserted text are always conformed, and so are old words whose section is named. With no revision
  they're read in revision 0, and may mean another paragraph. So copy from `fetch bill`, and give
  the revision that it shows for the cited section.
- **A conforming amendment depends on the order if its old words cite a section that it doesn't
  name.** It's applied if it comes before the one that moves the cited paragraph, and refused after
  it. Name the section to avoid that.
- **Two struck cross-references that are printed alike can't be told apart,** so an amendment that
  quotes one may depend on the order.

### Figures
- **A figure is only what [Replacing words](#replacing-words) says it is.** So "5 percent" is still
  in `.5 percent`, "10" in `10²`, and "30" in `30 000`, `30 1/2` and `30-40`.
- **A space ends a figure,** so "$30" is still in `$30 million`.

### Files and pipes
- **A file of requests is read once,** when the session opens it, and that version is served. Saving
  over it, appending to it or removing it later changes nothing, so a committee that's still writing
  has to use a pipe.
- **Don't start a session during a save,** since a half-written file looks finished.
- **In a pipe, a request has to end with a newline,** since otherwise its writer may have died
  partway. So does a bill, or it's rejected as `cut short`, with exit code 2, before any request is
  served. A regular file needs no last newline.
- **A piped bill that's cut just after a newline looks whole,** and is accepted without its later
  lines.

### Size and speed
- **A section can't grow past 1,000 paragraphs,** counted as it now stands, even with `conform`. A
  bill may begin with a longer one, which can be amended, but can't grow, even back to the size that
  it had. Nothing else has a limit on its size.
- **Each replacement takes time for its whole paragraph.** 1,000 in a paragraph of 1 MB take about 4
  seconds.
- **With a journal, amendments are applied one at a time,** and answers wait for the disk.
- **Files of requests and the history stay in memory.** The history of 50,000 small amendments to a
  section of 1,000 paragraphs takes well under 100 MB.

## What's proved, and what's tested
A rule that's *proved* has been checked by the compiler for every possible bill and amendment. One
that's *tested* has been tried on many examples, and could still fail on another.

These are proved:
- A printed section runs from (a), with no letter skipped or repeated.
- An amendment without `conform` is refused if a paragraph that it amends has moved or been struck
  since the revision that it gives.
- A refused amendment changes no section, and amending a section loses no paragraph that wasn't
  struck.
- Whenever a section's cross-references are updated for an amendment, each one follows its paragraph
  or is marked as struck.
- No answer is printed until the journal, if there is one, has been saved.

The proofs take the program's work one step at a time. **That the steps add up is only tested.** So
it's only tested that the whole bill's cross-references are right after any series of amendments,
that conforming finds the paragraphs that the drafter saw, that a trace agrees with a fetch, and
that every answer stays true through a crash.

It's also only tested that bills and requests are read correctly, that a replacement matches only
whole words and figures, and that committees who work at once get answers that they could have got
by taking turns.

### In detail
The rest of this page is for a programmer. The proofs are about calls that return. Those about the
bill start from a bill or an amendment that has been read, and end with a section's printed text.

Proved of designations:
- A position's letters convert back to that position, and no position has a second spelling.
- A printed section is its heading and then one line for each paragraph, designated in order from
  (a) with no gap and no repeat. Each cross-reference is printed with the designation that it holds.

Proved of a change to one section, as drafted or once it's conformed:
- It's refused if it strikes, redesignates, replaces words in or inserts after a designation that's
  gone, and a "can't find" refusal gives one such designation.
- Otherwise it's accepted, unless it's against a revision that's still to come, its redesignations
  would make a gap or a repeat, it inserts after a paragraph that it reorders, it would grow the
  section past 1,000 paragraphs, the revision number can't go any higher, or one of its replacements
  is refused.
- It never leaves the section with more than 1,000 paragraphs and more than it had.
- It never lets an earlier revision's designation pass to a different paragraph, and a paragraph
  that it doesn't move stays open to earlier drafts.
- It keeps each paragraph that it doesn't strike, in a place of its own, and obeys each
  redesignation that it states. The paragraphs that it doesn't redesignate keep their order.
- A kept paragraph's text changes only by the replacements that name it. Each in turn puts its new
  words at one place where its old words stood, and leaves the rest of the text as it was. That it
  matches only whole words and figures, and is refused unless there's just one match, is only
  tested.
- Each new paragraph arrives once, and nothing else is added. It comes just after the paragraph that
  it names, or in that one's place if that's struck. Several there go in the order given.

Proved of an amendment across sections:
- A refused amendment changes no section. An accepted one updates each section that it amends,
  once, and has first checked each cross-reference that it quotes, unless it's marked as struck.
- Each section has a list of those that refer to it. The list starts complete, never shrinks, and
  gains each section whose new text refers to it. No section comes to refer to it another way.
- Once the new text is in, each section on that list is told, once, how the paragraphs moved.
- When a section is told how another's paragraphs moved, each of its references to them follows its
  paragraph or is marked as struck, and its other text stays as it was.

Proved of conforming and tracing:
- Each amendment's moves go into its section's history. For each paragraph of each earlier revision,
  the history then says where those moves sent it, or which revision struck it.
- A trace lists every paragraph of its revision, in order, with just what the history has for it.
- A conformed clause that doesn't reorder strikes, replaces words in and inserts after exactly the
  paragraphs that the history finds for its designations, with the same quoted text, and
  redesignates none. One that reorders keeps its instructions, and is refused if a paragraph that
  they name has moved.
- Otherwise a clause can be conformed unless its revision is still to come, it names a paragraph
  that its revision didn't have, its redesignations would have been refused then, or a paragraph
  that it strikes, replaces words in or inserts after has been struck.
- Each quoted cross-reference that isn't marked as struck gets the designation that the history
  finds for it, and the conformed amendment is the one that's applied.
- An amendment isn't conformed if its old words cite a section that it doesn't name, unless that
  paragraph has had its designation ever since revision 0. Which sections a line names is only
  tested, and so is that this refuses nothing else.

Proved of the journal:
- An answer is worked out before the journal is saved, and isn't printed unless that succeeds.
- A refused amendment is never queued for the journal, and an applied one is queued once.
- A save takes all that's queued, and only succeeds once that has been written and synced.
- A resumed session doesn't rewrite a journal before reading it, or after finding it unusable, and
  doesn't start until the fresh copy is saved. That it applies every amendment in the journal, and
  that the fresh copy keeps them all, is only tested.

Checked at run time, where only a bug could fail the check, and would end the session:
- An amendment touches only the sections whose locks it holds.
- A cross-reference that follows its paragraph names one that the section had.
- A section's history is at the section's revision whenever it's used, and the moves that it's told
  of fit the section.
- A replacement doesn't cut a cross-reference in two.
- A heading or a paragraph has no line break, which the proof about printing relies on.
- Only one stream writes to the journal at a time.

Only tested:
- Reading bills and requests. That includes telling a cross-reference from other text, rejecting its
  near misses and other designations in brackets, refusing a line or a bill that was cut short, and
  refusing a very long run without using up memory.
- That a file of requests which changes while in use is served as one version, or else reported.
- That a replacement is refused if it would leave bracketed text that a bill can't have, and isn't
  refused without cause.
- Which revision a quoted cross-reference is checked against or conformed from, if it's into a
  section that the amendment doesn't amend.
- Joining sections into a whole bill, the wording and indenting of answers, and the command itself.
  That includes keeping errors out of answers.
- That conforming amendments which don't meet leave the same paragraphs in any order, and that
  whatever is applied without `conform` is applied the same way with it.
- Which reason a conforming amendment is refused with, the memory that history takes, and that it
  carries on from a journal.
- That a whole amendment is accepted if each of its changes and quoted cross-references is sound.
- That amendments are recorded in the order they were applied, that a journal reads back as it was
  written, and which journals are refused. A simulation kills sessions, cuts their power and fails
  their disks, and test/journal.py kills real ones. No real power cut was tried.
- That an amendment and its cross-references change in one step, and that concurrent answers match
  some order of the calls. That's checked against a plain model in simulation, and test/stress.py
  checks what readers get on real threads.

### Where the checks are
The claims that are proved stand beside the code in src/, and `stet prove` proves them. The tests of
the whole command are in src/command/, with a file for each subject, and the scripts in test/ try
the built program. `stet test --scripts` runs them all, and the examples on this page too.
