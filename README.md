# markup

Applies many committees' amendments to one bill in parallel, while readers fetch it. No reader sees
a gap, a repeated designation or a cross-reference that's out of date.

    stet build
    tmp/main example/bill example/commerce example/finance example/reader

The first file is the bill. Each of the others is one committee's or reader's requests, and may be
a named pipe, or `-` for standard input. All are served at once, each in its own order, and each
line is answered on standard output as it's done:

    example/commerce:1: applied: section 2 revision 1
    example/commerce:4: refused: can't find section 2(d) of revision 0

When they've all ended, the final bill is printed, or saved with `--out FILE`. The exit code is 0 if
every request was carried out, 1 if any was refused or not understood, 2 for a bad bill, option or
file, and 3 if output couldn't be written.

## The bill
A bill has an optional title, and then sections with one paragraph on each line, as in
[example/bill](example/bill). After (z) come (aa), (bb) and so on.

Write a cross-reference in brackets: `[section 2(d)]`. It follows its paragraph, and becomes
`[section 2(d), struck]` if that's struck. Another spelling, such as `[Section 2(d)]`, is rejected,
since it would go out of date. Other text, such as "section 501(c) of the Code", is left alone.

## Requests
    fetch bill
    fetch section 2
    in section 2, strike (c) and redesignate (d) through (f) as (c) through (e)
    in section 2 revision 1, insert after (b) "A ""pier"" is part of a harbor."
    in section 1, strike (b); in section 2 revision 2, strike (e) through (f)
    in section 1, insert first "See [section 2(c)]."; citing section 2 revision 3

An amendment is one line, and is applied whole or not at all. Paragraphs close up or make room by
themselves, so `redesignate` is optional, unless it's to reorder them. Blank lines, and lines that
begin with `#`, are skipped.

Each amendment to a section gives it a new *revision*, which is printed in its heading. Give the
revision that you drafted against, for each section that you amend or cite. If you don't, it's 0,
the bill as introduced. If a paragraph that you name has been struck or redesignated since then,
the amendment is refused with that designation. Fetch the section, and draft it again.

## What's proved, and what's tested
Proved, for every call that returns:
- A position's letters convert back to that position, and no position has a second spelling.
- A change to a section is refused if it strikes, redesignates or inserts after a designation that's
  gone, and a "can't find" refusal gives one such designation.
- A change never lets an earlier revision's designation pass to a different paragraph.
- A change keeps the text of each paragraph that it doesn't strike, in a place of its own, and obeys
  each redesignation that it states.
- When a section is told how another's paragraphs moved, each of its references to them follows its
  paragraph or is marked as struck, and its other text stays as it was.

A section can't hold a gap or a repeat, since its designations are worked out from its paragraphs'
order when it's printed.

Only tested:
- Reading and printing bills and requests, and the command itself.
- That a sound amendment is accepted, where new paragraphs go, and that the rest keep their order.
- That every section which refers to an amended one is updated in the same step, and that a refused
  amendment changes nothing.
- That concurrent answers match some order of the calls. That's checked against a plain model in
  simulation, and test/stress.py checks what readers get on real threads.
