# Reviews

## 2027-01-07, after `replace` was added
**No bug found.**

### What was tried
- A separate model that knows paragraphs by identity, on 2,400 random sessions of 625,000 requests.
  They mixed replacing, striking, inserting, reordering, conforming and tracing, with late drafts,
  brackets, quotes and accents, and a quarter were resumed from a journal. Every answer agreed,
  though refusals' reasons weren't compared, and every saved bill read back the same.
- By hand: blank and padded words, quoted text that looks like a request or a heading, replacements
  that make brackets or quote part of a cross-reference, and the highest revision number.
- Ten streams at once, two of them repeats, with readers and 16 kills. Up to 900 named pipes.
- A journal cut, changed or short of a byte at every offset, and one removed, moved, replaced,
  emptied or opened again while in use. Output to a full disk, or appended to an input.
- A 2 MB paragraph of near misses, 200,000 cross-references in one paragraph, 50,000 clauses in one
  line, and a section of 20,000 paragraphs. Each took under a second.

### For the owner to decide
README.md or NOTES.md gives each of these as meant, but each could hurt a user. The worst are first.
The examples start from this bill:

    Section 1. Duties
    (a) File under [section 2(c)] and pay under [section 2(b)].
    Section 2. Terms
    (a) Keepers.
    (b) Fees.
    (c) Reports.

1. **Old words copied from a fresh fetch can replace a different cross-reference, with no warning.**
   After `in section 2, strike (a)`, `fetch section 1` shows revision 0 and
   `File under [section 2(b)] and pay under [section 2(a)].` A clerk who means the first one sends

       conform in section 1, replace "[section 2(b)]" with "the Code" in (a)

   That's applied, and leaves `File under [section 2(b)] and pay under the Code.` Without `conform`
   it gets `can't find section 2(b) of revision 0`, though those words are there once. The ticket
   says that old words are sought "as it now reads". But the result is right for a clerk who drafted
   that line from the bill as introduced, so it isn't counted as a bug. Adding
   `; citing section 2 revision 1` does what the first clerk meant, but the fetch doesn't show that
   number. Should a cross-reference whose revision isn't given be refused if it reads two ways?
2. **Part of a figure counts as whole words.** Replacing "$30" with "$45" turns `$30,000` into
   `$45,000`, "5 percent" with "7 percent" turns `2.5 percent` into `2.7 percent`, and "30" with
   "60" turns `30½` into `60½`. A soft hyphen splits a word in the same way. That's the ticket's
   rule, but a late draft can then change a figure that another committee has already changed.
3. **Two amendments that don't meet can depend on their order.** After `in section 2, strike (b)`,
   send these two:

       conform in section 2 revision 1, strike (b)
       conform in section 1, replace "[section 2(b), struck]" with "the Code" in (a)

   The second is refused with `more than once`. In the other order both are applied. NOTES.md makes
   this an exception to rule 10, which neither ticket has. Nothing is lost.
4. **You've settled these already,** and they still behave as README.md says. The (c) in
   `[see [section 2(b)] and (c)]`, and "section 2(c)" with no brackets, go out of date silently.
   `replace` is a new way to write either. A journal that has lost its end opens silently, and gives
   out a revision number again. An insertion that's sent again after a restart goes in twice.
