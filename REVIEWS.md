# Reviews

## 2027-01-07, a second review of the same program
**One bug found.** This review looked where the one below didn't.

### Bug: a file of requests that's saved during the session has an amendment applied in part
The bill is example/bill. The fetches and the slow reader only keep the session busy, as a pager
would. The clerk adds a comment to the file and saves it in place, as `>` or `cp` does.

    fetches() { yes 'fetch bill' | head -n 2000; }
    strike='in section 2, strike (c) through (e)'
    { fetches; echo "$strike"; } > drafts
    (tmp/main example/bill drafts --out final; echo "exit $?") | (sleep 2; tail -n 2) &
    sleep 1
    { fetches; echo '# Approved.'; echo "$strike"; } > drafts
    wait

**The right answer:** either (c), (d) and (e) are all struck, as both versions of the file say, or
none is and the session reports the file. It does that for one that has become shorter, with exit 2
and nothing saved. Rule 5 in NOTES.md says that an amendment is applied whole or not at all.

**What it did:** it answered `drafts:2002: applied: section 2 revision 1`, exited with 0 and saved a
bill with only (c) struck. "Lamp" and "Dusk" are still there. Neither version had that amendment.

The same kind of save also repeats and loses amendments. A file had 900 lines of
`in section 2, insert first "Grant 000 is made."`, numbered to 899, and was run with a journal and
no slow reader. After the first answer, it was saved with one more such line at the top. Grant 084
went in twice and Grant 899 never did, though each is once in both versions. The exit code was 0.

NOTES.md says that a file is read only as far as it went when it was opened, so a committee that's
still writing has to use a pipe. That warns that later lines are left out, but not that finished
ones are cut, repeated or lost, and README.md has no warning. A file that's removed, or replaced by
a rename, is served correctly.

### What was tried
- Files of requests that were cut, rewritten, renamed over or removed while in use. Requests from a
  terminal, a socket and a partly read file, and more files than may be open.
- 40 sessions of nine streams on real threads, with up to 300 sections, whose citers grow until an
  amendment holds the whole bill. In 2,040 whole bills, after 54,890 applied amendments, every
  cross-reference was right, and each amendment was wholly there or wholly absent.
- Every Unicode character in an amendment. Those that are accepted, apart from `[`, went through a
  journal and a saved bill, as did a line of 160 MB. Bills with a byte-order mark and CR LF.
- A journal written by the build from before conforming, and one that fails while pipes are idle.
- Closed standard streams, large answers to a slow reader, and pipes that stalled for 11 minutes.
- 50,000 amendments to a section of 1,000 long paragraphs, which took 14 to 34 s and 14 MB, and 15 s
  to resume. Bills of 3,000 and 200,000 sections that cite each other.

### For the owner to decide
None of these is counted as a bug. The worst are first.

1. **A bill that comes through a pipe and is cut short is accepted.**
   `tmp/main <(head -c 400 example/bill) --out final` exits with 0, and saves a bill that ends
   `(e) "Dusk" is half an hour after`. A request that's cut like that is refused. README.md only
   offers pipes for requests. Should a piped bill have to end with a newline too?
2. **One line can still hold a section for minutes.** Each replacement takes time for its whole
   paragraph. A line of 2 MB that put 1 MB in a paragraph and then made 28,000 replacements there
   took 102 s. Changing 2,000 figures in a paragraph of 53 KB took 0.4 s, so no clerk should meet
   this. But you had a line of 4 MB mended before, and wanted no other limit.
3. **Thousands of streams are slow.** 19,000 amendments took 17 s with a file for each, and 0.1 s
   in one file. 1,000 files of 100 requests took 8 s.
4. **With `2>&1` into a pipe, an error can land inside a long answer.** With a folder among the
   streams, `markup: "..": it's a folder` came in the middle of a fetched paragraph of 300 KB.
   Answers never mixed with each other.

## 2027-01-07, after `replace` was added
**No bug found.**

### What was tried
- A separate model that knows paragraphs by identity, on 2,400 random sessions of 625,000 requests.
  They mixed replacing, striking, inserting, reordering, conforming and tracing, with late drafts,
  brackets, quotes and accents, and a quarter were resumed from a journal. Every answer agreed,
  though refusals' reasons weren't compared, and every saved bill read back the same.
- By hand: blank and padded words, quoted text that looks like a request or a heading, replacements
  that make brackets or quote part of a cross-reference, and the highest revision number.
- Ten streams at once, two of them repeats, with readers and 16 kills. Up to 900 named pipes.
- A journal cut, changed or short of a byte at every offset, and one removed, moved, replaced,
  emptied or opened again while in use. Output to a full disk, or appended to an input.
- A 2 MB paragraph of near misses, 200,000 cross-references in one paragraph, 50,000 clauses in one
  line, and a section of 20,000 paragraphs. Each took under a second.

### For the owner to decide
README.md or NOTES.md gives each of these as meant, but each could hurt a user. The worst are first.
The examples start from this bill:

    Section 1. Duties
    (a) File under [section 2(c)] and pay under [section 2(b)].
    Section 2. Terms
    (a) Keepers.
    (b) Fees.
    (c) Reports.

1. **Old words copied from a fresh fetch can replace a different cross-reference, with no warning.**
   After `in section 2, strike (a)`, `fetch section 1` shows revision 0 and
   `File under [section 2(b)] and pay under [section 2(a)].` A clerk who means the first one sends

       conform in section 1, replace "[section 2(b)]" with "the Code" in (a)

   That's applied, and leaves `File under [section 2(b)] and pay under the Code.` Without `conform`
   it gets `can't find section 2(b) of revision 0`, though those words are there once. The ticket
   says that old words are sought "as it now reads". But the result is right for a clerk who drafted
   that line from the bill as introduced, so it isn't counted as a bug. Adding
   `; citing section 2 revision 1` does what the first clerk meant, but the fetch doesn't show that
   number. Should a cross-reference whose revision isn't given be refused if it reads two ways?
2. **Part of a figure counts as whole words.** Replacing "$30" with "$45" turns `$30,000` into
   `$45,000`, "5 percent" with "7 percent" turns `2.5 percent` into `2.7 percent`, and "30" with
   "60" turns `30½` into `60½`. A soft hyphen splits a word in the same way. That's the ticket's
   rule, but a late draft can then change a figure that another committee has already changed.
3. **Two amendments that don't meet can depend on their order.** After `in section 2, strike (b)`,
   send these two:

       conform in section 2 revision 1, strike (b)
       conform in section 1, replace "[section 2(b), struck]" with "the Code" in (a)

   The second is refused with `more than once`. In the other order both are applied. NOTES.md makes
   this an exception to rule 10, which neither ticket has. Nothing is lost.
4. **You've settled these already,** and they still behave as README.md says. The (c) in
   `[see [section 2(b)] and (c)]`, and "section 2(c)" with no brackets, go out of date silently.
   `replace` is a new way to write either. A journal that has lost its end opens silently, and gives
   out a revision number again. An insertion that's sent again after a restart goes in twice.
