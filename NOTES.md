# Notes

## Open questions about the spec
- **Does a designation still exist once its paragraph has been redesignated?** We say no. If (d) has
  become (c), an amendment drafted before that, which names (d), is refused. It doesn't follow the
  paragraph to (c). It's refused even if the paragraph has since gone back to (d).
- **What becomes of a cross-reference to a struck paragraph?** The strike is applied, and the
  reference is marked as struck in the same step. The other choice was to refuse the strike.
- **What comes after (aa)?** We use (bb), (cc) … (zz), (aaa), as United States bills do, and not
  (ab) as a spreadsheet does.

## Rules that must always hold
1. In every section that I read, designations run from (a) with no gap and no repeat.
2. A position's designation converts back to the same position, past (z) too.
3. My amendment never lands on a paragraph that I didn't mean. If a designation that it names is
   gone, it's refused, and I'm told which one.
4. Every cross-reference that I read names the paragraph that it was written about, or says that
   the paragraph was struck.
5. An amendment is applied whole or not at all, and no paragraph that it didn't strike is lost.
6. However many committees and readers work at once, each gets an answer that they could have got
   by taking turns.
