# Notes

## Open questions
- **What counts as a mention of a parameter?** The spec doesn't say. Here it's a name between
  backticks, since renaming bare words would wreck a sentence about a parameter called `a` or `to`.
  An old name that's left anywhere else in inherited text gets a warning.
- **Should inherited examples be renamed too?** They aren't, since a name in an example is usually
  the example's own variable. They get the same warning.

## Rules that must always hold
1. Nothing that I write can end the comment early, or swallow the code after it.
2. Nothing that I write can start a tag that I didn't ask for.
3. My parameters are documented in the signature's order, under the names that they have now.
4. Inherited text never replaces what I wrote for this declaration.
5. An inherited mention of a parameter names my parameter at the same position.
6. My examples keep their line breaks.
7. I'm warned of each part that's undocumented, and of any text of mine that's left out.
