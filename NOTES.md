# Notes

## Open questions
1. **Who holds a plot whose chain is broken?** SPEC.md doesn't say. For now nobody does: the plot
   can't be transferred, shows no holder in a search, and gets no annual notice, until the clerk
   mends the chain. Trusting the latest deed instead would let a stranger's deed take a plot.
2. **How is a plot split among heirs?** A plot has at most one holder, so heirs are named together
   as one grantee ("Ann Lee and Bo Lee"). A separate deed to each heir shows as a broken link.
3. **How is the town's original sale recognized?** For now its grantor is entered as `Town`,
   whatever the paper says. A chain that begins with anyone else is broken at its first deed.

## Rules that must always hold
1. Nobody but a plot's current holder can transfer it, and the holder isn't turned away over case
   or extra spaces.
2. A plot never has two holders, even if it's sold twice at the same moment.
3. The clerk is shown the first broken link in a chain, and a chain is called whole only if every
   link from the town's sale onward holds.
4. The public never sees a price or an address, and can't work one out by filtering or sorting.
5. No deed that the clerk has entered is lost or altered, and only the clerk enters one.
6. A section's annual notice lists its current holders, and nobody else.
