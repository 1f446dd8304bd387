# Notes

## Open questions
1. **Who holds a plot whose chain is broken?** SPEC.md doesn't say. For now nobody does: the plot
   can't be transferred, shows no holder in a search, and gets no annual notice, until the clerk
   mends the chain. Trusting the latest deed instead would let a stranger's deed take a plot.
2. **How is a plot split among heirs?** A plot has at most one holder, so heirs are named together
   as one grantee ("Ann Lee and Bo Lee"). A separate deed to each heir shows as a broken link.
3. **How is the town's original sale recognized?** For now its grantor is entered as `Town`,
   whatever the paper says. A chain that begins with anyone else is broken at its first deed.
4. **Does ignoring case cover the Turkish ı and İ?** For now it doesn't: "YILDIZ" isn't "Yıldız", and
   "ipek" isn't "İpek", so the clerk, or a visitor who searches, has to type those letters as the
   holder's deed has them. To match them would also let "Yildiz" sell the plot of "Yıldız", and
   would take a migration.
5. **Should an invisible character in a name be refused, or ignored?** For now a new name that has
   one, such as a pasted zero-width space, is refused, and the clerk types it again. To ignore it
   would take a migration, and could merge two plots or change who holds one.
6. **How recent may an old deed be?** For now any deed can be entered as an old one, even a
   stranger's that's dated today. It can't take the plot, but it breaks the chain until it's voided.
   With a cutoff date, every later deed would have to pass as a transfer.
7. **In what order do deeds of the same day go?** For now it's the order that they were entered in,
   so two that are entered the wrong way round show as a broken link until one is voided and entered
   again. They could be ordered by their names instead, or by a number in the town's register.

## Rules that must always hold
1. Nobody but a plot's current holder can transfer it, and the holder isn't turned away over case
   or extra spaces.
2. A plot never has two holders, even if it's sold twice at the same moment.
3. The clerk is shown the first broken link in a chain, and a chain is called whole only if every
   link from the town's sale onward holds.
4. The public never sees a price or an address, and can't work one out by filtering or sorting.
5. No deed that the clerk has entered is lost or altered, and only the clerk enters one.
6. A section's annual notice lists its current holders, and nobody else.

## Other rules
- The town holds a plot that has no deeds, and a search shows its holder as `Town`. The town may buy
  a plot back. Its plots are left out of the annual notice.
- People are known only by name, so two with the same name are one holder. Accents and punctuation
  count. A name is shown as it was typed on its deed.
- Sections are compared as names are. No two plots have the same section, row and number, and a plot
  can't be changed or removed. Rows and numbers are whole numbers from 0.
- No deed may be dated in the future (400 `future_date`). A date counts as come once it has begun in
  any time zone.
- A price has at most two decimal places, is under a trillion, and is 0 for a gift or an inheritance.
- A name has up to 200 characters on one line, and an address up to 500. A plot takes 200 deeds,
  counting void ones (409 `too_many_deeds`).
- A section, a grantee or an entered deed's grantor gets 400 if it has an invisible character, other
  than a joiner or a variation selector after a character outside ASCII, as in a Persian or Japanese
  name. Those count, as accents do. A name that's already stored with one still works if it's pasted.
- Voiding can't be undone, and voiding twice does no harm. Any deed can be voided, which may break
  the chain or return the plot to its previous holder.
- The notice has a line for each plot, in order of row and number, with the address on the holder's
  own deed, or a blank. To change an address, void that deed and enter it again. A section with no
  plots gets 404.
- A search finds current holders, and not past ones. Ties are in order of section, row and number.
  Names sort by code point without case, so "10" comes before "2", and "É" after "Z".
- A search has at most 50 comparisons and sort keys, of which the order of ties takes three, and 5
  seconds (504). Four run at once, at most two of them from one address, and one that waits 2 seconds
  for its turn gets 429.
