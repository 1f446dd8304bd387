# Notes

## Rules that must always hold
1. Nobody but a plot's current owners can transfer it, and an owner isn't turned away over case or
   extra spaces. No transfer conveys more than its grantors own, or takes anything from anyone else.
2. A plot never has two holders, though its one holder may be several owners together. While a chain
   is whole, its owners' shares add up to exactly one plot, even when deeds arrive at once.
3. The clerk is shown the first broken link in a chain, and a chain is called whole only if every
   link from the town's sale onward holds.
4. The public never sees a price or any owner's address, and can't work one out by filtering or
   sorting.
5. No deed that the clerk has entered is lost or altered, and only the clerk enters one.
6. A section's annual notice lists its current owners, and nobody else.
7. A change of address moves only that owner's notice for that plot, even if someone of the same name
   owns another. It changes nobody's share.
8. An accepted change of address isn't lost when the service restarts, or when another change or a
   deed for that plot arrives at the same moment. Nor is it undone by a deed to that owner whose day
   had already ended, unless the change was stored before the service kept that day.
9. Voiding a deed, and then entering it again with the same date, people and shares, never changes who
   owns what.
10. No deed is accepted while the same one is in the chain, even if both arrive at once.
11. A change that the clerk is told was accepted is saved just as it was checked, and nothing else on
    that plot changes with it.

## Other rules

### Chains
- The town begins with the whole plot, so a chain that begins with anyone else is broken at its first
  deed. It may buy back a plot or a share.
- A link holds if each grantor is an owner at that point, and owns at least any `share` given. A
  grantee adds to a share that they have, and may be one of the grantors. Someone who is left with
  nothing is no longer an owner. Shares are exact, and are shown in lowest terms.
- Any deed can be entered as an old one, however recent it is.
- To tell whether two deeds are the same, names match as usual and in any order, parts left out are 1,
  "2/4" is "1/2", and addresses don't count. Parts of 2 and 2 aren't 1 and 1, and "1/1" isn't a share
  left out.
- Voiding can't be undone, and voiding twice does no harm. It may break the chain or return the plot to
  its previous holder. A later deed of the same day stops it even on a broken chain.

### Names
- People are known only by name, so two with the same name are one owner. Case is by Unicode's rules,
  so "Weiß" is "Weiss", but that doesn't cover the Turkish ı and İ: "YILDIZ" isn't "Yıldız". Accents,
  punctuation, joiners and variation selectors count. What's typed as one name stays one name, even
  "Ann Lee and Bo Lee" or "Ann Lee; Bo Lee". Sections are compared as names are.
- An owner's name is spelled as on the latest deed to them.
- Names sort by code point without case, so "10" comes before "2", and "É" after "Z". That's their order
  in a search, in a plot's `holder` and `owners`, and on the notice.
- A transfer's grantors and the name in a change of address may have invisible characters, so that a
  name that's stored with one can be pasted. An old deed's grantors may not.

### The notice
- It has a line for each owner but the town, in order of row, number and name. A section with no plots
  gets 404.
- An owner's address is the latest that a deed in the chain gave them, or a blank. They keep it through
  any deed that leaves them with a share and gives them no other. A deed that leaves them with nothing
  clears it, changed or not, however late that deed is found.

  After a change of address, each deed to that owner that the change covers counts as giving the new
  address, even one that gave none. It covers the deeds that were then in the chain. It also covers any
  that's entered afterward, by either route, if its date had ended in every time zone when the change
  was made, which is at noon UTC on the next day. A change that was stored before the service kept that
  day covers only the first kind. A second change replaces the first.

### What's refused
- No two plots have the same section, row and number, and a plot can't be changed or removed. Rows and
  numbers are whole numbers from 0.
- A name has up to 200 characters on one line, and a list has no name twice.
- An address has up to 500 characters, and may have several lines. It can't have a NUL, or nothing but
  white space, control characters and invisible characters (400 with its `field`).
- No deed may be dated in the future (400 `future_date`). A date counts as come once it has begun in
  any time zone.
- A price has at most two decimal places, is under a trillion, and is 0 for a gift or an inheritance.
- A `share` is two numbers in digits alone, with 1 ≤ top ≤ bottom ≤ 10000.
- A plot takes 200 deeds, counting void ones (409 `too_many_deeds`), and any number of changes of
  address.
- An invalid field, or a change of address for the town, gets 400 before an unknown plot gets 404. The
  rest are in this order, where they apply: `broken_chain`, `not_holder`, `share_too_large`,
  `before_last_deed`, `future_date`, `too_many_deeds` and `duplicate_deed`.
- A write that's repeated with its `Idempotency-Key` gets 409 `already_done` if its first reply was
  over 1 MiB, which takes a plot with hundreds of owners.

### Lists and searches
- The list of deeds shows each as it was entered, so "2/12" isn't reduced there, `parts` that were left
  out stay out, and a change of address doesn't show.
- A search finds current owners, and not past ones, and shows a plot once. A filter may have `holder` on
  either side of its comparison. Ties are in order of section, row and number. A plot with no holder
  sorts last, or first when descending.
- A search has at most 50 comparisons and sort keys, of which the order of ties takes three, and 5
  seconds (504). Four run at once, at most two of them from one address, and one that waits 2 seconds
  for its turn gets 429.
