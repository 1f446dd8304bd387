# Notes

## Open questions
- Should a change of address outlast a sale that's only found later? Ann's address is changed, and a deed
  dated today then gives her a further share, with no address. If the clerk then finds that she sold all
  that she had in 1990, her line goes blank, since today's deed made her an owner anew. Rule 11 could be
  read to forbid that. Another change puts it right.

## Rules that must always hold
1. Nobody but a plot's current owners can transfer it, and an owner isn't turned away over case or
   extra spaces. No transfer conveys more than its grantors own, or takes anything from anyone else.
2. A plot never has two holders, though its one holder may be several owners together. While a chain
   is whole, its owners' shares add up to exactly one plot, even when deeds arrive at once.
3. The clerk is shown the first broken link in a chain, and a chain is called whole only if every
   link from the town's sale onward holds.
4. The public never sees a price or any owner's address, and can't work one out by filtering or
   sorting.
5. No deed that the clerk has entered is lost or altered, and only the clerk enters one.
6. A section's annual notice lists its current owners, and nobody else.
7. A change of address moves only that owner's notice for that plot, even if someone of the same name
   owns another. It changes nobody's share.
8. An accepted change of address isn't lost when the service restarts, or when another change or a
   deed for that plot arrives at the same moment.
9. Voiding a deed, and then entering it again with the same date, people and shares, never changes who
   owns what.
10. No deed is accepted while the same one is in the chain, even if both arrive at once.
11. A change of address is never undone by a deed whose day had already ended, unless the change was
    stored before the service kept that day.

## Other rules
- The town is entered as `Town`, whatever the paper says. It begins with the whole plot, so a chain
  that begins with anyone else is broken at its first deed. It may buy back a plot or a share, and
  gets no annual notice.
- A link holds if each grantor is an owner at that point, and owns at least any `share` given. A
  grantee adds to a share that they have, and may be one of the grantors. Someone who is left with
  nothing is no longer an owner. Shares are exact, and are shown in lowest terms.
- A broken chain has no holder and no owners. The plot can't be transferred, and gets no annual
  notice, until the clerk mends the chain.
- Any deed can be entered as an old one, however recent it is. Deeds of the same day go in the order
  that they were entered.
- Two deeds are the same if they have the same date, price, grantors, grantees, parts and share. Names
  match as usual and in any order, parts left out are 1, "2/4" is "1/2", and addresses don't count.
  Parts of 2 and 2 aren't 1 and 1, and "1/1" isn't a share left out. 409 `duplicate_deed` comes after
  every other refusal.
- People are known only by name, so two with the same name are one owner. Accents and punctuation
  count, and ignoring case doesn't cover the Turkish ı and İ: "YILDIZ" isn't "Yıldız". What's typed
  as one name stays one name, even "Ann Lee and Bo Lee" or "Ann Lee; Bo Lee".
- An owner's name is spelled as on the latest deed to them. With several owners, the holder is their
  names in the order that a search sorts names, joined by "; ".
- Sections are compared as names are. No two plots have the same section, row and number, and a plot
  can't be changed or removed. Rows and numbers are whole numbers from 0.
- No deed may be dated in the future (400 `future_date`). A date counts as come once it has begun in
  any time zone.
- A price has at most two decimal places, is under a trillion, and is 0 for a gift or an inheritance.
- `grantors` and `grantees` each have 2 to 20 people, with no name twice, and `parts` is 1 to 100. A
  `share` is two numbers in digits alone, with 1 ≤ top ≤ bottom ≤ 10000. The list of deeds shows each
  as it was entered, so "2/12" isn't reduced there, and `parts` that were left out stay out.
- A write that's repeated with its `Idempotency-Key` gets 409 `already_done` if its first reply was
  over 1 MiB, which takes a plot with hundreds of owners.
- A name has up to 200 characters on one line, and an address up to 500. A plot takes 200 deeds,
  counting void ones (409 `too_many_deeds`).
- An address may have several lines. One with nothing but white space, control characters and invisible
  characters gets 400 with its `field`. One that's already stored like that stays as it is.
- A section, a grantee or an entered deed's grantor gets 400 if it has an invisible character, other
  than a joiner or a variation selector after a character outside ASCII, as in a Persian or Japanese
  name. Those count, as accents do. A name that's already stored with one still works if it's pasted.
- Voiding can't be undone, and voiding twice does no harm. It may break the chain or return the plot to
  its previous holder. A deed can't be voided while a later one of the same day is in the chain, even a
  broken chain (409 `later_deed_same_day`).
- The notice has a line for each owner but the town, in order of row, number and name. An owner's
  address is the latest that a deed gave them, or a blank. Anyone who owns a share both before and
  after a deed keeps their address, changed or not, unless it gives them another. A deed that leaves
  them with nothing clears it. A section with no plots gets 404.
- After a change of address, the notice is addressed as if every deed to that owner that was then in
  the plot's chain had given the new address, even one that gave none. The same goes for a deed to them
  that's entered afterward, by either route, if its date had ended in every time zone when the change was
  made. A date ends there at noon UTC on the next day. Any other deed gives its own address or none, and
  a second change replaces the first. The list of deeds still shows each address as it was entered.
- A change that was stored before the service kept its day covers no deed that's entered afterward.
- An upgrade fills in a line that an older build blanked over a deed from an owner to herself. It changes
  no other address, and nobody's share.
- A change of address is refused, in this order, for a missing or invalid field or the name Town
  (400), an unknown plot (404), a broken chain (409 `broken_chain`) and anyone who isn't a current
  owner (409 `not_holder`). Its name is matched as a transfer's grantor is. There's no limit on
  changes, and they don't count among a plot's 200 deeds.
- A search finds current owners, and not past ones, and shows a plot once. Ties are in order of
  section, row and number. Names sort by code point without case, so "10" comes before "2", and "É"
  after "Z". A plot with no holder sorts last, or first when descending.
- `holder=` matches part of any one owner's name. A filter that compares `holder` with given text, on
  either side, by `=`, `in`, `contains` or `starts_with` matches if any one owner does, and `!=` if
  none has that name. Sorting and other comparisons, such as `like`, use the first owner's name.
- A search has at most 50 comparisons and sort keys, of which the order of ties takes three, and 5
  seconds (504). Four run at once, at most two of them from one address, and one that waits 2 seconds
  for its turn gets 429.
