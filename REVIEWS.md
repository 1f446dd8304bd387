# Reviews

## 2027-01-07, at 9e768ff
No bug was found.

### What was tried
All of it was on the built program, with Postgres.
- 18,000 random deeds, transfers, voids and changes of address on 300 plots, across two servers. After
  each, the verdict, the notice and a search agreed with a model that was written for this review.
- 1,000 random filters and sorts over shared and broken plots, read a page at a time, against a model.
- Up to 150 writes at once on one plot, and 30 callers on separate plots. None was refused or lost.
- Five kills and a cut database connection during 2,000 writes, which were repeated with their keys.
  Each deed was entered once, and each owner had their last address.
- An upgrade from the build without shares. Its 60 plots answered as before, a repeat got its first
  reply, and every owner's address could be changed.
- A stranger, a reused key, misspelled and doubled fields, the edges of dates, prices and shares, odd
  text in names and addresses, and filters on hidden fields.
- Plots with 200 deeds and 4,000 owners, a notice of 300,000 lines, and searches of 50,000 shared plots.

### For the owner to decide
Each of these was seen, and follows the written rules, but could hurt someone. The worst is first.
1. **A notice can go back to an old address, or to a blank, with no warning.** Ann's deed says
   "1 Oak St", and the clerk changes that to "2 New St". Any of these then undoes the change:
   - Her deed is voided and entered again as the paper has it, as when its price was mistyped.
   - An old deed to her is found and entered with "1 Oak St", and it's her latest by date.
   - She transfers the plot to herself and Bo, with no addresses. Her line is then blank, though she
     never stopped being an owner.

   Should a change last for as long as she's an owner?
2. **Two people with one name are one owner.** John Smith and Bo each own half, and Bo transfers his
   half to another John Smith, at another address. One John Smith then holds the whole plot, and the
   first one's address leaves the notice. "Weiß" and "Weiss" are one name too, so either can sell the
   other's plot. Should the clerk be warned when a grantee is already an owner?
3. **A broken plot is left off the notice, and the export doesn't say so.** Ann sold to Bo in 2020. A
   deed from Ann to Cy, dated 2026, is accepted as an old deed, and its reply reports the break. Bo then
   gets no notice. Should the export list the broken plots?
4. **An address can be just a space or a line break.** A change to " " gets 200 and replaces a good
   address, though "" gets 400. Should it be refused, as a blank name is?
5. **An owner can be turned away over how their name was typed.** "O’Neil" with a curly apostrophe gets
   `not_holder` for the plot of "O'Neil", and so does "YILDIZ" for that of "Yıldız".
6. **`like` misses a shared plot's other owners.** On the plot of Ann Lee and Bo Ray,
   `holder starts_with "bo"` finds it, and `holder like "bo%"` doesn't.

### Limits that no real cemetery would reach
- A page of 18 plots, each with 4,000 owners whose names have 200 characters, gets 500 for using too
  much CPU time. A smaller `limit` works.
- Of 20 changes of address at once on a plot of about that size, two got 503, and all took 25 seconds.
