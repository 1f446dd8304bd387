# Reviews
The owner has settled the questions of the two reviews of 2027-01-07. NOTES.md and README.md have the
rules as they are now.

## 2027-01-07, at 9e768ff
No bug was found.

### What was tried
All of it was on the built program, with Postgres.
- 18,000 random deeds, transfers, voids and changes of address on 300 plots, across two servers. After
  each, the verdict, the notice and a search agreed with a model that was written for this review.
- 1,000 random filters and sorts over shared and broken plots, read a page at a time, against a model.
- Up to 150 writes at once on one plot, and 30 callers on separate plots. None was refused or lost.
- Five kills and a cut database connection during 2,000 writes, which were repeated with their keys.
  Each deed was entered once, and each owner had their last address.
- An upgrade from the build without shares. Its 60 plots answered as before, a repeat got its first
  reply, and every owner's address could be changed.
- A stranger, a reused key, misspelled and doubled fields, the edges of dates, prices and shares, odd
  text in names and addresses, and filters on hidden fields.
- Plots with 200 deeds and 4,000 owners, a notice of 300,000 lines, and searches of 50,000 shared plots.

### For the owner to decide
Each of these was seen, and follows the written rules, but could hurt someone. The worst is first.
1. **A notice can go back to an old address, or to a blank, with no warning.** Ann's deed says
   "1 Oak St", and the clerk changes that to "2 New St". Any of these then undoes the change:
   - Her deed is voided and entered again as the paper has it, as when its price was mistyped.
   - An old deed to her is found and entered with "1 Oak St", and it's her latest by date.
   - She transfers the plot to herself and Bo, with no addresses. Her line is then blank, though she
     never stopped being an owner.

   Should a change last for as long as she's an owner?
2. **Two people with one name are one owner.** John Smith and Bo each own half, and Bo transfers his
   half to another John Smith, at another address. One John Smith then holds the whole plot, and the
   first one's address leaves the notice. "Weiß" and "Weiss" are one name too, so either can sell the
   other's plot. Should the clerk be warned when a grantee is already an owner?
3. **A broken plot is left off the notice, and the export doesn't say so.** Ann sold to Bo in 2020. A
   deed from Ann to Cy, dated 2026, is accepted as an old deed, and its reply reports the break. Bo then
   gets no notice. Should the export list the broken plots?
4. **An address can be just a space or a line break.** A change to " " gets 200 and replaces a good
   address, though "" gets 400. Should it be refused, as a blank name is?
5. **An owner can be turned away over how their name was typed.** "O’Neil" with a curly apostrophe gets
   `not_holder` for the plot of "O'Neil", and so does "YILDIZ" for that of "Yıldız".
6. **`like` misses a shared plot's other owners.** On the plot of Ann Lee and Bo Ray,
   `holder starts_with "bo"` finds it, and `holder like "bo%"` doesn't.

### Limits that no real cemetery would reach
- A page of 18 plots, each with 4,000 owners whose names have 200 characters, gets 500 for using too
  much CPU time. A smaller `limit` works.
- Of 20 changes of address at once on a plot of about that size, two got 503, and all took 25 seconds.

## 2027-01-07, at bae587f
No bug was found. This review looked where the one above didn't, and that one's six questions stand.

### What was tried
All of it was on the built program, with Postgres.
- 728 exports, and 59 searches read to their last page, of a section of 3,000 plots during 9,000 writes.
  Each export showed one moment, and no search skipped or repeated a plot.
- An upgrade from the build with shares but no changes of address, by three copies at once. Its 150
  plots answered as before, all 298 addresses could be changed, and the old build wouldn't start again.
- A backup by `pg_dump`, restored to another database and written to. A database with another date
  style, time zone and client encoding. A new token.
- 60 transfers, of which 20 lost the database's reply to their commit. Those got a 503 that says to
  check, and each deed was entered once. A database that went away and came back.
- 40 copies of one transfer at once under one key, and 40 callers adding the same plot. Each was done once.
- 700 strangers at once with slow searches and guessed tokens, and searches that hang up. The clerk and
  another visitor were still answered in under 0.1 seconds.
- Other methods and spellings of the clerk's paths, bodies that aren't JSON or UTF-8, blank search
  fields, damaged `after` values, and filters that are very long or deep, or name the search's own joins.
- Line breaks, quotes and formulas in the notice. Names that grow when their case is folded, parts of
  Greek and Korean names, and `%` and `_` in a search. Dates back to the year 1.

### For the owner to decide
Each of these was seen, and could hurt someone. The worst is first.
1. **Correcting a deed can give half a plot to someone who sold it, and the chain is still "whole".**
   Ann and Bo each own half. On one day Ann transfers to Bo, and then Bo to Cy, who holds it all. Ann's
   deed has the wrong price, so the clerk voids it and enters it again. It now comes last in its day, so
   Bo and Cy each own half. Bo gets a notice, and his sale to Di is accepted. With one owner, the same
   correction breaks the chain. The cure is to void that day's later deeds and enter them again too,
   and nothing tells the clerk so. Should a corrected deed keep its place?
2. **A deed for a share that's entered twice conveys twice.** Ann owns a plot, and her deed of "1/2" to
   Bo is sent twice without an `Idempotency-Key`. Both get 201, Bo holds the whole plot, and Ann leaves
   the notice. Should the clerk be warned of a deed that's the same as one in the chain?
3. **A plot whose old deeds aren't entered yet looks unsold.** The public sees the holder "Town", and a
   transfer from the town is accepted. Entering its sale of 1920 then breaks the chain. Should a plot
   with no deeds be shown as not yet checked?
4. **A few characters that may show as nothing are still accepted in a name.** "Ann Lee" followed by
   U+2800, the blank Braille pattern, gets 201, and Ann Lee then gets `not_holder`. So it is with
   U+FFFC, U+FFF9, and a joiner after "José". A name of just U+2800 is accepted too. NOTES.md allows
   the joiner, but could be read to rule out the rest. The tests take "invisible" to mean Unicode's
   default-ignorable characters, which those aren't. Should they be refused?
5. **The notice puts a `'` before some sections.** "01", "1-2" and "3/4" are exported as `'01`, `'1-2`
   and `'3/4`, so that a spreadsheet won't change them. A mail merge would print it, and neither
   README.md nor NOTES.md says so. Is that wanted?
6. **`/healthz` says "ok" while the database is down,** though searches, verdicts and exports get 503.
   And with a `CLERK_TOKEN` that ends in a line break, the service starts, but the clerk gets 401.
   Should either be reported?

### Limits that no real cemetery would reach
- On a plot with 200 deeds, a void is accepted and may break the chain, and the deed can't be entered again.
