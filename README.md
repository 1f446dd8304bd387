# Cemetery Deed Chains

An HTTP service on Postgres for a town clerk's cemetery plots. It records each plot's deeds, reports
the first broken link in its chain of title, and refuses a transfer from anyone but the current
holder, who may be several owners with shares. Anyone can search the plots, but only the clerk sees
prices and addresses.

A plot with no deeds shows as the town's. A plot whose chain is broken has no holder, and can't be
transferred until the clerk mends it. The notice leaves such plots out without saying so, and the filter
`holder = null` lists them.

## Running it
It needs Postgres 14 or later, and makes its own tables. `HOST` and `PORT` default to 127.0.0.1 and
8080. The clerk's token has at least 16 bytes. Behind a proxy, set `STET_BEHIND_PROXY=https`, or all
visitors count as one address, and share its two turns at the search.

    stet build
    export CLERK_TOKEN=$(openssl rand -hex 16)
    DATABASE_URL=postgres://localhost/deeds tmp/main &

To upgrade from an older build, stop every copy of it first, since it could change deeds without saving
their owners, or put an old address back on the notice. It won't start again on the upgraded database.
The first start takes longer, since it fills in any line of the notice that went blank when its owner
transferred to herself.

Add a plot, enter the town's original sale, and record a transfer:

    clerk() { curl -s -H "Authorization: Bearer $CLERK_TOKEN" "$@"; }
    clerk 127.0.0.1:8080/plots --json '{"section": "Old North", "row": 2, "number": 7}'
    clerk 127.0.0.1:8080/plots/1/deeds --json \
      '{"grantor": "Town", "grantee": "Ann Lee", "date": "1921-05-01", "price": 25}'
    clerk 127.0.0.1:8080/plots/1/transfers --json \
      '{"grantor": "ann  LEE", "grantee": "Bo Ray", "date": "2026-11-03", "price": 900.50, "address": "9 Elm St"}'

Leave it to two heirs, one of whom sells a sixth of the plot:

    clerk 127.0.0.1:8080/plots/1/transfers --json '{"grantor": "Bo Ray", "date": "2026-12-01", "price": 0,
      "grantees": [{"name": "Cy Ray", "parts": 2, "address": "1 Oak St"}, {"name": "Bo Ray Jr"}]}'
    clerk 127.0.0.1:8080/plots/1/transfers --json \
      '{"grantor": "Cy Ray", "share": "1/6", "grantee": "Di Fox", "date": "2026-12-02", "price": 150}'

Put an owner's address right:

    clerk 127.0.0.1:8080/plots/1/address --json '{"name": "cy ray", "address": "8 Pine Rd"}'

Verify the chain, export the section's holders, and search as a visitor:

    clerk 127.0.0.1:8080/plots/1/chain
    clerk '127.0.0.1:8080/holders.csv?section=old+north'
    curl -s '127.0.0.1:8080/plots?section=old+north&holder=ray&sort=-row,holder'
    curl -sG 127.0.0.1:8080/plots --data-urlencode 'filter=row <= 5 and holder starts_with "bo"'

## Routes
| Route | Who | What it does |
|-|-|-|
| `POST /plots` | Clerk | Adds a plot, with its `section`, `row` and `number` |
| `POST /plots/:id/deeds` | Clerk | Enters an old deed as it was found, even if it breaks the chain. Only deeds of the same day have to be entered in order. One that's already in the chain gets 409 `duplicate_deed` |
| `POST /plots/:id/transfers` | Clerk | Enters a new deed, or refuses it with 409 and the `code` `not_holder`, `share_too_large`, `broken_chain`, `before_last_deed` or `duplicate_deed` |
| `POST /plots/:id/deeds/:number/void` | Clerk | Takes a mistaken deed out of the chain. It stays on record. While later deeds of the same day are in the chain, it's refused with 409 `later_deed_same_day`: void those first, last to first, and enter them again in order |
| `POST /plots/:id/address` | Clerk | Gives the owner with this `name` a new `address` on this plot's notice, and replies with `plot_id`, `name` and `address`, or refuses with 409 `broken_chain` or `not_holder`. The deeds stay as they were entered |
| `GET /plots/:id/deeds` | Clerk | Lists the plot's deeds in order, with the void ones |
| `GET /plots/:id/chain` | Clerk | Gives `{"status": "whole", "holder", "deed"}`, or the first broken link as `{"status": "broken", "deed", "grantor", "expected_grantor"}`, with what the grantor `owned` if they conveyed more |
| `GET /holders.csv?section=…` | Clerk | Exports a line for each of the section's current owners, with their address |
| `GET /plots` | Anyone | Searches plots |
| `GET /healthz` | Anyone | Says whether the service is up |

A deed has a `grantor`, a `grantee`, a `date`, a `price` and optionally the grantee's `address`. The
town is written `Town`. A write that's sent again within a day with the same `Idempotency-Key` header
is done once. A deed may also have:
- `grantees`, in place of `grantee` and `address`: 2 to 20 people, each with a `name`, and optionally
  an `address` and `parts` (1 to 100, or else 1). What's conveyed is divided by their parts.
- `grantors`, in place of `grantor`: 2 to 20 names.
- `share`, only with `grantor`: how much of the whole plot is conveyed, such as `"1/3"`. Without it, a
  deed conveys all that its grantors own.

If a plot has several owners, its `holder` is their names joined by "; ", and its verdict and its
search result also have `owners`, each with a `name` and a `share`.

A search takes any of `section`, `row`, `holder` (part of an owner's name), `filter` and `sort`. A filter or a
sort may name `id`, `section`, `row`, `number` and `holder`. A filter has `=`, `!=`, `<`, `<=`, `>`,
`>=`, `in`, `contains`, `starts_with`, `and`, `or` and `not`, and `holder = null` finds the plots whose
chains are broken. A page has up to 100 plots, or `limit`. Pass its `next` as `after` for the next one.
A filter's `=`, `in`, `contains` and `starts_with` match given text against any one owner, and its
`!=` against all of them. Sorting and other comparisons use the first owner's name.

## Limits
- Two true deeds can't both be entered if they have the same date, price, grantors, grantees, parts and
  share. Where such a pair is already stored, one that's voided can't be entered again.
- A deed that's dated before a change of address needs another change to give a newer address. That goes
  for any deed whose day had ended in every time zone when the change was made.
- The characters that count as invisible are Unicode's default-ignorable ones, such as a zero-width
  space or a soft hyphen, and also U+2800 and U+FFF9 to U+FFFC. A new name or section can't have one,
  except for a joiner or a variation selector after a character outside ASCII.
- The notice puts `'` before a section such as "01", so that a spreadsheet won't change it. A mail merge
  may print that.

## What's proved, and what's tested
The proofs stop at three places. They take the comparison of two names as given, they can't see what
a SQL statement does, and they don't know which handler a path leads to. Those are only tested.

These are proved of a plot's deeds once they're loaded:
- A chain has every deed that isn't void, once, in order of date and then of entry.
- A chain is called whole exactly when each grantor of each deed is an owner at that point, and owns
  at least any share given. Otherwise the first deed for which that's false is reported, with its
  first grantor at fault and what they owned.
- A chain without shares or lists is whole exactly when its first grantor is the town and every later
  one is the previous grantee. The last grantee then owns the whole plot.
- While a chain is whole, the owners' shares add up to exactly one plot, and nobody's is negative. A
  deed takes what it conveys from its grantors alone, and gives it to its grantees alone, in proportion
  to their parts.
- A verdict's `owners` are everyone who has a share, once each and in order of name. Each is spelled
  as on the latest deed to them, and has a fraction that equals their share.
- A transfer whose fields are valid is accepted exactly when the chain is whole, its grantors own
  what it conveys, it's dated from the last deed up to today, the plot has room for another deed, and
  the same one isn't in the chain. A refusal changes nothing. Working out today's date is only tested.
- After a transfer, the chain is still whole, and is the old one with that deed at its end.
- No deed is added while the same one is in the chain. Which deeds are the same is only tested.
- A deed can be voided exactly when it's void already, or no later deed of its day is in the chain. A
  refusal changes nothing.
- If a deed is voided, and then accepted again with any price and addresses, everyone has the share that
  they had, and the chain is as whole or broken as it was. That's proved where the date, names, parts and
  share are typed as before. Another spelling or order is only tested.
- Whoever owns a share after a deed has the address that it gives them, or that a change puts in its
  place. Otherwise they keep the one that they had before it, which is none if they owned nothing.
- A change of address whose fields are valid is accepted exactly when the chain is whole and the name
  is an owner's, however many deeds the plot has. A refusal changes nothing.

These are proved of the routes, up to the rows that they hand over to be saved. Where a rule says that
something stays as it was, it assumes that the plot's stored owners matched its stored deeds and changes
of address.
- A transfer only succeeds if its grantors own what it conveys, and it adds that deed and nothing else.
  Entering a deed adds just that deed, and voiding marks just the one that's named.
- A change of address only succeeds for a current owner, who is then saved with the address that was
  sent. The plot's deeds, names and shares, and its other owners' addresses, stay as they were.
- No deed or void erases the record of a change of address. Until their next change, that owner is saved
  with that address whenever they have a share, so long as each deed that was entered since is void, or
  of a day that had ended. Working out which days had ended is only tested. This leaves out changes that
  an older build stored.
- Verifying a chain gives the verdict on the deeds that were read.
- Every deed, void and change of address saves the owners that the chain leaves and its last deed's
  number, or no owners if the chain is broken.
- None of those writes removes, alters or renumbers a deed, or undoes its voiding.
- Nothing that they save for the public's search depends on any price or address, even a void deed's.
- Every route needs the clerk's role, but for the search and the health check, which write nothing.
  That only the clerk's token gives that role is only tested.

The compiler checks that the tables are only written by adding a plot, by those proved writes, and by an
upgrade's filling in of blank lines, which is proved to leave deeds and changes of address as they were. It
also checks that a search can't reach the deeds, or any column that isn't listed as public.

These are checked on every write:
- The saved owners and their addresses are the ones that the saved deeds and changes of address give.
  Two cases are neither checked nor proved, and are only tested: that the town owns a new plot, and the
  owners that an upgrade fills in or leaves alone.
- The database refuses to delete a deed, or to change one except by voiding it. That's tested for
  each column.

These are only tested:
- That each route lets a fair request through, and gives a refusal the right code. That a change of
  address for the town is refused. The verdict in the reply to a deed or a void, and the list of deeds.
- That two names are the same if they differ in case or extra spaces, and in nothing more. That's
  compared with a plain version for every Unicode character. Case is by Unicode's rules, so "Weiß" is
  "Weiss". NOTES.md has an exception for Turkish.
- That a new name with an invisible character is refused, and so is a blank address, or a list, a share or
  a number of parts that's outside its limits. Reading a share's two numbers from its text.
- That a share is in lowest terms, how several names are joined as a holder, and that a deed of a day that
  hadn't ended can replace a changed address. Those are compared with a plain model, along with verdicts,
  searches and the notice.
- Loading, locking and saving the right plot's deeds, in order of their numbers, and writing replies.
- That sales at the same moment never sell more than the seller has, and that of several copies of a deed
  only one is accepted, even across two copies of the service.
- That a change of address leaves other plots alone, outlasts a restart, and isn't lost when other
  changes and a deed arrive at the same moment, even across two copies. The order of its refusals.
- That the public is sent the same bytes, refusals included, whatever the price and the address are on
  a latest, earlier, void or broken deed, or if it has no address, and whatever the heirs' addresses
  are, and whether or not an address was changed. How long a reply takes isn't tested.
- The results of a search and the lines of the export, and their order.
- That one address's slow searches don't shut another address out.
- That the service won't start without a token of 16 bytes or more.

The script in test/ needs `python3` and `psql`. It includes a plot with nearly 4,000 owners, about as
many as 200 deeds can make. A change to that takes up to about 4 seconds and 400 MB, or 500 MB once
every owner's address has been changed.
