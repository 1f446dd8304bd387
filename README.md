# Cemetery Deed Chains

An HTTP service on Postgres for a town clerk's cemetery plots. It records each plot's deeds, reports
the first broken link in its chain of title, and refuses a transfer from anyone but the current
holder. Anyone can search the plots, but only the clerk sees prices and addresses.

## Running it
It needs Postgres 14 or later, and makes its own tables. `HOST` and `PORT` default to 127.0.0.1 and
8080. The clerk's token has at least 16 bytes. Behind a proxy, set `STET_BEHIND_PROXY=https`, or all
visitors count as one address, and share its two turns at the search.

    stet build
    export CLERK_TOKEN=$(openssl rand -hex 16)
    DATABASE_URL=postgres://localhost/deeds tmp/main &

Add a plot, enter the town's original sale, and record a transfer:

    clerk() { curl -s -H "Authorization: Bearer $CLERK_TOKEN" "$@"; }
    clerk 127.0.0.1:8080/plots --json '{"section": "Old North", "row": 2, "number": 7}'
    clerk 127.0.0.1:8080/plots/1/deeds --json \
      '{"grantor": "Town", "grantee": "Ann Lee", "date": "1921-05-01", "price": 25}'
    clerk 127.0.0.1:8080/plots/1/transfers --json \
      '{"grantor": "ann  LEE", "grantee": "Bo Ray", "date": "2026-11-03", "price": 900.50, "address": "9 Elm St"}'

Verify its chain, export the section's holders, and search as a visitor:

    clerk 127.0.0.1:8080/plots/1/chain
    clerk '127.0.0.1:8080/holders.csv?section=old+north'
    curl -s '127.0.0.1:8080/plots?section=old+north&holder=ray&sort=-row,holder'
    curl -sG 127.0.0.1:8080/plots --data-urlencode 'filter=row <= 5 and holder starts_with "bo"'

## Routes
| Route | Who | What it does |
|-|-|-|
| `POST /plots` | Clerk | Adds a plot, with its `section`, `row` and `number` |
| `POST /plots/:id/deeds` | Clerk | Enters an old deed as it was found, even if it breaks the chain. Only deeds of the same day have to be entered in order |
| `POST /plots/:id/transfers` | Clerk | Enters a new deed, or refuses it with 409 and the `code` `not_holder`, `broken_chain` or `before_last_deed` |
| `POST /plots/:id/deeds/:number/void` | Clerk | Takes a mistaken deed out of the chain. It stays on record |
| `GET /plots/:id/deeds` | Clerk | Lists the plot's deeds in order, with the void ones |
| `GET /plots/:id/chain` | Clerk | Gives `{"status": "whole", "holder", "deed"}`, or the first broken link as `{"status": "broken", "deed", "grantor", "expected_grantor"}` |
| `GET /holders.csv?section=…` | Clerk | Exports the section's current holders, with their addresses |
| `GET /plots` | Anyone | Searches plots |
| `GET /healthz` | Anyone | Says whether the service is up |

A deed has a `grantor`, a `grantee`, a `date`, a `price` and optionally the grantee's `address`. The
town is written `Town`. A write that's sent again within a day with the same `Idempotency-Key` header
is done once.

A search takes any of `section`, `row`, `holder` (part of a name), `filter` and `sort`. A filter or a
sort may name `id`, `section`, `row`, `number` and `holder`. A filter has `=`, `!=`, `<`, `<=`, `>`,
`>=`, `in`, `contains`, `starts_with`, `and`, `or` and `not`, and `holder = null` finds the plots whose
chains are broken. A page has up to 100 plots, or `limit`. Pass its `next` as `after` for the next one.

## What's proved, and what's tested
The proofs stop at three places. They take the comparison of two names as given, they can't see what
a SQL statement does, and they don't know which handler a path leads to. Those are only tested.

These are proved of a plot's deeds once they're loaded:
- A chain has every deed that isn't void, once, in order of date and then of entry.
- A chain is called whole exactly when its first grantor is the town and every later one is the
  previous grantee. Otherwise the deed that's reported is the first for which that's false.
- A transfer whose fields are valid is accepted exactly when the chain is whole, its grantor is the
  holder, it's dated from the last deed up to today, and the plot has room for another deed. A
  refusal changes nothing. Working out today's date is only tested.
- After a transfer, the chain is still whole, and the grantee is the only holder.

These are proved of the handlers, up to the rows that they hand over to be saved:
- The handler for transfers only gives a receipt if the grantor is the holder by the loaded deeds,
  and it adds that deed and nothing else. Entering a deed adds just that deed, and voiding marks just
  the one that's named. That a fair request gets through, and a refusal's code, are only tested.
- The handler that verifies a chain returns the verdict on the deeds that it read.
- Every change saves the chain's last grantee as the holder, with their deed's number, or nobody if
  the chain is broken. That goes for any change that's added later too.
- No change removes, alters or renumbers a deed, or undoes its voiding, if the plot's rows agreed
  with each other when they were loaded.
- What a change saves in the plot's own row, which is all that the public searches, is the same
  whatever the prices and addresses are on its deeds, void or not.
- Every route needs the clerk's role, but for the search and the health check, which write nothing.
  That only the clerk's token gives that role is only tested.

The compiler checks that only adding a plot and the proved change write to plots or deeds, and that
a search reaches neither the deeds nor any column of a plot that isn't listed as public.

These are checked on every write:
- The holder that's saved is the one that the saved deeds give. A new plot's holder, the town, isn't
  covered by this or by the proofs, and is only tested.
- The database refuses to delete a deed, or to change one except by voiding it. That's tested for
  each column.

These are only tested:
- That two names are the same if they differ in case or extra spaces, and in nothing more. That's
  compared with a plain version for every Unicode character. NOTES.md has an exception for Turkish.
- That a new name with an invisible character is refused.
- Loading, locking and saving the right plot's deeds, in order of their numbers, and writing replies.
- That only one of several sales at the same moment is accepted, even across two copies of the service.
- That the public is sent the same bytes, refusals included, whatever the price and the address are on
  a latest, earlier, void or broken deed, or if it has no address. How long a reply takes isn't tested.
- The results of a search and the lines of the export, and their order.
- That one address's slow searches don't shut another address out.
- That the service won't start without a token of 16 bytes or more.

The script in test/ needs `python3` and `psql`.
