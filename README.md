# Cemetery Deed Chains

This is an HTTP service for a town clerk who keeps the records of cemetery plots. The clerk enters each
plot's deeds, and the service follows its chain of title from the town's original sale. It reports the
first broken link, and refuses a transfer from anyone but the current holder, who may be several owners
with shares. It also exports each section's owners and their addresses for the annual notice. Anyone can
search the plots, but only the clerk sees prices and addresses.

A plot with no deeds shows as the town's, even if its old deeds just haven't been entered yet. A plot
whose chain is broken has no holder, and can't be transferred until the clerk mends it. **The notice
leaves broken plots out without saying so.** Before you send it, list them by searching for
`holder = null`.

## Try it
Run these commands in one shell, from this folder. They need `curl`, `openssl` and an installed Postgres.
The first ones build the service, start it on a new, empty database of its own, and wait until it's up.

    stet build
    export CLERK_TOKEN=$(openssl rand -hex 16)
    DATA=$(mktemp -d) DATABASE_URL= kit/bin/with-database tmp/main > tmp/service.log 2>&1 &
    curl -s --retry 60 --retry-delay 1 --retry-connrefused -o /dev/null 127.0.0.1:8080/healthz
    clerk() { curl -s -w '\n' -H "Authorization: Bearer $CLERK_TOKEN" "$@"; }

Add a plot, and enter the town's original sale. Each reply is shown after a `#`.

    clerk 127.0.0.1:8080/plots --json '{"section": "Old North", "row": 2, "number": 7}'
    # {"id":1,"section":"Old North","row":2,"number":7}
    clerk 127.0.0.1:8080/plots/1/deeds --json \
      '{"grantor": "Town", "grantee": "Ann Lee", "date": "1921-05-01", "price": 25}'
    # {"plot_id":1,"deed":1,"chain":{"status":"whole","holder":"Ann Lee","deed":1}}

The next deed that you find is from Bo Ray, though nothing shows how he got the plot. It's entered, and
reported as a broken link. The plot then has no holder.

    clerk 127.0.0.1:8080/plots/1/deeds --json \
      '{"grantor": "Bo Ray", "grantee": "Cy Fox", "date": "1980-03-10", "price": 400}'
    # {"plot_id":1,"deed":2,"chain":{"status":"broken","deed":2,"grantor":"Bo Ray","expected_grantor":"Ann Lee"}}
    clerk -G 127.0.0.1:8080/plots --data-urlencode 'filter=holder = null'
    # {"items":[{"id":1,"section":"Old North","row":2,"number":7,"holder":null}]}

Entering the missing deed mends the chain. Case and extra spaces in a name don't matter.

    clerk 127.0.0.1:8080/plots/1/deeds --json \
      '{"grantor": "ann  LEE", "grantee": "Bo Ray", "date": "1950-06-01", "price": 0}'
    # {"plot_id":1,"deed":3,"chain":{"status":"whole","holder":"Cy Fox","deed":2}}

A new transfer from Bo Ray is refused with 409, since he has sold the plot. Cy Fox can leave it to two
heirs.

    clerk 127.0.0.1:8080/plots/1/transfers --json \
      '{"grantor": "Bo Ray", "grantee": "Di Orr", "date": "2026-11-03", "price": 900.50}'
    # {"error":"the grantor isn't the plot's current holder","code":"not_holder"}
    clerk 127.0.0.1:8080/plots/1/transfers --json '{"grantor": "Cy Fox", "date": "2026-12-01", "price": 0,
      "grantees": [{"name": "Ed Fox", "parts": 2, "address": "1 Oak St"}, {"name": "Flo Fox"}]}'
    # {"plot_id":1,"deed":4,"chain":{"status":"whole","holder":"Ed Fox; Flo Fox","deed":4,"owners":[{"name":"Ed Fox","share":"2/3"},{"name":"Flo Fox","share":"1/3"}]}}

Give an owner an address, and export the section for the notice.

    clerk 127.0.0.1:8080/plots/1/address --json '{"name": "flo fox", "address": "8 Pine Rd"}'
    # {"plot_id":1,"name":"Flo Fox","address":"8 Pine Rd"}
    clerk '127.0.0.1:8080/holders.csv?section=old+north'
    # section,row,number,holder,address
    # Old North,2,7,Ed Fox,1 Oak St
    # Old North,2,7,Flo Fox,8 Pine Rd

A visitor needs no token to search, and sees no price or address. The last command stops the service.

    curl -s -w '\n' '127.0.0.1:8080/plots?section=old+north&holder=flo&sort=-row,holder'
    # {"items":[{"id":1,"section":"Old North","row":2,"number":7,"holder":"Ed Fox; Flo Fox","owners":[{"name":"Ed Fox","share":"2/3"},{"name":"Flo Fox","share":"1/3"}]}]}
    kill $!

## Running it for the town
Make a database on Postgres 14 or later, as with `createdb deeds`, and start `tmp/main` with its address
in `DATABASE_URL`, such as `postgres://localhost/deeds`. The service makes its own tables. `CLERK_TOKEN`
needs at least 16 bytes, and `HOST` and `PORT` default to 127.0.0.1 and 8080. Behind a proxy, set
`STET_BEHIND_PROXY=https`, or all visitors count as one address, and share its two turns at the search.

## Routes
| Route | Who | What it does |
|-|-|-|
| `POST /plots` | Clerk | Adds a plot, with its `section`, `row` and `number` |
| `POST /plots/:id/deeds` | Clerk | Enters an old deed as it was found, even if it breaks the chain. Only deeds of the same day have to be entered in order. One that's already in the chain gets 409 `duplicate_deed` |
| `POST /plots/:id/transfers` | Clerk | Enters a new deed, or refuses it with 409 and the `code` `not_holder`, `share_too_large`, `broken_chain`, `before_last_deed` or `duplicate_deed` |
| `POST /plots/:id/deeds/:number/void` | Clerk | Takes a mistaken deed out of the chain. It stays on record. While later deeds of the same day are in the chain, it's refused with 409 `later_deed_same_day`: void those first, last to first, and enter them again in order |
| `POST /plots/:id/address` | Clerk | Gives the owner with this `name` a new `address` on this plot's notice, and replies with `plot_id`, `name` and `address`, or refuses with 409 `broken_chain` or `not_holder`. The deeds stay as they were entered |
| `GET /plots/:id/deeds` | Clerk | Lists the plot's deeds in order, with the void ones |
| `GET /plots/:id/chain` | Clerk | Gives `{"status": "whole", "holder", "deed"}`, or the first broken link as `{"status": "broken", "deed", "grantor", "expected_grantor"}`, with what the grantor `owned` if they conveyed more |
| `GET /holders.csv?section=…` | Clerk | Exports a line for each of the section's current owners, with their address |
| `GET /plots` | Anyone | Searches plots |
| `GET /healthz` | Anyone | Says whether the service is up |

A deed has a `grantor`, a `grantee`, a `date`, a `price` and optionally the grantee's `address`. The
town is written `Town`. A write that's sent again within a day with the same `Idempotency-Key` header
is done once. A deed may also have:
- `grantees`, in place of `grantee` and `address`: 2 to 20 people, each with a `name`, and optionally
  an `address` and `parts` (1 to 100, or else 1). What's conveyed is divided by their parts.
- `grantors`, in place of `grantor`: 2 to 20 names.
- `share`, only with `grantor`: how much of the whole plot is conveyed, such as `"1/3"`. Without it, a
  deed conveys all that its grantors own.

If a plot has several owners, its `holder` is their names joined by "; ", and its verdict and its
search result also have `owners`, each with a `name` and a `share`.

A search takes any of `section`, `row`, `holder` (part of an owner's name), `filter` and `sort`. A filter or a
sort may name `id`, `section`, `row`, `number` and `holder`. A filter has `=`, `!=`, `<`, `<=`, `>`,
`>=`, `in`, `contains`, `starts_with`, `and`, `or` and `not`. A page has up to 100 plots, or `limit`.
Pass its `next` as `after` for the next one.
A filter's `=`, `in`, `contains` and `starts_with` match given text against any one owner, and its
`!=` against all of them. Sorting and other comparisons use the first owner's name.

## Limits
- Two true deeds can't both be entered if they have the same date, price, grantors, grantees, parts and
  share. Where such a pair is already stored, one that's voided can't be entered again.
- A deed that's dated before a change of address needs another change to give a newer address. That goes
  for any deed whose day had ended in every time zone when the change was made.
- The characters that count as invisible are Unicode's default-ignorable ones, such as a zero-width
  space or a soft hyphen, and also U+2800 and U+FFF9 to U+FFFC. A new name or section can't have one,
  except for a joiner or a variation selector after a character outside ASCII.
- The notice puts `'` before a section such as "01", so that a spreadsheet won't change it. A mail merge
  may print that.
- A change to a plot with nearly 4,000 owners, about as many as 200 deeds can make, takes up to about
  4 seconds and 400 MB, or 500 MB once every owner's address has been changed.

## What's proved, and what's only tested
The proofs are about a plot's deeds once they're loaded, up to the rows that are handed over to be saved.
They take the comparison of two names as given. That comparison, the SQL, the routing, the checks on
fields, the codes and wording of replies, the search's results, and all races and restarts are only
tested. So is that each route lets a fair request through. A proof that something stays as it was assumes
that the plot's stored owners matched its stored deeds and changes of address.

The numbers are those of the rules in NOTES.md.

| Rule | Proved | Only tested |
|-|-|-|
| 1. Transfers | A valid one is accepted exactly when the chain is whole, its grantors own what it conveys, it's dated from the last deed to today, it isn't a duplicate, and the plot has room. It adds that deed alone, and takes from nobody but its grantors. | Today's date is worked out correctly. |
| 2. Shares | A whole chain's shares add up to one plot, none is negative, and grantees get theirs in proportion to their parts. | A share is shown in lowest terms, and owners' names are joined as the holder. |
| 3. Broken links | A chain has every deed that isn't void, in order. It's whole exactly when every link holds, and otherwise the first that doesn't is reported. The reply to a deed, a transfer or a void has that verdict on the deeds that are saved. | How the verdict is written as JSON. |
| 4. Secrets | Nothing that's saved for the search depends on a price or an address. The compiler keeps the search to the public columns. | The public gets the same bytes whatever the secrets are. How long a reply takes isn't tested. |
| 5. Deeds on record | No write loses, alters or renumbers a deed, or undoes a void. Every route but the search and the health check needs the clerk's role. | Only the clerk's token gives that role. The database also refuses to delete or alter a deed. |
| 6. The notice | Each write saves the owners that the chain leaves, or none if it's broken. Each has the latest address that a deed, or a change that covers it, gave them since they last became an owner. | The export lists them. A change covers no more deeds than it should. The town owns a new plot, and an upgrade finds the plots with blanked lines. |
| 7. A change of address | A valid one is accepted exactly for a current owner, and alters nothing on that plot but their address. | It leaves other plots alone, and is refused for the town. |
| 8. Keeping a change | Until their next change, that owner has the address whenever they have a share, so long as each deed entered since is void or of a day that had ended. This leaves out changes that an older build stored. | Those days are worked out correctly. |
| 9. Corrections | A deed can be voided unless a later one of its day is in the chain. Entering it again as it was typed, with any price and addresses, leaves everyone's share as it was. | That holds for another spelling or order of its names too. |
| 10. Duplicates | No deed is added while the same one is in the chain. | The right deeds count as the same. |
| 11. Saving a change | An accepted deed, transfer, void or change of address is made to that plot's stored deeds and changes of address. They're handed over to be saved once, with that change and no other, and the reply comes from that same change. | The database loads and keeps those rows. A repeat with an `Idempotency-Key` gets the first reply. |

It's also proved that a refusal leaves a plot's deeds and changes as they were, and so does an upgrade's
filling in of blank lines. Each write to a plot's deeds or addresses is checked as it runs, to see that
the saved owners are the ones that those give.

`stet prove` runs the proofs, and `stet test --scripts` the tests, which need `python3` and `psql`. They
include random changes that are compared with a plain model, and races between two copies of the service.
`slow/bad_saves.py` takes about ten minutes, and checks that the proofs refuse code that saves the wrong thing.

## Upgrading
Stop every copy of the old build first. One from before the latest tables could change deeds without
saving their owners, or put an old address back on the notice, and it won't start again on the upgraded
database. The first start after such a build takes longer, since it fills in any line of the notice that
went blank when its owner transferred to herself. It changes no other address, and nobody's share.
