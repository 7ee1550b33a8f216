# Kiosk Menu Batch Check

This HTTP service checks a restaurant chain's menu changes before they reach its kiosks. Removing one
sauce can leave a kiosk demanding a choice that no longer exists, at just the restaurants that had no
other. The service finds such *dead ends*, along with invalid defaults and wrong advertised prices.

It uses these words:
- The *catalog* has the chain's items, their prices and their nested groups of options.
- A *batch* is a list of changes to the catalog. It's a *draft* from when the menu team uploads it
  until a manager *commits* it.
- A restaurant's *setup* says what equipment it has and which items it excludes. It can also have a
  markup, and *entries*, which each replace a price, an option's extra charge or a group's defaults.
- A restaurant's *menu* is what its kiosks show, which is a committed catalog with its setup applied.
  Its *front page* lists the items that have a price.
- A restaurant *passes* a batch if its menu would have no problem. A commit gives the whole batch to
  each restaurant that passes. The others are *held back*, which means that they keep their menus.

## Checking and committing a batch
Build the server, and start it with a first account:

    stet build
    OWNER_NAME=olga OWNER_PASSWORD='a long password' tmp/main

It listens on `HOST` and `PORT` (127.0.0.1:8080), and keeps its data in `DATA` (data/). The examples
on this page start from no data and build on each other, so run them in order, in one other shell.
They need curl and Python. First log in, set up two restaurants, and give both a menu:

```sh
field() { python3 -c "import json, sys; print(json.load(sys.stdin)['$1'])"; }
api() { curl -s -X "$1" "127.0.0.1:8080$2" -H "Authorization: Bearer $TOKEN" ${3:+--json} ${3:+"$3"}; echo; }
TOKEN=$(curl -s 127.0.0.1:8080/login --json '{"name":"olga","password":"a long password"}' | field token)

api PUT /restaurants/main '{"name":"Main Street","equipment":["fryer"],"excluded":[]}'
api PUT /restaurants/airport '{"name":"Airport","equipment":["fryer"],"excluded":["bbq"]}'
BATCH=$(api POST /batches '{"title":"Opening","changes":[
  {"op":"put_item","id":"nuggets","name":"Nuggets","price_cents":450,"advertised_cents":475,
   "requires":["fryer"],"groups":["sauce"]},
  {"op":"put_group","id":"sauce","name":"Sauce","min":1,"max":2,
   "options":[{"item":"bbq","extra_cents":25},{"item":"mustard","extra_cents":25}]},
  {"op":"put_item","id":"bbq","name":"BBQ"},
  {"op":"put_item","id":"mustard","name":"Mustard"}]}' | field id)
api POST /batches/$BATCH/commit
api GET /restaurants/airport/menu
```

Now upload a batch that removes the airport's only sauce. Read its report there, and commit it:

```sh
BATCH=$(api POST /batches '{"title":"No mustard","changes":[{"op":"remove_item","id":"mustard"}]}' | field id)
api GET /batches/$BATCH/report/airport
api POST /batches/$BATCH/commit
```

The report has the taps that show the problem, and the commit holds the airport back:

```json
{"restaurant":"airport","passes":false,"problem_count":1,"problems":[
  {"kind":"dead_end","message":"Sauce needs 1 choice, and offers 0.",
   "taps":[{"level":0,"item":"nuggets","name":"Nuggets","cents":450}],"group":"sauce",
   "unavailable":[{"item":"bbq","why":"excluded"},{"item":"mustard","why":"removed"}]}]}
{"committed":["main"],"held":[{"restaurant":"airport","problem_count":1}]}
```

For a `dead_end` or an `invalid_default`, the taps lead to the item that opens the group. For a
`wrong_price`, they're the whole of the cheapest order. `level` is how deeply a tap is nested.

Once the airport offers the other sauce, the same batch can be committed again, and both get it:

```sh
api PUT /restaurants/airport '{"name":"Airport","equipment":["fryer"],"excluded":[]}'
api POST /batches/$BATCH/commit
```

## Batches
A batch's changes are made in order, to the last batch that was committed. `?` marks an optional field.

| `op` | Fields |
|-|-|
| `put_item` | `id`, `name`, `price_cents`?, `advertised_cents`?, `requires`? (equipment), `groups`?. An item with no price is only an option, and isn't on the front page |
| `put_group` | `id`, `name`, `min`, `max`, `options` (each an `item` and its `extra_cents`?), `defaults`? |
| `set_price` | `id`, `price_cents`, `advertised_cents`?, which stays if it's left out and is withdrawn by null |
| `remove_item`, `remove_group` | `id` |

The last batch to be committed is the *latest*, and those before it are *superseded*. Committing one
draft makes all the others *stale*, and they have to be uploaded again. Only a draft or the latest
batch can be committed. A commit checks the setups as they are then, so it can differ from an earlier
report.

### A batch that works nowhere
A commit gets 409 `none_pass` if no restaurant passes. A draft's also gets it if some restaurant
fails, and none that passes would have an item on its front page. An empty menu still passes, and
gets the batch when a commit goes ahead. This has a limit: one passing restaurant that sells
anything is enough, however many others fail.

### Equipment
An upload gets 422 `bad_batch`, and saves nothing, if any item needs unknown equipment once all of
its changes are made, even an item that's only an option. A kind is *known* to a batch if a
restaurant has it at the moment of the upload, an item in the catalog that the batch builds on needs
it, or the batch declares it. So for a machine that's yet to be installed, send
`"new_equipment":["oven"]` beside `title` and `changes`. That takes up to 50 ids, counts for that
batch alone, and gives no restaurant any equipment.

The refusal's `unknown_equipment` has the first 100 unknown kinds by id, each with the first item by
id that needs it, as in `[{"equipment":"fryr","item":"nuggets"}]`. Only an upload is judged so. This
doesn't catch naming the wrong one of two known kinds, or a typing error in a restaurant's setup.

## Setups
`PUT /restaurants/:id` takes a `name`, and the lists `equipment` and `excluded`. A new setup changes
the restaurant's menu at once. If that menu would have a problem, the setup gets 409 with the taps
that show it, and the kiosks go on as they were. To get through, exclude the affected items in the
same request.

### Editing a restaurant safely
`GET /restaurants/:id` and a successful `PUT` reply with an `etag` header. Send it back, quotes and
all, as `if-match` on your `PUT` or `DELETE`:

```sh
at_main() { curl -s 127.0.0.1:8080/restaurants/main -H "Authorization: Bearer $TOKEN" "$@"; echo; }
SEEN=$(at_main -i)
echo "$SEEN"
ETAG=$(echo "$SEEN" | sed -n 's/^etag: //p' | tr -d '\r')
at_main -X PUT -H "if-match: $ETAG" --json '{"name":"Main Street","equipment":["fryer"],"excluded":["bacon"]}'
```

If its name, equipment, exclusions, entries or markup have changed since, you get 412 and nothing is
saved, so read it again and redo your edit. A commit or a restart doesn't change an etag.
`if-match: *` asks only that the restaurant exists. With either, putting a missing one gets 412, and
deleting it 404. Without `if-match`, the last write wins.

### A restaurant's own values
`PUT /restaurants/:id` takes `local`, with up to three lists of entries. Sending it replaces them
all, so `{}` clears them, and leaving it out keeps them. An entry is *idle* if the catalog has
nothing for it to replace.

| List | An entry | Is idle with a catalog if |
|-|-|-|
| `prices` | `item`, with `price_cents`, `advertised_cents` or both. One that's left out follows the chain, and a null `advertised_cents` advertises nothing | The item is missing, or has no chain price |
| `extras` | `group`, `item` and `extra_cents`, for that group alone | The group, the option or its item is missing |
| `defaults` | `group` and `items`. An empty list preselects nothing | The group is missing |

Menus, reports, commits, taps and the check of a new setup all use these values. An
`invalid_default` about a restaurant's own defaults, or a `wrong_price` about its own advertised
price, has `"local":true`.

No batch alters an entry. An idle one does nothing until a batch supplies what it names. One is
*masked* in a batch if a chain value that it replaces differs between that batch's catalog and the
one that the restaurant shows, and it's idle with neither. That's a change that the restaurant won't
see. Neither holds it back. A restaurant's replies list its `idle` entries, its report lists `idle`
and `masked` for that batch, and its row of the whole report has `idle_count` and `masked_count`.
Each is left out if there are none. Entries are named as in `[{"item":"meal"},
{"group":"side","item":"fries"},{"group":"side"}]`: prices, extras and defaults, in the order sent.

### When its own entry holds a restaurant back
A new setup has to pass with the menu that the restaurant shows now, so it can't take a value that's
only right for the next. Here the airport advertises its nuggets at 475, and a batch makes them
start at 505. The commit holds the airport back, and advertising 505 there would get 409:

```sh
advertise() { api PUT /restaurants/airport '{"name":"Airport","equipment":["fryer"],"excluded":[],
  "local":{"prices":[{"item":"nuggets","advertised_cents":'$1'}]}}'; }
advertise 475
BATCH=$(api POST /batches '{"title":"Dearer nuggets","changes":[
  {"op":"set_price","id":"nuggets","price_cents":480,"advertised_cents":505}]}' | field id)
api POST /batches/$BATCH/commit
```

So advertise nothing, commit the batch again, and then advertise the new price:

```sh
advertise null
api POST /batches/$BATCH/commit
advertise 505
```

Send its other entries each time too, to keep them. For defaults, go by way of `"items":[]`.

### A markup
`PUT /restaurants/:id` also takes `markup_percent`, a whole number from 0 to 100. Leaving it out
keeps it, and 0 clears it. A restaurant's replies show it unless it's 0.

```sh
api PUT /restaurants/airport '{"name":"Airport","equipment":["fryer"],"excluded":[],
  "local":{},"markup_percent":10}'
api GET /restaurants/airport/menu
```

That raises each price and extra that the restaurant takes from the chain, at once and in every
later batch. Each is rounded to the nearest cent, with a half going up, and stops at 100,000,000.
So nuggets at 480 with a sauce at 25 now start at 528 + 28, which is 556.

The chain's advertised prices go up too. One that's right at the restaurant without its markup
becomes the new starting price, however the parts round. Any other is raised as a price is, and is a
`wrong_price` unless that's the starting price.

Entries are used as written, so a restaurant that advertises a price of its own has to send the new
one with its markup, or clear that entry as the example does. A markup isn't an entry: it's never
idle or masked, and makes no problem `local`.

## Routes
The roles are viewer, editor, manager and owner, and each includes those before it. A list takes
`limit` (50 by default, and up to 200), and `from`, which is the `next` of the page before. A page of
large rows can be short, so go on until there's no `next`. A write to a batch or a restaurant that's
sent again with the same `idempotency-key` header isn't done twice.

A write under `/batches` or `/restaurants` gets 400 if it has any query parameter, or a field that it
doesn't take. A commit or a `DELETE` there takes no body, or else an empty JSON object.

| Route | Role | What it does |
|-|-|-|
| `POST /login` | anyone | It takes a `name` and a `password`, and gives a `token`. |
| `POST /logout`, `/password` | viewer | They end a login, or take an `old_password` and a `new_password`. |
| `GET`, `POST /accounts`, `DELETE /accounts/:id` | owner | They manage accounts, which each have a `name`, `password` and `role`. |
| `GET /restaurants`, `/restaurants/:id` | viewer | They give a restaurant's setup, the batch that it shows, and its idle entries. |
| `GET /restaurants/:id/menu` | viewer | It gives the committed menu, for the kiosks. |
| `PUT`, `DELETE /restaurants/:id` | manager | They save a setup, or remove the restaurant. |
| `POST /batches`, `DELETE /batches/:id` | editor | They upload a draft, or discard a batch that was never committed. |
| `GET /batches`, `/batches/:id` | viewer | They give a batch's status, and who uploaded and committed it. The newest is first. |
| `GET /batches/:id/catalog` | viewer | It gives every item and group, once the batch is applied. |
| `GET /batches/:id/report` | viewer | It says whether each restaurant passes, with its first 5 problems. |
| `GET /batches/:id/report/:restaurant` | viewer | It gives one restaurant's problems, 100 at a time, after `skip`. |
| `POST /batches/:id/commit` | manager | It gives the batch to each restaurant that passes. |

## Limits
An id is up to 64 of `a-z`, `0-9`, `-` and `_`, a name 80 characters, and a price 100,000,000 cents.
There can be 5,000 restaurants, each with 50 kinds of equipment and 2,000 exclusions, and 50 drafts,
each of 20,000 changes or 16 MiB. A catalog can have 5,000 items, 5,000 groups and 50,000 options
and defaults. An item can need 10 kinds of equipment, have 20 groups of 200 options, nest 16 levels
deep and demand 200 taps. Committing a catalog at those totals to 5,000 restaurants took 48 s, and
the server used 1 GB. Groups that demand nearly 200 choices can double that time, and a server
that's full with kiosks' requests took five times as long. Each draft, and each older catalog that's
still shown, is a whole copy, which is 22 MB at those totals.

A restaurant can have 1,000 entries, with 200 items in a group's defaults and 1,000 in all of them.
This is what committing the largest catalog to 5,000 restaurants took (slow/most_entries.sh):

| Each restaurant has | Time | The server's peak memory |
|-|-|-|
| No entries or exclusions | 52 s | 0.2 GB |
| 200 entries | 56 s | 0.5 GB |
| 1,000 entries, 1,000 default items and 2,000 exclusions | 68 s | 2.4 GB |

A restaurant with a markup takes about twice as long to check, since it's priced both with and
without. With one at each of the 5,000, that commit took 94 s (slow/most_markups.sh).

A commit that's within all of these limits can still run out of time. It then gets 503 after five
minutes and saves nothing, so a draft stays a draft. That was measured on four cores, with 5,000
restaurants at a 10% markup and 4,000 meals that share 250 groups, each demanding 199 of 200 options.
The commit took 187 s alone, and got 503 while 16 kiosks fetched menus without a pause.

Two pages of `GET /batches/:id/report` are worked out at once, and one for each account. The others
wait their turn, and get 429 after 20 s.

## What's proved, and what's tested
A catalog *passes* at a restaurant if all of these hold there (src/kiosk.stet has the exact words):
- Whatever a customer taps, they can finish their order.
- In each group that they can reach, any defaults are on offer, and are neither too few nor too many.
- Each advertised price on the front page is what the cheapest complete order costs.

Every price, extra and default here is the restaurant's own where it has one. Otherwise it's the
chain's, with amounts raised by the restaurant's markup.

**Proved,** for every catalog and setup:
- The check finds no problem if the catalog passes, and at least one if it doesn't.
- A served menu has just the items, groups and options that a customer can reach, as the stored
  catalog has them. An item that's removed, excluded or lacks its equipment is never offered.
- It shows the restaurant's own price, extra or defaults wherever there's an entry for them, and the
  chain's everywhere else, with amounts raised, rounded and limited as above. Neither entries nor a
  markup change which items, groups and options a catalog gives it, and a markup changes no defaults.
- A chain's advertised price that's right without a restaurant's markup is never a problem with it.
  A restaurant that passes with no markup, and advertises no price of its own, passes with any.
- Its front page has every offered item that has a price. Each starting price is what some complete
  order costs, and none costs less.
- Every item and group that a menu names is in it, each group has enough options, and its defaults
  are among them.
- Each reported problem is real. A customer can make the taps of a dead end or an invalid default,
  and they lead to that group. A wrong price comes with the true cheapest one. A problem has `local`
  just if it's about the restaurant's own defaults or advertised price.
- A commit gives the batch to each restaurant where its stored catalog passes at that moment, leaves
  every other's menu as it was, and says which are which.
- A batch that's unknown, out of date or passes nowhere is never committed. Nor is a draft that
  fails somewhere, and passes only where nothing would be on sale. That every other batch can be is
  proved only of the step that saves a commit. The steps before it are only tested.
- A new setup is saved if the restaurant's committed catalog passes with it, and refused if it doesn't.
- Saving a setup changes no other restaurant and no catalog, and a commit changes no setup, entry or
  markup.
- A commit checks the restaurants first, so as not to hold up other writers. It starts saving only
  when it counts at most 20 that are new or changed since. The counting is only tested.
- An upload saves a draft only if all the equipment that its items need is known to it. A refusal
  for equipment lists only kinds that an item would need, and that aren't known to the batch. A
  refused upload saves nothing, and no upload changes a restaurant.

**Proved of every route,** including any that's added later:
- Each restaurant's committed catalog is still stored, and passes with its saved setup. The latest
  batch and each draft still have their catalogs.
- A restaurant never loses its menu, unless the restaurant itself is deleted. Its menu only ever
  moves to the latest batch.
- Only a draft that builds on the latest batch can become the next latest. If it holds a restaurant
  back as it does, it gives another an item on its front page.
- A batch's base and catalog are never replaced, and a committed batch's record is never edited or
  discarded. Its catalog is deleted, though, once it's superseded and no restaurant shows it.
- Only a manager or an owner alters a restaurant or its menu, and a viewer alters no batch. Who gets
  which role, and that reading needs a login, are only tested.

**Where the proofs stop.** They begin with a catalog that a batch's changes have been applied to,
and end before a reply is written as JSON. That a report checks the right batch against the right
setup, and passes on the verdict, is only tested. The proofs trust the store to keep what it saves.
A request can still be refused for a role, a malformed body, a limit or a full disk, and can panic
or run out of time or memory. Each write is proved to keep committed menus passing, but nothing
checks the saved data when the server starts.

**Only tested:**
- Drawn catalogs and histories are compared with plain models. That tests applying a batch's changes
  to the right base, that a good batch is accepted, a bad batch's other refusals, that each unknown
  kind of equipment is listed in order with its first item, and a batch's status. It tests which
  entries are listed as idle or masked, that a setup without `local` or `markup_percent` keeps it,
  and that each route passes on what it was sent and sends what it worked out. It also covers a
  commit that races with two other writes, writes that are sent again, and writes with a query or a
  body that they don't take.
- A plain kiosk tries every order. That tests that every problem is listed just once, that its taps
  are the fewest, that a wrong price's taps are the whole cheapest order, why an option is
  unavailable, and the order of the front page.
- Drawn setups, and three writers at once, test that a write with an etag lands just if the setup is
  the one that was read.
- Examples and simulations test the messages, the limits, paging, logins, each route's role, and that
  a commit lands whole or not at all through crashes and a failing disk.
- Scripts run the built server on the largest catalog and setup, and on data that was saved before
  there were entries or markups. They test that a refusal stops at 100 kinds of equipment, and that a
  commit lands while setups keep changing or a kiosk asks for many reports. Nothing proves that a
  commit ever catches up with the setups.

**Checked as it runs:** Every write checks that there are at most 5,000 restaurants. Every commit
makes sure that the catalog it checked is the stored one, and its proof rests on that. A menu is
checked again each time that it's served.

`stet prove` checks the proofs, and `stet test --scripts` runs the tests. NOTES.md has the rules that
must always hold, and the smaller ones that this page leaves out. AGENTS.md says where the code is.
