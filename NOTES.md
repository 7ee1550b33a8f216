# Notes

## Open questions about the spec
- Should a write to an account refuse a query or a body that it doesn't take, too? Today only those
  under `/batches` and `/restaurants` do, so `DELETE /accounts/:id?dry_run=true` really removes one.

## Rules that must always hold
1. Whatever I tap on a committed menu, I can finish my order.
2. The starting price that I'm shown is exactly what the cheapest complete order costs.
3. What's preselected for me is on offer here, and is enough and not too much for its group.
4. When a batch is committed, my restaurant gets all of it if it passes, and otherwise keeps the menu
   that it had.
5. When my restaurant is held back, I get the taps that show each problem.
6. Only a manager changes what a restaurant's kiosks show.
7. I'm never offered an item that this restaurant has excluded, or hasn't the equipment to make.
8. Once my restaurant has a menu, it's kept and can be served, whatever else changes.
9. A committed batch is final, and only a draft that builds on it can follow it.
10. No batch brings in a need for equipment that no restaurant has and no earlier item needs, unless
    I declared it.
11. A batch is never refused for equipment that's known to it.
12. My kiosks show my own price, extra or defaults wherever I have an entry that isn't idle, and the
    chain's everywhere else, with its prices and extras raised by my markup.
13. My entries never change which items, groups and options a catalog offers me, another
    restaurant's menu from it, or the catalog itself.
14. With my own values and markup too, every order can be finished, defaults are valid, and each
    starting or advertised price is the cheapest complete order's, to the cent.
15. No batch alters one of my entries, or my markup.
16. My markup never changes which items, options and defaults a catalog gives me, another
    restaurant's menu, or the catalog itself.
17. A chain's advertised price that's right for me without my markup never holds me back with it, or
    gets my setup refused.
18. A write to a batch or a restaurant changes nothing if it has a query or a body that it doesn't
    take.
19. When I send the etag that I read, I never overwrite or delete a setup that differs from the one
    that I read, even if two of us write at once.
20. A draft that holds a restaurant back is never committed unless it gives another something to sell.

## Other rules
- A customer may open an item's groups in any order, so one dead end doesn't hide another.
- An optional choice that can't be finished is a dead end, since a customer could tap it. Nothing is
  hidden to make a menu pass, so the restaurant has to exclude that choice itself.
- An empty menu passes.
- Only groups that can be reached from a restaurant's front page are checked there.
- A group's problem is reported once, with the fewest taps to it, however many items share it.
- A group may have no defaults. If it has any, they have to number between its `min` and `max`.
- A default that names no item is accepted, and holds back each restaurant that can reach its group,
  as an invalid default.
- An option can't be picked twice, or take money off. Use two groups, or a lower base price.
- The chain's advertised price has to be right at every restaurant that shows the item and doesn't
  replace it. An item with none shows each restaurant's own cheapest price.
- A markup rounds and limits each price and extra by itself. A starting price is their sum, so it
  can differ from the old one raised, be over 100,000,000 cents, or be another order's.
- A chain's advertised price that's right without the markup becomes the starting price with it.
  "Without" keeps the restaurant's equipment, exclusions and entries. Any other is raised as a price
  is, and that amount is checked and reported.
- One that's wrong without the markup passes if raising it gives the true starting price, since the
  customer is told the truth. Clearing that markup alone then gets 409.
- A restaurant may advertise a price for an item that the chain doesn't advertise.
- In `local`, only `advertised_cents` may be null. Any other null gets 400, as does `"local":null`.
- A `markup_percent` of `10.0` counts as the whole number 10. One with an exponent gets 400.
- Defaults are shown in order, so a batch that only reorders a group's masks an entry for them.
- An entry can be masked even if its item is excluded, or its own value is the chain's new one. A
  restaurant with no menu has nothing masked.
- A price is compared with the cheapest order, not with the defaults. An item with no complete order
  has a dead end, and its price isn't judged until that's mended.
- Groups go on naming a removed item, so putting it back under the same id restores it in them.
- A batch is refused outright (422) if it names something that doesn't exist, removes a group that's
  in use, reprices an item that's only an option, makes an item one of its own choices, or is over
  a limit. Its equipment is only judged once there's no other reason to refuse it.
- The refusal of a batch that removes a group in use names the first item by id that uses it, once
  all of the changes are made. If several groups are missing, it names just one of them.
- An option's item has to exist when its group is sent, or be added later in the batch. So a group
  that's sent again has to leave out the items that were removed before.
- Committing one draft makes all the others stale, and they have to be uploaded again. A stale or
  superseded batch has no report or catalog.
- Each batch builds on the last committed one, so a restaurant that passes a later batch gets those
  that it missed with it. It never gets one alone.
- A write with a query or a body that it doesn't take gets 400 even if its batch or restaurant is
  missing or out of date. A bare `?` is no query, and a body over the route's limit gets 413.
- A commit checks again, with the setups as they are then, so it can differ from an earlier report.
- A commit that isn't ready in five minutes, or when the server stops, saves nothing.
- A new setup is refused if the restaurant's committed menu would then have a problem. Excluding the
  affected items in the same request is the way through. Until then, its kiosks go on offering them.
- An etag depends on the name and setup alone, with their lists in order. So one that's changed and
  then changed back has its old etag again.
- `if-match` may list several etags. One that's blank, weak or without its quotes matches nothing.
  Other conditional headers are ignored, so a read never gets 304.
- An exclusion may name an item that doesn't exist yet.
- The front page is in the order of the items' ids. Groups and options keep the order they were sent.
- Accounts are listed in the order that they were added.
- A login lasts 30 days, and an account has at most 20 at once, so give each restaurant's kiosks
  their own account. To change someone's role, remove their account and add it again.
- An owner can't be removed. Starting with a new `OWNER_NAME` adds another owner, and neither can
  remove the other, so one who leaves has to hand over the password.
- Old data doesn't expire. A restaurant that's held back keeps its whole catalog in memory, and a
  stale batch keeps a small row until it's discarded.
