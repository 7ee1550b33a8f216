# Notes

## Rules that must always hold
1. Whatever I tap on a committed menu, I can finish my order. What's preselected for me is on offer,
   and is enough and not too much for its group. Each starting or advertised price is what the
   cheapest complete order costs, to the cent. All of that holds with any entries and markup.
2. When a batch is committed, my restaurant gets all of it if it passes, and otherwise keeps the menu
   that it had.
3. When my restaurant is held back, I get the taps that show each problem.
4. Only a manager changes what a restaurant's kiosks show.
5. I'm never offered an item that this restaurant has excluded, or hasn't the equipment to make.
6. Once my restaurant has a menu, it's kept and can be served, whatever else changes.
7. A committed batch is final, and only a draft that builds on it can follow it.
8. No batch brings in a need for equipment that no restaurant has and no earlier item needs, unless
   I declared it. No batch is refused for equipment that's known to it.
9. My kiosks show my own price, extra or defaults wherever I have an entry that isn't idle, and the
   chain's everywhere else, with its prices and extras raised by my markup.
10. My entries and my markup never change which items, groups and options a catalog offers me,
    another restaurant's menu, or the catalog itself. My markup changes no defaults either.
11. No batch alters one of my entries, or my markup.
12. A chain's advertised price that's right for me without my markup never holds me back with it, or
    gets my setup refused.
13. A write to a batch or a restaurant changes nothing if it has a query or a body that it doesn't
    take.
14. When I send the etag that I read, I never overwrite or delete a setup that differs from the one
    that I read, even if two of us write at once.
15. A draft that holds a restaurant back is never committed unless it gives another something to sell.

## Other rules
### Checking a menu
- A customer may open an item's groups in any order, so one dead end doesn't hide another.
- An optional choice that can't be finished is a dead end, since a customer could tap it. Nothing is
  hidden to make a menu pass, so the restaurant has to exclude that choice itself.
- A group's problem is reported once, with the fewest taps to it, however many items share it.
- A default that names no item is accepted, and holds back each restaurant that can reach its group,
  as an invalid default.
- An option can't be picked twice, or take money off. Use two groups, or a lower base price.
- The chain's advertised price has to be right at every restaurant that shows the item and doesn't
  replace it. An item with none shows each restaurant's own cheapest price.
- An item with no complete order has a dead end, and its price isn't judged until that's mended.
- The front page is in the order of the items' ids. Groups and options keep the order they were sent.

### Batches
- Groups go on naming a removed item, so putting it back under the same id restores it in them.
- A batch is refused outright (422) if it names something that doesn't exist, removes a group that's
  in use, reprices an item that's only an option, makes an item one of its own choices, or is over
  a limit. Its equipment is only judged once there's no other reason to refuse it.
- The refusal of a batch that removes a group in use names the first item by id that uses it, once
  all of the changes are made. If several groups are missing, it names just one of them.
- Only the last version of a group that a batch sends has its options judged, and none does if the
  batch then removes the group. Each of their items has to exist once all of the changes are made,
  or be removed after that version. So it has to leave out the items that were removed before.
- A stale or superseded batch has no report or catalog.
- A restaurant that passes a later batch gets those that it missed with it. It never gets one alone.
- A commit that isn't ready when the server stops saves nothing.
- Old data doesn't expire. A stale batch keeps a small row until it's discarded.

### Setups
- An exclusion may name an item that doesn't exist yet.
- A restaurant may advertise a price for an item that the chain doesn't advertise.
- In `local`, only `advertised_cents` may be null. Any other null gets 400, as does `"local":null`.
- Defaults are shown in order, so a batch that only reorders a group's masks an entry for them.
- An entry can be masked even if its item is excluded, or its own value is the chain's new one. A
  restaurant with no menu has nothing masked.
- A `markup_percent` of `10.0` counts as the whole number 10. One with an exponent gets 400.
- With a markup, a starting price is the sum of its raised parts. So it can differ from the old one
  raised, be over 100,000,000 cents, or be another order's.
- Whether an advertised price is right without a markup goes by the restaurant's equipment,
  exclusions and entries. If one is only right with the markup, clearing that alone gets 409.
- An etag depends on the name and setup alone, with their lists in order. So one that's changed and
  then changed back has its old etag again.
- `if-match` is the only conditional header that counts, and may list several etags. One that's
  blank, weak or without its quotes matches nothing.

### Requests and accounts
- A write with a query or a body that it doesn't take gets 400 even if its batch or restaurant is
  missing or out of date. A bare `?` is no query.
- Writes to accounts ignore a query, so `DELETE /accounts/:id?dry_run=true` really removes one.
- Accounts are listed in the order that they were added.
- A login lasts 30 days, and an account has at most 20 at once, so give each restaurant's kiosks
  their own account. To change someone's role, remove their account and add it again.
- An owner can't be removed. Starting with a new `OWNER_NAME` adds another owner, and neither can
  remove the other, so one who leaves has to hand over the password.
