# Notes

## Open questions about the spec
- **What happens to a restaurant that missed a batch?** Each batch builds on the last committed one,
  so a restaurant that passes a later batch gets the missed ones with it. It never gets one alone.
- **Is an optional choice that can't be finished a dead end?** Yes, since a customer could tap it.
  Nothing is hidden to make a menu pass. The restaurant has to exclude that choice itself.
- **What if equipment or exclusions change after a commit?** The change is checked against the
  restaurant's committed menu, and is refused if that menu would then have a problem. Excluding the
  affected items in the same request is the way through. Until then, its kiosks go on offering what
  it can't make. The alternative is to save the setup, and hide whatever it breaks.
- **Should a batch pass if it takes items off a menu by accident?** It does. An item that needs
  "fryr" is offered nowhere, and even an empty menu has no problem. The alternative is to report
  equipment that no restaurant has, or to hold back a restaurant that would have nothing to sell.
- **Should a default that names no item be refused, as such an option is?** It's accepted, and holds
  back each restaurant that can reach its group, as an invalid default.
- **Can an owner be removed?** No. Starting with a new `OWNER_NAME` adds another owner, and neither
  can remove the other. So one who leaves has to hand over the password. The alternative is to let
  owners remove each other, and then a stolen login could too.
- **How long may old data stay?** For ever. A restaurant that's held back keeps its whole catalog in
  memory, and a stale batch keeps a small row until it's discarded. A limit on the first would have
  to refuse commits, since a restaurant can't lose its menu.
- **Can a restaurant have its own prices?** No. An advertised price has to be right at every
  restaurant that shows the item. An item with none shows each restaurant's own cheapest price.
- **Can an option be picked twice, or take money off?** No. Use two groups, or a lower base price.
- **Is there more than one chain?** No. Each chain runs its own server.

## Rules that must always hold
1. Whatever I tap on a committed menu, I can finish my order.
2. The starting price that I'm shown is exactly what the cheapest complete order costs.
3. What's preselected for me is on offer here, and is enough and not too much for its group.
4. My restaurant gets the whole batch if it passes, and otherwise keeps the menu that it had.
5. When my restaurant is held back, I get the taps that show each problem.
6. Only a manager changes what a restaurant's kiosks show.
7. I'm never offered an item that this restaurant has excluded, or hasn't the equipment to make.
8. Once my restaurant has a menu, it's kept and can be served, whatever else changes.
9. A committed batch is final, and only a draft that builds on it can follow it.

## Other rules
- A customer may open an item's groups in any order, so one dead end doesn't hide another.
- Only groups that can be reached from a restaurant's front page are checked there.
- A group's problem is reported once, with the fewest taps to it, however many items share it.
- A group may have no defaults. If it has any, they have to number between its `min` and `max`.
- A price is compared with the cheapest order, not with the defaults. An item with no complete order
  has a dead end, and its price isn't judged until that's mended.
- Groups go on naming a removed item, so putting it back under the same id restores it in them.
- A batch is refused outright (422) if it names something that doesn't exist, removes a group that's
  in use, reprices an item that's only an option, makes an item one of its own choices, or is over
  a limit.
- An option's item has to exist when its group is sent, or be added later in the batch. So a group
  that's sent again has to leave out the items that were removed before.
- A batch that passes nowhere can't be committed. Committing one draft makes all the others stale,
  and they have to be uploaded again. A stale or superseded batch has no report or catalog.
- A commit checks again, with the setups as they are then, so it can differ from an earlier report.
- A commit that isn't ready in five minutes, or when the server stops, saves nothing.
- An exclusion may name an item that doesn't exist yet.
- The front page is in the order of the items' ids. Groups and options keep the order they were sent.
- A login lasts 30 days, and an account has at most 20 at once, so give each restaurant's kiosks
  their own account. To change someone's role, remove their account and add it again.
