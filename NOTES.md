# Notes

## Open questions about the spec
- **What happens to a restaurant that missed a batch?** Each batch builds on the last committed one,
  so a restaurant that passes a later batch gets the missed ones with it. It never gets one alone.
- **Is an optional choice that can't be finished a dead end?** Yes, since a customer could tap it.
  Nothing is hidden to make a menu pass. The restaurant has to exclude that choice itself.
- **What if equipment or exclusions change after a commit?** The change is checked against the
  restaurant's committed menu, and is refused if that menu would then have a problem. Excluding the
  affected items in the same request is always a way through.
- **Can a restaurant have its own prices?** No. An advertised price has to be right at every
  restaurant that shows the item. An item with none shows each restaurant's own cheapest price.
- **Can an option be picked twice, or take money off?** No. Use two groups, or a lower base price.
- **Is there more than one chain?** No. Each chain runs its own server.

## Rules that must always hold
1. Whatever I tap on a committed menu, I can finish my order.
2. The starting price that I'm shown is exactly what the cheapest complete order costs.
3. What's preselected for me is on offer here, and is enough and not too much for its group.
4. My restaurant gets the whole batch if it passes, and otherwise keeps the menu that it had.
5. When my restaurant is held back, I get the taps that show each problem.
6. Only a manager changes what a restaurant's kiosks show.

## Other rules
