# Reviews

## 2027-01-08, at 0902d33 (after markups)
**No bug found.** Everything below was tried on the built server, on four cores.

- 6,000 drawn setups and batches, against a separate model that tries every way to fill a group. They
  mixed markups, entries, exclusions, half cents, the price limit and 116 restarts. Menus, problems,
  the taps' amounts, `local`, `idle`, `masked` and commits all agreed.
- Odd numbers, nulls, names, ids and cursors; 16 and 17 levels; 200 and 201 taps; the 51st draft and
  the 5,001st restaurant.
- A stranger, each role, a removed account and a changed password. Repeated and reused idempotency
  keys, also across a restart.
- Two commits, a markup and new entries at once, 100 times. Stopping or killing the server around a
  commit, 30 times (two came before it landed). A data file that's cut short is refused at startup.
- The largest catalog with 80-emoji names, and a setup with a markup, 1,000 entries and 2,000
  exclusions. Committing the largest catalog to 5,000 marked-up restaurants took 200 s while 50
  kiosks fetched menus without a pause.

### For the owner to decide
README.md or NOTES.md allows each of these, but each could hurt a user.

1. **A markup can let a wrong advertised price through, and is then stuck** (the open question in
   NOTES.md). `main` has no markup, and `air` has 10. Upload a meal at 705 with one required sauce at
   +25, advertised at 731 in place of 730. The commit holds `main` and goes to `air`, where 731 raised
   and 776 + 28 are both 804. So a mistyped batch becomes the one that later batches build on. Changing
   `air`'s markup to 20 then gets 409, just as clearing it does. Its customers see the true price.
2. **With markups, a commit that's within every limit can run out of time.** Take 5,000 restaurants at
   10%, and 4,000 meals that share 250 groups, each demanding 199 of 200 options. The commit took 187 s
   alone. While 16 kiosks fetched menus without a pause, it got 503 after five minutes, and the batch
   stayed a draft. With those kiosks and no markups, it took 112 s. No real menu is likely to be so wide.

These follow from rules that were settled earlier:

3. **An item can leave every kiosk with no warning, and no undo.** Send `put_item` for the
   only meal, and forget `price_cents`. Every report passes, and the commit empties every menu. The
   earlier batch's catalog and commit then get 409, so the old price can't be looked up.
4. **A typing error in a setup changes a live menu with no warning.** `"equipment":["fryr"]` gets 200,
   and takes off all that needs the fryer. `"excluded":["bacn"]` gets 200, and puts bacon back on sale.
5. **An owner who leaves can't be removed.** One owner who tries to remove another gets 403.
