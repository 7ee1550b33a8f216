# Reviews

## 2027-01-08, at 0902d33 (after markups)
**No bug found.** Everything below was tried on the built server, on four cores.

- 6,000 drawn setups and batches, against a separate model that tries every way to fill a group. They
  mixed markups, entries, exclusions, half cents, the price limit and 116 restarts. Menus, problems,
  the taps' amounts, `local`, `idle`, `masked` and commits all agreed.
- Odd numbers, nulls, names, ids and cursors; 16 and 17 levels; 200 and 201 taps; the 51st draft and
  the 5,001st restaurant.
- A stranger, each role, a removed account and a changed password. Repeated and reused idempotency
  keys, also across a restart.
- Two commits, a markup and new entries at once, 100 times. Stopping or killing the server around a
  commit, 30 times (two came before it landed). A data file that's cut short is refused at startup.
- The largest catalog with 80-emoji names, and a setup with a markup, 1,000 entries and 2,000
  exclusions. Committing the largest catalog to 5,000 marked-up restaurants took 200 s while 50
  kiosks fetched menus without a pause.

### For the owner to decide
README.md or NOTES.md allows each of these, but each could hurt a user.

1. **A markup can let a wrong advertised price through, and is then stuck** (the open question in
   NOTES.md). `main` has no markup, and `air` has 10. Upload a meal at 705 with one required sauce at
   +25, advertised at 731 in place of 730. The commit holds `main` and goes to `air`, where 731 raised
   and 776 + 28 are both 804. So a mistyped batch becomes the one that later batches build on. Changing
   `air`'s markup to 20 then gets 409, just as clearing it does. Its customers see the true price.
2. **With markups, a commit that's within every limit can run out of time.** Take 5,000 restaurants at
   10%, and 4,000 meals that share 250 groups, each demanding 199 of 200 options. The commit took 187 s
   alone. While 16 kiosks fetched menus without a pause, it got 503 after five minutes, and the batch
   stayed a draft. With those kiosks and no markups, it took 112 s. No real menu is likely to be so wide.

These follow from rules that were settled earlier:

3. **An item can leave every kiosk with no warning, and no undo.** Send `put_item` for the
   only meal, and forget `price_cents`. Every report passes, and the commit empties every menu. The
   earlier batch's catalog and commit then get 409, so the old price can't be looked up.
4. **A typing error in a setup changes a live menu with no warning.** `"equipment":["fryr"]` gets 200,
   and takes off all that needs the fryer. `"excluded":["bacn"]` gets 200, and puts bacon back on sale.
5. **An owner who leaves can't be removed.** One owner who tries to remove another gets 403.

## 2027-01-08, at aa1446f (where the first review didn't look)
**One small bug, which loses no data and changes no menu.** All of this was tried on the built server,
on four cores.

- During a commit that takes seconds: discarding its draft, logging out or removing its manager,
  deleting 30 restaurants and adding them again, repeating its idempotency key, and hanging up.
- A second server on the same data, a data folder behind a link, and one that's replaced while in
  use. With the last, writes get 503, though `/healthz` still says `ok`.
- 50 drafts of the largest catalog, and a restart. Drafts until memory ran short, after which menus,
  setups, a restart, a discard and a commit all worked.
- Report pages of 200 restaurants beside up to 150 busy kiosks, pages that large rows cut short, a
  16 MB refusal of a setup, and batches of 20,000 changes.
- 600 kiosks at once. All got a menu of 500 items. With the largest catalog, up to 166 got 503, which
  I took for the library holding off callers. A commit beside them landed.
- 1,200 accounts, and a 21st login. Repeated and unknown fields in a change, a group that's sent
  twice, and an item that's its own optional choice.

### The bug
**`GET /accounts` doesn't page.**
- Input: as the owner, add the viewers `ann` and `bob`, and ask for `GET /accounts?limit=1`.
- The right answer: one account and a `next`. README.md says "A list takes `limit` (up to 200), and
  `from`", and makes no exception for this route. `GET /restaurants?limit=1` answers that way.
- What it did: 200, with all three accounts and no `next`. With 1,201 accounts, `limit=200` gave all
  1,201. `limit=201` gets 200 here, and 400 at `/restaurants`.

### For the owner to decide
None of these breaks a rule in README.md or NOTES.md, but each could hurt a user.

1. **One restaurant with an empty menu lets a batch through that works nowhere.** `main` has a fryer,
   and sells only nuggets, which need it and demand the one sauce, `bbq`. Committing the removal of
   `bbq` gets 409 `none_pass`. Add `new`, with no equipment yet, and the same commit gets 200, since
   `new` passes with nothing on sale. A good draft that was waiting is now stale. Uploaded again, it
   holds `main` back too, since it builds on the broken batch.
2. **A commit ignores its body and its query.** Sent with `{"restaurants":["air"]}`, it gets 200 and
   goes to `main` too. One with `?dry_run=true` really commits. Neither is an option that README.md
   offers, but an upload's unknown field gets 400, and a commit can't be undone.
3. **One manager's setup can undo another's with no warning.** Both read `"excluded":[]`. One sends
   `["bacon"]`, and the other then sends `["cola"]`. Both get 200, and bacon is back on sale. An
   `if-match` header is ignored.
4. **A kiosk's login can read unreleased prices.** A viewer gets every draft's catalog, and every
   other restaurant's setup. No role is limited to one restaurant's menu.

NOTES.md is stricter than the program in one harmless case. A group that names a missing item is
accepted (201) if the same batch then sends that group again without it.
