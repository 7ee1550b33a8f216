// The entries that a restaurant needs to be told about, though they don't hold it back.
import json { Json }
import ./catalog { Catalog, Cents, Item }
import ./local { Local, LocalDefaults, LocalExtra, LocalPrice }
import ./names { Id }

// A price is named by its item, defaults by their group, and an extra by both.
pub data EntryName is Json { group: Id? = none, item: Id? = none }

// The entries that have nothing to replace in this catalog.
pub fn idle(local: Local, source: Catalog) -> List<EntryName> {
  names_of(
    local.prices.filter(entry => listed_item(source, entry) is none),
    local.extras.filter(entry => chain_extra(source, entry) is none),
    local.defaults.filter(entry => not source.groups.has(entry.group)),
  )
}

// The entries that hide a change between the catalog that a restaurant shows and the next.
pub fn masked(local: Local, shown: Catalog, next: Catalog) -> List<EntryName> {
  names_of(
    local.prices.filter(entry => masks_price(entry, shown, next)),
    local.extras.filter(entry => masks_extra(entry, shown, next)),
    local.defaults.filter(entry => masks_defaults(entry, shown, next)),
  )
}

fn masks_price(entry: LocalPrice, shown: Catalog, next: Catalog) -> Bool {
  before = listed_item(shown, entry) else return false
  after = listed_item(next, entry) else return false
  (entry.price_cents is not none and before.price_cents != after.price_cents)
    or (entry.advertised_cents is not none and before.advertised_cents != after.advertised_cents)
}

fn masks_extra(entry: LocalExtra, shown: Catalog, next: Catalog) -> Bool {
  before = chain_extra(shown, entry) else return false
  after = chain_extra(next, entry) else return false
  before != after
}

fn masks_defaults(entry: LocalDefaults, shown: Catalog, next: Catalog) -> Bool {
  before = shown.groups.get(entry.group) else return false
  after = next.groups.get(entry.group) else return false
  before.defaults != after.defaults
}

fn listed_item(source: Catalog, entry: LocalPrice) -> read Item? {
  item = try source.items.get(entry.item)
  if item.price_cents is none { return none }
  item
}

fn chain_extra(source: Catalog, entry: LocalExtra) -> Cents? {
  if not source.items.has(entry.item) { return none }
  group = try source.groups.get(entry.group)
  group.options.first_where(option => option.item == entry.item)?.extra_cents
}

fn names_of(
  prices: [LocalPrice],
  extras: [LocalExtra],
  defaults: [LocalDefaults],
) -> List<EntryName> {
  prices.map(entry => EntryName { item: entry.item })
    + extras.map(entry => EntryName { group: entry.group, item: entry.item })
    + defaults.map(entry => EntryName { group: entry.group })
}

// A reply leaves out an empty list.
pub fn unless_empty(take entries: List<EntryName>) -> List<EntryName>? {
  if entries.is_empty() { none } else { some(entries) }
}
