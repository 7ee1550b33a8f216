// A restaurant's own prices, extras and defaults. Each entry replaces a value of the chain's.
import json { Json }
import ./catalog { Cents, Defaults }
import ./names { Id }

// A value that's left out follows the chain. A null `advertised_cents` advertises nothing here.
pub data LocalPrice { item: Id, price_cents: Cents? = none, advertised_cents: Cents?? = none }
  where price_cents is not none or advertised_cents is not none,
    "needs price_cents or advertised_cents"

pub data LocalExtra { group: Id, item: Id, extra_cents: Cents }
pub data LocalDefaults { group: Id, items: Defaults }

pub type PriceEntries = List<LocalPrice>
  where Set.of(it.map(entry => entry.item)).size == it.size, "can have one entry for each item"

pub type ExtraEntries = List<LocalExtra>
  where Set.of(it.map(entry => (entry.group, entry.item))).size == it.size,
    "can have one entry for each option"

pub type DefaultsEntries = List<LocalDefaults>
  where Set.of(it.map(entry => entry.group)).size == it.size
      and it.sum(entry => entry.items.size) <= 1_000,
    "can have one entry for each group, and 1,000 items in all"

pub data Local {
  prices: PriceEntries = [],
  extras: ExtraEntries = [],
  defaults: DefaultsEntries = [],
} where prices.size + extras.size + defaults.size <= 1_000, "can have at most 1,000 entries"

pub LocalPrice is Json { null_is_none = false }
pub Local is Json

pub fn Local.is_empty(self) -> Bool {
  @prices.is_empty() and @extras.is_empty() and @defaults.is_empty()
}

pub fn Local.price_for(self, item: Id) -> read LocalPrice? {
  @prices.last_where(entry => entry.item == item)
}

pub fn Local.defaults_for(self, group: Id) -> read LocalDefaults? {
  @defaults.last_where(entry => entry.group == group)
}
