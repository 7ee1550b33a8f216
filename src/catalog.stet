// The chain's items and option groups, before any restaurant's setup is taken into account.
import json { Json }
import ./names { Id, Name }

pub const max_items = 5_000
pub const max_groups = 5_000
pub const max_options = 50_000  // in all groups together, counting their defaults too
pub const max_levels = 16
pub const max_taps = 200

pub type Cents = Int where 0 <= it <= 100_000_000

pub type Requirements = List<Id> where it.size <= 10, "can have at most 10 entries"

pub type GroupIds = List<Id>
  where it.size <= 20 and has_no_repeats(it), "can have at most 20 entries, all different"

pub type Defaults = List<Id>
  where it.size <= 200 and has_no_repeats(it), "can have at most 200 entries, all different"

pub type Options = List<Option>
  where it.size <= 200 and has_no_repeats(it.map(option => option.item)),
    "can have at most 200 entries, all for different items"

pub type Minimum = Int where 0 <= it <= 200
pub type Maximum = Int where 1 <= it <= 200

// An item with a price is listed on the kiosk. One without is only ever an option in a group.
pub data Item {
  id: Id,
  name: Name,
  price_cents: Cents? = none,
  advertised_cents: Cents? = none,
  requires: Requirements = [],  // The equipment that it takes to make.
  groups: GroupIds = [],
} where advertised_cents is none or price_cents is not none, "advertised_cents needs price_cents"

// Picking an option costs its `extra_cents` and not its item's own price, and opens that item's
// groups.
pub data Option { item: Id, extra_cents: Cents = 0 }

pub data Group {
  id: Id,
  name: Name,
  min: Minimum,
  max: Maximum,
  options: Options,
  defaults: Defaults = [],  // The items that are picked when the group opens.
} where min <= max, "min can't be more than max"

pub Item is Json
pub Group is Json

// A group goes on naming an item that has been removed, so that a report can say what it lost.
pub data Catalog { items: Map<Id, Item> = Map(), groups: Map<Id, Group> = Map() }

fn has_no_repeats(ids: [Id]) -> Bool { Set.of(ids).size == ids.size }

// Why a batch is refused outright, whatever the restaurants are like.
pub type Rejection =
  | unknown_item(Text)
  | unknown_group(Text)
  | group_in_use(group: Text, item: Text)
  | not_listed(Text)
  | contains_itself(Text)
  | too_deep(Text)
  | too_many_taps(Text)
  | too_large

pub fn Rejection.message(self) -> Text {
  match self {
    :unknown_item(id) => "There's no item {id}."
    :unknown_group(id) => "There's no group {id}."
    :group_in_use(group, item) => "Item {item} still uses group {group}."
    :not_listed(id) => "Item {id} is only an option, so its groups say what it costs."
    :contains_itself(id) => "Item {id} is one of its own choices."
    :too_deep(id) => "Item {id} has more than {max_levels} levels of groups."
    :too_many_taps(id) => "Item {id} could need more than {max_taps} taps to order."
    :too_large => "There can be {max_items} items, {max_groups} groups and {max_options} options."
  }
}
