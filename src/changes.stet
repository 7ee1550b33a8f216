// The changes in a batch, and what they do to a catalog.
import json { Json }
import ./catalog { Catalog, Cents, Group, Item, Rejection }
import ./names { Id }

pub type Change =
  | put_item(Item)
  | put_group(Group)
  | set_price(NewPrice)
  | remove_item(Target)
  | remove_group(Target)

// An advertised price that's left out stays as it was, and one that's null is withdrawn.
pub data NewPrice { id: Id, price_cents: Cents, advertised_cents: Cents?? }

pub data Target { id: Id }

pub Change is Json { tag = :member("op") }

// Makes the changes in order. One may refer to something that a later one adds.
pub fn apply(base: Catalog, changes: [Change]) -> Catalog {
  var next = copy base
  for change in changes { apply_one(edit next, change) }

  for _, item in next.items {
    for id in item.groups {
      if not next.groups.has(id) { fail missing_group(next, changes, id) }
    }
  }

  // An older group may name a removed item, but in a new one that's most likely a typing error.
  var removed_later = Set<Id>()
  for change in reverse changes {
    if change is :remove_item(Target { id }) { removed_later.add(id) }
    :put_group(put) = change else continue
    group = next.groups.get(put.id) else continue
    for option in group.options {
      if not next.items.has(option.item) and not removed_later.has(option.item) {
        fail Rejection.unknown_item(option.item)
      }
    }
  }

  next
}

// Why a batch is refused, when an item that it leaves has a group that isn't there.
fn missing_group(next: Catalog, changes: [Change], id: Id) -> Rejection {
  if not changes.has(:remove_group(Target { id })) { return :unknown_group(id) }
  users = next.items.keys().filter(item => next.items[item].groups.has(id))
  :group_in_use(group: id, item: users.min() else panic("an item has the group"))
}

fn apply_one(edit next: Catalog, change: Change) {
  match change {
    :put_item(item) => next.items[item.id] = item
    :put_group(group) => next.groups[group.id] = group
    :set_price(new) => {
      item = next.items.get(new.id) else fail Rejection.unknown_item(new.id)
      if item.price_cents is none { fail Rejection.not_listed(new.id) }
      advertised_cents = if new.advertised_cents is some(sent) {
        sent
      } else {
        item.advertised_cents
      }

      next.items[new.id] = Item { ..copy item, price_cents: new.price_cents, advertised_cents }
    }
    :remove_item(Target { id }) => {
      if next.items.swap_remove(id) is none { fail Rejection.unknown_item(id) }
    }
    :remove_group(Target { id }) => {
      if next.groups.swap_remove(id) is none { fail Rejection.unknown_group(id) }
    }
  }
}
