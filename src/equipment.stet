// The equipment that a catalog's items need, and the refusal of a batch that needs an unknown kind.
import ./catalog { Catalog }
import ./names { Id }

const max_listed = 100

pub spec fn is_needed(source: Catalog, kind: Id) -> Bool {
  any _, item in source.items { item.requires.has(kind) }
}

// By kind of equipment, the first item by id that needs it.
fn first_needs(source: Catalog) -> Map<Id, Id> {
  claim every kind: Id { result.has(kind) == is_needed(source, kind) }

  var needs = Map<Id, Id>()
  for id, item in source.items {
    invariant every kind, _ in needs { is_needed(source, kind) }
    invariant every other, it in source.items {
      _rest.has(other) or every kind in it.requires { needs.has(kind) }
    }

    spec earlier = needs
    for done, kind in item.requires {
      invariant every other: Id {
        needs.has(other) == (earlier.has(other) or item.requires[..done].has(other))
      }

      if needs.get(kind) is not some(first) or id < first { needs[kind] = id }
    }
  }

  needs
}

// The same for `next`, without the kinds that `base` needs too.
pub fn new_needs(base: Catalog, next: Catalog) -> Map<Id, Id> {
  claim every kind: Id {
    result.has(kind) == (is_needed(next, kind) and not is_needed(base, kind))
  }

  earlier = first_needs(base)
  var needs = first_needs(next)
  needs.retain((kind, _) => not earlier.has(kind))
  needs
}

pub fn remove_kinds(edit needs: Map<Id, Id>, kinds: [Id]) {
  claim every kind: Id {
    needs.has(kind) == ((old needs).has(kind) and not kinds.has(kind))
  }

  for kind in kinds { _ = needs.swap_remove(kind) }
}

pub data Need { equipment: Id, item: Id }

pub data UnknownEquipment { needs: List<Need> } where not needs.is_empty()

// `unknown` has each unknown kind, with an item that needs it.
pub fn UnknownEquipment.new(unknown: Map<Id, Id>) -> UnknownEquipment {
  require not unknown.is_empty()
  claim every need in result.needs { unknown.get(need.equipment) == need.item }

  kinds = unknown.keys().sorted()
  needs = kinds.first_items(max_listed).map(kind => Need { equipment: kind, item: unknown[kind] })
  UnknownEquipment { needs }
}

pub fn UnknownEquipment.message(self) -> Text {
  Need { equipment, item } = @needs[0]
  "Item {item} needs {equipment}, which no restaurant has. If it's new, list it in new_equipment."
}
