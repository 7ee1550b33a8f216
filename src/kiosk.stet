// What a restaurant's kiosks should do, in the catalog's own names. Nothing here runs. The claims
// elsewhere use these words, so this is the file to read to judge whether they say enough.
import ./catalog { Catalog, Group, Option }
import ./names { Id }
import ./setup { Setup }

// What a screen shows.
pub type Subject = item(Id) | group(Id)

pub spec fn offers(source: Catalog, setup: Setup, id: Id) -> Bool {
  source.items.get(id) is some(item)
    and not setup.excluded.has(id)
    and every needed in item.requires { setup.equipment.has(needed) }
}

// A restaurant has every group, even one that it leaves with no options.
pub spec fn has(source: Catalog, setup: Setup, subject: Subject) -> Bool {
  match subject {
    :item(id) => offers(source, setup, id)
    :group(id) => source.groups.has(id)
  }
}

pub spec fn is_option(group: Group, item: Id) -> Bool {
  any option in group.options { option.item == item }
}

// The group's options, but for those whose items have been removed.
pub spec fn options_left(source: Catalog, group: Group) -> [Option] {
  group.options.filter(option => source.items.has(option.item))
}

pub spec data Choice { to: Subject, cents: Int }
pub spec data Page { min: Int, max: Int, choices: List<Choice> }

// An item needs all of its groups, and a group needs between `min` and `max` of its options.
pub spec fn page_of(source: Catalog, subject: Subject) -> Page? {
  match subject {
    :item(id) => {
      groups = (try source.items.get(id)).groups
      choices = groups.map(group => Choice { to: :group(group), cents: 0 })
      Page { min: groups.size, max: groups.size, choices }
    }
    :group(id) => {
      group = try source.groups.get(id)
      choices = options_left(source, group)
        .map(option => Choice { to: :item(option.item), cents: option.extra_cents })
      Page { min: group.min, max: group.max, choices }
    }
  }
}
