// A catalog laid out as numbered screens, once, so that each restaurant's check needs no names.
import ./catalog { Catalog, Group, Item, Rejection, max_levels, max_taps }
import ./findings { Layout, Listing, Preset }
import ./names { Id }
import ./orders { Graph, Link, Screen }
import ./setup { Setup }

// What a screen shows.
pub type Subject = item(Id) | group(Id)

pub type Plan {
  pub readonly catalog: Frozen<Catalog>,
  pub readonly layout: Layout,
  pub readonly subjects: List<Subject>,  // by screen
  item_screens: Map<Id, Size>,
  screens_needing: Map<Id, List<Size>>,  // by equipment
}

// Fails with a Rejection if the catalog can't be shown on any kiosk.
pub fn Plan.of(source: Frozen<Catalog>) -> Plan {
  check_size(source.value)
  var draft = Draft {}
  var listings = List<Listing>(), screens_needing = Map<Id, List<Size>>()
  for id in source.items.keys().sorted() {
    item = source.items[id]
    at = draft.place_item(source.value, item)
    if item.price_cents is some(price_cents) {
      listings.push(Listing { at, price_cents, advertised_cents: item.advertised_cents })
    }

    for equipment in item.requires { screens_needing.get_or_insert(equipment, []).push(at) }
  }

  Draft { screens, subjects, item_screens, presets, .. } = take draft
  layout = Layout { graph: Graph { screens }, listings, presets }
  Plan { catalog: source, layout, subjects, item_screens, screens_needing }
}

pub fn Plan.of_saved(source: Frozen<Catalog>) -> Plan {
  Plan.of(source) catch Rejection(_) { panic("a catalog is only saved once it has been laid out") }
}

fn check_size(source: Catalog) {
  var option_count = 0
  for _, group in source.groups { option_count += group.options.size + group.defaults.size }
  fits = source.items.size <= catalog.max_items
    and source.groups.size <= catalog.max_groups
    and option_count <= catalog.max_options
  if not fits { fail Rejection.too_large }
}

// Says which screens a restaurant has: all but the items that it excludes or can't make.
pub fn Plan.offered(self, setup: Setup) -> List<Bool> {
  claim result.size == @layout.graph.screens.size

  var offered = List.filled(@layout.graph.screens.size, true)
  installed = Set.of(setup.equipment)
  for equipment, screens in @screens_needing {
    if installed.has(equipment) { continue }
    for at in screens { offered[at] = false }
  }

  for id in setup.excluded {
    if @screen_of(id) is some(at) { offered[at] = false }
  }

  offered
}

// Returns none if the catalog has no such item.
pub fn Plan.screen_of(self, item: Id) -> Size? { @item_screens.get(item) }

pub fn Plan.item_at(self, at: Size) -> read Item {
  :item(id) = @subjects[at] else panic("only groups and the front page link to items")
  @catalog.items[id]
}

pub fn Plan.group_at(self, at: Size) -> read Group {
  :group(id) = @subjects[at] else panic("only a group has defaults, or can lack an option")
  @catalog.groups[id]
}

// How many levels of groups a screen opens, and the most taps that it could demand anywhere.
data Extent { levels: Int, taps: Int }

type Draft {
  screens: List<Screen> = [],
  subjects: List<Subject> = [],
  extents: List<Extent> = [],
  presets: List<Preset> = [],
  item_screens: Map<Id, Size> = Map(),
  group_screens: Map<Id, Size> = Map(),
  open_items: List<Id> = [],  // The items that are being placed, outermost first.
}

// Returns the item's screen, which comes after all of those that it leads to.
// allow(may-not-terminate): each level adds to `open_items`, and fails once that has too many.
fn Draft.place_item(edit self, source: Catalog, item: Item) -> Size fails Rejection {
  if @item_screens.get(item.id) is some(at) { return at }
  if @open_items.has(item.id) { fail Rejection.contains_itself(item.id) }
  if @open_items.size > max_levels { fail Rejection.too_deep(@open_items[0]) }

  @open_items.push(item.id)
  var links = List<Link>(), extent = Extent { levels: 0, taps: 1 }
  for id in item.groups {
    group = source.groups.get(id) else fail Rejection.unknown_group(id)
    to = @place_group(source, group)
    links.push(Link { to, cents: 0 })
    extent.levels = max(extent.levels, @extents[to].levels)
    extent.taps += @extents[to].taps
  }

  _ = @open_items.pop()
  if extent.levels > max_levels { fail Rejection.too_deep(item.id) }
  if extent.taps > max_taps { fail Rejection.too_many_taps(item.id) }

  at = @add(:item(item.id), Screen { min: links.size, max: links.size, links }, extent)
  @item_screens[item.id] = at
  at
}

fn Draft.place_group(edit self, source: Catalog, group: Group) -> Size fails Rejection {
  if @group_screens.get(group.id) is some(at) { return at }

  var links = List<Link>()
  for option in group.options {
    item = source.items.get(option.item) else continue  // It has been removed.
    links.push(Link { to: @place_item(source, item), cents: option.extra_cents })
  }

  extent = Extent {
    levels: 1 + (links.map(link => @extents[link.to].levels).max() else 0),
    taps: links.map(link => @extents[link.to].taps).sorted().last_items(group.min).sum(),
  }

  picks = group.defaults.map(id => {
    at = try @item_screens.get(id)
    if links.any(link => link.to == at) { some(at) } else { none }
  })

  at = @add(:group(group.id), Screen { min: group.min, max: group.max, links }, extent)
  @group_screens[group.id] = at
  if not picks.is_empty() { @presets.push(Preset { at, picks }) }
  at
}

fn Draft.add(edit self, take subject: Subject, take screen: Screen, extent: Extent) -> Size {
  at = @screens.size
  @screens.push(screen)
  @subjects.push(subject)
  @extents.push(extent)
  at
}
