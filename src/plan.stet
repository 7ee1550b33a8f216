// A catalog laid out as numbered screens, once, so that each restaurant's check needs no names.
import ./catalog { Catalog, Group, Item, Rejection, max_levels, max_taps }
import ./findings { Layout, Listing, Preset }
import ./kiosk { Subject }
import ./local { LocalDefaults, LocalExtra }
import ./markup { Percent }
import ./names { Id }
import ./orders { Graph, Link, Screen }
import ./setup { Setup }

pub type Plan {
  pub readonly catalog: Frozen<Catalog>,
  pub readonly layout: Frozen<Layout>,   // with the chain's own values
  pub readonly subjects: List<Subject>,  // by screen
  item_screens: Map<Id, Size>,
  group_screens: Map<Id, Size>,
  screens_needing: Map<Id, List<Size>>,  // by equipment
}
  claim has_true_screens(@catalog.value, [], 0, @subjects, @layout.graph.screens)
  claim finds_items(@subjects, @item_screens)
  claim finds_groups(@subjects, @group_screens)
  claim every id, _ in @catalog.items { @item_screens.has(id) }
  claim every listing in @layout.listings { is_chain_listing(@catalog.value, @subjects, listing) }
  claim lists_every_price(@catalog.value, @subjects, @layout.listings)
  claim has_true_presets(@catalog.value, [], @subjects, @layout.presets)
  claim finds_needs(@catalog.value, @subjects, @screens_needing, @subjects.size)

// `layout` is this plan's catalog, as a restaurant with this setup has it.
pub spec fn Plan.is_layout(self, setup: Setup, layout: Layout) -> Bool {
  opaque

  @is_graph(setup, layout.graph)
    and has_true_listings(@catalog.value, setup, @subjects, layout.listings)
    and has_true_presets(@catalog.value, setup.local.defaults, @subjects, layout.presets)
}

pub spec fn Plan.is_graph(self, setup: Setup, graph: Graph) -> Bool {
  extras = setup.local.extras
  has_true_screens(@catalog.value, extras, setup.markup_percent, @subjects, graph.screens)
}

// Each screen has its subject's own minimum, maximum, choices and prices.
pub spec fn has_true_screens(
  source: Catalog,
  extras: [LocalExtra],
  percent: Percent,
  subjects: [Subject],
  screens: [Screen],
) -> Bool {
  subjects.size == screens.size and every at in 0..screens.size {
    is_true_screen(source, extras, percent, subjects, subjects[at], screens[at])
  }
}

pub spec fn is_true_screen(
  source: Catalog,
  extras: [LocalExtra],
  percent: Percent,
  subjects: [Subject],
  subject: Subject,
  screen: Screen,
) -> Bool {
  kiosk.page_of(source, subject) is some(page)
    and screen.min == page.min
    and screen.max == page.max
    and screen.links.size == page.choices.size
    and every i, link in screen.links {
      subjects.get(link.to) == page.choices[i].to
        and link.cents == kiosk.cents_of(extras, percent, subject, page.choices[i])
    }
}

// The front page has each item that has a price, and no other.
pub spec fn has_true_listings(
  source: Catalog,
  setup: Setup,
  subjects: [Subject],
  listings: [Listing],
) -> Bool {
  (every listing in listings { is_true_listing(source, setup, subjects, listing) })
    and lists_every_price(source, subjects, listings)
}

spec fn lists_every_price(source: Catalog, subjects: [Subject], listings: [Listing]) -> Bool {
  every id, item in source.items {
    item.price_cents is none or is_listed(subjects, listings, id)
  }
}

spec fn is_chain_listing(source: Catalog, subjects: [Subject], listing: Listing) -> Bool {
  subjects.get(listing.at) is some(:item(id))
    and source.items.get(id) is some(item)
    and item.price_cents == listing.price_cents
    and item.advertised_cents == listing.required_start_cents
}

pub spec fn is_true_listing(
  source: Catalog,
  setup: Setup,
  subjects: [Subject],
  listing: Listing,
) -> Bool {
  subjects.get(listing.at) is some(:item(id))
    and kiosk.price_of(source, setup, id) == listing.price_cents
    and kiosk.required_start_of(source, setup, id) == listing.required_start_cents
}

pub spec fn is_listed(subjects: [Subject], listings: [Listing], id: Id) -> Bool {
  any listing in listings { subjects.get(listing.at) == Subject.item(id) }
}

// There's a preset for each group that has defaults, and for no other.
pub spec fn has_true_presets(
  source: Catalog,
  defaults: [LocalDefaults],
  subjects: [Subject],
  presets: [Preset],
) -> Bool {
  (every preset in presets { is_true_preset(source, defaults, subjects, preset) })
    and every at, subject in subjects {
      if subject is :group(id) and source.groups.get(id) is some(group) {
        kiosk.defaults_of(defaults, id, group).is_empty()
          or any preset in presets { preset.at == at }
      }
    }
}

pub spec fn is_true_preset(
  source: Catalog,
  defaults: [LocalDefaults],
  subjects: [Subject],
  preset: Preset,
) -> Bool {
  subjects.get(preset.at) is some(:group(id))
    and source.groups.get(id) is some(group)
    and preset.picks.size == kiosk.defaults_of(defaults, id, group).size > 0
    and every i, item in kiosk.defaults_of(defaults, id, group) {
      is_true_pick(source, subjects, group, item, preset.picks[i])
    }
}

pub spec fn is_true_pick(
  source: Catalog,
  subjects: [Subject],
  group: Group,
  item: Id,
  pick: Size?,
) -> Bool {
  (pick is not none) == (source.items.has(item) and kiosk.is_option(group, item))
    and if pick is some(at) { subjects.get(at) == Subject.item(item) }
}

// An item has just one screen, and `item_screens` says which.
spec fn finds_items(subjects: [Subject], item_screens: Map<Id, Size>) -> Bool {
  (every id, at in item_screens { subjects.get(at) == Subject.item(id) })
    and every at, subject in subjects {
      if subject is :item(id) { item_screens.get(id) == at }
    }
}

spec fn finds_groups(subjects: [Subject], group_screens: Map<Id, Size>) -> Bool {
  (every id, at in group_screens { subjects.get(at) == Subject.group(id) })
    and every at, subject in subjects {
      if subject is :group(id) { group_screens.get(id) == at }
    }
}

spec fn needs(source: Catalog, subject: Subject, equipment: Id) -> Bool {
  subject is :item(id) and source.items.get(id) is some(item) and item.requires.has(equipment)
}

spec fn is_filed(screens_needing: Map<Id, List<Size>>, equipment: Id, at: Int) -> Bool {
  screens_needing.get(equipment) is some(screens) and any screen in screens { screen == at }
}

// Each of the first `count` screens is filed under just the equipment that it needs.
spec fn finds_needs(
  source: Catalog,
  subjects: [Subject],
  screens_needing: Map<Id, List<Size>>,
  count: Int,
) -> Bool {
  (every equipment, screens in screens_needing {
    every at in screens {
      subjects.get(at) is some(subject) and needs(source, subject, equipment)
    }
  })
    and every at in 0..min(count, subjects.size) {
      every equipment: Id {
        if needs(source, subjects[at], equipment) { is_filed(screens_needing, equipment, at) }
      }
    }
}

// Fails with a Rejection if the catalog can't be shown on any kiosk.
pub fn Plan.of(source: Frozen<Catalog>) -> Plan {
  claim if succeeds { identical(result.catalog, source) }

  check_size(source.value)
  var draft = Draft {}, listings = List<Listing>()
  ids = source.items.keys().sorted()
  for done, id in ids {
    invariant every i in 0..done { draft.item_screens.has(ids[i]) }
    invariant every i in 0..done {
      source.items.get(ids[i])?.price_cents is none or is_listed(draft.subjects, listings, ids[i])
    }

    // Placing a later item doesn't move the screens that are listed so far.
    invariant every listing in listings { is_chain_listing(source.value, draft.subjects, listing) }

    item = source.items[id]
    at = draft.place_item(source.value, id, item)
    if item.price_cents is some(price_cents) {
      listings.push(Listing { at, price_cents, required_start_cents: item.advertised_cents })
    }
  }

  Draft { screens, subjects, item_screens, group_screens, presets, .. } = take draft
  layout = Frozen.of(Layout { graph: Graph { screens }, listings, presets })
  screens_needing = screens_by_equipment(source.value, subjects)
  Plan { catalog: source, layout, subjects, item_screens, group_screens, screens_needing }
}

fn screens_by_equipment(source: Catalog, subjects: [Subject]) -> Map<Id, List<Size>> {
  claim finds_needs(source, subjects, result, subjects.size)

  var screens_needing = Map<Id, List<Size>>()
  for at, subject in subjects {
    invariant finds_needs(source, subjects, screens_needing, at)

    :item(id) = subject else continue
    requires = source.items[id].requires
    for done, equipment in requires {
      invariant finds_needs(source, subjects, screens_needing, at)
      invariant every i in 0..done { is_filed(screens_needing, requires[i], at) }

      screens_needing.get_or_insert(equipment, []).push(at)
    }
  }

  screens_needing
}

pub fn Plan.of_saved(source: Frozen<Catalog>) -> Plan {
  Plan.of(source) catch Rejection(_) { panic("a catalog is only saved once it has been laid out") }
}

fn check_size(source: Catalog) {
  var option_count = 0
  for _, group in source.groups { option_count += group.options.size + group.defaults.size }
  fits = source.items.size <= catalog.max_items
    and source.groups.size <= catalog.max_groups
    and option_count <= catalog.max_options
  if not fits { fail Rejection.too_large }
}

// `offered` says which screens a restaurant has: all but the items that it excludes or can't make.
pub spec fn Plan.is_offer(self, setup: Setup, offered: [Bool]) -> Bool {
  offered.size == @subjects.size
    and every at, subject in @subjects { offered[at] == kiosk.has(@catalog.value, setup, subject) }
}

pub fn Plan.offered(self, setup: Setup) -> List<Bool> {
  claim result.size == @layout.graph.screens.size
  claim @is_offer(setup, result)

  var offered = List.filled(@layout.graph.screens.size, true)
  installed = Set.of(setup.equipment)
  for equipment, screens in @screens_needing {
    invariant offered.size == @subjects.size
    invariant every at in 0..offered.size {
      offered[at] or not kiosk.has(@catalog.value, setup, @subjects[at])
    }

    invariant every other, filed in @screens_needing {
      _rest.has(other)
        or setup.equipment.has(other)
        or every at in filed { offered.get(at) == false }
    }

    if installed.has(equipment) { continue }
    spec before = offered
    for done, at in screens {
      invariant offered.size == before.size
      invariant every i in 0..offered.size {
        offered[i] == (before[i] and not screens[..done].has(i))
      }

      offered[at] = false
    }
  }

  spec equipped = offered
  for done, id in setup.excluded {
    invariant offered.size == equipped.size
    invariant every at in 0..offered.size {
      offered[at]
        == (equipped[at]
          and not (@subjects[at] is :item(item) and setup.excluded[..done].has(item)))
    }

    if @screen_of(id) is some(at) { offered[at] = false }
  }

  offered
}

// Returns none if the catalog has no such item.
pub fn Plan.screen_of(self, item: Id) -> Size? { @item_screens.get(item) }

// Returns none unless some item has the group.
pub fn Plan.screen_of_group(self, group: Id) -> Size? { @group_screens.get(group) }

// Lays out other defaults for the group at `at`.
pub fn Plan.preset_of(self, at: Size, defaults: [Id]) -> Preset {
  claim result.at == at and result.picks.size == defaults.size
  claim if @subjects.get(at) is some(:group(id)) and @catalog.groups.get(id) is some(group) {
    every i, item in defaults {
      is_true_pick(@catalog.value, @subjects, group, item, result.picks[i])
    }
  }

  links = @layout.graph.screens[at].links
  proof links_are_options(@catalog.value, @subjects, @subjects[at], @layout.graph.screens[at])
  Preset { at, picks: defaults.map(item => linked_screen(@item_screens, links, item)) }
}

pub fn Plan.id_at(self, at: Size) -> Id {
  match @subjects[at] {
    :item(id) | :group(id) => id
  }
}

pub fn Plan.item_at(self, at: Size) -> read Item {
  :item(id) = @subjects[at] else panic("only groups and the front page link to items")
  @catalog.items[id]
}

pub fn Plan.group_at(self, at: Size) -> read Group {
  :group(id) = @subjects[at] else panic("only a group has defaults, or can lack an option")
  @catalog.groups[id]
}

// How many levels of groups a screen opens, and the most taps that it could demand anywhere.
data Extent { levels: Int, taps: Int }

type Draft {
  screens: List<Screen> = [],
  subjects: List<Subject> = [],
  extents: List<Extent> = [],
  presets: List<Preset> = [],
  item_screens: Map<Id, Size> = Map(),
  group_screens: Map<Id, Size> = Map(),
  open_items: List<Id> = [],  // The items that are being placed, outermost first.
}

spec fn Draft.is_true(self, source: Catalog) -> Bool {
  has_true_screens(source, [], 0, @subjects, @screens)
    and has_true_presets(source, [], @subjects, @presets)
    and finds_items(@subjects, @item_screens)
    and finds_groups(@subjects, @group_screens)
    and every id in @open_items { not @item_screens.has(id) }
}

// Screens have only been added, and the same items are being placed.
spec fn Draft.extends(self, earlier: Draft) -> Bool {
  earlier.subjects.is_prefix_of(@subjects) and @open_items == earlier.open_items
}

// Returns the item's screen, which comes after all of those that it leads to.
// allow(may-not-terminate): each level adds to `open_items`, and fails once that has too many.
fn Draft.place_item(edit self, source: Catalog, id: Id, item: Item) -> Size fails Rejection {
  proved require @is_true(source) and source.items.get(id) == item
  claim if succeeds {
    @is_true(source) and @extends(old self) and @subjects.get(result) == Subject.item(id)
  }

  // It places no group that offers the item, so no group is placed twice.
  claim if succeeds {
    every other, _ in @group_screens {
      (old @group_screens).has(other) or not kiosk.leads_to(source, :group(other), :item(id))
    }
  }

  if @item_screens.get(id) is some(at) { return at }
  if @open_items.has(id) { fail Rejection.contains_itself(id) }
  if @open_items.size > max_levels { fail Rejection.too_deep(@open_items[0]) }

  @open_items.push(id)
  spec opened = self
  var links = List<Link>(), extent = Extent { levels: 0, taps: 1 }
  for done, group_id in item.groups {
    invariant @is_true(source) and @extends(opened) and links.size == done

    // Placing a later group doesn't move the screens that the links so far lead to.
    invariant every i, link in links {
      @subjects.get(link.to) == Subject.group(item.groups[i]) and link.cents == 0
    }

    group = source.groups.get(group_id) else fail Rejection.unknown_group(group_id)
    to = @place_group(source, group_id, group)
    links.push(Link { to, cents: 0 })
    extent.levels = max(extent.levels, @extents[to].levels)
    extent.taps += @extents[to].taps
  }

  prove every other, _ in @group_screens { not kiosk.leads_to(source, :group(other), :item(id)) }
  _ = @open_items.pop()
  if extent.levels > max_levels { fail Rejection.too_deep(id) }
  if extent.taps > max_taps { fail Rejection.too_many_taps(id) }

  screen = Screen { min: links.size, max: links.size, links }
  proof one_more_screen(source, @subjects, @screens, :item(id), screen)
  at = @add(:item(id), screen, extent)
  @item_screens[id] = at
  at
}

fn Draft.place_group(edit self, source: Catalog, id: Id, group: Group) -> Size fails Rejection {
  proved require @is_true(source) and source.groups.get(id) == group
  claim if succeeds {
    @is_true(source) and @extends(old self) and @subjects.get(result) == Subject.group(id)
  }

  if @group_screens.get(id) is some(at) { return at }

  var links = List<Link>()
  for done, option in group.options {
    spec placed = group.options[..done].filter(it => source.items.has(it.item))

    invariant @is_true(source) and @extends(old self) and links.size == placed.size
    invariant not @group_screens.has(id)
    invariant every i, link in links {
      @subjects.get(link.to) == Subject.item(placed[i].item) and link.cents == placed[i].extra_cents
    }

    item = source.items.get(option.item) else continue  // It has been removed.
    proof leads_to_option(source, id, option.item)
    links.push(Link { to: @place_item(source, option.item, item), cents: option.extra_cents })
  }

  extent = Extent {
    levels: 1 + (links.map(link => @extents[link.to].levels).max() else 0),
    taps: links.map(link => @extents[link.to].taps).sorted().last_items(group.min).sum(),
  }

  picks = group.defaults.map(item => linked_screen(@item_screens, links, item))
  screen = Screen { min: group.min, max: group.max, links }
  proof links_are_options(source, @subjects, :group(id), screen)
  prove every i, item in group.defaults { is_true_pick(source, @subjects, group, item, picks[i]) }
  proof one_more_screen(source, @subjects, @screens, :group(id), screen)
  at = @add(:group(id), screen, extent)
  @group_screens[id] = at
  prove finds_groups(@subjects, @group_screens)
  if not picks.is_empty() { @presets.push(Preset { at, picks }) }
  prove kiosk.defaults_of([], id, group) == group.defaults
  prove every preset in @presets { is_true_preset(source, [], @subjects, preset) }
  prove has_true_presets(source, [], @subjects, @presets)
  at
}

// Returns none unless one of the links leads to the item.
fn linked_screen(item_screens: Map<Id, Size>, links: [Link], item: Id) -> Size? {
  at = try item_screens.get(item)
  if links.any(link => link.to == at) { some(at) } else { none }
}

fn Draft.add(edit self, take subject: Subject, take screen: Screen, extent: Extent) -> Size {
  at = @screens.size
  @screens.push(screen)
  @subjects.push(subject)
  @extents.push(extent)
  at
}

proof fn one_more_screen(
  source: Catalog,
  subjects: [Subject],
  screens: [Screen],
  subject: Subject,
  screen: Screen,
) {
  require has_true_screens(source, [], 0, subjects, screens),
    is_true_screen(source, [], 0, subjects, subject, screen)
  claim has_true_screens(source, [], 0, subjects + [subject], screens + [screen])
}

pub proof fn leads_to_option(source: Catalog, id: Id, item: Id) {
  require source.groups.get(id) is some(group) and kiosk.is_option(group, item),
    source.items.has(item)
  claim kiosk.leads_to(source, :group(id), :item(item))
}

proof fn links_are_options(source: Catalog, subjects: [Subject], subject: Subject, screen: Screen) {
  require is_true_screen(source, [], 0, subjects, subject, screen)
  claim if subject is :group(id) and source.groups.get(id) is some(group) {
    every item: Id {
      (any link in screen.links { subjects.get(link.to) == Subject.item(item) })
        == (source.items.has(item) and kiosk.is_option(group, item))
    }
  }

  if subject is :group(id) and source.groups.get(id) is some(group) {
    prove every i, option in kiosk.options_left(source, group) {
      subjects.get(screen.links[i].to) == Subject.item(option.item)
    }
  }
}
