// The equipment that a catalog's items need.
import ./catalog { Catalog }
import ./names { Id }

pub spec fn is_needed(source: Catalog, kind: Id) -> Bool {
  any _, item in source.items { item.requires.has(kind) }
}
