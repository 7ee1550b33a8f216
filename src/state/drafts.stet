// Uploading and discarding drafts.
part of state

pub const max_drafts = 50

// Saves a draft, and returns its id. Fails with a Rejection if the changes can't be made, and
// otherwise with UnknownEquipment if an item would need a kind that isn't known to the batch.
pub fn State.upload(edit self, edit tx: Tx, title: Name, edits: [Change], declared: [Id]) -> Text {
  spec before = old self

  // A draft needs only equipment that was known to it.
  claim if succeeds {
    @catalogs.row(result) is some(saved) and every kind: Id {
      if equipment.is_needed(saved.value, kind) { before.knows(declared, kind) }
    }
  }

  // A batch is only refused for equipment that it would need, and that isn't known to it.
  claim if fails UnknownEquipment { needs } {
    any changes.apply(_, _) returned next {
      every need in needs {
        equipment.is_needed(next, need.equipment) and not before.knows(declared, need.equipment)
      }
    }
  }

  // A refusal saves nothing, and a declaration gives no restaurant anything.
  claim if fails { identical(self, before) } else { identical(@restaurants, before.restaurants) }

  if @drafts().size >= max_drafts {
    fail error.conflict("There can be at most {max_drafts} drafts.", code: "too_many_drafts")
  }

  base = if @latest is some(id) { @catalog_of(id) } else { Frozen.of(Catalog {}) }
  plan = Plan.of(Frozen.of(changes.apply(base.value, edits)))

  var unknown = equipment.new_needs(base.value, plan.catalog.value)
  equipment.remove_kinds(edit unknown, declared)
  @remove_installed(edit unknown)
  if not unknown.is_empty() { fail UnknownEquipment(unknown) }

  id = tx.new_id()
  @batches.insert(id, Batch {
    title,
    base: @latest,
    uploaded: Stamp { by: tx.user_id, at: tx.now },
  })

  @catalogs.insert(id, plan.catalog)
  id
}

// Removes each kind of equipment that some restaurant has.
fn State.remove_installed(self, edit needs: Map<Id, Id>) {
  claim every kind: Id {
    needs.has(kind) == ((old needs).has(kind) and not @is_installed(kind))
  }

  rows = @restaurants.all().values()
  for done, restaurant in rows {
    invariant every kind: Id {
      needs.has(kind)
        == ((old needs).has(kind) and every i in 0..done { not rows[i].setup.equipment.has(kind) })
    }

    equipment.remove_kinds(edit needs, restaurant.setup.equipment)
  }
}

fn State.drafts(self) -> List<Text> {
  @catalogs.all().keys().filter(id => @batches.get(id) is some(batch) and batch.committed is none)
}

pub fn State.discard(edit self, id: Str) {
  if error.found(@batches.get(id)).committed is not none {
    fail error.conflict("A committed batch can't be discarded.", code: "committed")
  }

  @batches.remove(id)
  @catalogs.remove(id)
}
