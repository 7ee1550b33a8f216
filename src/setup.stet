// What makes one restaurant's menu differ from another's.
import json { Json }
import ./local { Local }
import ./markup { Percent }
import ./names { Id }

pub type Equipment = List<Id> where it.size <= 50, "can have at most 50 entries"
pub type Exclusions = List<Id> where it.size <= 2_000, "can have at most 2,000 entries"

// An exclusion may name an item that doesn't exist yet, so that it's in place before a batch is.
pub data Setup is Json {
  equipment: Equipment,
  excluded: Exclusions,
  local: Local = Local {},
  markup_percent: Percent = 0,
}
