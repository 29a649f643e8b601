// What it takes for an id to stand for just one of a learner's corrections.

import ./correction { CorrectionId }
import ./history { History }

// Counting on from last_id then gives an id that no correction has.
pub spec fn are_up_to(contexts: Map<Text, History>, last_id: Int) -> Bool {
  every _, history in contexts {
    every id: CorrectionId {
      if history.stores_id(id) { Int(id) <= last_id }
    }
  }
}

pub spec fn are_unique(contexts: Map<Text, History>) -> Bool {
  every name, history in contexts {
    history.has_distinct_ids()
      and every other_name, other in contexts { name == other_name or share_none(history, other) }
  }
}

spec fn share_none(one: History, other: History) -> Bool {
  every id: CorrectionId { not (one.stores_id(id) and other.stores_id(id)) }
}

// The same test, for contexts that come from outside.
pub fn has_repeat(contexts: Map<Text, History>) -> Bool {
  claim result == not are_unique(contexts)

  var taken = Set<CorrectionId>()
  for _, history in contexts {
    invariant every id in taken {
      any name, done in contexts { not _rest.has(name) and done.stores_id(id) }
    }

    invariant every name, done in contexts {
      _rest.has(name) or every id: CorrectionId {
        if done.stores_id(id) { taken.has(id) }
      }
    }

    invariant every name, done in contexts {
      _rest.has(name)
        or (done.has_distinct_ids() and every other_name, other in contexts {
          _rest.has(other_name) or name == other_name or share_none(done, other)
        })
    }

    ids = history.ids()
    if history.repeats_an_id() or ids.any(id => taken.has(id)) { return true }
    taken.extend(ids)
  }

  false
}
