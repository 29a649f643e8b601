// The JSON in which what's been learned is kept between runs. It leaves out the default curve and
// the options, so that an app can change those and keep its users' corrections.

import json { Json }
import ./curve { Limits }
import ./history { History }
import ./ids

pub data Saved { last_id: Int, contexts: Map<Text, History> }

pub Saved is Json { is_saved = true }

// `malformed` says what's wrong with the text. `unusable` names a context whose corrections
// contradict each other or its list, or that has one in force outside the range.
pub type LoadError = malformed(Text) | unusable(Text)

pub LoadError is Shown {
  fn text(self) -> Text {
    match self {
      :malformed(why) => "these aren't saved corrections: {why}"
      :unusable(context) => "the corrections for \"{context}\" are out of range or out of order"
    }
  }
}

// No learner counts this far, and one that started much higher could overflow.
pub const highest_id = 1 << 62

// Whether a learner with these limits could hold it.
pub spec fn Saved.fits(self, limits: Limits) -> Bool {
  @holds_together() and every _, history in @contexts { history.is_sound(limits) }
}

// Whether every correction that's in force is within these limits.
pub spec fn Saved.is_in_range(self, limits: Limits) -> Bool {
  every _, history in @contexts {
    every held in history.corrections { limits.has(held.setting) }
  }
}

// Whether some learner could have saved it.
pub spec fn Saved.holds_together(self) -> Bool {
  0 <= @last_id <= highest_id
    and ids.are_unique(@contexts)
    and ids.are_up_to(@contexts, @last_id)
    and every _, history in @contexts { history.holds_together() and not history.is_blank() }
}

// What's true of all that a learner saves, though a load doesn't check it.
pub spec fn Saved.is_tidy(self) -> Bool {
  every _, history in @contexts { history.is_tidy() }
}

pub fn Saved.narrowed(take self, limits: Limits) -> Saved {
  proved require @holds_together() and @is_in_range(limits)
  claim result.last_id == old @last_id and result.fits(limits)
  claim result.is_narrowed_from(old self, limits)

  for _, edit history in @contexts { history = history.narrowed(limits) }
  @contexts.retain((_, history) => not history.is_blank())
  self
}

pub spec fn Saved.is_narrowed_from(self, written: Saved, limits: Limits) -> Bool {
  every context: Text {
    match (@contexts.get(context), written.contexts.get(context)) {
      (some(now), some(was)) => now.is_narrowed_from(was, limits)
      (none, some(was)) => History().is_narrowed_from(was, limits)
      (none, none) => true
      else => false
    }
  }
}

pub fn read(text: [u8], limits: Limits) -> Saved fails LoadError {
  claim if succeeds { result.fits(limits) }
  claim every written: Saved {
    if json.spells(text, written) {
      succeeds == (written.holds_together() and written.is_in_range(limits))
        and if succeeds { result.is_narrowed_from(written, limits) }
    }
  }

  saved = json.decode_saved<Saved>(text) catch e { fail LoadError.malformed("{e}") }
  if not (0 <= saved.last_id <= highest_id) { fail :malformed("last_id is out of range") }

  // Removing one of the two would take the other, or leave an app unsure which was meant.
  if ids.has_repeat(saved.contexts) { fail :malformed("two corrections have the same id") }
  for context, history in saved.contexts {
    // A learner drops a context along with its last correction, so this text has lost some.
    if history.is_blank() { fail :malformed("a context has no corrections") }
    if history.ids().any(id => Int(id) > saved.last_id) {
      fail :malformed("an id is above last_id")
    }

    if not (history.is_usable() and history.corrections.all(held => limits.has(held.setting))) {
      fail :unusable(context)
    }
  }

  saved.narrowed(limits)
}
