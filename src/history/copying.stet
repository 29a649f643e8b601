// Copying another context's corrections into this one.

part of history

// Adds copies, and returns those that nothing in force keeps out. They come before all the others.
pub fn History.copy_in(
  edit self,
  curve: Curve,
  options: Options,
  copies: [Correction],
) -> List<Correction> {
  proved require @holds_together() and @can_copy_in(copies)
  spec was = old self
  claim @holds_together() and @lists_as(was) and @adds_only(was, copies)
  claim @stays_tidy(was)
  claim every id: CorrectionId {
    copies.any(held => held.id == id)
      or ((if @stores_id(id) { was.stores_id(id) }) and if @has_live_id(id) { was.has_live_id(id) })
  }

  claim if was.is_sound(curve.limits) and every held in copies { curve.limits.has(held.setting) } {
    @is_sound(curve.limits)
  }

  claim @is_copied_into(was, curve, options, copies) and @loses_nothing_of(was)
  claim result == was.copies_let_in(curve, options, copies, [])
    and @corrections == result + was.corrections
  claim copies.is_empty() or not (@corrections.is_empty() or @is_blank()) by {
    if was.corrections.is_empty() {
      filter_all(copies, held => was.lets_in(curve, options, held, []))
    }
  }

  proof what_a_history_has(self)
  (stored, listed) = (@stored(), @listed())
  entries = copies.map(held => judged(curve, options, stored, held, listed))
  prove was.judges(entries, curve, options, copies)
  gained = let_in(entries, @corrections, [])
  spec added = entries
  @add_copies(entries, gained)
  proof judged_copies_are_let_in(was, self, curve, options, copies, added)
  gained
}
