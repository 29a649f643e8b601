// Checking a history that comes from a save, and fitting it to the loader's range.

part of history

pub fn History.ids(self) -> List<CorrectionId> {
  claim every id: CorrectionId { result.has(id) == @stores_id(id) }

  @stored().map(held => held.id)
}

pub fn History.repeats_an_id(self) -> Bool {
  claim result == not @has_distinct_ids()

  repeat_an_id(@stored())
}

// Whether a history that comes from outside is one that these methods could have made.
pub fn History.is_usable(self) -> Bool {
  proved require @has_distinct_ids()
  claim result == @holds_together()

  if not @ledger.is_usable() { return false }
  if @flurry is some(flurry) and not flurry.can_follow(@ledger) { return false }
  @ledger.listed().size <= most_listed
    and @listed().size <= most_listed
    and @corrections == @in_force()
}

fn Flurry.can_follow(self, ledger: Ledger) -> Bool {
  claim result == (@fits(ledger) and @overfills_rightly(ledger))

  listed = ledger.listed()
  leaves_no_room = listed.size == most_listed or @predates_the_list(ledger)
  event.are_usable(@since)
    and @since.all(event => match event {
      :made(_) => false
      :copied(_) => true
      :removed(ids) => not ids.has(@id())
    })
    and @taken_back.all(id => listed.any(held => held.id == id and not @entry.spares(held)))
    and (not @overfills or (leaves_no_room and @taken_back.is_empty()))
}

// Removes the corrections that are outside these limits.
pub fn History.narrowed(take self, limits: Limits) -> History {
  proved require @holds_together()
  proved require every held in @corrections { limits.has(held.setting) }
  claim result.is_narrowed_from(old self, limits)

  outside = @live().filter(held => not limits.has(held.setting)).map(held => held.id)
  proof what_a_history_has(self)
  proof filter_all(@corrections, held => not outside.has(held.id))

  prove if @is_sound(limits) { outside.is_empty() }

  if not outside.is_empty() { @remove_all(outside) }
  self
}

// Those that are in force, are listed or may yet return.
fn History.live(self) -> List<Correction> {
  claim every held: Correction { result.has(held) == @is_live(held) }

  var held = unremoved(@ledger.settled, @ledger.events)
  if @flurry is some(flurry) { held = unremoved(held + [flurry.correction()], flurry.since) }

  held + @ledger.listed()
}
