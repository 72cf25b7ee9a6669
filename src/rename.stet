// The rule for moving a result from one name to another. Throughout, `source` is the old name's
// history and `target` is the new name's.
import ./entry { Entry }
import ./measurement { Measurement }
import ./refusal { Refusal }
import ./revision { Revision }
import ./words { Specimen, first_invisible, is_visible }

pub type Rename {
  pub readonly old_name: Text,
  pub readonly new_name: Text,
  departure_reason: Text,
  arrival_reason: Text,
}

pub fn Rename.new(old_name: Specimen, new_name: Specimen, reason: Str) -> Rename {
  claim result.old_name == old_name and result.new_name == new_name

  Rename {
    old_name,
    new_name,
    departure_reason: "renamed to {new_name}: {reason}",
    arrival_reason: "renamed from {old_name}: {reason}",
  }
}

// What the old name's history gains.
pub fn Rename.departure(self) -> Revision { :withdrawn(@departure_reason) }

// What the new name's history gains.
pub fn Rename.arrival(self, values: Measurement, is_first: Bool) -> Revision {
  claim result.measurement() == values and result.is_first() == is_first and @is_arrival(result)

  if is_first {
    :recorded_by_rename(values, @arrival_reason)
  } else {
    :corrected(values, @arrival_reason)
  }
}

pub fn Rename.is_arrival(self, revision: Revision) -> Bool {
  revision is :recorded_by_rename(_, reason) | :corrected(_, some(reason))
    and reason == @arrival_reason
}

// These are its two halves, and nothing else.
pub spec fn Rename.is_stored_as(self, entries: [Entry]) -> Bool {
  entries is [departed, arrived]
    and departed.specimen == @old_name
    and departed.revisions == [@departure()]
    and arrived.specimen == @new_name
    and arrived.revisions is [revision]
    and @is_arrival(revision)
}

pub spec fn current(history: [Revision]) -> Measurement? { history.last()?.measurement() }

// Both histories already end as this rename would have left them.
pub spec fn Rename.matches_ends_of(self, source: [Revision], target: [Revision]) -> Bool {
  source.last() == @departure()
    and source.get(source.size - 2)?.measurement() is some(values)
    and target.last() == @arrival(values, target.size == 1)
    and target.get(target.size - 2)?.measurement() is none
}

pub spec fn Rename.is_in(self, source: [Revision], target: [Revision]) -> Bool {
  source.has(@departure()) and any revision in target { @is_arrival(revision) }
}

pub spec fn Rename.adds_to(self, source: [Revision], target: [Revision]) -> Bool {
  current(source) is not none
    and current(target) is none
    and not @is_in(source, target)
    and (not target.is_empty() or is_visible(@new_name))
}

// The rule that `refusal` follows, for claims about histories of any length.
pub spec fn Rename.is_answered_by(
  self,
  refusal: Refusal?,
  source: [Revision],
  target: [Revision],
) -> Bool {
  if @matches_ends_of(source, target) {
    refusal is none
  } else if current(source) is none {
    refusal is some(:nothing_to_rename)
  } else if current(target) is not none {
    refusal is some(:name_taken)
  } else if @is_in(source, target) {
    refusal is some(:repeats(number)) and source.get(number - 1) == @departure()
  } else if target.is_empty() and not is_visible(@new_name) {
    refusal is some(:invisible(_))
  } else {
    refusal is none
  }
}

// Such a rename is acknowledged, and adds nothing.
pub fn Rename.is_in_effect(self, source: [Revision], target: [Revision]) -> Bool {
  claim result == @matches_ends_of(source, target)

  [moved, departed] = source.last_items(2) else return false
  values = moved.measurement() else return false
  departed == @departure() and match target.last_items(2) {
    [arrived] => arrived == @arrival(values, is_first: true)
    [:withdrawn(_), arrived] => arrived == @arrival(values, is_first: false)
    else => false
  }
}

// Returns why the rename can't be made.
pub fn Rename.refusal(self, source: [Revision], target: [Revision]) -> Refusal? {
  claim @is_answered_by(result, source, target)
  claim @adds_to(source, target) == (result is none and not @matches_ends_of(source, target))

  if @is_in_effect(source, target) { return none }
  if source.last()?.measurement() is none { return :nothing_to_rename }
  if target.last()?.measurement() is not none { return :name_taken }
  if target.is_empty() {
    return first_invisible(@new_name).map(c => Refusal.invisible(c))
  }

  // Without this, sending a swap again would swap the results back.
  departed_at = try source.find(@departure())
  if target.any(revision => @is_arrival(revision)) { :repeats(departed_at + 1) } else { none }
}
