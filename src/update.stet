// The rule for a record, a correction or a withdrawal. rename.stet has the one for a rename.
import ./entry { Entry }
import ./refusal { Refusal }
import ./revision { Revision }
import ./words { first_invisible, is_visible }

// A write that adds a revision to just one specimen's history.
pub data Update { specimen: Text, revision: Revision }
  where revision is not :earlier(_) | :recorded_by_rename(_, _)

pub fn Update.entry(self) -> Entry { Entry { specimen: @specimen, revisions: [@revision] } }

// The history already ends as this write would leave it.
pub spec fn Update.matches_end_of(self, history: [Revision]) -> Bool {
  history.last() is some(newest)
    and (newest == @revision or (@revision is :recorded(values) and newest.measurement() == values))
}

// The rule that `refusal` follows, for claims about histories of any length.
pub spec fn Update.is_answered_by(self, refusal: Refusal?, history: [Revision]) -> Bool {
  is_record = @revision is :recorded(_)
  newest = history.last() else {
    if is_record {
      return refusal == first_invisible(@specimen).map(c => Refusal.invisible(c))
    }

    return refusal == if @revision is :withdrawn(_) { :nothing_to_withdraw } else { :not_recorded }
  }

  if @matches_end_of(history) {
    refusal is none
  } else if not is_record and history.has(@revision) {
    refusal is some(:repeats(number)) and history.get(number - 1) == @revision
  } else if newest is :withdrawn(_) and (is_record or @revision is :corrected(_, none)) {
    refusal is some(:withdrawn)
  } else if is_record {
    refusal is some(:already_recorded)
  } else {
    refusal is none
  }
}

pub spec fn Update.adds_to(self, history: [Revision]) -> Bool {
  if @revision is :recorded(_) { return history.is_empty() and is_visible(@specimen) }
  history.last() is some(newest)
    and not history.has(@revision)
    and not (newest is :withdrawn(_) and @revision is :corrected(_, none))
}

// Such a write is acknowledged, and adds nothing.
pub fn Update.is_in_effect(self, history: [Revision]) -> Bool {
  claim result == @matches_end_of(history)

  newest = history.last() else return false
  if @revision is :recorded(measurement) {
    newest.measurement() == measurement
  } else {
    newest == @revision
  }
}

// Returns why a write can't be made, given its specimen's history.
pub fn Update.refusal(self, history: [Revision]) -> Refusal? {
  claim @is_answered_by(result, history)
  claim @adds_to(history) == (result is none and not @matches_end_of(history))

  // A record never changes a result, and nothing else makes up a specimen.
  claim if result is none
      and @revision is :recorded(measurement)
      and history.last() is some(newest) {
    newest.measurement() == measurement
  }

  claim if result is none and history.is_empty() { @revision is :recorded(_) }

  // A first result is accepted just if all of its name can be seen.
  claim if @revision is :recorded(_) and history.is_empty() {
    (result is none) == is_visible(@specimen)
  }

  // A change that was made before isn't made again, and the refusal says which revision it was.
  spec is_old_change =
    @revision is not :recorded(_) and history.has(@revision) and history.last() != @revision
  claim (result is some(:repeats(_))) == is_old_change
  claim if result is some(:repeats(number)) { history.get(number - 1) == @revision }

  // Only a correction with a reason brings a withdrawn result back.
  spec is_withdrawn = history.last() is some(:withdrawn(_))
  claim if is_withdrawn and result is none { @revision is :corrected(_, some(_)) | :withdrawn(_) }

  // Otherwise a stored result can be corrected or withdrawn, whatever its name. It can also be
  // repeated, by someone who missed the acknowledgment.
  claim if not history.is_empty() and not is_old_change {
    (if @revision is :corrected(_, some(_)) | :withdrawn(_) { result is none })
      and (if @revision is :corrected(_, none) and not is_withdrawn { result is none })
  }

  claim if @is_in_effect(history) { result is none }

  if @is_in_effect(history) { return none }
  match (@revision, history.last()) {
    (:recorded(_), none) => first_invisible(@specimen).map(c => Refusal.invisible(c))
    (:withdrawn(_), none) => :nothing_to_withdraw
    (_, none) => :not_recorded
    (:recorded(_), some(:withdrawn(_))) => :withdrawn
    (:recorded(_), _) => :already_recorded
    _ if history.find(@revision) is some(i) => :repeats(i + 1)
    (:corrected(_, none), some(:withdrawn(_))) => :withdrawn
    else => none
  }
}
