// What a command or a line of a batch asks for, and what a series of those does to a store.
import ./refusal { Refusal }
import ./rename { Rename, current }
import ./revision { Revision }
import ./store { Store }
import ./stored { Stored }
import ./update { Update }
import ./words { Specimen, is_visible }

part proofs/write

pub type Write = update(Update) | rename(Rename)

pub fn Write.new(specimen: Specimen, revision: Revision) -> Write {
  require revision is not :earlier(_) | :recorded_by_rename(_, _)

  :update(Update { specimen, revision })
}

pub fn Write.is_record(self) -> Bool { self is :update(update) and update.revision is :recorded(_) }

pub fn Write.acknowledgment(self) -> Text {
  match self {
    :update(update) => "{update.revision.kind()} {update.specimen}\n"
    :rename(rename) => "renamed {rename.old_name} to {rename.new_name}\n"
  }
}

pub fn Write.explain(self, refusal: Refusal) -> Text {
  match self {
    :update(update) => refusal.message(update.specimen)
    :rename(rename) if refusal is :name_taken => refusal.message(rename.new_name)
    :rename(rename) => refusal.message(rename.old_name)
  }
}

pub spec fn Write.asks_for(self, specimen: Str, revision: Revision) -> Bool {
  match self {
    :update(update) => specimen == update.specimen and revision == update.revision
    :rename(rename) => (specimen == rename.old_name and revision == rename.departure())
      or (specimen == rename.new_name and rename.is_arrival(revision))
  }
}

// A specimen's history once these writes have been tried in order on the store `start`.
pub spec fn after_writes(
  writes: [Write],
  specimen: Str,
  start: Store,
  stored: Stored,
) -> [Revision] {
  spec first = start.history_of(stored, specimen)

  // A history only grows, and only by what was written.
  claim first.size <= result.size and result[..first.size] == first
  claim every i in first.size..result.size {
    any write in writes { write.asks_for(specimen, result[i]) }
  }

  // No change is in it twice, except that half of a rename may look like an older revision.
  claim every i in first.size..result.size {
    (every before in 0..i { result[before] != result[i] })
      or any write in writes { write is :rename(_) and write.asks_for(specimen, result[i]) }
  }

  // A withdrawn result only comes back by a correction with a reason.
  claim every i in max(first.size, 1)..result.size {
    if result[i - 1] is :withdrawn(_) { result[i] is :withdrawn(_) | :corrected(_, some(_)) }
  }

  // Only its first revision is a record, so a record never changes a result.
  claim every i in first.size..result.size {
    (result[i] is :recorded(_) | :recorded_by_rename(_, _)) == (i == 0)
  }

  // No new specimen has an invisible character in its name.
  claim if first.is_empty() and not result.is_empty() { is_visible(specimen) }

  last = writes.last() else return start.history_of(stored, specimen)
  earlier = writes[..writes.size - 1]
  history = after_writes(earlier, specimen, start, stored)
  match last {
    :update(update) => {
      if update.specimen == specimen and update.adds_to(history) {
        return history + [update.revision]
      }
    }
    :rename(rename) => {
      source = after_writes(earlier, rename.old_name, start, stored)
      target = after_writes(earlier, rename.new_name, start, stored)
      if rename.adds_to(source, target) and current(source) is some(values) {
        if specimen == rename.old_name { return history + [rename.departure()] }
        if specimen == rename.new_name {
          return history + [rename.arrival(values, history.is_empty())]
        }
      }
    }
  }

  history
}

// The write was judged by the histories that the earlier ones left.
pub spec fn Write.is_answered_by(
  self,
  refusal: Refusal?,
  earlier: [Write],
  start: Store,
  stored: Stored,
) -> Bool {
  match self {
    :update(update) =>
      update.is_answered_by(refusal, after_writes(earlier, update.specimen, start, stored))
    :rename(rename) => rename.is_answered_by(
      refusal,
      after_writes(earlier, rename.old_name, start, stored),
      after_writes(earlier, rename.new_name, start, stored),
    )
  }
}

// A refused write changes no history.
pub proof fn refusal_changes_nothing(
  write: Write,
  refusal: Refusal,
  earlier: [Write],
  start: Store,
  stored: Stored,
) {
  require write.is_answered_by(refusal, earlier, start, stored)
  claim every specimen: Text {
    after_writes(earlier + [write], specimen, start, stored)
      == after_writes(earlier, specimen, start, stored)
  }
}

pub proof fn rename_moves_one_result(
  rename: Rename,
  earlier: [Write],
  start: Store,
  stored: Stored,
) {
  require Write.rename(rename).is_answered_by(none, earlier, start, stored)

  spec writes = earlier + [Write.rename(rename)]
  spec source = after_writes(earlier, rename.old_name, start, stored)
  spec target = after_writes(earlier, rename.new_name, start, stored)
  spec new_source = after_writes(writes, rename.old_name, start, stored)
  spec new_target = after_writes(writes, rename.new_name, start, stored)

  // The result is under the new name alone, and has replaced no other.
  claim current(new_source) is none and current(new_target) is not none
  claim if current(target) is not none { new_source == source and new_target == target }

  // The new name gets just the values that the old one had, and each gains one revision.
  claim if current(source) is some(values) {
    current(new_target) == values
      and new_source == source + [rename.departure()]
      and new_target == target + [rename.arrival(values, target.is_empty())]
  }

  claim every other: Text {
    if other != rename.old_name and other != rename.new_name {
      after_writes(writes, other, start, stored) == after_writes(earlier, other, start, stored)
    }
  }
}

// Once a write has been accepted, sending it again changes nothing, whatever has come between.
pub proof fn resending_changes_nothing(writes: [Write], sent: Int, start: Store, stored: Stored) {
  require 0 <= sent < writes.size, writes[sent].is_answered_by(none, writes[..sent], start, stored)
  claim every specimen: Text {
    after_writes(writes + [writes[sent]], specimen, start, stored)
      == after_writes(writes, specimen, start, stored)
  }

  accepted_is_kept(writes, sent, start, stored)
}
