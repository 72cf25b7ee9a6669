part of judge

pub spec fn are_answers(
  refusals: [Refusal?],
  writes: [Write],
  start: Store,
  stored: Stored,
) -> Bool {
  refusals.size == writes.size and every i, write in writes {
    write.is_answered_by(refusals[i], writes[..i], start, stored)
  }
}

spec fn is_stored_as(write: Write, entries: [Entry]) -> Bool {
  match write {
    :update(update) => entries == [update.entry()]
    :rename(rename) => rename.is_stored_as(entries)
  }
}

spec fn was_allowed(write: Write) -> Bool {
  match write {
    :update(update) => any Update.refusal(asked) returned none { asked == update }
    :rename(rename) => any Rename.refusal(asked) returned none { asked == rename }
  }
}

pub spec fn was_in_effect(write: Write) -> Bool {
  match write {
    :update(update) => any Update.is_in_effect(asked) returned true { asked == update }
    :rename(rename) => any Rename.is_in_effect(asked) returned true { asked == rename }
  }
}

// `added` has the entries of the accepted writes that weren't in effect already, and no refused
// one's.
pub spec fn are_additions(added: [List<Entry>], writes: [Write], refusals: [Refusal?]) -> Bool {
  refusals.size <= writes.size
    and (every i, refusal in refusals {
      if refusal is none {
        was_in_effect(writes[i]) or any entries in added { is_stored_as(writes[i], entries) }
      }
    })
    and every entries in added {
      any i in 0..refusals.size {
        refusals[i] is none and is_stored_as(writes[i], entries) and was_allowed(writes[i])
      }
    }
}

pub spec fn all_of(additions: [List<Entry>]) -> [Entry] { additions.flat_map(entries => entries) }

spec fn history_in(
  histories: Histories,
  specimen: Str,
  start: Store,
  stored: Stored,
) -> [Revision] {
  if histories.get(specimen) is some(known) { known } else { start.history_of(stored, specimen) }
}
