part of write

// The histories that `writes` leave have this one's revisions. A record needs only some history, as
// it may have repeated the values of a correction.
pub spec fn Write.is_kept_by(self, writes: [Write], start: Store, stored: Stored) -> Bool {
  match self {
    :update(update) => {
      history = after_writes(writes, update.specimen, start, stored)
      if update.revision is :recorded(_) {
        not history.is_empty()
      } else {
        history.has(update.revision)
      }
    }
    :rename(rename) => rename.is_in(
      after_writes(writes, rename.old_name, start, stored),
      after_writes(writes, rename.new_name, start, stored),
    )
  }
}

pub proof fn accepted_is_kept(writes: [Write], sent: Int, start: Store, stored: Stored) {
  require 0 <= sent < writes.size, writes[sent].is_answered_by(none, writes[..sent], start, stored)
  claim writes[sent].is_kept_by(writes, start, stored)

  if sent < writes.size - 1 {
    accepted_is_kept(writes[..writes.size - 1], sent, start, stored)
  }
}
