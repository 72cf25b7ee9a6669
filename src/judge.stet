// Deciding which of some writes are made, and what each adds. This changes no file.
import ./entry { Entry }
import ./refusal { Refusal }
import ./rename { Rename }
import ./revision { Revision }
import ./store { Store }
import ./stored { Stored, replayed }
import ./update { Update }
import ./write { Write, after_writes }

part proofs/judge

// Why each of some writes is refused, if it is, and the entries of each that adds any.
pub data Verdicts { refusals: List<Refusal?>, added: List<List<Entry>> }

// The histories that have been read so far, with what the accepted writes add to them.
type Histories = Map<Text, List<Revision>>

// Each history is read only once, however many of the writes are for its specimen.
pub fn judge(writes: [Write], start: Store) -> Verdicts {
  claim never uses files except [files.read]
  claim if succeeds { result.refusals.size == writes.size }
  claim if succeeds { are_additions(result.added, writes, result.refusals) }
  claim every stored: Stored {
    if succeeds and stored.is_source_of(start.runs) {
      are_answers(result.refusals, writes, start, stored) and every specimen: Text {
        first = start.history_of(stored, specimen)
        replayed(all_of(result.added), specimen, first)
          == after_writes(writes, specimen, start, stored)
      }
    }
  }

  var histories = Histories(), refusals = List<Refusal?>(), added = List<List<Entry>>()
  for done, write in writes {
    invariant refusals.size == done and are_additions(added, writes, refusals)
    invariant every stored: Stored {
      if stored.is_source_of(start.runs) {
        are_answers(refusals, writes[..done], start, stored) and every specimen: Text {
          now = after_writes(writes[..done], specimen, start, stored)
          replayed(all_of(added), specimen, start.history_of(stored, specimen)) == now
            and history_in(histories, specimen, start, stored) == now
        }
      }
    }

    Verdict { refusal, entries } = match write {
      :update(update) => judge_update(update, edit histories, start)
      :rename(rename) => judge_rename(rename, edit histories, start)
    }

    refusals.push(refusal)
    if not entries.is_empty() { added.push(entries) }
  }

  Verdicts { refusals, added }
}

// A write that's in effect already has neither a refusal nor entries.
data Verdict { refusal: Refusal? = none, entries: List<Entry> = [] }

fn judge_update(update: Update, edit histories: Histories, start: Store) -> Verdict {
  edit history = histories.get_or_insert_by(update.specimen, () => start.history(update.specimen))
  refusal = update.refusal(history)
  if refusal is not none or update.is_in_effect(history) { return Verdict { refusal } }

  history.push(update.revision)
  Verdict { entries: [update.entry()] }
}

fn judge_rename(rename: Rename, edit histories: Histories, start: Store) -> Verdict {
  (old_name, new_name) = (rename.old_name, rename.new_name)
  if not histories.has(old_name) { histories[old_name] = start.history(old_name) }
  if not histories.has(new_name) { histories[new_name] = start.history(new_name) }

  source = histories[old_name]
  target = histories[new_name]
  refusal = rename.refusal(source, target)
  if refusal is not none or rename.is_in_effect(source, target) { return Verdict { refusal } }

  values = source.last()?.measurement() else panic("a rename that's allowed has a result to move")
  departure = rename.departure()
  arrival = rename.arrival(values, is_first: target.is_empty())
  histories[old_name].push(departure)
  histories[new_name].push(arrival)
  Verdict {
    entries: [
      Entry { specimen: old_name, revisions: [departure] },
      Entry { specimen: new_name, revisions: [arrival] },
    ],
  }
}
