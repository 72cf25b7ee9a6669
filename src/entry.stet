// What the log and the runs store: a specimen's name, with some of its revisions.
import bytes { Bytes }
import ./measurement { Measurement }
import ./revision { Revisions }

// The name is a plain Text, so that what was once stored stays readable if `Specimen` gets
// stricter.
pub data Entry { specimen: Text, revisions: Revisions }

pub Entry is Bytes {
  is_saved = true
  version = 2
  fn upgrade(take old: EntryV1) -> Entry {
    Entry { specimen: old.specimen, revisions: [:earlier(old.measurement)] }
  }
}

// What builds without histories stored.
data EntryV1 { specimen: Text, measurement: Measurement }
pub EntryV1 is Bytes
