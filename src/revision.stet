// A specimen's history is a list of revisions, oldest first. Each one's number is its place in that
// list. The table and each run hold only the part of it that was added in their time.
import bytes { Bytes }
import ./measurement { Measurement }

pub type Revision =
  | earlier(Measurement)  // The newest result that a build without histories stored.
  | recorded(Measurement)
  | corrected(Measurement, reason: Text?)
  | withdrawn(reason: Text)
  // What a rename gives a new name that had no history. One that had gets a `corrected`.
  | recorded_by_rename(Measurement, reason: Text)

// Stores already have this case under its first name.
pub Revision is Bytes { recorded_by_rename as "renamed" }

// Some consecutive revisions of one specimen.
pub type Revisions = List<Revision> where it.size > 0

pub fn Revision.kind(self) -> Str {
  match self {
    :earlier(_) => "earlier"
    :recorded(_) | :recorded_by_rename(_, _) => "recorded"
    :corrected(_, _) => "corrected"
    :withdrawn(_) => "withdrawn"
  }
}

pub fn Revision.measurement(self) -> Measurement? {
  match self {
    :earlier(measurement) | :recorded(measurement) => measurement
    :corrected(measurement, _) | :recorded_by_rename(measurement, _) => measurement
    :withdrawn(_) => none
  }
}

fn Revision.reason(self) -> Text? {
  match self {
    :earlier(_) | :recorded(_) => none
    :corrected(_, reason) => reason
    :withdrawn(reason) | :recorded_by_rename(_, reason) => reason
  }
}

pub fn Revision.line(self, number: Int) -> Text {
  numbers = @measurement()?.columns() else "\t"
  "{number}\t{@kind()}\t{numbers}\t{@reason() else ""}\n"
}

pub fn Revision.is_first(self) -> Bool {
  self is :earlier(_) | :recorded(_) | :recorded_by_rename(_, _)
}

// Two parts of a history as one. Nothing comes before a first revision, which is how an earlier
// build's newest result hides its older ones.
pub spec fn joined(older: [Revision], newer: [Revision]) -> [Revision] {
  if newer.size > 0 and newer[0].is_first() { newer } else { older + newer }
}

pub fn join(edit older: Revisions, newer: Revisions) {
  claim older == joined(old older, newer)

  if newer[0].is_first() { older = newer } else { older.extend(newer) }
}
