// Lists of entries that are sorted by specimen, as a run's are.
import ./results { Entry }

// Each specimen comes once, in ascending order.
pub spec fn is_ascending(entries: [Entry]) -> Bool {
  every i in 0..entries.size {
    every j in i + 1..entries.size { entries[i].specimen < entries[j].specimen }
  }
}
