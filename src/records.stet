// Records, their priorities, and the order in which a sample takes them.
import siphash

// A sample takes the records with the lowest priorities.
pub type Priority = u64

pub data Record { priority: Priority, id: List<u8>, payload: List<u8> }

pub type Ids = Set<List<u8>>

// Saved stores depend on this function, so it can never change.
pub fn priority_of(id: [u8], seed: u64) -> Priority {
  var key = [u8(0); 16]
  key[..8].copy_from(seed.le_bytes())
  siphash.siphash(key, id)
}

// Two arrivals of one ID are copies of the same record, even if their payloads differ.
pub fn Record.is_copy_of(self, other: Record) -> Bool {
  @priority == other.priority and @id == other.id
}

// The order of a run and of a sample. IDs break ties between priorities. Among the copies of a
// record, the one that counts comes first, and a payload that was cut short loses to the whole one.
pub fn comes_before(first: Record, second: Record) -> Bool {
  claim if first.priority < second.priority { result }
  claim if first.priority > second.priority { not result }

  if first.priority != second.priority { return first.priority < second.priority }
  if first.id != second.id { return first.id < second.id }
  first.payload > second.payload
}

// Puts records in a run's order, and leaves one copy of each.
pub fn in_run_order(take arrivals: List<Record>) -> List<Record> {
  claim every i in 1..result.size {
    comes_before(result[i - 1], result[i]) and not result[i].is_copy_of(result[i - 1])
  }

  // Nothing is made up, and nothing is dropped but a copy that doesn't count.
  claim every record in result { (old arrivals).has(record) }
  claim every arrival in old arrivals {
    any record in result {
      record.is_copy_of(arrival) and record.payload >= arrival.payload
    }
  }

  arrivals.sort_with(comes_before)
  spec sorted = arrivals
  prove every i in 0..sorted.size {
    every j in i..sorted.size { not comes_before(sorted[j], sorted[i]) }
  }

  var distinct = List<Record>()
  for at, arrival in take arrivals {
    invariant every i in 1..distinct.size {
      comes_before(distinct[i - 1], distinct[i]) and not distinct[i].is_copy_of(distinct[i - 1])
    }

    invariant every record in distinct { sorted[..at].has(record) }
    invariant every earlier in sorted[..at] {
      any record in distinct {
        record.is_copy_of(earlier) and record.payload >= earlier.payload
      }
    }

    if distinct.last() is some(last) and arrival.is_copy_of(last) { continue }
    distinct.push(arrival)
  }

  distinct
}
