// The terms in which the merge is proved.
part of merge

spec fn Merge.unread(self, contents: Contents, source: Int) -> [Record] {
  if 0 <= source < @readers.size { contents.unread(@readers[source].entries.cursor) } else { [] }
}

spec fn Merge.is_pending(self, contents: Contents, record: Record) -> Bool {
  (any head in @heads.items() { head.record == record })
    or any source in 0..@readers.size { @unread(contents, source).has(record) }
}

// Whatever this source has left is above its head.
spec fn Merge.has_head(self, contents: Contents, source: Int) -> Bool {
  every record in @unread(contents, source) {
    any head in @heads.items() { head.source == source and is_below(head.record, record) }
  }
}

spec fn Merge.has_every_head(self, contents: Contents) -> Bool {
  is_heap(@heads.items(), is_earlier)
    and every source in 0..@readers.size { @has_head(contents, source) }
}

// The pending records are those of the population that are above the ones given out.
spec fn Merge.has_the_rest(self, contents: Contents) -> Bool {
  population = @population(contents)
  (every record in population { covers(@given, record) or @is_pending(contents, record) })
    and every record: Record {
      if @is_pending(contents, record) {
        population.has(record) and every lower in @given { is_below(lower, record) }
      }
    }
}

// The same records are pending as were `earlier`, apart from some that `kept` stands for.
spec fn Merge.has_only_dropped(self, kept: Record, earlier: Merge, contents: Contents) -> Bool {
  every record: Record {
    was_pending = earlier.is_pending(contents, record)
    if @is_pending(contents, record) {
      was_pending
    } else {
      not was_pending or stands_for(kept, record)
    }
  }
}

proof fn first_head_is_lowest(merge: Merge, contents: Contents) {
  about merge.has_every_head(contents)

  require merge.has_every_head(contents)

  claim every record: Record {
    if merge.is_pending(contents, record) {
      merge.heads.items().first() is some(head)
        and merge.is_pending(contents, head.record)
        and (stands_for(head.record, record) or is_below(head.record, record))
    }
  }
}
