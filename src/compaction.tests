import ./blocks { Extent }
import ./runs { Amount, Run, Section }

fn run_of(number: Size, written_bytes: Size, live_bytes: Size) -> Run {
  extent = Extent { offset: 0, size: 0 }
  section = Section {
    summary: extent,
    bodies: extent,
    live: Amount { records: 1, bytes: live_bytes },
  }

  Run {
    number,
    written: Amount { records: 2, bytes: written_bytes },
    sections: Map.of_pairs([("a", section)]),
  }
}

fn chosen(all_runs: [Run]) -> List<Size> { next_rewrite(all_runs).map(run => run.number) }

test "a run is rewritten once more than half of it is surplus" {
  expect chosen([run_of(1, 100, 50), run_of(2, 100, 100)]) == []
  expect chosen([run_of(1, 100, 49), run_of(2, 100, 100), run_of(3, 9000, 11)]) == [1, 3]
}

test "eight runs of about one size are merged, and a much larger one is left alone" {
  var all_runs = List.filled_by(7, i => run_of(i, 100 + 50 * i, 100 + 50 * i))
  all_runs.push(run_of(7, 9000, 9000))
  expect chosen(all_runs) == []

  all_runs.push(run_of(8, 64, 64))
  expect chosen(all_runs) == [0, 1, 2, 3, 4, 5, 6, 8]
}

test first_worth_merging {
  [10, 10, 10]      => 0
  [40, 10, 10]      => 0
  [41, 10, 10]      => 1
  [900, 41, 10, 10] => 2
  [10, 900, 10, 10] => 0
  [900, 90, 9]      => 2
}
