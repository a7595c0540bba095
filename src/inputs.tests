import file_details
import system { FakeDisk }

with Fs, Disk, FileInfo, FileControl = FakeDisk.new()

fn save_input(folder: Str, seed: u64 = 7, keep: SampleSize = 3, sources: [Text] = []) {
  progress = Map.of(sources, name => (name, Progress { lines: name.size }))
  manifest = Manifest { seed, keep, rejected: 2, sources: progress }
  Fs.write_file("{folder}/manifest", manifest.encode())
}

test "the totals count each input once, as it is when it's added" {
  save_input("a", keep: 5, sources: ["west"])
  save_input("b", keep: 4)
  settings = check("new", ["a", "b"], drops_sources: false)
  expect settings.seed == 7 and settings.smallest_keep == 4

  save_input("b", keep: 4, sources: ["north"])
  var totals = Totals()
  totals.add(settings, "a", open("a").manifest)
  totals.add(settings, "b", open("b").manifest)
  expect totals.rejected == 4
  expect totals.progress_by_source().map((name, progress) => "{name} {progress.lines}")
    == ["north 5", "west 4"]
}

test "inputs have to be stores with one seed" {
  save_input("a")
  save_input("b", seed: 8)
  expect check("new", ["a", "b"], drops_sources: true) fails Mistake {
    path: "b",
    reason: "its seed is 8, but that of a is 7",
  }

  expect check("new", ["a", "c"], drops_sources: true) fails Mistake {
    path: "c",
    reason: "there's no store here",
  }
}

test "inputs can only share a source if the sources are dropped" {
  save_input("a", sources: ["log"])
  save_input("b", sources: ["own", "log"])
  expect check("new", ["a", "b"], drops_sources: false) fails Mistake {
    path: "b",
    reason: "a also has the source log (see --drop-sources)",
  }

  settings = check("new", ["a", "b"], drops_sources: true)
  var totals = Totals()
  totals.add(settings, "b", open("b").manifest)
  expect totals.progress_by_source().is_empty()
}

test "an input that has changed since the check can still be a mistake" {
  save_input("a", sources: ["log"])
  save_input("b")
  settings = check("new", ["a", "b"], drops_sources: false)
  var totals = Totals()
  totals.add(settings, "a", open("a").manifest)

  if each(false, true) { save_input("b", seed: 8) } else { save_input("b", sources: ["log"]) }
  expect totals.add(settings, "b", open("b").manifest) fails Mistake { path: "b", .. }
}

test "an input is recognized by any path" {
  save_input("a")
  save_input("b")
  file_details.make_symlink("a", "link")
  aliases: List<Path> = ["a", "a/", "./a/.", "b/../a", "/here/a", "link"]
  for alias in aliases {
    expect check("new", ["a", "b", alias], drops_sources: false) fails Mistake {
      reason: "it's already an input, as a",
      ..,
    }

    targets: List<Path> = [alias, "{alias}/new", "{alias}/deeper/new"]
    for target in targets {
      expect check(target, ["b", "a"], drops_sources: false) fails Mistake {
        reason: "the new store can't be the input a, or inside it",
        ..,
      }
    }
  }
}
