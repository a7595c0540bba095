// A store is a folder with a manifest and the runs that it lists.
import file_trees
import io
import ./blocks { Damaged }
import ./manifest { Manifest }

pub table Problem | message: Str {
  not_a_store     | "there's no store here"
  not_empty       | "a new store needs an empty folder"
  busy            | "another command is writing to this store"
}

const manifest_name = "manifest"

pub fn create(folder: Path, manifest: Manifest) {
  io.make_folders(folder)
  _lock = lock(folder)
  if io.list_names(folder).any(name => not file_trees.is_unfinished(name)) {
    fail Problem.not_empty
  }

  save_manifest(folder, manifest)
}

// An `add` may never end, so a second writer is turned away instead of being left to wait.
fn lock(folder: Path) -> io.Lock {
  io.lock("{folder}/", wait: 0s) catch e {
    if e.reason is :busy { fail Problem.busy }
    if e.reason is :missing | :not_folder { fail Problem.not_a_store }
    fail e
  }
}

pub fn load_manifest(folder: Path) -> Manifest {
  path: Path = "{folder}/{manifest_name}"
  file = io.read(path) catch io.Error { reason: :missing | :not_folder, .. } {
    fail Problem.not_a_store
  }

  Manifest.decode(file) else fail Damaged { file: path.display() }
}

fn save_manifest(folder: Path, manifest: Manifest) {
  io.save("{folder}/{manifest_name}", manifest.encode())
}
