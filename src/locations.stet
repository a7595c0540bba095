// Reads the files in a store's folder, by either way of reaching it.
import file_details
import io
import system
import unix { FileInfo }

// A writer goes by the folder that it holds open, whatever that's called by now. A reader goes by
// path, which needs no right to list the folder.
pub type Location = at(Path) | held(read io.Folder)

pub fn Location.open(self, name: Str) -> io.File {
  match self {
    :at(path) => io.open("{path}/{name}")
    :held(folder) => folder.open(name) catch io.Error { reason: :link, .. } {
      folder.open(target_of(folder, name))
    }
  }
}

// An open folder follows no link by itself, but a run's file may have been moved within it.
fn target_of(folder: io.Folder, link: Str) -> Text {
  target = system.decode_file_name(file_details.link_target_in(folder, link))
  :ok(top) = FileInfo.real_path_of(folder.handle) else fail folder.error(link, :link)
  target.trim_prefix("{top}/").trim_prefix("./")
}

// Returns none if there's no such file.
pub fn Location.read(self, name: Str) -> List<u8>? {
  match self {
    :at(path) => io.read("{path}/{name}")
    :held(folder) => folder.read(name)
  } catch io.Error { reason: :missing | :not_folder, .. } {
    none
  }
}

// A folder that isn't there has none.
pub fn Location.names(self) -> List<Text> {
  match self {
    :at(path) => io.list_names(path)
    :held(folder) => folder.list_names()
  } catch io.Error { reason: :missing | :not_folder, .. } {
    []
  }
}

// What a message calls this file.
pub fn Location.name_of(self, name: Str) -> Text {
  match self {
    :at(path) => {
      file: Path = "{path}/{name}"
      file.display()
    }
    :held(folder) => folder.name_of(name)
  }
}
