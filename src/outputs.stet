// Finds out where an export's outputs lead, and refuses those that would overwrite what's needed.
//
// A save replaces a name, while a stream writes to a file. So there are two ways to clash:
// - `is_at_or_in` compares names, past any links. They needn't exist yet.
// - `Output.leads_to` compares files that exist, whatever they're called.
import file_details
import io

pub type Misuse =
  | output_in_store
  | same_outputs
  | replaces_stdout
  | replaces_stderr
  | overwrites_list(Text)

pub fn Misuse.message(self) -> Text {
  match self {
    :output_in_store => "an output can't be inside the store"
    :same_outputs => "--out and --counts are the same file"
    :replaces_stdout => "--counts would replace the file that the sample is sent to"
    :replaces_stderr => "--out would replace the file that the counts are sent to"
    :overwrites_list(list) => "{list}: an output would overwrite this list"
  }
}

pub data Output { path: Path, kind: Kind }

pub type Kind =
  | standard             // The option was left out, so it goes to a standard stream.
  | streamed             // It's written as it comes, as to a pipe, a device or /dev/fd/3.
  | saved(target: Path)  // A new file takes the name `target`, which is past any links.

// Returns where the sample goes.
pub fn approve(store_path: Path, lists: [Path], out: Path?, counts_out: Path?) -> Output {
  (sample, counts) = (Output(out, "/dev/stdout"), Output(counts_out, "/dev/stderr"))
  (sample_name, counts_name) = (sample.name_to_compare(), counts.name_to_compare())
  if is_at_or_in(sample_name, store_path) or is_at_or_in(counts_name, store_path) {
    fail Misuse.output_in_store
  }

  if is_at_or_in(sample_name, counts_name) { fail Misuse.same_outputs }

  // If they shared a pipe, its reader would leave at the end of the sample, and the counts would
  // wait for ever. That's only caught if both spell it alike.
  if out is not none and out?.display() == counts_out?.display() { fail Misuse.same_outputs }

  if counts.replaces_redirection_of(sample) { fail Misuse.replaces_stdout }
  if sample.replaces_redirection_of(counts) { fail Misuse.replaces_stderr }
  for list in lists {
    if sample.overwrites(list) or counts.overwrites(list) {
      fail Misuse.overwrites_list(list.display())
    }
  }

  sample
}

fn Output.new(option: Path?, standard_stream: Path) -> Output {
  path = option else return Output { path: standard_stream, kind: :standard }
  Output { path, kind: kind_of(path) }
}

fn kind_of(path: Path) -> Kind {
  // A link to a standard stream is denied here. Any other that is will fail when it's written.
  target = file_details.resolve_link(path) catch io.Error { reason: :denied, .. } {
    return :streamed
  }

  if io.stat_no_follow(target)?.kind is none | some(:file) { :saved(target) } else { :streamed }
}

// A pipe or a device has none, since it has nothing to overwrite, and may have no real path.
fn Output.name_to_compare(self) -> Path? {
  match @kind {
    :standard => none
    :streamed => if io.stat(@path)?.kind is none | some(:file | :folder) { @path } else { none }
    :saved(target) => target
  }
}

fn is_at_or_in(name: Path?, other: Path?) -> Bool {
  name is some(inner) and other is some(outer) and io.is_within(inner, outer)
}

fn Output.leads_to(self, file: Path) -> Bool { io.is_same_file(@path, file) }

fn Output.replaces_redirection_of(self, other: Output) -> Bool {
  @kind is :saved(_) and other.kind is :standard and @leads_to(other.path)
}

fn Output.overwrites(self, list: Path) -> Bool {
  details = file_details.metadata(list, follow: true) else return false
  if details.kind is not :file or not @leads_to(list) { return false }

  // The list survives a save that replaces another hard link to it.
  :saved(target) = @kind else return true
  details.links == 1 or is_at_or_in(target, list)
}
