// The checks that the output folder has to pass before anything is saved. They only read.
import file_details
import io
import unix { FileInfo }
import ./description { Description }
import ./file_names
import ./history { Ages, History, panel_at }
import ./panel { Panel }
import ./refusals { BadFolder }
import ./snapshot { File, Kind, files_at }

// Refuses the folder for stale masks, for files that don't match, or for names that are blocked.
// A file that's left from another description may be the painter's own work, so it's never removed.
pub fn check_folder(folder: Path, description: Description, ages: Ages, kinds: [Kind]) {
  claim if succeeds { stale_masks(_, description, ages) returned [] }
  claim if succeeds {
    mismatched_files(folder, _, description, ages, kinds) returned []
  }

  claim if succeeds {
    any blocked_names(_, names) returned [] { names == names_saved(description, ages, kinds) }
  }

  present = io.list_names(folder) catch io.Error { reason: :missing, .. } { [] }
  stale = stale_masks(present, description, ages)
  mismatched = mismatched_files(folder, Set.of(present), description, ages, kinds)
  blocked = blocked_names(folder, names_saved(description, ages, kinds))
  if not stale.is_empty() or not mismatched.is_empty() or not blocked.is_empty() {
    fail BadFolder { stale, mismatched, blocked }
  }
}

// Picks the names that look like a coat's or a leak's mask at one of these ages, but that the age
// doesn't have. Every other layer has the same name in any description.
fn stale_masks(present: [Text], description: Description, ages: Ages) -> List<Text> {
  masks = file_names.coat_and_leak_masks(present, ages)
  if masks.is_empty() { return [] }

  var stale = Set.of(masks)
  for age in ages {
    for file in files_at(description, age) { _ = stale.swap_remove(file.name) }
  }

  masks.filter(name => stale.has(name))
}

// Finds the files that would stay beside the new ones, and aren't what this description gives.
// Nothing may be saved until they've all been compared, so this ages a panel of its own.
fn mismatched_files(
  folder: Path,
  present: Set<Text>,
  description: Description,
  ages: Ages,
  kinds: [Kind],
) -> List<Text> {
  // If none is found, every such file was compared with the panel of its own age.
  claim if result.is_empty() {
    every age in ages {
      were_matched(left_beside(present, description, age, kinds), description, age)
    }
  }

  if ages.all(age => left_beside(present, description, age, kinds).is_empty()) { return [] }

  var history = History.new(description), names = List<Text>()
  for k, age in ages {
    invariant if names.is_empty() {
      every done in ages[..k] {
        were_matched(left_beside(present, description, done, kinds), description, done)
      }
    }

    files = left_beside(present, description, age, kinds)
    if files.is_empty() { continue }

    history.go_to(age)
    names += mismatched_at(folder, files, history.panel)
  }

  names
}

// Whether these files, if there are any, have been found to match the panel of their own age.
spec fn were_matched(files: [File], description: Description, age: Int) -> Bool {
  files.size == 0 or any mismatched_at(_, compared, shown) returned [] {
    compared == files and identical(panel_at(description, age), some(shown))
  }
}

// The files that are present at this age, and that saving just these kinds would leave beside the
// new ones. There are none if the age gets no new file.
fn left_beside(
  present: Set<Text>,
  description: Description,
  age: Int,
  kinds: [Kind],
) -> List<File> {
  files = files_at(description, age)
  if not files.any(file => file.is_among(kinds)) { return [] }

  files.filter(file => present.has(file.name) and not file.is_among(kinds))
}

fn mismatched_at(folder: Path, files: [File], panel: Panel) -> List<Text> {
  claim if result.is_empty() {
    every file in files {
      any has_contents(_, name, contents) returned true {
        name == file.name and contents == file.image.draw(panel)
      }
    }
  }

  var names = List<Text>()
  for File { name, image } in files {
    if not has_contents(folder, name, image.draw(panel)) { names.push(name) }
  }

  names
}

// A file that can't be read can't be shown to match.
fn has_contents(folder: Path, name: Str, contents: [u8]) -> Bool {
  claim if result {
    any io.read(_, _) returned found { found == contents }
  }

  found = io.read("{folder}/{name}", max_bytes: contents.size) catch _ { return false }
  found == contents
}

// Finds the names at which saving would fail partway, and leave new files beside old ones.
fn blocked_names(folder: Path, names: [Text]) -> List<Text> {
  claim if succeeds and result.is_empty() {
    every name in names {
      any can_save(_, checked) returned true { checked == name }
    }
  }

  names.filter(name => not can_save(folder, name))
}

// The names of all the files that a run saves, in order.
fn names_saved(description: Description, ages: Ages, kinds: [Kind]) -> List<Text> {
  ages.flat_map(age => {
    files_at(description, age).filter(file => file.is_among(kinds)).map(file => file.name)
  })
}

// Whether the name is free, or is a plain file that may be written. A link isn't followed.
fn can_save(folder: Path, name: Str) -> Bool {
  path: Path = "{folder}/{name}"
  found = file_details.metadata(path, follow: false) else return true
  found.kind == :file and FileInfo.check_access(path, :write) is not :failed(_)
}
