// Ages a painted metal panel, and saves pictures of it. This is the only module that uses files.
import cli
import file_details
import io
import unix { FileInfo }
import ./description { Description }
import ./history { Ages, History, panel_at, panel_fits_description }
import ./line { Mistake }
import ./masks
import ./options { Options }
import ./panel { Panel }
import ./picture
import ./reading { decode, read_description }
import ./refusals { BadFolder, BadInput }
import ./snapshot { File, Kind, files_at, left_beside, names_saved, stale_masks }

// Nothing is removed, and nothing is written except a snapshot and its folder, so the claims below
// cover every file.
claim never uses files except [
  io.read,
  io.list_names,
  file_details.metadata,
  FileInfo.check_access,
  io.make_folders,
  io.save,
]

claim never uses io.save except [save]
claim never uses save except [save_snapshot]
claim never uses save_snapshot except [save_snapshots]

// The history that's shown is the one that was read, whichever ages were asked for.
claim before save_snapshots(_, description, _, _) {
  last read_description returned found and identical(found, description)
}

fn load(file: cli.File) -> Description {
  claim if succeeds { result.is_in_order() }

  contents = io.read(file.path()) catch e { fail BadInput { message: e.unquoted() } }
  read_description(decode(contents)) catch Mistake { line, message } {
    place = if line is some(number) { "{file.text()}:{number}" } else { file.text() }
    fail BadInput { message: "{place}: {message}" }
  }
}

// A file that can't be read can't be shown to match.
fn has_contents(folder: Path, name: Str, contents: [u8]) -> Bool {
  claim if result {
    any io.read(_, _) returned found { found == contents }
  }

  found = io.read("{folder}/{name}", max_bytes: contents.size) catch _ { return false }
  found == contents
}

fn mismatched_at(folder: Path, files: [File], panel: Panel) -> List<Text> {
  claim if result.is_empty() {
    every file in files {
      any has_contents(_, name, contents) returned true {
        name == file.name and contents == file.image.draw(panel)
      }
    }
  }

  var names = List<Text>()
  for File { name, image } in files {
    if not has_contents(folder, name, image.draw(panel)) { names.push(name) }
  }

  names
}

// Whether these files, if there are any, have been found to match the panel of their own age.
spec fn were_matched(files: [File], description: Description, age: Int) -> Bool {
  files.size == 0 or any mismatched_at(_, compared, shown) returned [] {
    compared == files and identical(panel_at(description, age), some(shown))
  }
}

// Finds the files that would stay beside the new ones, and aren't what this description gives.
// Nothing may be saved until they've all been compared, so this ages a panel of its own.
fn mismatched_files(
  folder: Path,
  present: Set<Text>,
  description: Description,
  ages: Ages,
  kinds: [Kind],
) -> List<Text> {
  // If none is found, every such file was compared with the panel of its own age.
  claim if result.is_empty() {
    every age in ages {
      were_matched(left_beside(present, description, age, kinds), description, age)
    }
  }

  if ages.all(age => left_beside(present, description, age, kinds).is_empty()) { return [] }

  var history = History.new(description), names = List<Text>()
  for k, age in ages {
    invariant if names.is_empty() {
      every done in ages[..k] {
        were_matched(left_beside(present, description, done, kinds), description, done)
      }
    }

    files = left_beside(present, description, age, kinds)
    if files.is_empty() { continue }

    history.go_to(age)
    names += mismatched_at(folder, files, history.panel)
  }

  names
}

// Whether the name is free, or is a plain file that may be written. A link isn't followed.
fn can_save(folder: Path, name: Str) -> Bool {
  path: Path = "{folder}/{name}"
  found = file_details.metadata(path, follow: false) else return true
  found.kind == :file and FileInfo.check_access(path, :write) is not :failed(_)
}

// Finds the names at which saving would fail partway, and leave new files beside old ones.
fn blocked_names(folder: Path, names: [Text]) -> List<Text> {
  claim if succeeds and result.is_empty() {
    every name in names {
      any can_save(_, checked) returned true { checked == name }
    }
  }

  names.filter(name => not can_save(folder, name))
}

// A file that's left from another description may be the painter's own work, so it's never removed.
fn check_folder(folder: Path, description: Description, ages: Ages, kinds: [Kind]) {
  claim if succeeds { stale_masks(_, description, ages) returned [] }
  claim if succeeds {
    mismatched_files(folder, _, description, ages, kinds) returned []
  }

  claim if succeeds {
    any blocked_names(_, names) returned [] { names == names_saved(description, ages, kinds) }
  }

  present = io.list_names(folder) catch io.Error { reason: :missing, .. } { [] }
  stale = stale_masks(present, description, ages)
  mismatched = mismatched_files(folder, Set.of(present), description, ages, kinds)
  blocked = blocked_names(folder, names_saved(description, ages, kinds))
  if not stale.is_empty() or not mismatched.is_empty() or not blocked.is_empty() {
    fail BadFolder { stale, mismatched, blocked }
  }
}

fn save(folder: Path, name: Str, contents: [u8]) {
  claim before io.save(_, saved, _) { saved == contents }

  io.save("{folder}/{name}", contents, durable: false)
  Console.print(name)
}

fn save_snapshot(folder: Path, description: Description, panel: Panel, kinds: [Kind]) {
  proved require panel.has_coats_and_leaks_of(description)

  // The picture and its masks are all drawn from this one panel, and from nothing else.
  claim before save(_, _, contents) {
    contents == picture.draw(panel)
      or any layer in masks.layers(panel.paintwork.applied, panel.leaks()) {
        contents == masks.draw(panel, layer)
      }
  }

  // Just the chosen kinds are saved. The kinds have no say in a file's name or its bytes.
  spec all = snapshot.images(panel.paintwork.applied, panel.leaks())
  claim before save(_, name, contents) {
    any image in all {
      kinds.has(image.kind())
        and name == image.file_name(panel.age, panel.paintwork.applied, panel.leaks())
        and contents == image.draw(panel)
    }
  }

  // No file of those kinds is skipped.
  claim if succeeds {
    every image in all {
      not kinds.has(image.kind()) or any save(_, name, _) returned _ {
        name == image.file_name(panel.age, panel.paintwork.applied, panel.leaks())
      }
    }
  }

  for file in files_at(description, panel.age) {
    if file.is_among(kinds) { save(folder, file.name, file.image.draw(panel)) }
  }
}

fn save_snapshots(folder: Path, description: Description, ages: Ages, kinds: [Kind]) {
  proved require description.is_in_order()

  // An extra snapshot can't alter the history, since `panel_at` isn't told of any.
  claim before save_snapshot(_, _, shown, _) {
    identical(panel_at(description, shown.age), some(shown))
  }

  // Just the ages that were asked for are saved.
  claim before save_snapshot(_, _, shown, _) { ages.has(shown.age) }
  claim before save_snapshot(_, _, _, saved_kinds) { saved_kinds == kinds }
  claim if succeeds {
    every age in ages {
      any save_snapshot(_, _, shown, _) returned _ { shown.age == age }
    }
  }

  var history = History.new(description)
  for age in ages {
    history.go_to(age)
    proof panel_fits_description(description, age)
    save_snapshot(folder, description, history.panel, kinds)
  }
}

fn run(options: Options) {
  // A mistake in the input is found before anything is written.
  claim if fails BadInput(_) { io.make_folders never called and io.save never called }

  // So is a reason to refuse the folder, at any of the ages that would be saved.
  claim if fails BadFolder(_) { io.make_folders never called and io.save never called }
  claim before save_snapshots(folder, shown, saved_ages, saved_kinds) {
    check_folder(folder, shown, saved_ages, saved_kinds) returned _
  }

  description = load(options.panel)
  ages = options.chosen_ages(description.last_age())
  kinds = options.chosen_kinds()
  check_folder(options.out.path(), description, ages, kinds)
  io.make_folders(options.out.path())
  save_snapshots(options.out.path(), description, ages, kinds)
}

fn main() -> u8 {
  options = cli.read<Options>("rust") catch e { return cli.report(e) }
  run(options) catch failure {
    return match failure {
      BadInput(bad) => refusals.report_input(bad)
      BadFolder(bad) => refusals.report_folder(options.out.text(), bad)
      io.Error(e) => refusals.report_error(e)
    }
  }

  0
}
