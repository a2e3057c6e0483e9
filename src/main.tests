// Helpers that run the real main on a simulated machine. The tests that use them are in runs/.
import server/scenarios { CommandResult, main_host, read_file_bytes, run_command, write_file }
import ./samples { levels_of }

pub const tank = """
  panel 30 40 detail 1
  paint primer #b5482a
  paint green #2f6f62
  years 6 stormy
  paint cream #e0d5b0
  years 4 wet
  """

pub const tank_coats: [Str; 3] = ["primer", "green", "cream"]

pub const bolted = "panel 60 40 detail 1\nbolt 30 15 12\npaint red #b8502c\nyears 3 wet\n"

// Plays a scene on a new machine, which has this description in a.panel.
pub fn with_panel(description: Str, scene: fn()) {
  scenarios.run(main, autostart: false, files: [("a.panel", description)], scene)
}

pub fn write_panel(description: [u8]) { write_file("a.panel", description) }

pub fn run_tool(options: Str = "", folder: Str = "out") -> CommandResult {
  run_command("a.panel --out {folder} {options}")
}

pub fn ages_option(ages: [Int]) -> Text { "--ages {ages.map(age => "{age}").join(",")}" }

// Returns the names that were saved.
pub fn save_ages(folder: Str, ages: [Int]) -> List<Text> {
  outcome = run_tool(ages_option(ages), folder)
  expect outcome.exit_code == 0
  outcome.stdout.lines().map(name => "{name}")
}

// The run has to print these names, and leave just those files in out.
pub fn expect_saves(options: Str, names: [Text]) {
  expect run_tool(options) == printed(names)
  expect files_in("out").keys().sorted() == names.sorted()
}

// The run has to end with this refusal, and change no file.
pub fn expect_refused(options: Str, refusal: CommandResult) {
  before = all_files()
  expect run_tool(options) == refusal
  expect all_files().keys() == before.keys() and all_files() == before
}

// The names of one age's files, in order.
pub fn listing(age: Int, coats: [Str], leaks: [Str] = []) -> List<Text> {
  stem = "age-{age.zero_pad(3)}"
  var names: List<Text> = ["{stem}.ppm", "{stem}-steel.ppm", "{stem}-rust.ppm"]
  for index, coat in coats { names.push("{stem}-coat-{index + 1}-{coat}.ppm") }
  for layer in ["stain", "grime", "water"] { names.push("{stem}-{layer}.ppm") }
  for index, leak in leaks { names.push("{stem}-leak-{index + 1}-{leak}.ppm") }
  names
}

pub fn printed(names: [Text]) -> CommandResult {
  CommandResult { stdout: names.map(name => "{name}\n").join("") }
}

pub fn input_refusal(message: Str) -> CommandResult {
  CommandResult { exit_code: 2, stderr: "rust: {message}\n" }
}

pub fn folder_refusal(
  stale: [Text] = [],
  mismatched: [Text] = [],
  blocked: [Text] = [],
) -> CommandResult {
  stderr = complaints(stale, "this run wouldn't replace this mask")
    + complaints(mismatched, "--only leaves out this file, and it doesn't match the description")
    + complaints(blocked, "this is a link, a folder or a file that can't be replaced")
  CommandResult { exit_code: 1, stderr }
}

fn complaints(names: [Text], problem: Str) -> Text {
  names.map(name => "rust: out/{name}: {problem}, so move it or choose another folder\n").join("")
}

pub fn saved(path: Str) -> List<u8> { read_file_bytes(path) else panic("{path} wasn't saved") }

// The levels of a mask in out, such as "003-rust".
pub fn mask_in(name: Str) -> List<Int> { levels_of(saved("out/age-{name}.ppm")) }

pub fn is_black(name: Str) -> Bool { mask_in(name).all(level => level == 0) }

// Every file on the machine, by its path.
pub fn all_files() -> Map<Text, List<u8>> {
  var files = Map<Text, List<u8>>()
  main_host().edit_disk(disk => { files = disk.files })
  files
}

// The files in a folder, by their names.
pub fn files_in(folder: Str) -> Map<Text, List<u8>> {
  var files = Map<Text, List<u8>>()
  for path, contents in all_files() {
    if path.strip_prefix("{folder}/") is some(name) { files[name] = contents }
  }

  files
}
