// These tests run the real main on a simulated machine.
import file_details
import server/scenarios { CommandResult, main_host, read_file_bytes, run_command, write_file }
import ./masks
import ./picture
import ./samples { Sample, Source, aged, levels_of }
import ./snapshot { Kind }

const tank = """
  panel 30 40 detail 1
  paint primer #b5482a
  paint green #2f6f62
  years 6 stormy
  paint cream #e0d5b0
  years 4 wet
  """

const tank_coats: [Str; 3] = ["primer", "green", "cream"]

// Plays a scene on a new machine, which has this description in a.panel.
fn with_panel(description: Str, scene: fn()) {
  scenarios.run(main, autostart: false, files: [("a.panel", description)], scene)
}

fn write_panel(description: [u8]) { write_file("a.panel", description) }

fn run_tool(options: Str = "", folder: Str = "out") -> CommandResult {
  run_command("a.panel --out {folder} {options}")
}

fn ages_option(ages: [Int]) -> Text { "--ages {ages.map(age => "{age}").join(",")}" }

// Returns the names that were saved.
fn save_ages(folder: Str, ages: [Int]) -> List<Text> {
  outcome = run_tool(ages_option(ages), folder)
  expect outcome.exit_code == 0
  outcome.stdout.lines().map(name => "{name}")
}

// The run has to print these names, and leave just those files in out.
fn expect_saves(options: Str, names: [Text]) {
  expect run_tool(options) == printed(names)
  expect files_in("out").keys().sorted() == names.sorted()
}

// The run has to end with this refusal, and change no file.
fn expect_refused(options: Str, refusal: CommandResult) {
  before = all_files()
  expect run_tool(options) == refusal
  expect all_files().keys() == before.keys() and all_files() == before
}

// The names of one age's files, in order.
fn listing(age: Int, coats: [Str], leaks: [Str] = []) -> List<Text> {
  stem = "age-{age.zero_pad(3)}"
  var names: List<Text> = ["{stem}.ppm", "{stem}-steel.ppm", "{stem}-rust.ppm"]
  for index, coat in coats { names.push("{stem}-coat-{index + 1}-{coat}.ppm") }
  for layer in ["stain", "grime", "water"] { names.push("{stem}-{layer}.ppm") }
  for index, leak in leaks { names.push("{stem}-leak-{index + 1}-{leak}.ppm") }
  names
}

fn printed(names: [Text]) -> CommandResult {
  CommandResult { stdout: names.map(name => "{name}\n").join("") }
}

fn input_refusal(message: Str) -> CommandResult {
  CommandResult { exit_code: 2, stderr: "rust: {message}\n" }
}

fn folder_refusal(
  stale: [Text] = [],
  mismatched: [Text] = [],
  blocked: [Text] = [],
) -> CommandResult {
  stderr = complaints(stale, "this run wouldn't replace this mask")
    + complaints(mismatched, "--only leaves out this file, and it doesn't match the description")
    + complaints(blocked, "this is a link, a folder or a file that can't be replaced")
  CommandResult { exit_code: 1, stderr }
}

fn complaints(names: [Text], problem: Str) -> Text {
  names.map(name => "rust: out/{name}: {problem}, so move it or choose another folder\n").join("")
}

fn saved(path: Str) -> List<u8> { read_file_bytes(path) else panic("{path} wasn't saved") }

// The levels of a mask in out, such as "003-rust".
fn mask_in(name: Str) -> List<Int> { levels_of(saved("out/age-{name}.ppm")) }

fn is_black(name: Str) -> Bool { mask_in(name).all(level => level == 0) }

// Every file on the machine, by its path.
fn all_files() -> Map<Text, List<u8>> {
  var files = Map<Text, List<u8>>()
  main_host().edit_disk(disk => { files = disk.files })
  files
}

// The files in a folder, by their names.
fn files_in(folder: Str) -> Map<Text, List<u8>> {
  var files = Map<Text, List<u8>>()
  for path, contents in all_files() {
    if path.strip_prefix("{folder}/") is some(name) { files[name] = contents }
  }

  files
}

test "each age is saved once, in order, with a mask for each coat so far" with scenarios {
  with_panel(tank, () => {
    expect run_tool("--ages 10,0,6,0")
      == printed(listing(0, tank_coats[..2]) + listing(6, tank_coats) + listing(10, tank_coats))

    expect saved("out/age-006.ppm").size == "P6\n30 40\n255\n".size + 30 * 40 * 3
    expect saved("out/age-000.ppm") != saved("out/age-006.ppm")
  })
}

test "a second --ages adds to the first" with scenarios {
  with_panel(tank, () => {
    expect run_command("a.panel -o out -a 6 -a 10")
      == printed(listing(6, tank_coats) + listing(10, tank_coats))
  })
}

// Age 11 is past the end of the tank's history.
type Age = Int where 0 <= it <= 11
type AgeList = List<Age> where 1 <= it.size <= 2
type AgeOptions = List<AgeList> where 1 <= it.size <= 3

test "every age on the command line is saved, or the run is refused" (options: AgeOptions)
    with scenarios {
  words = options.map(ages => ages_option(ages))
  asked = Set.of(options.flat_map(ages => copy ages)).keys().sorted()
  names = asked.flat_map(age => listing(age, tank_coats[..if age < 6 { 2 } else { 3 }]))
  expected = if asked.has(11) {
    input_refusal("--ages: expected an age from 0 to 10, but found '11'")
  } else {
    printed(names)
  }

  with_panel(tank, () => { expect run_tool(words.join(" ")) == expected })
}

test "the end of the history is the default age" with scenarios {
  with_panel(tank, () => { expect run_tool() == printed(listing(10, tank_coats)) })
}

test "an extra snapshot changes no other picture or mask" with scenarios {
  with_panel(tank, () => {
    names = save_ages("alone", [9])
    expect run_tool("--ages 9,{each("0", "5,6", "10", "1,2,3,4,7,8")}", "among").exit_code == 0
    expect names.size == 9
    for name in names { expect saved("alone/{name}") == saved("among/{name}") }
  })
}

type Picks = List<u8> where it.size <= 3

test "extra snapshots change nothing, for any panel" (sample: Sample, pick: u8, extras: Picks)
    with scenarios {
  age_count = read_description(sample.text()).last_age() + 1
  age = age_count - 1 - Int(pick) % age_count
  with_panel(sample.text(), () => {
    names = save_ages("alone", [age])
    among = save_ages("among", extras.map(extra => Int(extra) % age_count) + [age, 1])
    expect names.size >= 7 and among.filter(name => name.contains(age.zero_pad(3))) == names
    for name in names { expect saved("alone/{name}") == saved("among/{name}") }
  })
}

const fitted = """
  panel 60 50 detail 1 seed 5
  shelter 0 0 30 30
  seam 0 12 60 12
  weld 50 0 50 50
  flange 14 30 22
  bolt 14 30 9
  rivets 3 5 row 10 6 50 6
  plate 38 32 22 16 "OK"
  paint primer #b5482a
  years 9 stormy
  paint cream #e0d5b0 on plates
  """

test "each file has its own layer, as if the history had ended at that age" with scenarios {
  panel = aged(fitted)
  files: List<(Str, List<u8>)> = [
    ("", picture.draw(panel)),
    ("-steel", masks.draw(panel, :steel)),
    ("-rust", masks.draw(panel, :rust)),
    ("-coat-1-primer", masks.draw(panel, :coat(0))),
    ("-coat-2-cream", masks.draw(panel, :coat(1))),
    ("-stain", masks.draw(panel, :stain)),
    ("-grime", masks.draw(panel, :grime)),
    ("-water", masks.draw(panel, :water)),
  ]

  // No two are alike, so a mix-up would show.
  expect Set.of(files.map(file => file.1)).size == files.size
  with_panel("{fitted}\nyears 2 mild\npaint black #000000", () => {
    _ = save_ages("out", [0, 4, 8, 9, 11])
    for (suffix, contents) in files { expect saved("out/age-009{suffix}.ppm") == contents }
  })
}

test "files of the same names are replaced, and others are left alone" with scenarios {
  with_panel(tank, () => {
    expect run_tool("--ages 0,1").exit_code == 0
    (first, second) = (saved("out/age-000.ppm"), saved("out/age-001.ppm"))
    write_file("out/age-000.ppm", "stale")
    write_file("out/notes.txt", "mine")
    expect run_tool("--ages 0").exit_code == 0
    expect saved("out/age-000.ppm") == first and saved("out/age-001.ppm") == second
    expect saved("out/notes.txt") == "mine".bytes
  })
}

test "a folder with masks of coats that are gone is refused, for just their age" with scenarios {
  with_panel("panel 40 30\npaint blue #6f9ba3\nyears 10 wet\n", () => {
    write_file("out/age-010-coat-1-red.ppm", "old")
    write_file("out/age-010-coat-2-green.ppm", "old")
    write_file("out/age-005-coat-1-blue.ppm", "old")
    write_file("out/age-005-sketch.ppm", "mine")
    stale: List<Text> = ["age-010-coat-1-red.ppm", "age-010-coat-2-green.ppm"]
    expect_refused("--ages 0,10", folder_refusal(stale))

    expect run_tool("--ages 5") == printed(listing(5, ["blue"]))
    expect saved("out/age-005-coat-1-blue.ppm") != "old".bytes
    expect saved("out/age-005-sketch.ppm") == "mine".bytes
    expect saved("out/age-010-coat-1-red.ppm") == "old".bytes
  })
}

const typo = "panel 9 9\nyear 3 wet\n"

test "mistakes in the description or the ages come before stale masks" with scenarios {
  with_panel(typo, () => {
    write_file("out/age-000-coat-1-red.ppm", "old")
    expect run_tool() == input_refusal("a.panel:2: there's no statement called 'year'")
    write_panel(tank)
    expect run_tool("--ages 0,11")
      == input_refusal("--ages: expected an age from 0 to 10, but found '11'")
    expect run_tool("--ages 0", "out/") == folder_refusal(stale: ["age-000-coat-1-red.ppm"])
  })
}

test "a folder that can't be listed isn't taken to be empty" with scenarios {
  with_panel(tank, () => {
    write_file("out/age-000-coat-1-red.ppm", "old")
    before = all_files()
    main_host().edit_disk(disk => { disk.denied = ["out"] })
    expect run_tool("--ages 0")
      == CommandResult { exit_code: 1, stderr: "rust: out: access is denied\n" }
    expect all_files() == before
  })
}

// One name starts with the other, so that a careless match would show. A leak's N is its line.
table Step | line: Str {
  red      | "paint red #ff0000"
  redder   | "paint red-lead #b8502c on patch 0 0 6 6"
  leak     | "leak red-coat-N 3 3 2 weep"
  year     | "years 1 wet"
}

type Steps = List<Step> where it.size <= 4
type EarlyAge = Int where 0 <= it <= 2
type EarlyAges = List<EarlyAge> where 1 <= it.size <= 3

fn panel_of(steps: Steps) -> Text {
  lines = List.filled_by(steps.size, number => steps[number].line.replace("N", "{number}"))
  "panel 6 6\n{lines.join("\n")}\nyears 2 wet"
}

test "after any two runs, an age has just its own files, or the second wrote nothing" (
  first: (Steps, EarlyAges),
  second: (Steps, EarlyAges),
) with scenarios {
  with_panel(panel_of(first.0), () => {
    _ = save_ages("out", first.1)
    before = files_in("out")

    // An empty folder shows what the second run's ages should have.
    write_panel(panel_of(second.0))
    names = save_ages("empty", second.1)
    strays = before.keys().filter(name => {
      second.1.any(age => name.starts_with("age-00{age}")) and not names.has(name)
    })

    outcome = run_tool(ages_option(second.1))
    var expected = copy before
    if strays.is_empty() {
      expect outcome == printed(names)
      for name in names { expected[name] = saved("empty/{name}") }
    } else {
      expect outcome == folder_refusal(stale: strays.sorted())
    }

    expect before.size >= 6 and files_in("out") == expected
  })
}

test "bad input is explained, and nothing is written" with scenarios {
  with_panel(tank, () => {
    // These have names of their own, which the messages have to give.
    write_file("typo", typo)
    write_file("empty", "")
    expect run_command("typo -o out") == input_refusal("typo:2: there's no statement called 'year'")
    expect run_command("empty -o out")
      == input_refusal("empty: there's no 'panel WIDTH HEIGHT' line")
    expect run_command("lost -o out") == input_refusal("lost: no such file or folder")
    expect run_tool("--ages 0,11")
      == input_refusal("--ages: expected an age from 0 to 10, but found '11'")
    expect run_tool("--ages 0,,1")
      == input_refusal("--ages: expected an age from 0 to 10, but found ''")
    expect read_file_bytes("out/age-000.ppm") is none
  })
}

test "a letter in another encoding is pointed out by its line" with scenarios {
  with_panel("", () => {
    write_panel(concat(["panel 9 9\n\nplate 4 4 8 8 CAF", [0xc9], "\nyears 1 wet"]))
    expect run_tool() == input_refusal("a.panel:3: it isn't UTF-8 text")
  })
}

test "a comment ends at a lone CR, and doesn't hide the history" with scenarios {
  with_panel("panel 40 30 # small\rpaint grey #888888\ryears 1 wet\r", () => {
    expect run_tool() == printed(listing(1, ["grey"]))

    lines = [
      "panel 40 30 # small",
      "plate 20 15 20 10\r\npaint grey #888888 on plates",
      "paint red #b8502c on letters",
      "years 1 wet\r",
    ]
    write_panel(lines.join("\r"))
    expect run_tool() == input_refusal("a.panel:4: the description has no letters to paint")
  })
}

test "a coat's name that's too long for a file is refused before anything is written"
    with scenarios {
  with_panel("panel 9 9\npaint {"a".repeat(each(201, 300))} #ffffff", () => {
    expect run_tool() == input_refusal("a.panel:2: a coat's name can have at most 200 characters")
    expect read_file_bytes("out/age-000.ppm") is none
  })
}

test "a folder that can't be made ends the run with 1" with scenarios {
  with_panel(tank, () => { expect run_tool(folder: "a.panel").exit_code == 1 })
}

test "a full disk ends the run with 1, and leaves the old picture whole" with scenarios {
  with_panel(tank, () => {
    expect run_tool("--ages 0").exit_code == 0
    before = saved("out/age-000.ppm")
    write_panel("panel 60 60\npaint primer #000000\npaint green #000000")
    main_host().edit_disk(disk => { disk.free_bytes = 100 })
    outcome = run_tool()
    expect outcome.exit_code == 1 and outcome.stdout == ""
    expect outcome.stderr.starts_with("rust: out/age-000.ppm: ")
    expect saved("out/age-000.ppm") == before
  })
}

test "a coat that's scraped away still has its mask, and the rust stays" with scenarios {
  description = """
    panel 60 60 detail 1
    bolt 30 30 16
    years 3 wet
    paint red #b8502c
    scrape
    paint blue #6f9ba3 on bolts
    """
  with_panel(description, () => {
    expect run_tool() == printed(listing(3, ["red", "blue"]))
    expect is_black("003-coat-1-red") and is_black("003-stain") and is_black("003-grime")
    expect mask_in("003-rust").all(level => level > 0)
    blue = mask_in("003-coat-2-blue")
    expect blue[30 * 60 + 30] == 255 and blue[30 * 60 + 10] == 0
  })
}

test "a scrape of a part that isn't listed is refused" with scenarios {
  description = """
    panel 40 30
    rivet 20 15 8
    paint grey #888888
    scrape on bolts
    scrape on flanges
    years 1 wet
    """
  with_panel(description, () => {
    expect run_tool() == input_refusal("a.panel:5: the description has no flanges to scrape")
  })
}

test "a leak that's off the panel is refused, but not one on its edge" with scenarios {
  description = "panel 40 30\nleak edge 40 30 4 drip\nleak beyond 20 30.5 4 drip\nyears 1 dry\n"
  with_panel(description, () => {
    expect run_tool() == input_refusal("a.panel:3: expected a y from 0 to 30, but found '30.5'")
  })
}

test "an indoor leak draws a stain down from a scraped patch" with scenarios {
  description = """
    panel 80 300 detail 1
    paint white #ffffff
    scrape on patch 40 40 24 24
    leak gland 40 35 10 drip
    years 5 dry
    """
  with_panel(description, () => {
    expect run_tool("--ages 0,5")
      == printed(listing(0, ["white"], ["gland"]) + listing(5, ["white"], ["gland"]))

    expect is_black("000-leak-1-gland")
    expect Set.of(mask_in("005-leak-1-gland")) == Set.of([0, 255])
    for name in ["005-water", "005-leak-1-gland"] {
      expect mask_in(name).find_where(level => level > 0).map(at => at / 80) == 35
    }

    // The patch ends by row 58, and a level of 16 can be seen in the picture.
    stain = mask_in("005-stain")
    for y in 58..=108 { expect stain[y * 80..(y + 1) * 80].any(level => level >= 16) }
  })
}

test "a folder with the mask of a leak that's gone is refused" with scenarios {
  with_panel("panel 40 30\n{each("leak pipe 20 5 4 weep", "")}\nyears 2 dry\n", () => {
    write_file("out/age-002-leak-1-gland.ppm", "old")
    expect_refused("", folder_refusal(stale: ["age-002-leak-1-gland.ppm"]))
  })
}

test "until its first year has passed, a leak adds just a black mask" (
  sample: Sample,
  source: Source,
) with scenarios {
  age = read_description(sample.text()).last_age()
  jobs = "paint grey #888888\nscrape on patch 16 14 20 20\nyears 1 wet"
  with_panel(sample.text() + jobs, () => {
    names = save_ages("plain", [age - 1, age])
    write_panel("{sample.text()}{source.line("new")}\n{jobs}")
    leaking = save_ages("leaking", [age - 1, age])
    expect leaking.size == names.size + 1 and leaking[..names.size] == names
    expect levels_of(saved("leaking/{leaking[names.size]}")).all(level => level == 0)
    for name in names { expect saved("plain/{name}") == saved("leaking/{name}") }
  })
}

test "under a shelter, one leak is stopped and another begins" with scenarios {
  description = """
    panel 120 160 detail 1
    shelter 60 80 200 240
    paint grey #9aa39f
    years 1 wet
    leak left 30 0 6 weep
    years 1 wet
    stop left
    leak corner 120 20 30 pour
    years 2 stormy
    """
  with_panel(description, () => {
    expect run_tool("--ages 0,1,2,4") == printed(
      listing(0, ["grey"])
        + listing(1, ["grey"], ["left"])
        + listing(2, ["grey"], ["left", "corner"])
        + listing(4, ["grey"], ["left", "corner"])
    )

    (water, corner) = (mask_in("004-water"), mask_in("004-leak-2-corner"))
    for at, level in water { expect level == 0 or corner[at] == 255 }
    expect not is_black("004-water") and not is_black("002-leak-1-left")
    expect mask_in("002-leak-1-left") == mask_in("004-leak-1-left")
  })
}

test "a stopped leak can't be stopped again, or lend its name to another" with scenarios {
  stopped = "panel 40 30\nleak pipe 20 5 4 weep\nyears 2 dry\nstop pipe\n"
  with_panel("{stopped}years 1 dry\nstop pipe\n", () => {
    expect run_tool() == input_refusal("a.panel:6: no leak called 'pipe' is running")
    write_panel("{stopped}leak pipe 10 5 4 drip\n")
    expect run_tool() == input_refusal("a.panel:5: there's already a leak called 'pipe'")
  })
}

const bolted = "panel 60 40 detail 1\nbolt 30 15 12\npaint red #b8502c\nyears 3 wet\n"

const two_leaks = """
  panel 60 80 detail 1
  paint lead #b8502c
  years 2 wet
  paint grey #9aa39f
  leak gland 30 10 8 weep
  years 1 dry
  leak stud 10 20 4 drip
  years 1 dry
  """

test "--only picture saves just the pictures, and replaces another panel's" with scenarios {
  with_panel(bolted, () => {
    for description in [bolted, bolted.replace("red #b8502c", "blue #6f9ba3")] {
      write_panel(description)
      expect_saves("--ages 0,3 --only picture", ["age-000.ppm", "age-003.ppm"])
      expect saved("out/age-000.ppm") == picture.draw(aged(description.replace("years 3 wet", "")))
      expect saved("out/age-003.ppm") == picture.draw(aged(description))
    }
  })
}

test "kinds are saved in the usual order, at the ages that have them" with scenarios {
  with_panel(two_leaks, () => {
    expect_saves("--ages 4,0,2 --only 'leaks, rust,picture'", [
      "age-000.ppm",
      "age-000-rust.ppm",
      "age-002.ppm",
      "age-002-rust.ppm",
      "age-002-leak-1-gland.ppm",
      "age-004.ppm",
      "age-004-rust.ppm",
      "age-004-leak-1-gland.ppm",
      "age-004-leak-2-stud.ppm",
    ])
  })
}

test "a second --only adds to the first, and a kind counts once" with scenarios {
  with_panel(two_leaks, () => {
    expect_saves("--ages 1,2 --only stain,coats --only coats", [
      "age-001-coat-1-lead.ppm",
      "age-001-stain.ppm",
      "age-002-coat-1-lead.ppm",
      "age-002-coat-2-grey.ppm",
      "age-002-stain.ppm",
    ])
  })
}

test "the eight kinds are all of the files" with scenarios {
  with_panel(two_leaks, () => {
    names = listing(4, ["lead", "grey"], ["gland", "stud"])
    expect_saves("--only water,steel,leaks,grime,coats,picture,stain,rust", names)
  })
}

test "a run with nothing to save is no mistake" with scenarios {
  with_panel(bolted, () => { expect_saves("--only leaks", []) })
}

fn kind_refusal(word: Str) -> CommandResult {
  kinds = "picture, steel, rust, coats, stain, grime, water, leaks"
  input_refusal("--only: expected one of {kinds}, but found '{word}'")
}

test "an unknown or empty kind is refused, and nothing is written" with scenarios {
  with_panel(bolted, () => {
    before = all_files()
    expect run_tool("--only picture,Rust") == kind_refusal("Rust")
    expect run_tool("--only rust,") == kind_refusal("")
    expect run_tool("--only ''") == kind_refusal("")
    expect run_tool("--only rust --only coat") == kind_refusal("coat")
    expect run_tool("--only 'rust stain'") == kind_refusal("rust stain")
    expect all_files() == before
  })
}

test "a mistake in --only comes after the description and the ages, and before stale masks"
    with scenarios {
  with_panel(typo, () => {
    write_file("out/age-000-coat-1-red.ppm", "old")
    expect run_command("--only all a.panel -o out")
      == input_refusal("a.panel:2: there's no statement called 'year'")
    write_panel(tank)
    expect run_tool("--only all --ages 11")
      == input_refusal("--ages: expected an age from 0 to 10, but found '11'")
    expect run_tool("--only all --ages 0") == kind_refusal("all")
  })
}

test "the help shows --only, with every kind" with scenarios {
  with_panel(tank, () => {
    help = run_command("--help").stdout
    line = help.lines().first_where(line => line.contains("--only KINDS")) else panic("no --only")
    for kind in Kind.all { expect line.contains(kind.name) }
  })
}

// A slow model of the kinds, which goes by what follows the age in a file's name.
table Word | mark: Str {
  picture  | ".ppm"
  steel    | "-steel.ppm"
  rust     | "-rust.ppm"
  stain    | "-stain.ppm"
  grime    | "-grime.ppm"
  water    | "-water.ppm"
  coats    | "-coat-"
  leaks    | "-leak-"
}

type Words = List<Word> where 1 <= it.size <= 4

fn only(words: [Word]) -> Text { "--only {words.map(word => word.name).join(",")}" }

fn is_chosen(name: Str, words: [Word]) -> Bool {
  words.any(word => name["age-000".size..].starts_with(word.mark))
}

test "--only saves just its kinds, with the bytes that they have without it" (
  sample: Sample,
  words: Words,
) with scenarios {
  last_age = read_description(sample.text()).last_age()
  with_panel(sample.text(), () => {
    names = save_ages("all", [1, last_age]).filter(name => is_chosen(name, words))
    expect_saves("--ages 1,{last_age} {only(words)}", names)
    for name in names { expect saved("out/{name}") == saved("all/{name}") }
  })
}

test "a coat or a leak that's named after a kind isn't of that kind" with scenarios {
  word = each(Word.all)
  with_panel("panel 6 6\npaint rust #b8502c\nleak water 3 3 2 weep", () => {
    names = listing(0, ["rust"], ["water"])
    chosen = names.filter(name => is_chosen(name, [word]))
    expect chosen.size == 1
    expect_saves(only([word]), chosen)
  })
}

test "masks can be added to the same panel's pictures, and pictures to its masks" with scenarios {
  with_panel(tank, () => {
    expect run_tool("--ages 0,5,10 --only picture").exit_code == 0
    expect run_tool("--ages 5 --only coats")
      == printed(["age-005-coat-1-primer.ppm", "age-005-coat-2-green.ppm"])
    expect run_tool("--ages 0,5,10").exit_code == 0
    before = all_files()
    expect run_tool("--ages 10,5 --only picture") == printed(["age-005.ppm", "age-010.ppm"])
    expect all_files() == before
  })
}

test "a mask isn't saved beside another panel's picture" with scenarios {
  with_panel(bolted, () => {
    expect_saves("--only picture", ["age-003.ppm"])
    write_panel(bolted.replace("bolt 30", "bolt 20"))
    expect_refused("--ages 0,3 --only rust", folder_refusal(mismatched: ["age-003.ppm"]))

    // Other ages don't matter, and nor does one that gets no file.
    expect run_tool("--ages 0 --only rust") == printed(["age-000-rust.ppm"])
    expect run_tool("--only leaks") == printed([])
    expect run_tool("--only rust,picture") == printed(["age-003.ppm", "age-003-rust.ppm"])
  })
}

test "a picture isn't saved beside another panel's masks, though their names fit" with scenarios {
  with_panel("panel 9 9\npaint red #b8502c", () => {
    expect run_tool().exit_code == 0
    write_panel("panel 9 9\npaint red #b8502c\nscrape")
    expect_refused("--only picture", folder_refusal(mismatched: [
      "age-000-steel.ppm", "age-000-coat-1-red.ppm",
    ]))

    // Another color leaves every mask as it was.
    write_panel("panel 9 9\npaint red #ff0000")
    expect run_tool("--only picture") == printed(["age-000.ppm"])
  })
}

test "a file that's left out has to match in every byte, and be readable" with scenarios {
  with_panel(tank, () => {
    expect run_tool("--only water").exit_code == 0
    path = "out/age-010-water.ppm"
    contents = saved(path)
    (start, last) = (contents[..contents.size - 1], contents[contents.size - 1])
    match each("longer", "shorter", "changed", "denied") {
      "longer" => write_file(path, concat([contents, [0]]))
      "shorter" => write_file(path, start)
      "changed" => write_file(path, concat([start, [last ^ 1]]))
      else => main_host().edit_disk(disk => { disk.denied = [path] })
    }

    expect_refused("--only picture", folder_refusal(mismatched: ["age-010-water.ppm"]))
  })
}

test "the mask of a coat that's gone is refused whatever the kinds" with scenarios {
  with_panel(tank, () => {
    write_file("out/age-010-coat-1-red.ppm", "old")
    stale: List<Text> = ["age-010-coat-1-red.ppm"]
    expect run_tool(only([each(Word.all)])) == folder_refusal(stale)

    write_file("out/age-010-rust.ppm", "old")
    expect run_tool("--only picture") == folder_refusal(stale, mismatched: ["age-010-rust.ppm"])
  })
}

test "after any two runs with --only, a saved age shows one panel, or the second wrote nothing" (
  first: (Steps, EarlyAges, Words),
  second: (Steps, EarlyAges, Words),
  is_same_panel: Bool,
) with scenarios {
  with_panel(panel_of(first.0), () => {
    expect run_tool("{ages_option(first.1)} {only(first.2)}").exit_code == 0
    before = files_in("out")

    // A full run into an empty folder shows what every file of these ages should be.
    if not is_same_panel { write_panel(panel_of(second.0)) }
    names = save_ages("empty", second.1)
    chosen = names.filter(name => is_chosen(name, second.2))
    strays = before.keys().filter(name => {
      second.1.any(age => name.starts_with("age-00{age}")) and not names.has(name)
    })

    var expected = copy before
    for name in chosen { expected[name] = saved("empty/{name}") }
    wrong = names.filter(name => {
      chosen.any(new => new.starts_with(name[.."age-000".size]))
        and expected.get(name) is some(contents)
        and contents != saved("empty/{name}")
    })

    outcome = run_tool("{ages_option(second.1)} {only(second.2)}")
    if strays.is_empty() and wrong.is_empty() {
      expect outcome == printed(chosen) and files_in("out") == expected
    } else {
      expect outcome == folder_refusal(stale: strays.sorted(), mismatched: wrong)
      expect files_in("out") == before and not is_same_panel
    }
  })
}

test "a leak near the side gets past a weld or a bolt" with scenarios {
  (fitting, leak, years) =
    each(("weld 0 60 200 50", "20 20 10", 30), ("bolt 15 60 20", "5 20 4", 1))
  name = "{years.zero_pad(3)}-leak-1-gland"
  description = """
    panel 200 500
    {fitting}
    paint cream #dddddd
    leak gland {leak} drip
    years {years} dry
    """
  with_panel(description, () => {
    expect_saves("--only leaks", ["age-{name}.ppm"])
    mask = mask_in(name)
    for y in 40..=439 { expect mask[y * 400..(y + 1) * 400].has(255) }
  })
}

// What can have a file's name. A link leads to "mine", to "out/mine", to "out" or to nothing.
type Occupant =
  | plain_file
  | hard_link
  | protected_file
  | folder
  | pipe
  | link_out
  | link_in
  | link_to_folder
  | broken_link

fn occupy(name: Str, occupant: Occupant) {
  path: Path = "out/{name}"
  main_host().run_function(() => {
    match occupant {
      :plain_file => io.save(path, "mine")
      :hard_link => file_details.make_hard_link("mine", path)
      :protected_file => {
        io.save(path, "mine")
        file_details.chmod(path, 0o444)
      }
      :folder => io.make_folders(path)
      :pipe => file_details.make_pipe(path, 0o644)
      :link_out => file_details.make_symlink("../mine", path)
      :link_in => file_details.make_symlink("mine", path)
      :link_to_folder => file_details.make_symlink(".", path)
      :broken_link => file_details.make_symlink("nowhere", path)
    }
  })
}

const reseeded = "panel 60 60 seed 2\nbolt 30 30 12\npaint green #3c6b55\nyears 3 wet\n"

test "a link or a folder with a mask's name is refused before anything is saved" with scenarios {
  with_panel(reseeded, () => {
    write_file("out/age-000.ppm", "old")
    write_file("out/age-003-water.ppm/note.txt", "mine")
    write_file("out/mine", "mine")
    occupy("age-003-rust.ppm", each(:folder, :link_in))
    expect_refused("--ages 0,3", folder_refusal(blocked: ["age-003-rust.ppm", "age-003-water.ppm"]))

    // Another age can still be saved.
    expect run_tool("--ages 0") == printed(listing(0, ["green"]))
  })
}

type Occupants = List<(u8, Occupant)> where 1 <= it.size <= 3

test "whatever has a file's name, a run saves all of its files or none" (
  steps: Steps,
  ages: EarlyAges,
  words: Words?,
  occupants: Occupants,
) with scenarios {
  with_panel(panel_of(steps), () => {
    write_file("mine", "mine")
    write_file("out/mine", "mine")
    names = save_ages("empty", [0, 1, 2])
    placed = Map.of(occupants, ((pick, occupant)) => (names[Int(pick) % names.size], occupant))
    for name, occupant in placed { occupy(name, occupant) }
    before = all_files()

    kinds = words else copy Word.all[..]
    chosen = names.filter(name => {
      ages.any(age => name.starts_with("age-00{age}")) and is_chosen(name, kinds)
    })

    blocked = chosen.filter(name => {
      placed.get(name) is some(occupant) and occupant is not :plain_file | :hard_link
    })

    left_out = names.filter(name => {
      placed.has(name)
        and not chosen.has(name)
        and chosen.any(new => new.starts_with(name[.."age-000".size]))
    })

    option = if words is none { "" } else { only(kinds) }
    outcome = run_tool("{ages_option(ages)} {option}")
    if blocked.is_empty() and left_out.is_empty() {
      expect outcome == printed(chosen)
      for name in chosen { expect saved("out/{name}") == saved("empty/{name}") }
    } else {
      expect outcome == folder_refusal(mismatched: left_out, blocked: blocked)
      expect all_files() == before
    }

    expect saved("mine") == "mine".bytes and saved("out/mine") == "mine".bytes
  })
}

test "mistakes come before a name that can't be replaced, and stale masks are named with it"
    with scenarios {
  with_panel(typo, () => {
    write_file("out/age-000.ppm/note.txt", "mine")
    write_file("out/age-000-coat-1-red.ppm/note.txt", "mine")
    expect run_tool() == input_refusal("a.panel:2: there's no statement called 'year'")
    write_panel(tank)
    expect run_tool("--ages 0,11")
      == input_refusal("--ages: expected an age from 0 to 10, but found '11'")
    expect run_tool("--ages 0 --only all") == kind_refusal("all")
    expect run_tool("--ages 0")
      == folder_refusal(stale: ["age-000-coat-1-red.ppm"], blocked: ["age-000.ppm"])
  })
}

test "a word or a number outside quotes isn't cast on a plate" with scenarios {
  with_panel("panel 100 100\nplate 50 50 90 40 PUMP 2\npaint green #3c6b55\n", () => {
    expect run_tool() == input_refusal("a.panel:2: lettering needs quotes, but found 'PUMP'")
    write_panel("""
      panel 100 100
      plate 50 20 90 30 "A"
      plate 50 70 90 40 5 "A"
      paint green #3c6b55
      """)
    expect run_tool() == input_refusal("a.panel:3: lettering needs quotes, but found '5'")
    expect files_in("out").is_empty()

    write_panel("""
      panel 100 100
      plate 50 20 90 30   # a plain hatch
      plate 50 70 90 40 "5" "" "Pump 2"   # three lines
      paint green #3c6b55
      scrape on plates
      """)
    expect_saves("--only picture", ["age-000.ppm"])
  })
}

const late_leak = """
  panel 40 30
  paint grey #888888
  years 2 dry
  leak gland 20 5 4 weep
  years 1 dry
  """

test "the mask of a leak that began later has to match too, if it's left out" with scenarios {
  with_panel(late_leak, () => {
    write_file("out/age-003-leak-1-gland.ppm", "old")
    expect_refused("--only picture", folder_refusal(mismatched: ["age-003-leak-1-gland.ppm"]))

    // It's replaced if its kind is saved.
    expect_saves("--ages 3,1 --ages 3 --only leaks,picture", [
      "age-001.ppm",
      "age-003.ppm",
      "age-003-leak-1-gland.ppm",
    ])
  })
}

test "a folder with the name of a later leak's mask is refused before anything is saved"
    with scenarios {
  with_panel(late_leak, () => {
    write_file("out/age-003-leak-1-gland.ppm/note.txt", "mine")
    expect_refused("--ages 0,3", folder_refusal(blocked: ["age-003-leak-1-gland.ppm"]))
  })
}

test "a leak that a weld leads off the side is carried on to row 531" with scenarios {
  description = """
    panel 200 500
    weld 0 190 200 180
    paint cream #dddddd
    leak gland 20 20 10 drip
    years 1 dry
    """
  with_panel(description, () => {
    expect_saves("--only leaks", ["age-001-leak-1-gland.ppm"])
    for y, row in mask_in("001-leak-1-gland").chunks(400) {
      expect row.has(255) == (40 <= y <= 531)
    }
  })
}

test "a late fitting or a wrong age is refused before the folder is made" with scenarios {
  (description, options, message) = each(
    (
      "panel 40 30\nleak pipe 20 5 4 weep\nshelter 20 15 10 10\n",
      "",
      "a.panel:3: 'shelter' has to come before the leaks and the scrapes",
    ),
    (
      "panel 40 30\nscrape\npaint grey #888888\nbolt 20 15 8\n",
      "",
      "a.panel:4: 'bolt' has to come before the paint and the years",
    ),
    (late_leak, "--ages 4 --only all", "--ages: expected an age from 0 to 3, but found '4'"),
  )
  with_panel(description, () => {
    expect run_tool(options) == input_refusal(message)
    main_host().run_function(() => { expect not io.exists("out") })
  })
}
