// Folders that are refused, and those that aren't.
import file_details
import io
import server/scenarios { CommandResult, main_host, write_file }
import /src/main {
  ages_option, all_files, bolted, expect_refused, expect_saves, files_in, folder_refusal, listing,
  printed, run_tool, save_ages, saved, tank, with_panel, write_panel,
}
import ./kinds { Word, Words, is_chosen, only }

const late_leak = """
  panel 40 30
  paint grey #888888
  years 2 dry
  leak gland 20 5 4 weep
  years 1 dry
  """

// One name starts with the other, so that a careless match would show. A leak's N is its line.
table Step | line: Str {
  red      | "paint red #ff0000"
  redder   | "paint red-lead #b8502c on patch 0 0 6 6"
  leak     | "leak red-coat-N 3 3 2 weep"
  year     | "years 1 wet"
}

type Steps = List<Step> where it.size <= 4
type EarlyAge = Int where 0 <= it <= 2
type EarlyAges = List<EarlyAge> where 1 <= it.size <= 3

fn panel_of(steps: Steps) -> Text {
  lines = List.filled_by(steps.size, number => steps[number].line.replace("N", "{number}"))
  "panel 6 6\n{lines.join("\n")}\nyears 2 wet"
}

test "a folder that can't be listed isn't taken to be empty" with scenarios {
  with_panel(tank, () => {
    write_file("out/age-000-coat-1-red.ppm", "old")
    before = all_files()
    main_host().edit_disk(disk => { disk.denied = ["out"] })
    expect run_tool("--ages 0")
      == CommandResult { exit_code: 1, stderr: "rust: out: access is denied\n" }
    expect all_files() == before
  })
}

// Masks that their age doesn't have.

test "a folder with masks of coats that are gone is refused, for just their age" with scenarios {
  with_panel("panel 40 30\npaint blue #6f9ba3\nyears 10 wet\n", () => {
    write_file("out/age-010-coat-1-red.ppm", "old")
    write_file("out/age-010-coat-2-green.ppm", "old")
    write_file("out/age-005-coat-1-blue.ppm", "old")
    write_file("out/age-005-sketch.ppm", "mine")
    stale: List<Text> = ["age-010-coat-1-red.ppm", "age-010-coat-2-green.ppm"]
    expect_refused("--ages 0,10", folder_refusal(stale))

    expect run_tool("--ages 5") == printed(listing(5, ["blue"]))
    expect saved("out/age-005-coat-1-blue.ppm") != "old".bytes
    expect saved("out/age-005-sketch.ppm") == "mine".bytes
    expect saved("out/age-010-coat-1-red.ppm") == "old".bytes
  })
}

test "a folder with the mask of a leak that's gone is refused" with scenarios {
  with_panel("panel 40 30\n{each("leak pipe 20 5 4 weep", "")}\nyears 2 dry\n", () => {
    write_file("out/age-002-leak-1-gland.ppm", "old")
    expect_refused("", folder_refusal(stale: ["age-002-leak-1-gland.ppm"]))
  })
}

test "the mask of a coat that's gone is refused whatever the kinds" with scenarios {
  with_panel(tank, () => {
    write_file("out/age-010-coat-1-red.ppm", "old")
    stale: List<Text> = ["age-010-coat-1-red.ppm"]
    expect run_tool(only([each(Word.all)])) == folder_refusal(stale)

    write_file("out/age-010-rust.ppm", "old")
    expect run_tool("--only picture") == folder_refusal(stale, mismatched: ["age-010-rust.ppm"])
  })
}

test "after any two runs, an age has just its own files, or the second wrote nothing" (
  first: (Steps, EarlyAges),
  second: (Steps, EarlyAges),
) with scenarios {
  with_panel(panel_of(first.0), () => {
    _ = save_ages("out", first.1)
    before = files_in("out")

    // An empty folder shows what the second run's ages should have.
    write_panel(panel_of(second.0))
    names = save_ages("empty", second.1)
    strays = before.keys().filter(name => {
      second.1.any(age => name.starts_with("age-00{age}")) and not names.has(name)
    })

    outcome = run_tool(ages_option(second.1))
    var expected = copy before
    if strays.is_empty() {
      expect outcome == printed(names)
      for name in names { expected[name] = saved("empty/{name}") }
    } else {
      expect outcome == folder_refusal(stale: strays.sorted())
    }

    expect before.size >= 6 and files_in("out") == expected
  })
}

// Files that `--only` leaves out.

test "masks can be added to the same panel's pictures, and pictures to its masks" with scenarios {
  with_panel(tank, () => {
    expect run_tool("--ages 0,5,10 --only picture").exit_code == 0
    expect run_tool("--ages 5 --only coats")
      == printed(["age-005-coat-1-primer.ppm", "age-005-coat-2-green.ppm"])
    expect run_tool("--ages 0,5,10").exit_code == 0
    before = all_files()
    expect run_tool("--ages 10,5 --only picture") == printed(["age-005.ppm", "age-010.ppm"])
    expect all_files() == before
  })
}

test "a mask isn't saved beside another panel's picture" with scenarios {
  with_panel(bolted, () => {
    expect_saves("--only picture", ["age-003.ppm"])
    write_panel(bolted.replace("bolt 30", "bolt 20"))
    expect_refused("--ages 0,3 --only rust", folder_refusal(mismatched: ["age-003.ppm"]))

    // Other ages don't matter, and nor does one that gets no file.
    expect run_tool("--ages 0 --only rust") == printed(["age-000-rust.ppm"])
    expect run_tool("--only leaks") == printed([])
    expect run_tool("--only rust,picture") == printed(["age-003.ppm", "age-003-rust.ppm"])
  })
}

test "a picture isn't saved beside another panel's masks, though their names fit" with scenarios {
  with_panel("panel 9 9\npaint red #b8502c", () => {
    expect run_tool().exit_code == 0
    write_panel("panel 9 9\npaint red #b8502c\nscrape")
    expect_refused("--only picture", folder_refusal(mismatched: [
      "age-000-steel.ppm", "age-000-coat-1-red.ppm",
    ]))

    // Another color leaves every mask as it was.
    write_panel("panel 9 9\npaint red #ff0000")
    expect run_tool("--only picture") == printed(["age-000.ppm"])
  })
}

test "a file that's left out has to match in every byte, and be readable" with scenarios {
  with_panel(tank, () => {
    expect run_tool("--only water").exit_code == 0
    path = "out/age-010-water.ppm"
    contents = saved(path)
    (start, last) = (contents[..contents.size - 1], contents[contents.size - 1])
    match each("longer", "shorter", "changed", "denied") {
      "longer" => write_file(path, concat([contents, [0]]))
      "shorter" => write_file(path, start)
      "changed" => write_file(path, concat([start, [last ^ 1]]))
      else => main_host().edit_disk(disk => { disk.denied = [path] })
    }

    expect_refused("--only picture", folder_refusal(mismatched: ["age-010-water.ppm"]))
  })
}

test "the mask of a leak that began later has to match too, if it's left out" with scenarios {
  with_panel(late_leak, () => {
    write_file("out/age-003-leak-1-gland.ppm", "old")
    expect_refused("--only picture", folder_refusal(mismatched: ["age-003-leak-1-gland.ppm"]))

    // It's replaced if its kind is saved.
    expect_saves("--ages 3,1 --ages 3 --only leaks,picture", [
      "age-001.ppm",
      "age-003.ppm",
      "age-003-leak-1-gland.ppm",
    ])
  })
}

test "after any two runs with --only, a saved age shows one panel, or the second wrote nothing" (
  first: (Steps, EarlyAges, Words),
  second: (Steps, EarlyAges, Words),
  is_same_panel: Bool,
) with scenarios {
  with_panel(panel_of(first.0), () => {
    expect run_tool("{ages_option(first.1)} {only(first.2)}").exit_code == 0
    before = files_in("out")

    // A full run into an empty folder shows what every file of these ages should be.
    if not is_same_panel { write_panel(panel_of(second.0)) }
    names = save_ages("empty", second.1)
    chosen = names.filter(name => is_chosen(name, second.2))
    strays = before.keys().filter(name => {
      second.1.any(age => name.starts_with("age-00{age}")) and not names.has(name)
    })

    var expected = copy before
    for name in chosen { expected[name] = saved("empty/{name}") }
    wrong = names.filter(name => {
      chosen.any(new => new.starts_with(name[.."age-000".size]))
        and expected.get(name) is some(contents)
        and contents != saved("empty/{name}")
    })

    outcome = run_tool("{ages_option(second.1)} {only(second.2)}")
    if strays.is_empty() and wrong.is_empty() {
      expect outcome == printed(chosen) and files_in("out") == expected
    } else {
      expect outcome == folder_refusal(stale: strays.sorted(), mismatched: wrong)
      expect files_in("out") == before and not is_same_panel
    }
  })
}

// Names that can't be replaced.

// What can have a file's name. A link leads to "mine", to "out/mine", to "out" or to nothing.
type Occupant =
  | plain_file
  | hard_link
  | protected_file
  | folder
  | pipe
  | link_out
  | link_in
  | link_to_folder
  | broken_link

fn occupy(name: Str, occupant: Occupant) {
  path: Path = "out/{name}"
  main_host().run_function(() => {
    match occupant {
      :plain_file => io.save(path, "mine")
      :hard_link => file_details.make_hard_link("mine", path)
      :protected_file => {
        io.save(path, "mine")
        file_details.chmod(path, 0o444)
      }
      :folder => io.make_folders(path)
      :pipe => file_details.make_pipe(path, 0o644)
      :link_out => file_details.make_symlink("../mine", path)
      :link_in => file_details.make_symlink("mine", path)
      :link_to_folder => file_details.make_symlink(".", path)
      :broken_link => file_details.make_symlink("nowhere", path)
    }
  })
}

const reseeded = "panel 60 60 seed 2\nbolt 30 30 12\npaint green #3c6b55\nyears 3 wet\n"

test "a link or a folder with a mask's name is refused before anything is saved" with scenarios {
  with_panel(reseeded, () => {
    write_file("out/age-000.ppm", "old")
    write_file("out/age-003-water.ppm/note.txt", "mine")
    write_file("out/mine", "mine")
    occupy("age-003-rust.ppm", each(:folder, :link_in))
    expect_refused("--ages 0,3", folder_refusal(blocked: ["age-003-rust.ppm", "age-003-water.ppm"]))

    // Another age can still be saved.
    expect run_tool("--ages 0") == printed(listing(0, ["green"]))
  })
}

test "a folder with the name of a later leak's mask is refused before anything is saved"
    with scenarios {
  with_panel(late_leak, () => {
    write_file("out/age-003-leak-1-gland.ppm/note.txt", "mine")
    expect_refused("--ages 0,3", folder_refusal(blocked: ["age-003-leak-1-gland.ppm"]))
  })
}

type Occupants = List<(u8, Occupant)> where 1 <= it.size <= 3

test "whatever has a file's name, a run saves all of its files or none" (
  steps: Steps,
  ages: EarlyAges,
  words: Words?,
  occupants: Occupants,
) with scenarios {
  with_panel(panel_of(steps), () => {
    write_file("mine", "mine")
    write_file("out/mine", "mine")
    names = save_ages("empty", [0, 1, 2])
    placed = Map.of(occupants, ((pick, occupant)) => (names[Int(pick) % names.size], occupant))
    for name, occupant in placed { occupy(name, occupant) }
    before = all_files()

    kinds = words else copy Word.all[..]
    chosen = names.filter(name => {
      ages.any(age => name.starts_with("age-00{age}")) and is_chosen(name, kinds)
    })

    blocked = chosen.filter(name => {
      placed.get(name) is some(occupant) and occupant is not :plain_file | :hard_link
    })

    left_out = names.filter(name => {
      placed.has(name)
        and not chosen.has(name)
        and chosen.any(new => new.starts_with(name[.."age-000".size]))
    })

    option = if words is none { "" } else { only(kinds) }
    outcome = run_tool("{ages_option(ages)} {option}")
    if blocked.is_empty() and left_out.is_empty() {
      expect outcome == printed(chosen)
      for name in chosen { expect saved("out/{name}") == saved("empty/{name}") }
    } else {
      expect outcome == folder_refusal(mismatched: left_out, blocked: blocked)
      expect all_files() == before
    }

    expect saved("mine") == "mine".bytes and saved("out/mine") == "mine".bytes
  })
}
