// Mistakes in the description or the options, and which is reported first.
import io
import server/scenarios { CommandResult, main_host, read_file_bytes, run_command, write_file }
import /src/main {
  all_files, bolted, expect_saves, files_in, folder_refusal, input_refusal, listing, printed,
  run_tool, tank, with_panel, write_panel,
}

const typo = "panel 9 9\nyear 3 wet\n"

fn kind_refusal(word: Str) -> CommandResult {
  kinds = "picture, steel, rust, coats, stain, grime, water, leaks"
  input_refusal("--only: expected one of {kinds}, but found '{word}'")
}

test "bad input is explained, and nothing is written" with scenarios {
  with_panel(tank, () => {
    // These have names of their own, which the messages have to give.
    write_file("typo", typo)
    write_file("empty", "")
    expect run_command("typo -o out") == input_refusal("typo:2: there's no statement called 'year'")
    expect run_command("empty -o out")
      == input_refusal("empty: there's no 'panel WIDTH HEIGHT' line")
    expect run_command("lost -o out") == input_refusal("lost: no such file or folder")
    expect run_tool("--ages 0,11")
      == input_refusal("--ages: expected an age from 0 to 10, but found '11'")
    expect run_tool("--ages 0,,1")
      == input_refusal("--ages: expected an age from 0 to 10, but found ''")
    expect read_file_bytes("out/age-000.ppm") is none
  })
}

test "a letter in another encoding is pointed out by its line" with scenarios {
  with_panel("", () => {
    write_panel(concat(["panel 9 9\n\nplate 4 4 8 8 CAF", [0xc9], "\nyears 1 wet"]))
    expect run_tool() == input_refusal("a.panel:3: it isn't UTF-8 text")
  })
}

test "a comment ends at a lone CR, and doesn't hide the history" with scenarios {
  with_panel("panel 40 30 # small\rpaint grey #888888\ryears 1 wet\r", () => {
    expect run_tool() == printed(listing(1, ["grey"]))

    lines = [
      "panel 40 30 # small",
      "plate 20 15 20 10\r\npaint grey #888888 on plates",
      "paint red #b8502c on letters",
      "years 1 wet\r",
    ]
    write_panel(lines.join("\r"))
    expect run_tool() == input_refusal("a.panel:4: the description has no letters to paint")
  })
}

test "a coat's name that's too long for a file is refused before anything is written"
    with scenarios {
  with_panel("panel 9 9\npaint {"a".repeat(each(201, 300))} #ffffff", () => {
    expect run_tool() == input_refusal("a.panel:2: a coat's name can have at most 200 characters")
    expect read_file_bytes("out/age-000.ppm") is none
  })
}

test "a word or a number outside quotes isn't cast on a plate" with scenarios {
  with_panel("panel 100 100\nplate 50 50 90 40 PUMP 2\npaint green #3c6b55\n", () => {
    expect run_tool() == input_refusal("a.panel:2: lettering needs quotes, but found 'PUMP'")
    write_panel("""
      panel 100 100
      plate 50 20 90 30 "A"
      plate 50 70 90 40 5 "A"
      paint green #3c6b55
      """)
    expect run_tool() == input_refusal("a.panel:3: lettering needs quotes, but found '5'")
    expect files_in("out").is_empty()

    write_panel("""
      panel 100 100
      plate 50 20 90 30   # a plain hatch
      plate 50 70 90 40 "5" "" "Pump 2"   # three lines
      paint green #3c6b55
      scrape on plates
      """)
    expect_saves("--only picture", ["age-000.ppm"])
  })
}

test "a scrape of a part that isn't listed is refused" with scenarios {
  description = """
    panel 40 30
    rivet 20 15 8
    paint grey #888888
    scrape on bolts
    scrape on flanges
    years 1 wet
    """
  with_panel(description, () => {
    expect run_tool() == input_refusal("a.panel:5: the description has no flanges to scrape")
  })
}

test "a leak that's off the panel is refused, but not one on its edge" with scenarios {
  description = "panel 40 30\nleak edge 40 30 4 drip\nleak beyond 20 30.5 4 drip\nyears 1 dry\n"
  with_panel(description, () => {
    expect run_tool() == input_refusal("a.panel:3: expected a y from 0 to 30, but found '30.5'")
  })
}

test "a stopped leak can't be stopped again, or lend its name to another" with scenarios {
  stopped = "panel 40 30\nleak pipe 20 5 4 weep\nyears 2 dry\nstop pipe\n"
  with_panel("{stopped}years 1 dry\nstop pipe\n", () => {
    expect run_tool() == input_refusal("a.panel:6: no leak called 'pipe' is running")
    write_panel("{stopped}leak pipe 10 5 4 drip\n")
    expect run_tool() == input_refusal("a.panel:5: there's already a leak called 'pipe'")
  })
}

test "a late fitting or a wrong age is refused before the folder is made" with scenarios {
  (description, options, message) = each(
    (
      "panel 40 30\nleak pipe 20 5 4 weep\nshelter 20 15 10 10\n",
      "",
      "a.panel:3: 'shelter' has to come before the leaks and the scrapes",
    ),
    (
      "panel 40 30\nscrape\npaint grey #888888\nbolt 20 15 8\n",
      "",
      "a.panel:4: 'bolt' has to come before the paint and the years",
    ),
    (
      "panel 40 30\npaint grey #888888\nyears 2 dry\nleak gland 20 5 4 weep\nyears 1 dry\n",
      "--ages 4 --only all",
      "--ages: expected an age from 0 to 3, but found '4'",
    ),
  )
  with_panel(description, () => {
    expect run_tool(options) == input_refusal(message)
    main_host().run_function(() => { expect not io.exists("out") })
  })
}

test "an unknown or empty kind is refused, and nothing is written" with scenarios {
  with_panel(bolted, () => {
    before = all_files()
    expect run_tool("--only picture,Rust") == kind_refusal("Rust")
    expect run_tool("--only rust,") == kind_refusal("")
    expect run_tool("--only ''") == kind_refusal("")
    expect run_tool("--only rust --only coat") == kind_refusal("coat")
    expect run_tool("--only 'rust stain'") == kind_refusal("rust stain")
    expect all_files() == before
  })
}

test "mistakes in the description or the ages come before stale masks" with scenarios {
  with_panel(typo, () => {
    write_file("out/age-000-coat-1-red.ppm", "old")
    expect run_tool() == input_refusal("a.panel:2: there's no statement called 'year'")
    write_panel(tank)
    expect run_tool("--ages 0,11")
      == input_refusal("--ages: expected an age from 0 to 10, but found '11'")
    expect run_tool("--ages 0", "out/") == folder_refusal(stale: ["age-000-coat-1-red.ppm"])
  })
}

test "a mistake in --only comes after the description and the ages, and before stale masks"
    with scenarios {
  with_panel(typo, () => {
    write_file("out/age-000-coat-1-red.ppm", "old")
    expect run_command("--only all a.panel -o out")
      == input_refusal("a.panel:2: there's no statement called 'year'")
    write_panel(tank)
    expect run_tool("--only all --ages 11")
      == input_refusal("--ages: expected an age from 0 to 10, but found '11'")
    expect run_tool("--only all --ages 0") == kind_refusal("all")
  })
}

test "mistakes come before a name that can't be replaced, and stale masks are named with it"
    with scenarios {
  with_panel(typo, () => {
    write_file("out/age-000.ppm/note.txt", "mine")
    write_file("out/age-000-coat-1-red.ppm/note.txt", "mine")
    expect run_tool() == input_refusal("a.panel:2: there's no statement called 'year'")
    write_panel(tank)
    expect run_tool("--ages 0,11")
      == input_refusal("--ages: expected an age from 0 to 10, but found '11'")
    expect run_tool("--ages 0 --only all") == kind_refusal("all")
    expect run_tool("--ages 0")
      == folder_refusal(stale: ["age-000-coat-1-red.ppm"], blocked: ["age-000.ppm"])
  })
}
