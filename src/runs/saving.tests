// What a run writes, and what it does when it can't.
import server/scenarios { main_host, write_file }
import /src/main {
  is_black, listing, mask_in, printed, run_tool, save_ages, saved, tank, with_panel, write_panel,
}
import /src/masks
import /src/picture
import /src/samples { aged }

const fitted = """
  panel 60 50 detail 1 seed 5
  shelter 0 0 30 30
  seam 0 12 60 12
  weld 50 0 50 50
  flange 14 30 22
  bolt 14 30 9
  rivets 3 5 row 10 6 50 6
  plate 38 32 22 16 "OK"
  paint primer #b5482a
  years 9 stormy
  paint cream #e0d5b0 on plates
  """

test "each file has its own layer, as if the history had ended at that age" with scenarios {
  panel = aged(fitted)
  files: List<(Str, List<u8>)> = [
    ("", picture.draw(panel)),
    ("-steel", masks.draw(panel, :steel)),
    ("-rust", masks.draw(panel, :rust)),
    ("-coat-1-primer", masks.draw(panel, :coat(0))),
    ("-coat-2-cream", masks.draw(panel, :coat(1))),
    ("-stain", masks.draw(panel, :stain)),
    ("-grime", masks.draw(panel, :grime)),
    ("-water", masks.draw(panel, :water)),
  ]

  // No two are alike, so a mix-up would show.
  expect Set.of(files.map(file => file.1)).size == files.size
  with_panel("{fitted}\nyears 2 mild\npaint black #000000", () => {
    _ = save_ages("out", [0, 4, 8, 9, 11])
    for (suffix, contents) in files { expect saved("out/age-009{suffix}.ppm") == contents }
  })
}

test "files of the same names are replaced, and others are left alone" with scenarios {
  with_panel(tank, () => {
    expect run_tool("--ages 0,1").exit_code == 0
    (first, second) = (saved("out/age-000.ppm"), saved("out/age-001.ppm"))
    write_file("out/age-000.ppm", "stale")
    write_file("out/notes.txt", "mine")
    expect run_tool("--ages 0").exit_code == 0
    expect saved("out/age-000.ppm") == first and saved("out/age-001.ppm") == second
    expect saved("out/notes.txt") == "mine".bytes
  })
}

test "a coat that's scraped away still has its mask, and the rust stays" with scenarios {
  description = """
    panel 60 60 detail 1
    bolt 30 30 16
    years 3 wet
    paint red #b8502c
    scrape
    paint blue #6f9ba3 on bolts
    """
  with_panel(description, () => {
    expect run_tool() == printed(listing(3, ["red", "blue"]))
    expect is_black("003-coat-1-red") and is_black("003-stain") and is_black("003-grime")
    expect mask_in("003-rust").all(level => level > 0)
    blue = mask_in("003-coat-2-blue")
    expect blue[30 * 60 + 30] == 255 and blue[30 * 60 + 10] == 0
  })
}

test "a folder that can't be made ends the run with 1" with scenarios {
  with_panel(tank, () => { expect run_tool(folder: "a.panel").exit_code == 1 })
}

test "a full disk ends the run with 1, and leaves the old picture whole" with scenarios {
  with_panel(tank, () => {
    expect run_tool("--ages 0").exit_code == 0
    before = saved("out/age-000.ppm")
    write_panel("panel 60 60\npaint primer #000000\npaint green #000000")
    main_host().edit_disk(disk => { disk.free_bytes = 100 })
    outcome = run_tool()
    expect outcome.exit_code == 1 and outcome.stdout == ""
    expect outcome.stderr.starts_with("rust: out/age-000.ppm: ")
    expect saved("out/age-000.ppm") == before
  })
}
