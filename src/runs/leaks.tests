// What leaks leave in the saved files.
import server/scenarios
import /src/main {
  expect_saves, is_black, listing, mask_in, printed, run_tool, save_ages, saved, with_panel,
  write_panel,
}
import /src/reading { read_description }
import /src/samples { Sample, Source, levels_of }

test "an indoor leak draws a stain down from a scraped patch" with scenarios {
  description = """
    panel 80 300 detail 1
    paint white #ffffff
    scrape on patch 40 40 24 24
    leak gland 40 35 10 drip
    years 5 dry
    """
  with_panel(description, () => {
    expect run_tool("--ages 0,5")
      == printed(listing(0, ["white"], ["gland"]) + listing(5, ["white"], ["gland"]))

    expect is_black("000-leak-1-gland")
    expect Set.of(mask_in("005-leak-1-gland")) == Set.of([0, 255])
    for name in ["005-water", "005-leak-1-gland"] {
      expect mask_in(name).find_where(level => level > 0).map(at => at / 80) == 35
    }

    // The patch ends by row 58, and a level of 16 can be seen in the picture.
    stain = mask_in("005-stain")
    for y in 58..=108 { expect stain[y * 80..(y + 1) * 80].any(level => level >= 16) }
  })
}

test "until its first year has passed, a leak adds just a black mask" (
  sample: Sample,
  source: Source,
) with scenarios {
  age = read_description(sample.text()).last_age()
  jobs = "paint grey #888888\nscrape on patch 16 14 20 20\nyears 1 wet"
  with_panel(sample.text() + jobs, () => {
    names = save_ages("plain", [age - 1, age])
    write_panel("{sample.text()}{source.line("new")}\n{jobs}")
    leaking = save_ages("leaking", [age - 1, age])
    expect leaking.size == names.size + 1 and leaking[..names.size] == names
    expect levels_of(saved("leaking/{leaking[names.size]}")).all(level => level == 0)
    for name in names { expect saved("plain/{name}") == saved("leaking/{name}") }
  })
}

test "under a shelter, one leak is stopped and another begins" with scenarios {
  description = """
    panel 120 160 detail 1
    shelter 60 80 200 240
    paint grey #9aa39f
    years 1 wet
    leak left 30 0 6 weep
    years 1 wet
    stop left
    leak corner 120 20 30 pour
    years 2 stormy
    """
  with_panel(description, () => {
    expect run_tool("--ages 0,1,2,4") == printed(
      listing(0, ["grey"])
        + listing(1, ["grey"], ["left"])
        + listing(2, ["grey"], ["left", "corner"])
        + listing(4, ["grey"], ["left", "corner"])
    )

    (water, corner) = (mask_in("004-water"), mask_in("004-leak-2-corner"))
    for at, level in water { expect level == 0 or corner[at] == 255 }
    expect not is_black("004-water") and not is_black("002-leak-1-left")
    expect mask_in("002-leak-1-left") == mask_in("004-leak-1-left")
  })
}

test "a leak near the side gets past a weld or a bolt" with scenarios {
  (fitting, leak, years) =
    each(("weld 0 60 200 50", "20 20 10", 30), ("bolt 15 60 20", "5 20 4", 1))
  name = "{years.zero_pad(3)}-leak-1-gland"
  description = """
    panel 200 500
    {fitting}
    paint cream #dddddd
    leak gland {leak} drip
    years {years} dry
    """
  with_panel(description, () => {
    expect_saves("--only leaks", ["age-{name}.ppm"])
    mask = mask_in(name)
    for y in 40..=439 { expect mask[y * 400..(y + 1) * 400].has(255) }
  })
}

test "a leak that a weld leads off the side is carried on to row 531" with scenarios {
  description = """
    panel 200 500
    weld 0 190 200 180
    paint cream #dddddd
    leak gland 20 20 10 drip
    years 1 dry
    """
  with_panel(description, () => {
    expect_saves("--only leaks", ["age-001-leak-1-gland.ppm"])
    for y, row in mask_in("001-leak-1-gland").chunks(400) {
      expect row.has(255) == (40 <= y <= 531)
    }
  })
}
