// Which files `--only` saves.
import server/scenarios { run_command }
import /src/main { bolted, expect_saves, listing, save_ages, saved, tank, with_panel, write_panel }
import /src/picture
import /src/reading { read_description }
import /src/samples { Sample, aged }
import /src/snapshot { Kind }

// A slow model of the kinds, which goes by what follows the age in a file's name.
pub table Word | mark: Str {
  picture      | ".ppm"
  steel        | "-steel.ppm"
  rust         | "-rust.ppm"
  stain        | "-stain.ppm"
  grime        | "-grime.ppm"
  water        | "-water.ppm"
  coats        | "-coat-"
  leaks        | "-leak-"
}

pub type Words = List<Word> where 1 <= it.size <= 4

pub fn only(words: [Word]) -> Text { "--only {words.map(word => word.name).join(",")}" }

pub fn is_chosen(name: Str, words: [Word]) -> Bool {
  words.any(word => name["age-000".size..].starts_with(word.mark))
}

const two_leaks = """
  panel 60 80 detail 1
  paint lead #b8502c
  years 2 wet
  paint grey #9aa39f
  leak gland 30 10 8 weep
  years 1 dry
  leak stud 10 20 4 drip
  years 1 dry
  """

test "--only picture saves just the pictures, and replaces another panel's" with scenarios {
  with_panel(bolted, () => {
    for description in [bolted, bolted.replace("red #b8502c", "blue #6f9ba3")] {
      write_panel(description)
      expect_saves("--ages 0,3 --only picture", ["age-000.ppm", "age-003.ppm"])
      expect saved("out/age-000.ppm") == picture.draw(aged(description.replace("years 3 wet", "")))
      expect saved("out/age-003.ppm") == picture.draw(aged(description))
    }
  })
}

test "kinds are saved in the usual order, at the ages that have them" with scenarios {
  with_panel(two_leaks, () => {
    expect_saves("--ages 4,0,2 --only 'leaks, rust,picture'", [
      "age-000.ppm",
      "age-000-rust.ppm",
      "age-002.ppm",
      "age-002-rust.ppm",
      "age-002-leak-1-gland.ppm",
      "age-004.ppm",
      "age-004-rust.ppm",
      "age-004-leak-1-gland.ppm",
      "age-004-leak-2-stud.ppm",
    ])
  })
}

test "a second --only adds to the first, and a kind counts once" with scenarios {
  with_panel(two_leaks, () => {
    expect_saves("--ages 1,2 --only stain,coats --only coats", [
      "age-001-coat-1-lead.ppm",
      "age-001-stain.ppm",
      "age-002-coat-1-lead.ppm",
      "age-002-coat-2-grey.ppm",
      "age-002-stain.ppm",
    ])
  })
}

test "the eight kinds are all of the files" with scenarios {
  with_panel(two_leaks, () => {
    names = listing(4, ["lead", "grey"], ["gland", "stud"])
    expect_saves("--only water,steel,leaks,grime,coats,picture,stain,rust", names)
  })
}

test "a run with nothing to save is no mistake" with scenarios {
  with_panel(bolted, () => { expect_saves("--only leaks", []) })
}

test "the help shows --only, with every kind" with scenarios {
  with_panel(tank, () => {
    help = run_command("--help").stdout
    line = help.lines().first_where(line => line.contains("--only KINDS")) else panic("no --only")
    for kind in Kind.all { expect line.contains(kind.name) }
  })
}

test "--only saves just its kinds, with the bytes that they have without it" (
  sample: Sample,
  words: Words,
) with scenarios {
  last_age = read_description(sample.text()).last_age()
  with_panel(sample.text(), () => {
    names = save_ages("all", [1, last_age]).filter(name => is_chosen(name, words))
    expect_saves("--ages 1,{last_age} {only(words)}", names)
    for name in names { expect saved("out/{name}") == saved("all/{name}") }
  })
}

test "a coat or a leak that's named after a kind isn't of that kind" with scenarios {
  word = each(Word.all)
  with_panel("panel 6 6\npaint rust #b8502c\nleak water 3 3 2 weep", () => {
    names = listing(0, ["rust"], ["water"])
    chosen = names.filter(name => is_chosen(name, [word]))
    expect chosen.size == 1
    expect_saves(only([word]), chosen)
  })
}
