// Which ages a run saves, and that one age never affects another.
import server/scenarios { run_command }
import /src/main {
  ages_option, input_refusal, listing, printed, run_tool, save_ages, saved, tank, tank_coats,
  with_panel,
}
import /src/reading { read_description }
import /src/samples { Sample }

test "the end of the history is the default age" with scenarios {
  with_panel(tank, () => { expect run_tool() == printed(listing(10, tank_coats)) })
}

test "each age is saved once, in order, with a mask for each coat so far" with scenarios {
  with_panel(tank, () => {
    expect run_tool("--ages 10,0,6,0")
      == printed(listing(0, tank_coats[..2]) + listing(6, tank_coats) + listing(10, tank_coats))

    expect saved("out/age-006.ppm").size == "P6\n30 40\n255\n".size + 30 * 40 * 3
    expect saved("out/age-000.ppm") != saved("out/age-006.ppm")
  })
}

test "a second --ages adds to the first" with scenarios {
  with_panel(tank, () => {
    expect run_command("a.panel -o out -a 6 -a 10")
      == printed(listing(6, tank_coats) + listing(10, tank_coats))
  })
}

// Age 11 is past the end of the tank's history.
type Age = Int where 0 <= it <= 11
type AgeList = List<Age> where 1 <= it.size <= 2
type AgeOptions = List<AgeList> where 1 <= it.size <= 3

test "every age on the command line is saved, or the run is refused" (options: AgeOptions)
    with scenarios {
  words = options.map(ages => ages_option(ages))
  asked = Set.of(options.flat_map(ages => copy ages)).keys().sorted()
  names = asked.flat_map(age => listing(age, tank_coats[..if age < 6 { 2 } else { 3 }]))
  expected = if asked.has(11) {
    input_refusal("--ages: expected an age from 0 to 10, but found '11'")
  } else {
    printed(names)
  }

  with_panel(tank, () => { expect run_tool(words.join(" ")) == expected })
}

test "an extra snapshot changes no other picture or mask" with scenarios {
  with_panel(tank, () => {
    names = save_ages("alone", [9])
    expect run_tool("--ages 9,{each("0", "5,6", "10", "1,2,3,4,7,8")}", "among").exit_code == 0
    expect names.size == 9
    for name in names { expect saved("alone/{name}") == saved("among/{name}") }
  })
}

type Picks = List<u8> where it.size <= 3

test "extra snapshots change nothing, for any panel" (sample: Sample, pick: u8, extras: Picks)
    with scenarios {
  age_count = read_description(sample.text()).last_age() + 1
  age = age_count - 1 - Int(pick) % age_count
  with_panel(sample.text(), () => {
    names = save_ages("alone", [age])
    among = save_ages("among", extras.map(extra => Int(extra) % age_count) + [age, 1])
    expect names.size >= 7 and among.filter(name => name.contains(age.zero_pad(3))) == names
    for name in names { expect saved("alone/{name}") == saved("among/{name}") }
  })
}
