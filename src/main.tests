// These tests run the real main on a simulated machine.
import server/scenarios { CommandResult, read_file_bytes, run_command, write_file }

const tank = """
  panel 30 40 detail 1
  paint primer #b5482a
  paint green #2f6f62
  years 6 stormy
  paint cream #e0d5b0
  years 4 wet
  """

fn with_tool(scene: fn()) {
  scenarios.run(main, autostart: false, files: [("tank", tank)], scene)
}

fn saved(path: Str) -> List<u8> { read_file_bytes(path) else panic("{path} wasn't saved") }

fn refusal(message: Str) -> CommandResult {
  CommandResult { exit_code: 2, stderr: "rust: {message}\n" }
}

// What the tool prints as it saves one age.
fn listing(age: Str, coats: [Str]) -> Text {
  var names = "age-{age}.ppm\nage-{age}-steel.ppm\nage-{age}-rust.ppm\n"
  for index, coat in coats { names.add("age-{age}-coat-{index + 1}-{coat}.ppm\n") }
  names + "age-{age}-stain.ppm\nage-{age}-grime.ppm\nage-{age}-water.ppm\n"
}

const all_coats: [Str; 3] = ["primer", "green", "cream"]

test "each age is saved once, in order, with a mask for each coat so far" with scenarios {
  with_tool(() => {
    expect run_command("tank -o out --ages 10,0,6,0") == CommandResult {
      stdout: listing("000", all_coats[..2])
        + listing("006", all_coats)
        + listing("010", all_coats),
    }

    expect saved("out/age-006.ppm").size == "P6\n30 40\n255\n".size + 30 * 40 * 3
    expect saved("out/age-000.ppm") != saved("out/age-006.ppm")
  })
}

test "the end of the history is the default age" with scenarios {
  with_tool(() => {
    expect run_command("tank -o out") == CommandResult { stdout: listing("010", all_coats) }
  })
}

test "an extra snapshot changes no other picture or mask" with scenarios {
  with_tool(() => {
    names = run_command("tank -o alone --ages 9").stdout.lines().map(name => "{name}")
    expect run_command("tank -o among --ages 9,{each("0", "5,6", "10", "1,2,3,4,7,8")}").exit_code
      == 0
    expect names.size == 9
    for name in names { expect saved("alone/{name}") == saved("among/{name}") }
  })
}

test "bad input is explained, and nothing is written" with scenarios {
  with_tool(() => {
    write_file("typo", "panel 9 9\nyear 3 wet\n")
    write_file("empty", "")
    expect run_command("typo -o out") == refusal("typo:2: there's no statement called 'year'")
    expect run_command("empty -o out") == refusal("empty: there's no 'panel WIDTH HEIGHT' line")
    expect run_command("lost -o out") == refusal("lost: no such file or folder")
    expect run_command("tank -o out --ages 0,11")
      == refusal("--ages: expected an age from 0 to 10, but found '11'")
    expect run_command("tank -o out --ages 0,,1")
      == refusal("--ages: expected an age from 0 to 10, but found ''")
    expect read_file_bytes("out/age-000.ppm") is none
  })
}

test "a folder that can't be made ends the run with 1" with scenarios {
  with_tool(() => { expect run_command("tank -o tank").exit_code == 1 })
}
