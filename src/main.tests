// These tests run the real main on a simulated machine.
import server/scenarios { CommandResult, read_file_bytes, run_command, write_file }

const tank = """
  panel 30 40 detail 1
  paint primer #b5482a
  paint green #2f6f62
  years 6 stormy
  paint cream #e0d5b0
  years 4 wet
  """

fn with_tool(scene: fn()) {
  scenarios.run(main, autostart: false, files: [("tank", tank)], scene)
}

fn saved(path: Str) -> List<u8> { read_file_bytes(path) else panic("{path} wasn't saved") }

fn refusal(message: Str) -> CommandResult {
  CommandResult { exit_code: 2, stderr: "rust: {message}\n" }
}

test "each age is saved once, in order" with scenarios {
  with_tool(() => {
    expect run_command("tank -o out --ages 10,0,6,0")
      == CommandResult { stdout: "age-000.ppm\nage-006.ppm\nage-010.ppm\n" }
    expect saved("out/age-006.ppm").size == "P6\n30 40\n255\n".size + 30 * 40 * 3
    expect saved("out/age-000.ppm") != saved("out/age-006.ppm")
  })
}

test "the end of the history is the default age" with scenarios {
  with_tool(() => {
    expect run_command("tank -o out") == CommandResult { stdout: "age-010.ppm\n" }
  })
}

test "bad input is explained, and nothing is written" with scenarios {
  with_tool(() => {
    write_file("typo", "panel 9 9\nyear 3 wet\n")
    write_file("empty", "")
    expect run_command("typo -o out") == refusal("typo:2: there's no statement called 'year'")
    expect run_command("empty -o out") == refusal("empty: there's no 'panel WIDTH HEIGHT' line")
    expect run_command("lost -o out") == refusal("lost: no such file or folder")
    expect run_command("tank -o out --ages 0,11")
      == refusal("--ages: expected an age from 0 to 10, but found '11'")
    expect run_command("tank -o out --ages 0,,1")
      == refusal("--ages: expected an age from 0 to 10, but found ''")
    expect read_file_bytes("out/age-000.ppm") is none
  })
}

test "a folder that can't be made ends the run with 1" with scenarios {
  with_tool(() => { expect run_command("tank -o tank").exit_code == 1 })
}
