// Ages a painted metal panel, and saves pictures of it. This is the only module that uses files.
import cli
import io
import system
import ./description { Description }
import ./line { Mistake }
import ./masks
import ./panel { Panel }
import ./picture
import ./reading { read_description }

// Ages a painted metal panel, and saves a lit picture and a mask of each layer at each age.
data Options {
  panel: cli.File,  // the description of the panel and its history
  out: cli.File,    // the folder for the pictures
  ages: Text?,      // ages in years, such as 0,10,50 (by default, the end of the history)
}

Options is cli.Cli {
  panel as "PANEL", out as "-o --out FOLDER", ages as "-a --ages AGES"
}

type BadInput { message: Text }

fn load(file: cli.File) -> Description {
  text = io.read_text(file.path()) catch e { fail BadInput { message: e.unquoted() } }
  read_description(text) catch Mistake { line, message } {
    place = if line is some(number) { "{file.text()}:{number}" } else { file.text() }
    fail BadInput { message: "{place}: {message}" }
  }
}

fn parse_ages(list: Str, last_age: Int) -> List<Int> {
  list.split(',').map(word => {
    if word.trim().to_int() is some(age) and 0 <= age <= last_age { return age }
    fail BadInput { message: "--ages: expected an age from 0 to {last_age}, but found '{word}'" }
  })
}

fn save(folder: Path, name: Str, contents: [u8]) {
  io.save("{folder}/{name}", contents, durable: false)
  Console.print(name)
}

fn save_snapshot(folder: Path, panel: Panel) {
  stem = "age-{panel.age.zero_pad(3)}"
  save(folder, "{stem}.ppm", picture.draw(panel))
  for layer in masks.layers(panel) {
    save(folder, "{stem}-{masks.name(panel, layer)}.ppm", masks.draw(panel, layer))
  }
}

fn save_snapshots(folder: Path, description: Description, ages: [Int]) {
  var panel = Panel.new(description)
  loop {
    if ages.has(panel.age) { save_snapshot(folder, panel) }
    if ages.all(age => age <= panel.age) { return }
    panel.pass_year(description)
  }
}

fn run(options: Options) {
  description = load(options.panel)
  last_age = description.last_age()
  ages: List<Int> = if options.ages is some(list) { parse_ages(list, last_age) } else { [last_age] }
  io.make_folders(options.out.path())
  save_snapshots(options.out.path(), description, ages)
}

fn main() -> u8 {
  options = cli.read<Options>("rust") catch e { return cli.report(e) }
  run(options) catch failure {
    return match failure {
      BadInput(bad) => io.report(2, "rust: {system.unquoted_line(bad.message)}")
      io.Error(e) => io.report(1, "rust: {system.unquoted_line(e.unquoted())}")
    }
  }

  0
}
