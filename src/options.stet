// The command line, and the ages and the kinds that it asks for.
import cli
import ./history { Ages }
import ./refusals { BadInput }
import ./snapshot { Kind }

// Ages a painted metal panel, and saves a lit picture and a mask of each layer at each age.
pub data Options {
  panel: cli.File,   // the description of the panel and its history
  out: cli.File,     // the folder for the pictures
  ages: List<Text>,  // ages in years, such as 0,10,50 (by default, the end of the history)
  only: List<Text>,  // save just these: picture,steel,rust,coats,stain,grime,water,leaks
}

pub Options is cli.Cli {
  panel as "PANEL", out as "-o --out FOLDER", ages as "-a --ages AGES", only as "--only KINDS"
}

pub fn Options.chosen_ages(self, last_age: Int) -> Ages {
  asked = @ages.flat_map(list => parse_ages(list, last_age))
  Ages(if asked.is_empty() { [last_age] } else { Set.of(asked).keys().sorted() })
}

pub fn Options.chosen_kinds(self) -> List<Kind> {
  asked = @only.flat_map(list => parse_kinds(list))
  if asked.is_empty() { copy Kind.all[..] } else { asked }
}

fn parse_ages(list: Str, last_age: Int) -> List<Int> {
  list.split(',').map(word => {
    if word.trim().to_int() is some(age) and 0 <= age <= last_age { return age }
    fail BadInput { message: "--ages: expected an age from 0 to {last_age}, but found '{word}'" }
  })
}

fn parse_kinds(list: Str) -> List<Kind> {
  list.split(',').map(word => {
    if Kind.from_name(word.trim()) is some(kind) { return kind }
    names = Kind.all.map(kind => kind.name).join(", ")
    fail BadInput { message: "--only: expected one of {names}, but found '{word}'" }
  })
}
