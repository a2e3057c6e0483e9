// Ages a painted metal panel, and saves pictures of it. A run reads its input, checks the folder,
// and only then saves.
import cli
import file_details
import io
import unix { FileInfo }
import ./description { Description }
import ./folder { check_folder }
import ./line { Mistake }
import ./options { Options }
import ./reading { decode, read_description }
import ./refusals { BadFolder, BadInput }
import ./saving { save_snapshots }

// Nothing is removed, and nothing is written except a snapshot and its folder, so the claims below
// cover every file.
claim never uses files except [
  io.read,
  io.list_names,
  file_details.metadata,
  FileInfo.check_access,
  io.make_folders,
  io.save,
]

claim never uses io.save except [saving.save]
claim never uses saving.save except [saving.save_snapshot]
claim never uses saving.save_snapshot except [save_snapshots]

// The history that's shown is the one that was read, whichever ages were asked for.
claim before save_snapshots(_, description, _, _) {
  last read_description returned found and identical(found, description)
}

fn main() -> u8 {
  options = cli.read<Options>("rust") catch e { return cli.report(e) }
  run(options) catch failure {
    return match failure {
      BadInput(bad) => refusals.report_input(bad)
      BadFolder(bad) => refusals.report_folder(options.out.text(), bad)
      io.Error(e) => refusals.report_error(e)
    }
  }

  0
}

fn run(options: Options) {
  // A mistake in the input is found before anything is written.
  claim if fails BadInput(_) { io.make_folders never called and io.save never called }

  // So is a reason to refuse the folder, at any of the ages that would be saved.
  claim if fails BadFolder(_) { io.make_folders never called and io.save never called }
  claim before save_snapshots(folder, shown, saved_ages, saved_kinds) {
    check_folder(folder, shown, saved_ages, saved_kinds) returned _
  }

  description = load(options.panel)
  ages = options.chosen_ages(description.last_age())
  kinds = options.chosen_kinds()
  check_folder(options.out.path(), description, ages, kinds)
  io.make_folders(options.out.path())
  save_snapshots(options.out.path(), description, ages, kinds)
}

fn load(file: cli.File) -> Description {
  claim if succeeds { result.is_in_order() }

  contents = io.read(file.path()) catch e { fail BadInput { message: e.unquoted() } }
  read_description(decode(contents)) catch Mistake { line, message } {
    place = if line is some(number) { "{file.text()}:{number}" } else { file.text() }
    fail BadInput { message: "{place}: {message}" }
  }
}
