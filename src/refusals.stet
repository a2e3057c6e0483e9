// Why a run can't go on, and how that's put to the painter. Each report returns the exit code.
import io
import system

// A mistake in the description or the options.
pub data BadInput { message: Text }

// A folder that's refused, with each file that's in the way.
pub data BadFolder {
  stale: List<Text>,       // masks that their age doesn't have
  mismatched: List<Text>,  // files that `--only` leaves out, and that show another panel
  blocked: List<Text>,     // names that would be saved, and can't be replaced
}

pub fn report_input(bad: BadInput) -> u8 { report(2, bad.message) }

pub fn report_error(error: io.Error) -> u8 { report(1, error.unquoted()) }

fn report(exit_code: u8, message: Str) -> u8 {
  io.report(exit_code, "rust: {system.unquoted_line(message)}")
}

pub fn report_folder(folder: Str, bad: BadFolder) -> u8 {
  report_files(folder, bad.stale, "this run wouldn't replace this mask")
  report_files(
    folder,
    bad.mismatched,
    "--only leaves out this file, and it doesn't match the description",
  )
  report_files(folder, bad.blocked, "this is a link, a folder or a file that can't be replaced")
  1
}

fn report_files(folder: Str, names: [Text], problem: LogLine) {
  for name in names {
    path = system.unquoted_line("{folder.trim_suffix("/")}/{name}")
    Log.line("rust: {path}: {problem}, so move it or choose another folder")
  }
}
