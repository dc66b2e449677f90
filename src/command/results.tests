// Reads what a run of the command did, from the disk and from what it printed.
import io
import server/scenarios { CommandResult, main_host }
import ../number_lists { numbers_in }

// Returns a line for each file below the folder, with what it holds.
pub fn contents_of(folder: Path) -> List<Text> {
  main_host().run_function(() => list_files(folder) catch e { panic("{e}") })
}

fn list_files(folder: Path) -> List<Text> {
  if not io.exists(folder) { return [] }
  files = io.walk(folder, _ => true).filter(entry => entry.stat.kind is not :folder)
  files.map(file => "{file.name}: {io.read_text(file.path)}")
}

pub fn failure(exit_code: Int, message: Str) -> CommandResult {
  CommandResult { exit_code, stderr: "lineup: {message}\n" }
}

pub const stands_still = "key: the reference doesn't move by more than the tolerance"

// Returns what follows the label on each line that begins with it.
pub fn after_label(lines: [Str], label: Str) -> List<Text> {
  lines.filter_map(line => line.strip_prefix(label).map(rest => copy rest))
}

pub fn listed(lines: [Str], label: Str) -> List<Int> {
  after_label(lines, label).flat_map(list => numbers_in(list))
}

// Returns the indented lines below the pass's own.
pub fn details_of(name: Str, lines: [Str]) -> [Str] {
  below =
    lines[(lines.find_where(line => line.starts_with("{name}: ")) else panic("no line")) + 1..]
  below[..below.find_where(line => not line.starts_with("  ")) else below.size]
}

pub const log_outlasts_files = "  its log outlasts its files, so a drop may be hidden: its "
pub const files_outlast_log = "  its files outlast its log, so they may be out of step: its "
