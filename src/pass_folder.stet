// Reads a pass from its folder, which holds its frames and its rig's log.
import io
import ./frame_files
import ./pass { Pass }
import ./rig_log { Angles }

pub data BadInput { message: Text }

pub fn read(folder: Path, log_name: Str, extension: Str?, angles: Angles) -> Pass {
  // Only a file that has bytes can be linked.
  claim if succeeds {
    any io.list(listed) returned entries {
      listed.bytes == folder.bytes and every _, name in result.files.names {
        any entry in entries { entry.name == name and entry.stat.size != 0 }
      }
    }
  }

  read_pass(folder, log_name, extension, angles) catch e {
    message = match e {
      BadInput(bad) => bad.message
      io.Error(error) => error.unquoted()
      rig_log.Problem(problem) => "{shown(folder, log_name)}: {problem.message()}"
      frame_files.Problem(problem) => "{folder.display()}: {problem.message()}"
    }

    fail BadInput { message }
  }
}

fn read_pass(folder: Path, log_name: Str, extension: Str?, angles: Angles) -> Pass {
  entries =
    io.list(folder).filter(entry => entry.stat.kind is not :folder and entry.name != log_name)
  var files = frame_files.find(entries.map(entry => entry.name), extension)

  // A hard link to a symbolic link would be another symbolic link, which may lead nowhere.
  special = Set.of(entries.filter(entry => entry.stat.kind is not :file).map(entry => entry.name))
  for _, name in files.names {
    if special.has(name) {
      fail BadInput { message: "{shown(folder, name)}: it isn't a regular file" }
    }
  }

  track = rig_log.parse(io.read_text("{folder}/{log_name}"), angles)
  files.set_aside_empty(names_with_bytes(entries))
  Pass { name: name_of(folder), track, files }
}

fn names_with_bytes(entries: [io.Entry]) -> Set<Text> {
  claim every name: Text {
    result.has(name) == any entry in entries { entry.name == name and entry.stat.size != 0 }
  }

  Set.of(entries.filter(entry => entry.stat.size != 0).map(entry => entry.name))
}

fn shown(folder: Path, name: Str) -> Text { "{folder.display().trim_suffix("/")}/{name}" }

// A pass is called what the user called its folder, unless that was something like "..".
fn name_of(folder: Path) -> Text {
  given = last_name(folder.display())
  if given is "" | "." | ".." { last_name(io.real_path(folder)) } else { given }
}

fn last_name(path: Str) -> Text { path.split('/').filter(name => name != "").last() else "" }
