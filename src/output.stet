// Builds the sequences in the output folder, from hard links to the passes' frames.
//
// Each is made in a hidden folder and then renamed, so it appears whole or not at all. Nothing else
// is ever removed or replaced, since an earlier run's links may be the last names of their frames.
import file_details
import io
import ./lineup { Lineup, Member }

const unfinished_name = ".lineup-unfinished"
const min_digits = 4

// The output folder can't be used as it is, and hasn't been changed.
pub data Refusal { message: Text }

// The cause names the frame, which means more to the user than the link's hidden name.
pub data NotLinked { cause: io.Error }

data Link { source: Text, name: Text }

// What one sequence's folder has to hold.
data Plan { name: Text, source_folder: Path, links: List<Link> }

// `folders` has the folder of each of the lineup's members.
pub fn build(built: Lineup, folders: [Path], out: Path) {
  require folders.size == built.members.size

  // The only thing that's ever removed is this program's own hidden folder.
  claim before io.remove_tree(removed, _) { removed.bytes == unfinished_folder(out).bytes }

  for folder in folders {
    if io.is_within(out, folder) or io.is_within(folder, out) {
      fail Refusal { message: "{out.display()} overlaps the pass {folder.display()}" }
    }
  }

  var plans = List<Plan>()
  for index, member in built.members {
    plans.push(plan_for(member, folders[index], digits_for(built)))
  }

  io.make_folders(out)
  _lock = io.lock("{out}/")
  missing = plans_not_built(plans, out)

  remove_unfinished(out)
  add_sequences(missing, out) catch e {
    remove_unfinished(out) catch _ {}  // The first failure is the one to report.
    fail e
  }

  remove_unfinished(out)
}

// All names are padded alike, so that they sort in order.
fn digits_for(built: Lineup) -> Int {
  last = built.reference.track.samples.last() else return min_digits
  max("{last.frame}".size, min_digits)
}

fn plan_for(member: Member, source_folder: Path, digits: Int) -> Plan {
  pass = member.pass
  links = member.sequence.links.map(link => Link {
    source: pass.files.names.get(link.frame) else panic("a linked frame has a file"),
    name: "{pass.name}.{link.number.zero_pad(digits)}{pass.files.extension}",
  })

  Plan { name: pass.name, source_folder, links }
}

// A sequence that's already there is kept if it's just what this run would build. Anything else
// might be numbered by another reference, so it's refused.
fn plans_not_built(plans: [Plan], out: Path) -> List<Plan> {
  names = io.list_names(out)
  for name in names {
    is_expected = if plans.first_where(plan => plan.name == name) is some(plan) {
      is_built(plan, "{out}/{name}")
    } else {
      is_hidden(name)
    }

    if not is_expected {
      fail Refusal {
        message: "{out.display()} has {name}, which isn't what this run builds: "
          + "move it away, or choose another folder",
      }
    }
  }

  plans.filter(plan => not names.has(plan.name))
}

fn is_built(plan: Plan, folder: Path) -> Bool {
  if io.stat_no_follow(folder)?.kind != :folder { return false }

  planned = Set.of(plan.links.map(link => link.name))
  io.list_names(folder).all(name => planned.has(name) or is_hidden(name))
    and plan.links.all(link => {
      io.is_same_file("{plan.source_folder}/{link.source}", "{folder}/{link.name}")
    })
}

// File browsers leave such files in the folders that they show.
fn is_hidden(name: Str) -> Bool { name.starts_with(".") }

// Every link is made before any sequence appears, so a pass on another disk leaves none behind.
fn add_sequences(plans: [Plan], out: Path) {
  unfinished = unfinished_folder(out)
  for plan in plans { make_links(plan, "{unfinished}/{plan.name}") }
  for plan in plans {
    io.rename_new("{unfinished}/{plan.name}", "{out}/{plan.name}")
  }

  io.sync(out)  // An earlier run may have been killed between a rename and its sync.
}

fn make_links(plan: Plan, folder: Path) {
  io.make_folders(folder)
  for link in plan.links {
    source: Path = "{plan.source_folder}/{link.source}"
    file_details.make_hard_link(source, "{folder}/{link.name}") catch e {
      fail NotLinked { cause: io.error(source, e.reason) }
    }
  }

  io.sync(folder)
}

fn unfinished_folder(out: Path) -> Path { "{out}/{unfinished_name}" }

fn remove_unfinished(out: Path) { io.remove_tree(unfinished_folder(out)) }
