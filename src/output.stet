// Builds the sequences in the output folder, from hard links to the passes' frames.
//
// Each is made in a hidden folder and then renamed, so it appears whole or not at all. Nothing else
// is ever removed or replaced, since an earlier run's links may be the last names of their frames.
import file_details
import io
import ./lineup { Lineup, Member }
import ./pass { Pass }

const unfinished_name = ".lineup-unfinished"
const min_digits = 4

// The output folder can't be used as it is, and hasn't been changed.
pub data Refusal { message: Text }

// The cause names the frame, which means more to the user than the link's hidden name.
pub data NotLinked { cause: io.Error }

data Link { source: Text, name: Text }

// What one sequence's folder has to hold.
data Plan { name: Text, source_folder: Path, links: List<Link> }

// `folders` has the folder of each of the lineup's members.
pub fn build(built: Lineup, folders: [Path], out: Path) {
  require folders.size == built.members.size

  // The only thing that's ever removed is this program's own hidden folder.
  claim before io.remove_tree(removed, _) { is_path_to(removed, out, ".lineup-unfinished") }

  // It waits for its turn first, since another run may be using that folder.
  claim before io.remove_tree(_, _) { io.lock returned _ }

  // Whatever it links follows the plan for one of the members.
  claim before make_links(plan, _) {
    any index, member in built.members {
      is_plan_for(plan, member, digits_for(built))
        and plan.source_folder.bytes == folders[index].bytes
    }
  }

  for folder in folders {
    if io.is_within(out, folder) or io.is_within(folder, out) {
      fail Refusal { message: "{out.display()} overlaps the pass {folder.display()}" }
    }
  }

  if built.members.any(member => member.pass.name == unfinished_name) {
    fail Refusal { message: "a pass can't be named {unfinished_name}" }
  }

  var plans = List<Plan>()
  for index, member in built.members {
    invariant plans.size == index and every at, plan in plans {
      is_plan_for(plan, built.members[at], digits_for(built))
        and plan.source_folder.bytes == folders[at].bytes
    }

    plans.push(plan_for(member, folders[index], digits_for(built)))
  }

  io.make_folders(out)
  _lock = io.lock("{out}/")
  missing = plans_not_built(plans, out)

  remove_unfinished(out)
  add_sequences(missing, out) catch e {
    remove_unfinished(out) catch _ {}  // The first failure is the one to report.
    fail e
  }

  remove_unfinished(out)
}

// All names are padded alike, so that those from 0 up sort in order.
fn digits_for(built: Lineup) -> Int {
  claim result == max(
    4,
    built.reference.track.samples.last().map(last => signed_decimal(last.frame).size) else 0,
  )

  last = built.reference.track.samples.last() else return min_digits
  max("{last.frame}".size, min_digits)
}

spec fn link_name(pass: Pass, number: Int, digits: Int) -> [u8] {
  pass.name.bytes + ".".bytes + zero_padded(number, digits) + pass.files.extension.bytes
}

// The plan has a link for each of the sequence's, from that frame's file to that number's name.
spec fn is_plan_for(plan: Plan, member: Member, digits: Int) -> Bool {
  Member { pass, sequence: chosen } = member
  plan.name == pass.name
    and plan.links.size == chosen.links.size
    and every i, link in chosen.links {
      pass.files.names.get(link.frame) == plan.links[i].source
        and plan.links[i].name.bytes == link_name(pass, link.number, digits)
    }
}

// Whoever reads a link's name gets its number, with its sign. So no two numbers share a name.
pub proof fn names_read_back(pass: Pass, number: Int, digits: Int) {
  claim {
    name = link_name(pass, number, digits)
    parsed_int(name[pass.name.size + 1..name.size - pass.files.extension.size]) == number
  }
}

fn plan_for(member: Member, source_folder: Path, digits: Int) -> Plan {
  claim is_plan_for(result, member, digits) and result.source_folder.bytes == source_folder.bytes

  pass = member.pass
  links = member.sequence.links.map(link => Link {
    source: pass.files.names.get(link.frame) else panic("a linked frame has a file"),
    name: "{pass.name}.{link.number.zero_pad(digits)}{pass.files.extension}",
  })

  Plan { name: pass.name, source_folder, links }
}

// A sequence that's already there is kept if it's just what this run would build. Anything else
// might be numbered by another reference, so it's refused.
fn plans_not_built(plans: [Plan], out: Path) -> List<Plan> {
  claim if succeeds {
    every missing in result {
      any plan in plans { identical(plan, missing) }
    }
  }

  // No sequence is passed over unless the folder has its name.
  claim if succeeds {
    any io.list_names(listed) returned present {
      listed.bytes == out.bytes and every plan in plans {
        present.has(plan.name) or any missing in result { identical(plan, missing) }
      }
    }
  }

  names = io.list_names(out)
  for name in names {
    is_expected = if plans.first_where(plan => plan.name == name) is some(plan) {
      is_built(plan, "{out}/{name}")
    } else {
      is_hidden(name)
    }

    if not is_expected {
      fail Refusal {
        message: "{out.display()} has {name}, which isn't what this run builds: "
          + "move it away, or choose another folder",
      }
    }
  }

  plans.filter(plan => not names.has(plan.name))
}

fn is_built(plan: Plan, folder: Path) -> Bool {
  if io.stat_no_follow(folder)?.kind != :folder { return false }

  planned = Set.of(plan.links.map(link => link.name))
  io.list_names(folder).all(name => planned.has(name) or is_leftover(name, plan))
    and plan.links.all(link => {
      io.is_same_file("{plan.source_folder}/{link.source}", "{folder}/{link.name}")
    })
}

// If a pass's name is hidden then so are its links', and those aren't leftovers.
fn is_leftover(name: Str, plan: Plan) -> Bool {
  is_hidden(name) and not name.starts_with("{plan.name}.")
}

// File browsers leave such files in the folders that they show.
fn is_hidden(name: Str) -> Bool { name.starts_with(".") }

// Every link is made before any sequence appears, so a pass on another disk leaves none behind.
fn add_sequences(plans: [Plan], out: Path) {
  // A sequence is made in the hidden folder, and is only given its name once it's whole.
  claim before make_links(plan, folder) {
    is_path_to(folder, path_in(out, ".lineup-unfinished"), plan.name)
  }

  claim before io.rename_new(from, to, _) {
    any make_links(plan, folder) returned _ {
      from.bytes == folder.bytes and is_path_to(to, out, plan.name)
    }
  }

  claim if succeeds {
    every plan in plans {
      any io.rename_new(_, to, _) returned _ { is_path_to(to, out, plan.name) }
    }
  }

  claim if succeeds {
    any io.sync(synced) returned _ { synced.bytes == out.bytes }
  }

  claim before make_links(made, _) {
    any plan in plans { identical(plan, made) }
  }

  unfinished = unfinished_folder(out)
  for at, plan in plans {
    invariant every done in plans[..at] {
      any make_links(made, folder) returned _ {
        made.name == done.name and is_path_to(folder, unfinished, done.name)
      }
    }

    make_links(plan, "{unfinished}/{plan.name}")
  }

  for plan in plans {
    io.rename_new("{unfinished}/{plan.name}", "{out}/{plan.name}")
  }

  io.sync(out)  // An earlier run may have been killed between a rename and its sync.
}

fn make_links(plan: Plan, folder: Path) {
  // It makes just the planned links, and all of them unless it fails.
  claim before file_details.make_hard_link(from, at) {
    any link in plan.links {
      is_path_to(from, plan.source_folder, link.source) and is_path_to(at, folder, link.name)
    }
  }

  claim if succeeds {
    every link in plan.links {
      any file_details.make_hard_link(from, at) returned _ {
        is_path_to(from, plan.source_folder, link.source) and is_path_to(at, folder, link.name)
      }
    }
  }

  // They're on the disk by the time it returns.
  claim if succeeds {
    after file_details.make_hard_link(_, _) returned _ {
      any io.sync(synced) returned _ { synced.bytes == folder.bytes }
    }
  }

  io.make_folders(folder)
  for link in plan.links {
    source: Path = "{plan.source_folder}/{link.source}"
    file_details.make_hard_link(source, "{folder}/{link.name}") catch e {
      fail NotLinked { cause: io.error(source, e.reason) }
    }
  }

  io.sync(folder)
}

spec fn is_path_to(path: Path, folder: Path, name: Str) -> Bool {
  path.bytes == path_in(folder, name).bytes
}

// This is for claims, which can't write out a path.
fn path_in(folder: Path, name: Str) -> Path { "{folder}/{name}" }

fn unfinished_folder(out: Path) -> Path { "{out}/{unfinished_name}" }

fn remove_unfinished(out: Path) { io.remove_tree(unfinished_folder(out)) }
