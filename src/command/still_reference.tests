// Tests of the rule that the reference has to move.
import io
import server/scenarios { CommandResult, main_host, run_command }
import ../main { in_empty_studio, with_angles }
import ./footage { Footage, along_x, shoot, steady_places, with_log }
import ./results { contents_of, failure, stands_still }

// The rig travels just 0.5.
const tiny_move: List<Text> = ["0.0,0,0", "0.1,0,0", "0.2,0,0", "0.3,0,0", "0.4,0,0", "0.5,0,0"]

test "a reference that doesn't move is refused, and nothing is built" with scenarios {
  out = each("", " -o lined")
  unlogged: List<Int> = if each(false, true) { [2, 3, 4, 5, 6] } else { [] }
  in_empty_studio(() => {
    shoot("key", with_log("x,y,z", tiny_move).without_rows(unlogged))
    shoot("fill", with_log("x,y,z", tiny_move.reversed()))

    expect run_command("key fill -t 0.5{out}") == failure(2, stands_still)
    expect main_host().run_function(() => io.exists("lined") catch e { panic("{e}") }) == false
  })
}

test "a reference that moves by a hair more than the tolerance is lined up" with scenarios {
  in_empty_studio(() => {
    shoot("key", with_log("x,y,z", tiny_move))
    shoot("fill", with_log("x,y,z", tiny_move.reversed()))

    stdout = """
      key: the reference, 6 frames as 1-6
      fill: backward at speed 1, 6 frames as 1-6
      shared range: 1-6
      in every sequence: 1-6

      """
    expect run_command("key fill -t 0.499999") == CommandResult { stdout }
  })
}

test "a reference that turns by no more than the allowance doesn't move" with scenarios {
  in_empty_studio(() => {
    rows = ["0", "359.95", "0.1", "360", "359.9", "-0.05"].map(pan => "0,0,0,{pan}")
    for name in ["key", "fill"] { shoot(name, with_log("x,y,z,pan", rows)) }

    expect run_command("key fill {with_angles} -o lined") == failure(2, stands_still)
    expect main_host().run_function(() => io.exists("lined") catch e { panic("{e}") }) == false
    expect run_command("key fill -t 0.5 --angle-tolerance 0.099999").exit_code == 0
  })
}

type Jitter = Int where -2 <= it <= 2
type Wander = List<(Jitter, Jitter, Jitter)> where 1 <= it.size <= 8
type Reach = Int where 0 <= it <= 6

test "a run is refused just when the reference's log stays within reach of its lowest row" (
  places: Wander,
  reach: Reach,
  is_log_reversed: Bool,
) with scenarios {
  (x0, y0, z0) = places[0]
  is_still = places.all(((x, y, z)) => {
    (x - x0).pow(2) + (y - y0).pow(2) + (z - z0).pow(2) <= reach.pow(2)
  })

  var rows = List<(Int, Text)>()
  for frame, (x, y, z) in places { rows.push((frame, "{x},{y},{z}")) }
  if is_log_reversed { rows.reverse() }

  in_empty_studio(() => {
    // Neither the reference's files nor the other pass's move have any say.
    shoot("key", Footage { ..along_x([0], first: places.size - 1), rows: Map.of_pairs(rows) })
    shoot("fill", along_x(steady_places(6)))

    ran = run_command("key fill -t {reach} -o out")
    if is_still { expect ran == failure(2, stands_still) } else { expect ran.exit_code <= 1 }
    expect contents_of("out").is_empty() == is_still
  })
}
