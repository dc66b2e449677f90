// Runs drawn shoots through the command, and compares all that it does with how they were shot.
import server/scenarios { run_command }
import ../main { in_empty_studio, with_angles }
import ./footage { shoot }
import ./results {
  after_label, contents_of, details_of, files_outlast_log, listed, log_outlasts_files,
}
import ./shoots { Fate, Flaws, Frame, Rig, Shot, Spots, Turns, footage_of }

test "the folders, the report and the exit code follow from how the passes were shot" (
  first_frame: i16,
  reference_flaws: Flaws,
  reference_emptied: Spots,
  fill: Shot,
  rim: Shot,
) with scenarios {
  key = shoots.reference_shot(first_frame, reference_flaws, reference_emptied)
  expect_fates([key, fill, rim], :travels)
}

test "so do those of a pan on the spot, whatever whole turns its logs add" (
  first_frame: i16,
  reference_flaws: Flaws,
  reference_emptied: Spots,
  fill: Shot,
  rim: Shot,
  turns: Turns,
) with scenarios {
  key = shoots.reference_shot(first_frame, reference_flaws, reference_emptied)
  expect_fates([key, fill, rim], :pans(turns))
}

fn expect_fates(shots: [Shot], rig: Rig) {
  // Few drawn shoots would be clean, so each is also tried without its flaws.
  is_flawed = each(true, false)
  passes = shots.map(shot => if is_flawed { shot.frames() } else { shot.without_flaws().frames() })

  (names, reference) = (["key", "fill", "rim"], passes[0])
  fates = passes.map(frames => shoots.fate_of(frames, reference))
  numbers = reference.map(frame => frame.number)
  logged = reference.filter(frame => frame.has_row).map(frame => frame.number)
  unlogged = numbers.filter(number => is_amid(number, logged) and not logged.has(number))
  shared = numbers.filter(number => fates.all(fate => is_amid(number, fate.links)))
  complete = numbers.filter(number => fates.all(fate => fate.links.has(number)))
  is_clean = fates.all(fate => fate.is_flawless()) and unlogged.is_empty() and complete.size > 0

  in_empty_studio(() => {
    for index, name in names { shoot(name, footage_of(passes[index], rig)) }
    ran = run_command("key fill rim {if rig is :travels { "-t 0.5" } else { with_angles }} -o out")
    expect (ran.exit_code, ran.stderr) == (if is_clean { 0 } else { 1 }, "")

    lines = ran.stdout.lines()
    expect listed(lines, "gaps in every sequence, not in the reference's log: ") == unlogged
    expect listed(lines, "shared range: ") == shared
    expect listed(lines, "in every sequence: ") == complete
    for index, name in names {
      details = details_of(name, lines)
      expect observed_fate(name, details, reference) == fates[index]
      expect listed(details, "  outside the shared range: ")
        == fates[index].links.filter(number => shared.size > 0 and not shared.has(number))
    }
  })
}

// Reads a pass's fate from its folder and the report. Each link has to show its number's place.
fn observed_fate(name: Str, details: [Str], reference: [Frame]) -> Fate {
  links = contents_of("out/{name}").map(line => {
    number = line.split('.').get(1)?.to_int() else panic("{line} has no number")
    expect line.ends_with(".exr: {name} at {reference[number - reference[0].number].x}")
    number
  })

  between = "  left out, between the reference's frames: "
  Fate {
    past_files: listed(details.first_items(1), log_outlasts_files),
    past_log: listed(details.first_items(1), files_outlast_log),
    links: links.sorted(),
    gaps: listed(details, "  gaps: "),
    strays: after_label(details, "  stray: ")
      .filter_map(line => line.cut(',').0.words().last()?.to_int()),
    empty: listed(details, "  left out, empty: its "),
    unlogged: listed(details, "  left out, not in its log: its "),
    outside: listed(details, "  left out, outside the reference's move: its "),
    skipped_by_reference: listed(details, "{between}its "),
    off_step_count: after_label(details, between)
      .sum(rest => { rest.trim_suffix(" of its frames").to_int() else 0 }),
  }
}

fn is_amid(number: Int, others: [Int]) -> Bool {
  others.any(other => other <= number) and others.any(other => other >= number)
}
