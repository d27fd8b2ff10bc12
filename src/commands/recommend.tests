// The `recommend` command with no margin, run through the real main.
import server/scenarios { CommandResult, run_command }
import ../main { with_plant }
import ../sample_files {
  each_patchy_file, edited, small_file, unbreakable_file, unreachable_target_file,
}

// The table of all 65 rates that are tried, down to one that never fills the mill.
const unreachable_survey: Str = embed "surveys/wall-unreachable.txt"

test "recommend gives a rate, what limits it, and the rates that it tried" with scenarios {
  // At a feed of f t/h, f * f / (16 - f) is returned, which passes 50 t/h just after 12.74.
  report = """
    Feed rate for even, from runs of 4 h

    Recommended    12.74 t/h
    Next rate up   12.75 t/h: return line overflows
    At the end     steady
    Runaway limit  16.00 t/h
    Returned load  49.79 t/h, 391% of the feed
    Product        12.74 t/h
    Residue        39.51%, which meets the target
    Target         at most 40% over 63 µm
    Grinding time  4.7 min
    Energy         7.85 kWh/t

    Feed, t/h  Returned, t/h  Residue, %  At the end
        16.00         408.91       55.21  runs away
        14.40         127.93       48.24  load still growing
        12.96          55.25       40.55  load still growing
        11.66          31.33       34.76  steady, and on target

    """
  with_plant(small_file, () => {
    expect run_command("plant recommend even --hours 4") == CommandResult { stdout: report }
  })
}

test "recommend exits with 1 if no rate settles" with scenarios {
  with_plant(edited(small_file, ["return_seconds = 3600"]), () => {
    result = run_command("plant recommend even --hours 1")
    expect result.exit_code == 1
    expect result.stdout.contains("Recommended    none of the rates tried\n")
    expect result.stdout.contains("a longer run (--hours) may settle")
  })
}

test "recommend doesn't suggest a longer run when that can't help" with scenarios {
  with_plant(unbreakable_file, () => {
    result = run_command("plant recommend hardest --hours 1")
    expect result.exit_code == 1 and not result.stdout.contains("Hint")
  })
}

test "recommend doesn't suggest a longer run if too much never breaks" with scenarios {
  summary = """
    Feed rate for wall, from runs of 20 h

    Recommended    none of the rates tried
    Runaway limit  120.00 t/h
    Target         at most 5% over 63 µm


    """
  with_plant(unreachable_target_file, () => {
    expect run_command("plant recommend wall --hours 20")
      == CommandResult { exit_code: 1, stdout: summary + unreachable_survey }
  })
}

test "recommend suggests a longer run just where some rate could settle on target" with scenarios {
  set_time_limit(120s)

  // Nothing settles in an hour with so slow a return line.
  plant = edited(each_patchy_file(), ["return_seconds = 3600"])

  // If only its last class never breaks, 60% of the hard mineral stays there.
  recipe = each(
    "soft = 100\ntarget_residue_percent = 0.01",
    "soft = 50\nhard = 50\ntarget_residue_percent = 29.99",
    "soft = 50\nhard = 50\ntarget_residue_percent = 30.01",
    "hard = 100",
    "hard = 100\ntarget_um = 125",
  )
  with_plant("{plant}\n[recipe tried]\n{recipe}", () => {
    report = run_command("plant recommend tried --hours 1").stdout
    can_settle = not report.contains("Runaway limit  0 t/h")
    can_meet_target = run_command("plant batch tried --hours 1").exit_code == 0
    expect report.contains("a longer run") == (can_settle and can_meet_target)
  })
}

test "recommend names the target when that's what limits the rate" with scenarios {
  // The hard mineral leaves 24% at 5 t/h.
  with_plant(edited(small_file, ["target_residue_percent = 24.02"]), () => {
    report = run_command("plant recommend hardest --hours 4").stdout
    expect report.contains("Recommended    5.00 t/h\nNext rate up   5.01 t/h: product too coarse\n")
  })
}

test "the report explains a runaway limit of zero, or none at all" (is_fine: Bool) with scenarios {
  all_fine = edited(unbreakable_file, ["feed_percent = 0 0 0 100"])
  with_plant(if is_fine { all_fine } else { unbreakable_file }, () => {
    expect run_command("plant recommend even --hours 1").stdout.contains(
      if is_fine {
        "Runaway limit  none, since all the feed passes the cut\n"
      } else {
        "Runaway limit  0 t/h, since some coarse material never breaks\n"
      }
    )
  })
}
