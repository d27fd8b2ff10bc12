// The `change` command, run through the real main.
import server/scenarios { CommandResult, run_command }
import ../main { with_plant }
import ../sample_files {
  blue_file, each_patchy_file, edited, floor_target, lumpy_sand_file, navy_file, small_file,
  two_bodies_file,
}

test "change gives the time, the tons and each mineral's share meanwhile" with scenarios {
  report = """
    Changing from softest at 20 t/h to even at 8 t/h

    Mixed output  28 min, 3.83 t
    Tolerance     ±1 on each mineral's percentage
    Before        20.00 t/h returned, residue 24.00%, which meets the target
    After         8.00 t/h returned, residue 21.80%, which meets the target

    Product, %       soft    hard
    at the change  100.00    0.00
    after 15 min    60.80   39.20
    after 29 min    50.85   49.15
    new recipe      50.00   50.00
    off it for     28 min  28 min

    """
  with_plant(small_file, () => {
    expect run_command("plant change softest even --rate 20 --new-rate 8 --hours 4 --tolerance 1")
      == CommandResult { stdout: report }
  })
}

test "change waits for a stain to wash out, and gives its limit" with scenarios {
  report = """
    Changing from blue at 13.7 t/h to wall at 13.7 t/h

    Mixed output  26 min, 5.94 t
    Tolerance     ±0.5 on each mineral's percentage, ±0.04 on stain's
    Before        2.61 t/h returned, residue 17.24%, which meets the target
    After         2.58 t/h returned, residue 17.08%, which meets the target

    Product, %      clay   sand   stain
    at the change  79.60  20.00    0.40
    after 15 min   79.88  19.99    0.13
    after 27 min   79.97  20.00    0.04
    new recipe     80.00  20.00    0.00
    off it for     0 min  0 min  26 min

    """
  with_plant(blue_file, () => {
    expect run_command("plant change blue wall --rate 13.7 --hours 10")
      == CommandResult { stdout: report }
  })
}

test "change lists each limit that's under the tolerance, in the file's order" with scenarios {
  (options, row) = each(
    ("wall wall", "±0.5 on each mineral's percentage, ±0.3 on sand's, ±0.045 on stain's"),
    ("wall wall --tolerance 0.3", "±0.3 on each mineral's percentage, ±0.045 on stain's"),
    ("wall wall --tolerance 0.04", "±0.04 on each mineral's percentage"),
    ("wall navy", "±0.5 on each mineral's percentage, ±0.2 on stain's"),
  )
  less_sand = edited(blue_file, ["clay = 97", "sand = 3"], "[recipe wall]")
  plant = edited(less_sand, ["clay = 79.55", "stain = 0.45"], "[recipe blue]")
  with_plant(plant + "[recipe navy]\nstain = 2\nsand = 5\nclay = 93", () => {
    report = run_command("plant change {options} --rate 10 --hours 1").stdout
    expect report.contains("\nTolerance     {row}\n")
  })
}

test "change gives the limit of a mineral that neither recipe has" with scenarios {
  report = """
    Changing from wall at 13.7 t/h to floor tile at 65.3 t/h

    Mixed output  can't tell, since the output doesn't settle on both recipes
    Tolerance     ±0.5 on each mineral's percentage, ±0.04 on stain's
    Before        2.58 t/h returned, residue 17.08%, which meets the target
    After         runs away
    Return line   overflows 3 min after the change
    Hint          recommend finds a rate that settles

    """
  with_plant(navy_file, () => {
    expect run_command("plant change wall 'floor tile' --rate 13.7 --new-rate 65.3 --hours 6")
      == CommandResult { exit_code: 1, stdout: report }
  })
}

test "change gives no time unless both recipes settle" with scenarios {
  with_plant(small_file, () => {
    too_fast = run_command("plant change softest hardest --rate 20 --hours 2")
    expect too_fast.exit_code == 1
    expect too_fast.stdout.contains("Mixed output  can't tell")
    expect too_fast.stdout.contains("After         runs away\nReturn line   overflows 5 min after")

    too_short = run_command("plant change even softest --rate 8 --hours 1")
    expect too_short.exit_code == 1
    expect too_short.stdout.contains("Before        load still growing\n")
    expect too_short.stdout.contains("a longer run (--hours) may settle")
  })
}

test "change doesn't suggest a run that's longer than the longest" with scenarios {
  set_time_limit(120s)
  report = """
    Changing from wall at 0.01 t/h to floor tile at 0.01 t/h

    Mixed output  can't tell, since the output doesn't settle on both recipes
    Tolerance     ±0.5 on each mineral's percentage
    Before        0.00 t/h returned, residue 0.02%, which meets the target
    After         not yet settled

    """
  with_plant(two_bodies_file, () => {
    expect run_command("plant change wall 'floor tile' --rate 0.01 --hours 1000")
      == CommandResult { exit_code: 1, stdout: report }
  })
}

test "change says so if no rate can settle" with scenarios {
  report = """
    Changing from wall at 7 t/h to floor tile at 7 t/h

    Mixed output  can't tell, since the output doesn't settle on both recipes
    Tolerance     ±0.5 on each mineral's percentage
    Before        runs away
    After         runs away
    Return line   overflows before the change, 1 h 52 min from empty
    Return line   overflows 1 min after the change
    Hint          no rate settles, since some coarse material never breaks

    """
  with_plant(lumpy_sand_file, () => {
    expect run_command("plant change wall 'floor tile' --rate 7 --hours 10")
      == CommandResult { exit_code: 1, stdout: report }
  })
}

test "after a runaway, change points to recommend just where that finds both rates" with scenarios {
  set_time_limit(120s)
  (from, to) = (each("softest", "hardest"), each("softest", "hardest"))
  with_plant(edited(each_patchy_file(), ["target_residue_percent = 100"]), () => {
    finds_both = [from, to].all(name => {
      run_command("plant recommend {name} --hours 1").exit_code == 0
    })

    hint = if finds_both {
      "recommend finds a rate that settles"
    } else {
      "no rate settles, since some coarse material never breaks"
    }

    report = run_command("plant change {from} {to} --rate 100 --hours 1").stdout
    expect report.ends_with("\nHint          {hint}\n")
  })
}

test "change gives no time after a runaway, even if the new recipe settles" with scenarios {
  with_plant(small_file, () => {
    result = run_command("plant change hardest softest --rate 10 --hours 4")
    expect result.exit_code == 1
    expect result.stdout.contains("Before        runs away\nAfter         3.33 t/h returned")
    expect result.stdout.contains("recommend finds a rate that settles")
  })
}

test "change reports an overflow under the old recipe, though the new one has none" with scenarios {
  // At 27 t/h, 56 t/h comes back. A quick return line is down to 39 a second after the change.
  with_plant(edited(small_file, ["return_seconds = 1"]), () => {
    overflow = "Return line    overflows after 5 min\n"
    expect run_command("plant run softest --rate 27 --hours 4").stdout.contains(overflow)

    report = run_command("plant change softest even --rate 27 --new-rate 2 --hours 4").stdout
    expect not report.contains("after the change")
    expect report.contains("Return line   overflows before the change, 5 min from empty\n")
  })
}

test "change reports an overflow that lasts a second into the new recipe" with scenarios {
  // At 30 t/h, 90 t/h comes back, and 69 still does a second after the change.
  with_plant(edited(small_file, ["return_seconds = 1"]), () => {
    overflow = "Return line    overflows after 3 min\n"
    expect run_command("plant run softest --rate 30 --hours 4").stdout.contains(overflow)

    report = run_command("plant change softest even --rate 30 --new-rate 2 --hours 4").stdout
    expect report.contains("Return line   overflows before the change, 3 min from empty\n")
    expect report.contains("Return line   overflows 1 min after the change\n")
  })
}

test "change reports an overflow that's over within a minute" with scenarios {
  // The new feed is all fine. It flushes the coarse quarter of the mill into the return line at
  // over 100 t/h, until that has been ground.
  quick_return = edited(small_file, ["return_seconds = 1"])
  with_powder = edited(quick_return, ["feed_percent = 0 0 0 100"], "[mineral soft]")
  plant = edited(with_powder, ["breakage_per_minute = 4 4 4"], "[mineral hard]")
  with_plant(plant, () => {
    report = run_command("plant change hardest softest --rate 40 --new-rate 400 --hours 1").stdout
    expect report.contains("Return line   overflows 1 min after the change\n")
  })
}

test "change judges each side by its own recipe's target" with scenarios {
  report = """
    Changing from wall at 14 t/h to floor tile at 7 t/h

    Mixed output  1 h 4 min, 7.51 t
    Tolerance     ±0.5 on each mineral's percentage
    Before        2.68 t/h returned, residue 17.31%, which meets the target
    After         1.31 t/h returned, residue 9.78%, which misses the target

    Product, %            clay       sand
    at the change        80.00      20.00
    after 15 min         62.49      37.51
    after 30 min         54.71      45.29
    after 1 h            50.67      49.33
    after 1 h 5 min      50.48      49.52
    new recipe           50.00      50.00
    off it for       1 h 4 min  1 h 4 min

    """
  with_plant(two_bodies_file + floor_target, () => {
    expect run_command("plant change wall 'floor tile' --rate 14 --new-rate 7 --hours 10")
      == CommandResult { stdout: report }
  })
}
