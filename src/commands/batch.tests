// The `batch` command, run through the real main.
import server/scenarios { CommandResult, run_command }
import ../main { with_plant }
import ../sample_files {
  edited, small_file, two_bodies_file, unbreakable_file, unreachable_target_file, with_blues,
}

test "batch gives the time, the energy and the fineness" with scenarios {
  report = """
    Batch of 1 t of even

    Target         at most 40% over 63 µm
    Grinding time  4 min 15 s
    Energy         7.08 kWh/t

    Residue, % over  500 µm  125 µm  63 µm
    soft               1.38    4.35   9.98
    hard              34.48   52.88  69.78
    all together      17.93   28.61  39.88

    """
  with_plant(small_file, () => {
    expect run_command("plant batch even") == CommandResult { stdout: report }
  })
}

test "batch gives the fineness that it got to when the time is up" with scenarios {
  report = """
    Batch of 2 t of blue

    Target         at most 5% over 63 µm
    Grinding time  target not reached in 1 h
    Energy         45.00 kWh/t

    Residue, % over  250 µm  125 µm  63 µm
    stain              0.00    0.07  44.14
    clay               0.00    0.00   0.00
    sand               0.00    0.07  44.14
    all together       0.00    0.01   9.00

    """
  with_plant(with_blues(unreachable_target_file), () => {
    expect run_command("plant batch blue --hours 1")
      == CommandResult { exit_code: 1, stdout: report }
  })
}

test "a larger batch takes as long, and less energy for each ton" with scenarios {
  with_plant(edited(small_file, ["holdup_t = 4"]), () => {
    report = run_command("plant batch even").stdout
    expect report.contains("Grinding time  4 min 15 s\nEnergy         1.77 kWh/t\n")
  })
}

test "batch says so if the target is out of reach" with scenarios {
  with_plant(unbreakable_file, () => {
    result = run_command("plant batch hardest --hours 1")
    expect result.exit_code == 1
    expect result.stdout.contains("Grinding time  target not reached in 1 h\n")
  })
}

test "batch grinds to the recipe's own residue, on the circuit's sieve" with scenarios {
  report = """
    Batch of 2 t of floor tile

    Target         at most 10% over 63 µm
    Grinding time  21 min 25 s
    Energy         16.06 kWh/t

    Residue, % over  250 µm  125 µm  63 µm
    clay               0.00    0.00   0.01
    sand               0.96    6.87  19.98
    all together       0.48    3.44  10.00

    """
  with_plant(two_bodies_file + "target_residue_percent = 10", () => {
    expect run_command("plant batch 'floor tile'") == CommandResult { stdout: report }
  })
}
