// These tests run the real main on a simulated machine, where "plant" is the samples' small file.
import server/scenarios { CommandResult, run_command, start_command }
import ./samples { small_file }

fn with_plant(text: Str, scene: fn()) {
  scenarios.run(main, autostart: false, files: [("plant", text)], scene)
}

fn refusal(message: Str) -> CommandResult {
  CommandResult { exit_code: 2, stderr: "grind: {message}\n" }
}

test "batch gives the time, the energy and the fineness" with scenarios {
  report = """
    Batch of 1 t of even

    Target         at most 40% over 63 µm
    Grinding time  4 min 15 s
    Energy         7.08 kWh/t

    Residue, % over  500 µm  125 µm  63 µm
    soft               1.38    4.35   9.98
    hard              34.48   52.88  69.78
    all together      17.93   28.61  39.88

    """
  with_plant(small_file, () => {
    expect run_command("plant batch even") == CommandResult { stdout: report }
  })
}

test "batch says so if the target is out of reach" with scenarios {
  with_plant(small_file.replace("0.25 0.25 0.25", "0 0 0"), () => {
    result = run_command("plant batch hardest --hours 1")
    expect result.exit_code == 1
    expect result.stdout.contains("Grinding time  target not reached in 1 h\n")
  })
}

test "bad input exits with 2, and says what's wrong" with scenarios {
  with_plant(small_file, () => {
    expect run_command("absent batch even") == refusal("absent: no such file or folder")
    expect run_command("plant batch odd")
      == refusal("plant: there's no recipe \"odd\", only even, softest, hardest")
    expect run_command("plant batch even --hours 1001").exit_code == 2
  })
}

test "a duplicate sieve is refused, with its line" with scenarios {
  with_plant(small_file.replace("500 125 63", "500 125 125"), () => {
    expect run_command("plant batch even") == refusal("plant:2: sieves_um: 125 is given twice")
  })
}

test "a reader that goes away ends the tool with 141" with scenarios {
  with_plant(small_file, () => {
    process = start_command("plant batch even")
    process.close_output()
    expect process.wait_for_exit(1m) == 141
  })
}
