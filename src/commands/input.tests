// How the commands read their files and options, and what they refuse.
import server/scenarios { CommandResult, run_command, write_file }
import ../main { expect_plan, refusal, with_plant }
import ../sample_files { edited, small_file, two_bodies_file }

test "a margin has to be a number from 0 to 50" with scenarios {
  command = each("plant recommend wall", "plant plan orders")
  with_plant(two_bodies_file, () => {
    for margin in ["50.01", "-0.01"] {
      expect run_command("{command} --margin {margin}")
        == refusal("--margin must be 0 to 50 (see --help)")
    }

    for margin in ["2%", "2,5", "2.000", "two", "''", ""] {
      result = run_command("{command} --margin {margin}")
      expect result.exit_code == 2 and result.stdout == "" and result.stderr.contains("--margin")
    }
  })
}

test "a comment ends with its line, however that ends, in both files" with scenarios {
  report = """
    Order         Feed, t/h             Time  Good, t  Mixed, t  Coarse, t  kWh/good t
    1 wall            13.70       58 min 5 s     5.00      6.17       0.00       17.41
    2 floor tile       7.10  1 h 28 min 36 s     3.00      7.52       0.00       44.27
    3 wall            11.00      54 min 22 s     2.00      7.95       0.00       40.75
    4 wall            65.30  2 h 38 min 57 s     0.19     71.34      98.68     1247.82
    total                 -              6 h    10.20     92.99      98.68       52.95

    Mineral   Fed, t  Good, t  Off spec, t  In circuit, t
    clay     162.218    7.269      152.982          1.967
    sand      44.486    2.929       38.688          2.870

    Order 4: return line overflows after 3 min
    Order 4: not filled

    """
  plant = two_bodies_file.replace("seconds = 120\n", "seconds = 120  # measured\r")
  orders = "wall = 5 at 13.7  # Monday\rfloor tile = 3 at 7.1  # Tuesday\u{2028}"
    + "wall = 2 at 11\r\nwall = 2 at 65.3\r"
  expect_plan(plant, orders, "--hours 6", CommandResult { exit_code: 1, stdout: report })
}

test "bad input exits with 2, and says what's wrong" with scenarios {
  with_plant(small_file, () => {
    expect run_command("absent batch even") == refusal("absent: no such file or folder")
    expect run_command("plant batch odd")
      == refusal("plant: there's no recipe \"odd\", only even, softest, hardest")
    for near_miss in ["Even", "soft"] {
      expect run_command("plant batch {near_miss}")
        == refusal("plant: there's no recipe \"{near_miss}\", only even, softest, hardest")
    }

    expect run_command("plant batch even --hours 1001").exit_code == 2
    expect run_command("plant run even --rate 0")
      == refusal("--rate must be 0.01 to 1000 (see --help)")
    for tolerance in ["0", "100.01"] {
      expect run_command("plant change even even --rate 8 --tolerance {tolerance}")
        == refusal("--tolerance must be 0.01 to 100 (see --help)")
    }
  })
}

test "a rate of 1.000, which is a thousand in Spanish, isn't run as 1 t/h" with scenarios {
  with_plant(small_file, () => {
    result = run_command("plant run even --rate 1.000 --hours 1")
    expect result.exit_code == 2 and result.stdout == ""
  })
}

test "every option reads a number just as the file does" with scenarios {
  number = "{each("2", "2.5", "2.25")}{each("", "0", "1", ".000", ",000")}"
  with_plant(small_file, () => {
    write_file("other", edited(small_file, ["holdup_t = {number}"]))
    write_file("orders", "even = 0.01 at 8")
    is_refused = run_command("other batch even").exit_code == 2
    for options in [
      "run even --rate {number}",
      "recommend even --margin {number}",
      "change even even --rate {number}",
      "change even even --rate 8 --new-rate {number}",
      "change even even --rate 8 --tolerance {number}",
      "plan orders --tolerance {number}",
      "plan orders --margin {number}",
    ] {
      expect (run_command("plant {options} --hours 1").exit_code == 2) == is_refused
    }
  })
}

test "a duplicate sieve is refused, with its line" with scenarios {
  with_plant(edited(small_file, ["sieves_um = 500 125 125"]), () => {
    expect run_command("plant batch even") == refusal("plant:2: sieves_um: 125 is given twice")
  })
}

test "a mistake's line number counts every kind of line ending" with scenarios {
  plant = "# Mill 2\r\n# measured in May\r"
    + two_bodies_file.replace("]\nsieves_um = 250 125 63", "]\u{2028}sieves_um = 250 125 125")
  with_plant(plant, () => {
    expect run_command("plant batch wall") == refusal("plant:4: sieves_um: 125 is given twice")
  })
}
