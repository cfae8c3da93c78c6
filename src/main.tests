// These tests run the real main on a simulated machine, to try its command line. What each command
// prints is tested in commands/.
import server/scenarios { CommandResult, run_command }

pub fn with_tool(scene: fn()) { scenarios.run(main, autostart: false, scene) }

// Expects a command to succeed, and to print just these lines.
pub fn expect_output(command: Str, lines: Str) {
  with_tool(() => {
    expect run_command(command) == CommandResult { stdout: "{lines}\n" }
  })
}

test "every option reaches the campaign" with scenarios {
  settings = Settings { cycles: 25, bursts: 5, slack: 3, shape: :streak }
  plan = Plan { first_seed: 70, missions: 12, settings }
  with_tool(() => {
    expect run_command(
      "fly --first-seed 70 --missions 12 --cycles 25 --bursts 5 --slack 3 --shape streak"
    ) == CommandResult { stdout: report.text(plan, campaign.fly(plan)) }
  })
}

test "an option that's out of range is refused" with scenarios {
  with_tool(() => {
    for options in [
      "--missions 0",
      "--cycles 0",
      "--slack 0",
      "--slack 1001",
      "--bursts -1",
      "--shape comet",
      "--first-seed 18446744073709551615 --missions 2",
      "--bursts 0 --cycles 4294967295 --missions 2147483649",
    ] {
      run = run_command("fly {options}")
      expect run.exit_code == 2 and run.stdout == "" and run.stderr.starts_with("heaps: ")
    }
  })
}

test "a campaign that would run past the last seed is refused for that reason" with scenarios {
  with_tool(() => {
    run = run_command("fly --first-seed 18446744073709551615 --missions 2")
    expect run.exit_code == 2 and run.stderr.contains("seed")
  })
}

test "a refusal doesn't offer a mission of no cycles" with scenarios {
  with_tool(() => {
    expect run_command("fly --cycles -1").stderr
      == "heaps: --cycles must be 1 to 4294967295 (see --help)\n"
  })
}

test "each option's range starts where its refusal says it does" with scenarios {
  option = each("--cycles", "--bursts", "--slack", "--missions", "--repair")
  bad_value = each(-1, 1 << 32)
  with_tool(() => {
    command = "fly --missions 1 --cycles 1 {option}"
    refusal = run_command("{command} {bad_value}").stderr
    least = refusal.words().filter_map(word => word.to_int())[0]
    expect run_command("{command} {least}").exit_code == 0
    expect run_command("{command} {least - 1}").exit_code == 2
  })
}

test "--repair takes 1 to 4294967295, and nothing else" with scenarios {
  with_tool(() => {
    refusal = "heaps: --repair must be 1 to 4294967295 (see --help)\n"
    for command in ["fly --missions 2", "replay 3"] {
      expect run_command("{command} --repair 4294967295").exit_code == 0
      expect run_command("{command} --repair soon").exit_code == 2
      for limit in [0, -1, 1 << 32] {
        expect run_command("{command} --repair {limit}")
          == CommandResult { exit_code: 2, stderr: refusal }
      }
    }
  })
}

test "--bursts refuses any other spelling, and anything out of range" with scenarios {
  misspelled = ".5 2. . 0.0625 0.5000 +0.5 -0.0 1.+5 1.2.3 1e3 1.5e1 1,000 half"
  out_of_range = "-0.5 -1 4294967295.001 4294967296 9223372036854775807 99999999999999999999.5"
  refusal = "heaps: --bursts must be from 0 to 4294967295, written like 2 or 0.5, "
    + "with at most 3 decimal places (see --help)\n"
  with_tool(() => {
    for command in ["fly", "replay 3"] {
      for bursts in "{misspelled} {out_of_range}".words() {
        expect run_command("{command} --bursts {bursts}")
          == CommandResult { exit_code: 2, stderr: refusal }
      }
    }
  })
}

test "the help says that --bursts takes a decimal" with scenarios {
  with_tool(() => {
    help = run_command("--help").stdout
    expect help.contains("--bursts B ") and help.contains("up to 3 decimal places")
  })
}
