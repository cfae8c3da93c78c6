// These tests run the real main on a simulated machine.
import server/scenarios { CommandResult, run_command }

fn with_tool(scene: fn()) { scenarios.run(main, autostart: false, scene) }

test "with radiation off, every vote is correct" with scenarios {
  with_tool(() => {
    run = run_command("fly --missions 5 --cycles 20 --bursts 0")
    expect run.exit_code == 0 and run.stderr == ""
    expect run.stdout.contains("none    scattered      100           0          0   0.00%\n")
    expect run.stdout.contains("        matching       100           0          0   0.00%\n")
    expect run.stdout.ends_with("\nEvery vote was correct.\n")
  })
}

test "every option reaches the campaign" with scenarios {
  settings = Settings { cycles: 25, bursts: 5, slack: 3, shape: :streak }
  plan = Plan { first_seed: 70, missions: 12, settings }
  with_tool(() => {
    expect run_command(
      "fly --first-seed 70 --missions 12 --cycles 25 --bursts 5 --slack 3 --shape streak"
    ) == CommandResult { stdout: report.text(plan, campaign.fly(plan)) }
  })
}

test "an option that's out of range is refused" with scenarios {
  with_tool(() => {
    for options in [
      "--missions 0",
      "--cycles 0",
      "--slack 0",
      "--slack 1001",
      "--bursts -1",
      "--shape comet",
      "--first-seed 18446744073709551615 --missions 2",
      "--bursts 0 --cycles 4294967295 --missions 2147483649",
    ] {
      run = run_command("fly {options}")
      expect run.exit_code == 2 and run.stdout == "" and run.stderr.starts_with("heaps: ")
    }
  })
}

test "the command that a report suggests replays the mission that it means" with scenarios {
  with_tool(() => {
    printed = run_command("fly --missions 60 --cycles 25 --bursts 3 --slack 2 --shape wipe").stdout
    suggested = printed.lines().filter(line => line.starts_with("Scattering hurt:"))
    command = suggested[0].cut_text("heaps ").1 else panic("the line names a command")
    expect command.ends_with(" --cycles 25 --bursts 3 --slack 2 --shape wipe")

    replayed = run_command(command)
    expect replayed.exit_code == 0
    scores = replayed.stdout.lines().last_items(2).map(line => {
      line.words().get(1)?.to_int() else panic("the line has a count of correct votes")
    })

    expect scores[0] < scores[1]
  })
}

test "the report and the replay both show a replica that ran out of memory" with scenarios {
  with_tool(() => {
    options = "--slack 1 --bursts 3 --shape streak"
    printed = run_command("fly --first-seed 175169 --missions 1 {options}").stdout
    expect printed.contains("streak  scattered       16         184          0  92.00%\n")
    expect printed.contains("        matching        16         111         73  92.00%\n")
    expect printed.contains("Replicas that ran out of memory                      1         3\n")
    expect run_command("replay 175169 {options}").stdout.contains(
      "  ! A ran out of memory\n90-200     stopped  wrong    wrong    deadlocked  deadlocked\n"
    )
  })
}

// Two streaks come just before cycle 8, four bytes apart, and flip the same bit in both words of
// one of A's links. Its seal still fits, and its offset is now that of another live block.
test "a replica loses its vote for a corrupted offset whose seal still fits" with scenarios {
  with_tool(() => {
    options = "--cycles 12 --slack 1 --shape streak"
    replayed = run_command("replay 394436494 {options}").stdout
    expect replayed.contains("  ! A followed a corrupted offset\n")
    expect replayed.ends_with("Matching:  7 correct, 5 deadlocked, 0 wrong\n")

    printed = run_command("fly --first-seed 394436494 --missions 1 {options}").stdout
    expect printed.contains("        matching         7           5          0  41.67%\n")
    expect printed.contains("Replicas that followed a corrupted offset            3         3\n")
  })
}

test "a refusal doesn't offer a mission of no cycles" with scenarios {
  with_tool(() => {
    expect run_command("fly --cycles -1").stderr
      == "heaps: --cycles must be 1 to 4294967295 (see --help)\n"
  })
}

test "each option's range starts where its refusal says it does" with scenarios {
  option = each("--cycles", "--bursts", "--slack", "--missions")
  bad_value = each(-1, 1 << 32)
  with_tool(() => {
    command = "fly --missions 1 --cycles 1 {option}"
    refusal = run_command("{command} {bad_value}").stderr
    least = refusal.words().filter_map(word => word.to_int())[0]
    expect run_command("{command} {least}").exit_code == 0
    expect run_command("{command} {least - 1}").exit_code == 2
  })
}
