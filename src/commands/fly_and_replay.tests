// What a report and a replay have to agree on.
import server/scenarios { run_command }
import ../main { with_tool }

test "the command that a report suggests replays the mission that it means" with scenarios {
  options = "--cycles 25 --bursts {each("3", "2.5")} --slack 2 --shape wipe"
  first_seed = each(1, 2)
  with_tool(() => {
    printed = run_command("fly --missions 60 --first-seed {first_seed} {options}").stdout
    suggested = printed.lines().filter(line => line.starts_with("Scattering hurt:"))
    command = suggested[0].cut_text("heaps ").1 else panic("the line names a command")
    expect command.ends_with(" {options}")

    replayed = run_command(command)
    expect replayed.exit_code == 0
    scores = replayed.stdout.lines().last_items(2).map(line => {
      line.words().get(1)?.to_int() else panic("the line has a count of correct votes")
    })

    expect scores[0] < scores[1]
  })
}

test "the report and the replay both show a replica that ran out of memory" with scenarios {
  with_tool(() => {
    options = "--slack 1 --bursts 3 --shape streak"
    printed = run_command("fly --first-seed 175169 --missions 1 {options}").stdout
    expect printed.contains("streak  scattered       16         184          0  92.00%\n")
    expect printed.contains("        matching        16         111         73  92.00%\n")
    expect printed.contains("Replicas that ran out of memory                      1         3\n")
    expect run_command("replay 175169 {options}").stdout.contains(
      "  ! A ran out of memory\n90-200     stopped  wrong    wrong    deadlocked  deadlocked\n"
    )
  })
}

// Two streaks come just before cycle 8, four bytes apart, and flip the same bit in both words of
// one of A's links. Its seal still fits, and its offset is now that of another live block.
test "a replica loses its vote for a corrupted offset whose seal still fits" with scenarios {
  with_tool(() => {
    options = "--cycles 12 --slack 1 --shape streak"
    replayed = run_command("replay 394436494 {options}").stdout
    expect replayed.contains("  ! A followed a corrupted offset\n")
    expect replayed.ends_with("Matching:  7 correct, 5 deadlocked, 0 wrong\n")

    printed = run_command("fly --first-seed 394436494 --missions 1 {options}").stdout
    expect printed.contains("        matching         7           5          0  41.67%\n")
    expect printed.contains("Replicas that followed a corrupted offset            3         3\n")
  })
}
