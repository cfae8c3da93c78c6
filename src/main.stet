// heaps: flies space probe missions under radiation, with scattered and with matching heap layouts.
import cli
import ./burst_rate { BurstRate }
import ./campaign { Plan }
import ./flight { Slack }
import ./mission { Settings }
import ./radiation { Shape }
import ./replay
import ./report

// This is an Int so that a refusal gives its range. For a u32, cli would say that it starts at 0.
type Count = Int where 1 <= it < 1 << 32

// This has cli read a rate by our own rules, and not as it would any Decimal.
data Bursts { rate: BurstRate }

Bursts is Shown {
  fn text(self) -> Text { @rate.digits() }
}

Bursts is FromText {
  misfit = "must be from 0 to 4294967295, written like 2 or 0.5, with at most 3 decimal places"

  fn read(text: Str) -> Bursts? { Bursts { rate: try burst_rate.parse(text) } }
}

// Measures how much random heap placement helps three voting replicas under radiation.
data Options {
  cycles: Count = 200,  // control cycles in a mission, each with one vote
  // radiation bursts per mission, with up to 3 decimal places, or 0 to turn radiation off
  bursts: Bursts = Bursts { rate: 2 },
  slack: Slack = 16,  // make each heap N times the most that the workload could need
  shape: Shape?,      // the bursts' shape; without this, each mission picks one
  repair: Count?,     // repair a replica from another once it has missed N votes in a row
  command: Command,
}
  where command is not :fly(fly) or u64(cycles) * u64(fly.missions) <= Int.max_value(),
    "there would be too many votes to count"

type Command =
  | fly(Fly)           // fly many missions, and report on their votes
  | replay(seed: u64)  // fly one mission again, and show what happened in it

data Fly {
  missions: Count = 3000,  // how many to fly
  first_seed: u64 = 1,     // the first mission's seed; the others count up from it
} where first_seed <= u64.max_value() - u64(missions - 1), "the last mission's seed is over 64 bits"

Options is cli.Cli {
  bursts as "--bursts B", shape as "--shape", command as "COMMAND"
}

Fly is cli.Cli

fn main() -> u8 {
  options = cli.read<Options>("heaps") catch e { return cli.report(e) }
  settings = Settings {
    cycles: u32(options.cycles),
    bursts: options.bursts.rate,
    slack: options.slack,
    shape: options.shape,
    repair_after: options.repair.map(limit => u32(limit)),
  }

  match options.command {
    :fly(fly) => {
      plan = Plan { first_seed: fly.first_seed, missions: u32(fly.missions), settings }
      Console.print(report.text(plan, campaign.fly(plan)).trim_end())
    }
    :replay(seed) => replay.narrate(seed, settings, line => Console.print(line))
  }

  0
}
