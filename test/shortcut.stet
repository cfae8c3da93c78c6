// Flies 35,000 missions both ways, and compares each one's votes, faults and repairs. The settings
// favor crowded heaps, in which most missions have wounds, and wounds meet each other.
import parallel
import random
import /src/burst_rate { BurstRate }
import /src/fleet
import /src/mission { Settings }
import /src/probe
import /src/radiation { Shape }

const batches = 700
const whole_rate_batches = 400  // The rest have a fraction of a burst less.
const unrepaired_batches = 500  // The rest have repair too.
const missions_per_batch = 50

fn random_settings(edit rng: random.Rng) -> Settings {
  slack = [1, 1, 1, 1, 2, 2, 3, 4, 8, 16, 40, 300][rng.below(12)]
  max_cycles = [4, 20, 60, 200][rng.below(4)]
  max_bursts = min(slack * [3, 8, 30][rng.below(3)], 1000)
  Settings {
    cycles: u32(rng.between(1, max_cycles)),
    bursts: BurstRate(rng.between(1, max_bursts)),
    slack,
    shape: Shape.all[rng.below(Shape.all.size)],
  }
}

// Returns a line for each mission that differs, or isn't reported exactly once.
fn differences(batch: Int) -> List<Text> {
  var rng = random.stream(1, batch), lines = List<Text>(), reports = [0; missions_per_batch]
  var settings = random_settings(edit rng)
  if batch >= whole_rate_batches { settings.bursts -= BurstRate.units(rng.between(1, 999)) }
  if batch >= unrepaired_batches {
    settings.repair_after = u32([1, 1, 2, 3, 8, 30][rng.below(6)])
  }

  first_seed = rng.next() >> 1
  fleet.fly(first_seed, missions_per_batch, settings, (seed, outcome) => {
    reports[Int(seed - first_seed)] += 1
    if outcome != probe.fly(seed, settings, _ => {}) {
      lines.push("mission {seed} differs, with {settings}")
    }
  })

  if reports.any(count => count != 1) { lines.push("batch {batch} lost or repeated a mission") }
  lines
}

fn main() -> u8 {
  lines = parallel.filled_by(batches, differences).flat_map(found => found)
  for line in lines { Console.print(line) }
  u8(not lines.is_empty())
}
