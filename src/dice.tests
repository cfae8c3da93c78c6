// Draws a mission's settings for a test, within the bounds that the test gives.
import ./burst_rate { BurstRate }
import ./mission { Settings }
import ./radiation { Shape }

// A test takes this as a parameter, so that it's generated, and shrunk if the test fails.
pub data Dice { shape: Shape?, cycles: u8, bursts: u8, slack: u8, repair_after: u8 }

// The least and the most that a setting may be.
pub type Bounds = (Int, Int)

// Draws settings with no repair, and with any shape or none.
pub fn Dice.settings(self, cycles: Bounds, bursts: Bounds, slack: Bounds) -> Settings {
  Settings {
    cycles: u32(within(@cycles, cycles)),
    bursts: BurstRate(within(@bursts, bursts)),
    slack: within(@slack, slack),
    shape: @shape,
  }
}

pub fn Dice.with_repair(self, settings: Settings, after: Bounds) -> Settings {
  Settings { ..settings, repair_after: u32(within(@repair_after, after)) }
}

fn within(roll: u8, bounds: Bounds) -> Int { bounds.0 + roll % (bounds.1 - bounds.0 + 1) }
