// Bursts per mission, which may have a fraction, and how they're dealt out as whole bursts.

pub type BurstRate = Decimal(3) where 0 <= it <= 4_294_967_295

const units_per_burst = 1000

// Its shortest spelling, such as 0.5 or 1000.
pub fn BurstRate.digits(self) -> Text { @text().without_trailing_zeros() }

// From seed 1 on, each mission adds the rate to a running total, takes the whole bursts, and
// carries the fraction on. That's worked out from the seed alone, so that a mission has the same
// bursts in a replay as in any campaign.
pub fn BurstRate.dealt_to(self, seed: u64) -> u32 {
  u32((@carried_to(seed) + @units) / units_per_burst)
}

// The thousandths that earlier missions left over. Any thousand missions in a row leave none.
fn BurstRate.carried_to(self, seed: u64) -> Int {
  earlier = (Int(seed % units_per_burst) - 1).floor_mod(units_per_burst)
  earlier * @units % units_per_burst
}
