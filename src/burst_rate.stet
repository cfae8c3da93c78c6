// Bursts per mission, which may have a fraction, and how they're dealt out as whole bursts.

pub type Thousandths = Decimal(3)
pub type BurstRate = Thousandths where 0 <= it <= 4_294_967_295

const units_per_burst = 1000

// Reads a whole number, or digits, a point and one to three more digits. A Decimal's own `read`
// would also take .5, 2., 1e3 and 0.5000.
pub fn parse(text: Str) -> BurstRate? {
  is_well_formed = match text.cut('.') {
    (whole, none) => whole.to_int() is not none
    (whole, some(fraction)) => is_digits(whole) and is_digits(fraction) and fraction.size <= 3
  }

  if is_well_formed { BurstRate.of(try Thousandths.read(text)) } else { none }
}

fn is_digits(text: Str) -> Bool {
  not text.is_empty() and text.bytes.all(byte => byte.is_digit())
}

// Its shortest spelling, such as 0.5 or 1000.
pub fn BurstRate.digits(self) -> Text { @text().without_trailing_zeros() }

// From seed 1 on, each mission adds the rate to a running total, takes the whole bursts, and
// carries the fraction on. That's worked out from the seed alone, so that a mission has the same
// bursts in a replay as in any campaign.
pub fn BurstRate.dealt_to(self, seed: u64) -> u32 {
  claim never panics
  claim result == @taken_by(seed) - @taken_by(seed - 1)

  // A whole rate is just what every mission gets.
  claim if @units % 1000 == 0 { result * 1000 == @units }

  u32((@carried_to(seed) + @units) / units_per_burst)
}

// The thousandths that earlier missions left over. Any thousand missions in a row leave none.
fn BurstRate.carried_to(self, seed: u64) -> Int {
  earlier = (Int(seed % units_per_burst) - 1).floor_mod(units_per_burst)
  earlier * @units % units_per_burst
}

// The whole bursts in the running total, once the rate has been added for each seed from 1 to this.
spec fn BurstRate.taken_by(self, seed: i128) -> i128 { (seed * @units).floor_div(1000) }

spec fn BurstRate.dealt_in_all(self, first_seed: u64, missions: Int) -> Int {
  if missions <= 0 { return 0 }
  @dealt_in_all(first_seed, missions - 1) + @dealt_to(u64.wrap(first_seed + missions - 1))
}

// Wherever a campaign starts, it gets its missions times the rate, give or take less than one
// burst.
pub proof fn bursts_add_up(rate: BurstRate, first_seed: u64, missions: Size) {
  require first_seed + missions <= 1 << 64

  spec dealt = rate.dealt_in_all(first_seed, missions)

  decreases missions

  claim dealt == rate.taken_by(first_seed + missions - 1) - rate.taken_by(first_seed - 1)
  claim -1000 < dealt * 1000 - missions * rate.units < 1000

  if missions > 0 { bursts_add_up(rate, first_seed, missions - 1) }
}
