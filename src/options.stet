import ./bump { ReachPercent }
import ./curve { Percent }

pub type Pause = Duration where it >= 0s

// How a learner reads corrections. The default's "rise" is its last setting minus its first.
pub data Options {
  // How far a correction spreads, as a share of the rise. With a rise of 100 and a reach of 15,
  // turning 40 up to 50 affects the conditions for which the default gives 25 to 65.
  reach_percent: ReachPercent = 15,

  // Sensors wobble, so two conditions count as the same if they're within this share of the larger
  // one, and the default's settings for them are within this share of the rise.
  tolerance_percent: Percent = 5,

  // The longest pause between two adjustments of one flurry.
  flurry_gap: Pause = 10s,

  // A new correction takes back the recent ones that it contradicts within this time of its own, as
  // a second thought. To turn that off, pass none.
  grace_period: Pause? = 10m,
}
