// When the hints come, and what the wait costs. Times are in milliseconds of holding the button.

pub const hint_count = 8
pub const hint_gap_ms = 4000
const first_hint_ms = 1000

// Nobody can stall for longer than this.
pub const breath_ms = 32_000

pub type Held = Int where 0 <= it <= breath_ms
pub type HintCount = Int where 0 <= it <= hint_count

pub fn hints_by(held: Held) -> HintCount {
  spec due = [1000, 5000, 9000, 13_000, 17_000, 21_000, 25_000, 29_000]
  claim every i in 0..due.size { (i < result) == (due[i] <= held) }

  if held < first_hint_ms { 0 } else { (held - first_hint_ms) / hint_gap_ms + 1 }
}

// The first moment at which this many hints have been shown.
pub fn time_of(hints: HintCount) -> Held {
  claim hints_by(result) == hints
  claim result == 0 or hints_by(result - 1) < hints

  if hints == 0 { 0 } else { first_hint_ms + (hints - 1) * hint_gap_ms }
}

// It starts at a point a second, and speeds up so as to reach 100 as the breath runs out.
pub fn awkwardness(held: Held) -> Int {
  claim 0 <= result <= 100

  seconds = held / 1000
  last = breath_ms / 1000
  seconds + (100 - last) * seconds * seconds / (last * last)
}

pub proof fn awkwardness_grows_every_second(earlier: Held, later: Held) {
  claim if later >= earlier { awkwardness(later) >= awkwardness(earlier) }
  claim if later >= earlier + 1000 { awkwardness(later) > awkwardness(earlier) }
}

pub proof fn awkwardness_speeds_up_from_0_to_100(held: Held) {
  claim awkwardness(0) == 0 and awkwardness(breath_ms) == 100

  // Each four seconds cost more than the four before them.
  claim if 4000 <= held <= breath_ms - 4000 {
    awkwardness(held + 4000) - awkwardness(held) > awkwardness(held) - awkwardness(held - 4000)
  }
}
