// What the evening's report says about the player.

pub table headline(right_names: Int, charm: Int) -> Str {
  5     | 380..=500 => "Local Marvel Knows Absolutely Everyone"
  5     | 220..=379 => "Five Dear Friends, and a Name for Each"
  5     | _         => "Introductions Correct, but Guests Miss Last Train"
  4     | _         => "Delightful Evening Marred by Single Incident"
  3     | _         => "Partygoer Recognizes Narrow Majority of Friends"
  1..=2 | _         => "Several Guests Renamed Without Consent"
  _     | _         => "Partygoer Last Seen Leaving by Bathroom Window"
}

// `would_be_right` is none if there was no hint left to wait for.
pub table lesson(was_right: Bool, would_be_right: Bool?) -> Str {
  true  | some(true)  => "No need to wait"
  true  | some(false) => "Just in time"
  false | some(true)  => "One hint too soon"
  false | some(false) => "Wrong either way"
  _     | none        => "Heard it all"
}
