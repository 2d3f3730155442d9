test "an evening moves on only after a name, and stops at its fifth guest" {
  var evening = Evening(1)
  for position in 0..5 {
    evening.move_on()
    expect evening.position == position and evening.outcomes().size == position
    evening.release()
    evening.move_on()
  }

  expect evening.position == 4 and evening.outcomes().size == 5
}

test "a party's strangers are the same however it's played" (party: Party, ms: u16) {
  var hasty = Evening(party), patient = Evening(party)
  for _ in 0..5 {
    hasty.release()
    hasty.move_on()
    patient.stall(ms)
    patient.release()
    patient.move_on()
  }

  expect strangers(hasty) == strangers(patient)
}

fn strangers(evening: Evening) -> List<Text> {
  evening.outcomes().map(outcome => outcome.stranger().name)
}

// Boils down every hint, name and charm of these parties, when no topic is ever chosen.
fn fingerprint(parties: Int) -> u64 {
  var hash: u64 = 0
  for party in 1..=parties {
    for unplayed in Evening(party).introductions {
      for hints in 1..=8 {
        var introduction = copy unplayed
        introduction.stall(hints * 4000 - 2500)
        introduction.release()
        hint = introduction.hints()[hints - 1]
        release = introduction.spoken else panic("a name has been said")
        facts = hint.facts().map(fact => fact.label).join(" ")
        for byte in "{facts} {hint.is_clear()} {release.said.name} {release.charm}".bytes {
          hash = hash *% 31 +% u64(byte)
        }
      }
    }
  }

  hash
}

// The figure was recorded before there were questions. Friends may still hold links to any party.
test "a party goes as it always has" {
  set_time_limit(120s)
  expect fingerprint(500) == 6_344_875_679_601_242_546
}
