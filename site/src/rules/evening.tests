test "an evening moves on only after a name, and stops at its fifth guest" {
  var evening = Evening(1)
  for position in 0..5 {
    evening.move_on()
    expect evening.position == position and evening.outcomes().size == position
    evening.release()
    evening.move_on()
  }

  expect evening.position == 4 and evening.outcomes().size == 5
}

test "a party's strangers are the same however it's played" (party: Party, ms: u16) {
  var hasty = Evening(party), patient = Evening(party)
  for _ in 0..5 {
    hasty.release()
    hasty.move_on()
    patient.stall(ms)
    patient.release()
    patient.move_on()
  }

  expect strangers(hasty) == strangers(patient)
}

fn strangers(evening: Evening) -> List<Text> {
  evening.outcomes().map(outcome => outcome.encounter.stranger.name)
}
