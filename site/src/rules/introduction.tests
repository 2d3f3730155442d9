import ./samples { ade, bo, cy, meeting_bo }

fn released_after(ms: Size) -> Release? {
  var introduction = Introduction(meeting_bo())
  introduction.stall(ms)
  introduction.release()
  introduction.spoken
}

test "a tap says the first name in the book" {
  expect released_after(0)
    == Release { held: 0, said: ade, percent: 25, is_right: false, charm: -50 }
}

test "a hint counts from the moment that it's shown, and not before" {
  expect released_after(4999)?.said == ade
  expect released_after(5000)?.said == cy
}

test "the awkwardness comes off a right name's charm, and adds to a gaffe" {
  expect released_after(13_000)?.charm == 100 - 24
  expect released_after(12_999)?.charm == -50 - 21
}

test "the name comes out when the breath runs out" {
  var introduction = Introduction(meeting_bo())
  introduction.stall(31_999)
  expect introduction.outcome() is none and introduction.hints().size == 8
  introduction.stall(500)
  expect introduction.spoken
    == Release { held: 32_000, said: bo, percent: 100, is_right: true, charm: 0 }
}

test "a name can't be taken back" {
  var introduction = Introduction(meeting_bo())
  introduction.release()
  introduction.stall(20_000)
  introduction.release()
  expect introduction.spoken?.said == ade and introduction.hints().is_empty()
}

test "an answer comes at the next hint's time, and the rest come one place later" {
  var introduction = Introduction(meeting_bo())
  script = meeting_bo().script
  introduction.stall(5000)
  introduction.choose(:pet)
  introduction.stall(3999)
  expect introduction.hints() == script[..2] and introduction.waiting() == :pet
  introduction.stall(1)
  expect introduction.hints().last() == :answer(:parrot) and introduction.waiting() is none
  introduction.stall(20_000)
  expect introduction.hints() == script[..2] + [Hint.answer(:parrot)] + script[2..7]
}

test "a question that's taken back leaves no trace" {
  var introduction = Introduction(meeting_bo())
  for topic in [Topic.job, :pet, :pet] { introduction.choose(topic) }
  expect introduction == Introduction(meeting_bo())
}

test "the eighth hint can be an answer, and after it nothing can be chosen" {
  var introduction =
    Introduction(Encounter { ..meeting_bo(), script: List.filled(8, Hint.half_heard(:fur)) })
  introduction.stall(28_999)
  var too_late = copy introduction
  introduction.choose(:job)
  introduction.stall(1)
  expect introduction.hints()[7] == :answer(:carpenter)
  too_late.stall(1)
  expect not Topic.all.any(topic => too_late.can_choose(topic))
}
