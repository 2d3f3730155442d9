const space = Grip.key(" ")
const finger = Grip.pointer(1)

test "nothing deals again, moves on or ends the evening in the middle of an introduction" {
  var play = Play(2)
  play.take_hold(space)
  play.stall(6000)
  before = copy play
  expect not play.start_another(3) and not play.move_on() and not play.go_home()
  expect not play.let_go(finger)
  expect play == before
}

test "an interrupted hold passes no time, and says no name" {
  var play = Play(2)
  play.take_hold(space)
  play.interrupt()
  play.stall(40_000)
  expect not play.let_go(space)
  expect play == Play(2)
}

test "five names lead to the report, and the report to another evening" {
  var play = Play(2)
  for position in 0..5 {
    play.take_hold(finger)
    expect play.let_go(finger)
    expect not play.start_another(3)
    expect play.go_home() == (position == 4)
    expect play.move_on() == (position < 4)
  }

  expect play.start_another(3)
  expect play == Play(3)
}
