import test_tabs { wait }
import ./playing { open_afresh }

with test_tabs

// In party 2, a tap at each guest costs 10, 30, 50, 70 and 100. Holding until the breath runs out
// gets the last one right, for nothing.
test "a score is saved just when the fifth name is said, however that happens" {
  set_time_limit(120s)
  (is_out_of_breath, charm) = each((false, -260), (true, -160))
  tab = open_afresh()
  before = tab.stored(:local, "dear-friend")
  for _ in 0..4 {
    tab.press("space")
    wait(1s)
    tab.click("Next guest")
    wait(1s)
  }

  tab.key_down("space")
  wait(if is_out_of_breath { 31_500ms } else { 500ms })
  expect tab.stored(:local, "dear-friend") == before
  if is_out_of_breath { wait(700ms) } else { tab.key_up("space") }
  expect json.decode<Saved>(tab.stored(:local, "dear-friend") else "").best_charm == charm
}
