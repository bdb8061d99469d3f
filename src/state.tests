import ./target { usual_target }
import ./weigher { weigher_for }

test "only the latest reports are kept, and a forgotten jar is still never filled again" {
  var state = State { weigher: weigher_for(usual_target, size: 8, jar_wait: 0s) }
  var tx = Tx.for_test()
  expect state.report(1) is none
  for jar in 1..=10_001 {
    _ = state.weigher.signal(jar)
    while state.report(jar) is none { state.tick(edit tx) }
  }

  expect state.report(1) is none and state.report(2)?.jar == 2
  expect state.report(10_002) is none
  expect state.weigher.signal(1) == 1 and state.weigher.waiting.is_empty()
}
