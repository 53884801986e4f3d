// Logs of observations and repairs, on machines with several faults.

import /pinball { Machine }
import /src/diagnosis { Progress }
import /src/faults { Fault }
import /src/readings { Entry, Offer, Test }
import /src/wiring { Wiring }
import ./bench { coils, fault, link, saw, separate_plugs, two_lamps }
import ./logbook { follow, held, seen, works }
import ./model
import ./sample { sample, sample_efforts }

const feed = fault("feed", :broken_wire)
const return_wire = fault("return", :broken_wire)
const lamp_b = fault("lamp B", :dead_load)

fn next_test(wiring: Wiring, result: Progress) -> Test? {
  Machine(wiring).usual_tests(sample_efforts)[try result.next].test
}

// A whole checkout of the sample, in which 32 and the sling coil don't work.
fn checkout(always_shown: List<Int>) -> List<Entry> {
  var log: List<Entry> = [held([], always_shown)]
  for number in [11, 21, 31, 12, 22] { log.push(held([number], always_shown + [number])) }

  log + [held([32], always_shown), works("sling coil", :no), works("bumper coil", :yes)]
}

test "two separate faults take a limit of two" {
  one = follow(sample(), checkout([]), 1)
  expect one.verdict == :unexplained and one.suspects.is_empty() and one.fault_count == 0
  expect one.open_complaints == [6, 7]

  result = follow(sample(), checkout([]), each(2, 3))
  coil = fault("sling coil", :dead_load)
  expect result.verdict == :keep_testing and result.fault_count == 2
  expect result.suspects == [
    [fault("green-orange, target to target", :broken_wire), coil],
    [fault("white-red, bumper to right target", :broken_wire), coil],
    [coil, fault("right target", :stuck_open)],
  ]
  expect next_test(sample(), result)
    == :continuity("left target column lug", "right target column lug")
  expect result.open_complaints == [6, 7]
}

test "three separate faults take a limit of three" {
  expect follow(sample(), checkout([11]), 2).verdict == :unexplained

  result = follow(sample(), checkout([11]), 3)
  (coil, stuck) = (fault("sling coil", :dead_load), fault("outhole", :stuck_closed))
  expect result.fault_count == 3 and result.open_complaints == [0, 2, 3, 4, 5, 6, 7]
  expect result.suspects == [
    [fault("green-orange, target to target", :broken_wire), coil, stuck],
    [fault("white-red, bumper to right target", :broken_wire), coil, stuck],
    [coil, stuck, fault("right target", :stuck_open)],
  ]
}

test "repairing one of two tied suspects lets a test tell them apart" {
  log: List<Entry> = [
    works("lamp B", :no),
    works("lamp A", :yes),
    seen(:power_at("B hot"), :yes),
    :repaired("lamp B"),
  ]
  result = follow(two_lamps(), log, 3)
  expect result.suspects == [[], [return_wire]]
  expect next_test(two_lamps(), result) == :energize("lamp B")
  expect follow(two_lamps(), log + [works("lamp B", :yes)], 3).verdict == :repaired

  found = follow(two_lamps(), log + [works("lamp B", :no)], 3)
  expect found.verdict == :found and found.suspects == [[return_wire]]
  expect found.fault_count == 1 and found.open_complaints == [4]
}

test "a repair can uncover a second fault" {
  var log: List<Entry> = [works("lamp A", :no), works("lamp B", :no)]
  found = follow(two_lamps(), log, 2)
  expect found.verdict == :found and found.suspects == [[fault("F1", :blown_fuse)]]

  log.push(:repaired("F1"))
  retest = follow(two_lamps(), log, 2)
  expect retest.verdict == :retest and retest.open_complaints == [0, 1]

  log += [works("lamp A", :yes), works("lamp B", :no)]
  result = follow(two_lamps(), log, 2)
  expect result.fault_count == 2 and result.suspects == [[feed], [return_wire], [lamp_b]]
  expect next_test(two_lamps(), result) == :power_at("B hot")
  expect follow(two_lamps(), log, 1).verdict == :unexplained
}

test "repairing a connector mends its pins, and swapped leads close the complaint" {
  var log: List<Entry> = [seen(:continuity("receiver 2", "J3-2 plug"), :no), held([11], [11])]
  found = follow(sample(), log, 3)
  expect found.verdict == :found and found.suspects == [[fault("J3-2", :bad_pin)]]

  log.push(:repaired("J3"))
  retest = follow(sample(), log, 3)
  expect retest.verdict == :retest and retest.open_complaints == [0]

  log.push(seen(:continuity("J3-2 plug", "receiver 2"), :yes))
  done = follow(sample(), log, 3)
  expect done.verdict == :repaired and done.open_complaints.is_empty()
}

test "repairing its pins doesn't plug in a connector" {
  log: List<Entry> = [
    seen(:continuity("receiver 1", "J3-1 plug"), :no),
    seen(:continuity("receiver 2", "J3-2 plug"), :no),
    :repaired("J3-1"),
    :repaired("J3-2"),
  ]
  expect follow(sample(), log, 3).suspects == [[fault("J3", :unplugged)]]
}

test "a repair removes every fault of its part" {
  log: List<Entry> = [held([], [11]), seen(:diode(11), :no), :repaired("outhole")]
  result = follow(sample(), log, 2)
  expect result.fault_count == 2 and result.suspects == [[]] and result.verdict == :retest
}

test "only the same switches close a complaint about a hold, in whatever order" {
  log: List<Entry> = [held([12, 11, 21], [11, 12, 21, 22]), :repaired("outhole")]
  same = held([21, 12, 11, 12], [21, 11, 12])
  expect follow(sample(), log + [same], 1).open_complaints.is_empty()
  expect follow(sample(), log + [held([12, 11], [11, 12])], 1).open_complaints == [0]
}

test "while every result is normal, the suspects are single faults that weren't repaired" {
  log: List<Entry> = [:repaired("lamp B"), works("lamp A", :yes)]
  result = follow(two_lamps(), log, 3)
  expect result.verdict == :keep_testing and result.fault_count == 0
  expect result.suspects == [[feed], [return_wire]]
  expect follow(two_lamps(), log + [works("lamp B", :yes)], 3).verdict == :nothing_wrong
}

test "no fault appears during a log" {
  log: List<Entry> = [works("lamp A", :yes), :repaired("lamp A"), works("lamp A", :no)]
  result = follow(two_lamps(), log, 3)
  expect result.verdict == :unexplained and result.open_complaints == [2]
}

test "two pins side by side only matter together" {
  log: List<Entry> = [seen(:continuity("braid", "ground"), :no), seen(:power_at("sling lug"), :yes)]
  (first, second) = (fault("J1-2", :bad_pin), fault("J1-3", :bad_pin))
  expect follow(coils(), log, 3).suspects == [[first, second]]
}

test "an unknown part, another limit and the single search's mistakes are refused" {
  expect follow(two_lamps(), [:repaired("lamp C")], 3) fails :unknown_part("lamp C")
  expect follow(two_lamps(), [:repaired("A hot")], 3) fails :unknown_part("A hot")
  for limit in [0, 4, -1, Int.max_value()] {
    expect follow(two_lamps(), [], limit) fails :bad_limit(limit)
  }

  expect follow(two_lamps(), [works("lamp C", :no)], 3) fails :unknown_load("lamp C")
  expect follow(sample(), [works("sling coil", :shows([]))], 3) fails :wrong_kind_of_reading
  expect follow(sample(), [held([11], [99])], 3) fails :unknown_switch(99)
  offer = Offer { test: :power_at("C hot"), effort: 1 }
  expect Machine(two_lamps()).follow([], [offer], 3) fails :unknown_point("C hot")
}

test "a machine with only a ground has no tests and no suspects" {
  wiring = Wiring { ground: "ground" }
  expect Machine(wiring).usual_tests(sample_efforts).is_empty()

  single = Machine(wiring).diagnose([], [])
  expect single.verdict == :nothing_wrong and single.suspects.is_empty() and single.next is none

  several = follow(wiring, [], each(1, 2, 3))
  expect several.verdict == :nothing_wrong and several.suspects.is_empty() and several.next is none

  live = follow(wiring, [seen(:power_at("ground"), :yes)], 3)
  expect live.verdict == :unexplained and live.open_complaints == [0]
}

// The rest are limits that README.md states.

test "fewer faults can pass for more" {
  machine = Machine(two_lamps())
  real = [fault("lamp A", :dead_load), lamp_b]
  log = ["lamp A", "lamp B"].map(
    lamp => works(lamp, machine.predict_together(real, :energize(lamp)))
  )
  result = follow(two_lamps(), log, 3)
  expect result.verdict == :found and result.suspects == [[fault("F1", :blown_fuse)]]
}

test "a repair can uncover a fault that no noted test shows" {
  machine = Machine(two_lamps())
  (before, after) = ([fault("F1", :blown_fuse), lamp_b], [lamp_b])
  log: List<Entry> = [
    works("lamp A", machine.predict_together(before, :energize("lamp A"))),
    seen(:power_at("A hot"), machine.predict_together(before, :power_at("A hot"))),
    :repaired("F1"),
    works("lamp A", machine.predict_together(after, :energize("lamp A"))),
    seen(:power_at("A hot"), machine.predict_together(after, :power_at("A hot"))),
  ]
  expect follow(two_lamps(), log, 3).verdict == :repaired
}

test "two faults can let a meter that beeps through loads fool a usual test" {
  // Lamp B has two feeds side by side. With both broken, a meter goes round by the lamps.
  var wiring = two_lamps()
  wiring.wires.push(link("second feed", "A hot", "B hot"))
  across = Test.continuity("A hot", "B hot")
  expect Machine(wiring).usual_tests(sample_efforts).any(offer => offer.test == across)

  real = [feed, fault("second feed", :broken_wire)]
  expect Machine(wiring).predict_together(real, across) == :no
  expect model.beeps(wiring, real, "A hot", "B hot")
}

test "two faults can let a voltmeter that reads through loads fool a usual test" {
  wiring = separate_plugs()
  expect Machine(wiring).usual_tests(sample_efforts).any(offer => offer.test == :power_at("A hot"))

  real = [fault("J1", :unplugged), fault("J2", :unplugged)]
  expect Machine(wiring).predict_together(real, :power_at("A hot")) == :no
  expect model.with_voltage(wiring, real).has("A hot")
}

test "a short to ground beyond a break is unexplained" {
  log: List<Entry> = [
    seen(:continuity("driver 1", "outhole column lug"), :no),
    seen(:continuity("outhole column lug", "ground"), :yes),
  ]
  result = follow(sample(), log, 3)
  expect result.verdict == :unexplained and result.suspects.is_empty() and result.fault_count == 0
  expect result.open_complaints == [0, 1] and result.ready_to_repair.is_empty()
}
