// Which of the sample machine's faults are ready to repair.

import /pinball { Machine }
import /src/readings { Entry }
import ./bench { fault }
import ./logbook { follow, held, seen, works }
import ./sample { sample, sample_efforts }

const outhole = fault("outhole", :stuck_closed)
const bumper = fault("bumper", :stuck_open)

test "a fault that every suspect has is ready to repair" {
  result = follow(sample(), [held([22], [11])], 2)
  expect result.verdict == :keep_testing and result.suspects.size == 8
  expect result.ready_to_repair == [outhole]
}

test "with no suspects, nothing is ready" {
  result = follow(sample(), [held([22], [11])], 1)
  expect result.verdict == :unexplained and result.ready_to_repair.is_empty()
}

test "a fault that's been repaired is no longer ready" {
  result = follow(sample(), [held([22], [11]), :repaired("outhole")], 2)
  expect result.suspects.size == 8 and result.ready_to_repair.is_empty()
}

test "the ready faults are in the machine's order, whatever is on offer" {
  var log: List<Entry> = [held([], [11]), held([11], [11]), held([32], [11])]
  for number in [21, 31, 12, 22] { log.push(held([number], [number, 11])) }
  log.push(works("sling coil", :no))
  log.push(works("bumper coil", :yes))

  result = follow(sample(), log, 3)
  expect result.verdict == :keep_testing and result.suspects.size == 3
  expect result.ready_to_repair == [fault("sling coil", :dead_load), outhole]

  tied = Machine(sample()).follow(log, [], 3)
  expect tied.verdict == :tied and tied.ready_to_repair == result.ready_to_repair

  log.push(:repaired("sling coil"))
  expect follow(sample(), log, 3).ready_to_repair == [outhole]
}

test "all that's found is ready, until it's repaired" {
  var log: List<Entry> = [
    held([22], [11]),
    held([32], [11, 32]),
    held([21], [11, 21]),
    seen(:continuity("sling column lug", "bumper column lug"), :yes),
  ]
  found = follow(sample(), log, 2)
  expect found.verdict == :found and found.ready_to_repair == [outhole, bumper]

  log += [:repaired("outhole"), :repaired("bumper")]
  retest = follow(sample(), log, 2)
  expect retest.verdict == :retest and retest.ready_to_repair.is_empty()
}

test "one fault of a part can be ready while another is in doubt" {
  var log: List<Entry> = [seen(:diode(22), :no), held([22], []), held([21], [21]), held([32], [32])]
  diode = fault("bumper", :shorted_diode)
  wire = fault("green-red, sling to bumper", :broken_wire)
  result = follow(sample(), log, 2)
  expect result.suspects == [[wire, diode], [bumper, diode]]
  expect result.ready_to_repair == [diode]

  log.push(:repaired("bumper"))
  after = follow(sample(), log, 2)
  expect after.suspects == [[], [wire]] and after.ready_to_repair.is_empty()
}

test "nothing is ready while the suspects share no fault" {
  result = follow(sample(), [held([22], [])], 3)
  expect result.suspects.size == 11 and result.ready_to_repair.is_empty()
}

test "a pin is no longer ready once its connector is repaired" {
  var log: List<Entry> = [seen(:continuity("receiver 2", "J3-2 plug"), :no), held([], [11])]
  expect follow(sample(), log, 2).ready_to_repair == [fault("J3-2", :bad_pin), outhole]

  log.push(:repaired("J3"))
  expect follow(sample(), log, 2).ready_to_repair == [outhole]
}

test "a last suspect isn't ready while every result is normal" {
  machine = Machine(sample())
  diode = fault("right target", :shorted_diode)
  var log = List<Entry>()
  for offer in machine.usual_tests(sample_efforts) {
    normal = machine.predict(none, offer.test)
    if machine.predict(diode, offer.test) == normal { log.push(seen(offer.test, normal)) }
  }

  limit = each(1, 2, 3)
  result = follow(sample(), log, limit)
  expect result.verdict == :unconfirmed and result.suspects == [[diode]]
  expect result.ready_to_repair.is_empty()

  log.push(seen(:diode(32), :no))
  expect follow(sample(), log, limit).ready_to_repair == [diode]
}

test "a later result can take a fault off the list" {
  // Two bad pins pass for their connector, until its third pin conducts.
  var log: List<Entry> = [
    seen(:continuity("driver 1", "outhole column lug"), :no),
    seen(:continuity("driver 2", "sling column lug"), :no),
  ]
  expect follow(sample(), log, 2).ready_to_repair == [fault("J2", :unplugged)]

  log.push(held([31], [31]))
  expect follow(sample(), log, 2).ready_to_repair
    == [fault("J2-1", :bad_pin), fault("J2-2", :bad_pin)]
}
