import /pinball { Machine }
import ./bench { with_grid }
import ./model
import ./random_machine { RandomMachine }

test "each fault does what following the current says" (seed: u64) {
  var made = RandomMachine(seed)
  machine = Machine(made.wiring)
  for _ in 0..4 {
    asked = made.any_test()
    expect machine.predict(none, asked) == model.reading(made.wiring, none, asked)
    for fault in machine.faults() {
      expect machine.predict(fault, asked) == model.reading(made.wiring, fault, asked)
    }
  }
}

test "so it does for every set of switches in a small grid" {
  wiring = with_grid(2, 3)
  machine = Machine(wiring)
  numbers = wiring.grid.switches.map(switch => switch.number)
  for bits in 0..64 {
    var held = List<Int>()
    for at, number in numbers {
      if ((bits >> at) & 1) == 1 { held.push(number) }
    }

    for fault in machine.faults() {
      expect machine.predict(fault, :hold(held)) == model.reading(wiring, fault, :hold(held))
    }
  }
}
