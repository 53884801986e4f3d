// Makes slips in descriptions. One that leaves a machine that can work has to be accepted.

import /pinball { Machine }
import /src/wiring { Link, Wiring }
import ./bench { link, with_grid }
import ./model
import ./proofreader { problems }
import ./random_machine { RandomMachine }

// Returns the machine, unless it's refused, which has to be for a problem that it really has.
fn checked(wiring: Wiring) -> Machine? {
  machine = Machine(wiring) catch problem {
    expect problems(wiring).has(problem)
    return none
  }

  expect problems(wiring) == []
  expect machine.faults() == model.faults(wiring)
  machine
}

// Visits each place where a description names a part or a point.
fn edit_names(edit wiring: Wiring, change: fn(edit Text)) {
  change(edit wiring.ground)
  for edit supply in wiring.supplies { change(edit supply) }
  edit_links(edit wiring.fuses, change)
  edit_links(edit wiring.wires, change)
  edit_links(edit wiring.loads, change)
  for edit connector in wiring.connectors {
    change(edit connector.name)
    edit_links(edit connector.pins, change)
  }

  if edit wiring.grid.power is some(point) { change(edit point) }
  for edit line in wiring.grid.columns {
    change(edit line.name)
    change(edit line.point)
  }

  for edit line in wiring.grid.rows {
    change(edit line.name)
    change(edit line.point)
  }

  for edit switch in wiring.grid.switches {
    change(edit switch.name)
    change(edit switch.column_side)
    change(edit switch.row_side)
  }
}

fn edit_links(edit links: List<Link>, change: fn(edit Text)) {
  for edit part in links {
    change(edit part.name)
    change(edit part.from)
    change(edit part.to)
  }
}

fn names(take wiring: Wiring) -> List<Text> {
  var found = List<Text>()
  edit_names(edit wiring, (edit name) => found.push(name))
  found
}

fn with_name(take wiring: Wiring, at: Int, written: Str) -> Wiring {
  var count = 0
  edit_names(edit wiring, (edit name) => {
    if count == at { name = written }
    count += 1
  })

  wiring
}

// It has three supplies, and the last feeds nothing.
fn workbench() -> Wiring {
  var wiring = with_grid(2, 2)
  wiring.supplies.push("6V")
  wiring
}

test "a blank name is refused wherever it is" {
  (wiring, blank) = (workbench(), each("", " ", "\t\n", "\u{a0}"))
  for at in 0..names(wiring).size { expect checked(with_name(wiring, at, blank)) is none }
}

test "a name is checked wherever another is written in its place" {
  wiring = workbench()
  written = each(Set.of(names(wiring)).keys() + ["misspelled", "Ground", "ground ", "f1"])
  for at in 0..names(wiring).size { _ = checked(with_name(wiring, at, written)) }
}

test "a stray wire is checked between any two points" {
  points = Set.of(names(workbench())).keys()
  from = each(points)
  for to in points {
    var wiring = workbench()
    wiring.wires.push(link("stray", from, to))
    _ = checked(wiring)
  }
}

fn with_a_slip(take wiring: Wiring, edit made: RandomMachine) -> Wiring {
  known = names(wiring)
  (switch_count, plug_count) = (wiring.grid.switches.size, wiring.connectors.size)
  match made.below(8) {
    0 => return with_name(wiring, made.below(known.size), made.pick<Text>(["", "  ", "misspelled"]))
    1 | 2 => wiring.wires.push(link("stray {known.size}", made.any_point(), made.any_point()))
    3 if plug_count > 0 => _ = wiring.connectors[made.below(plug_count)].pins.pop()
    4 if switch_count > 0 => {
      number = made.pick(wiring.grid.switches).number
      wiring.grid.switches[made.below(switch_count)].number = number
    }
    5 if switch_count > 0 => {
      row_side = made.pick(wiring.grid.switches).row_side
      wiring.grid.switches[made.below(switch_count)].row_side = row_side
    }
    else => return with_name(wiring, made.below(known.size), made.pick(known))
  }

  wiring
}

test "a description is refused exactly when something is wrong with it" (seed: u64) {
  var made = RandomMachine(seed, most: 5), wiring = made.wiring
  for _ in 0..=made.below(2) { wiring = with_a_slip(wiring, edit made) }
  machine = checked(wiring) else return

  // What's accepted is predicted as it was written.
  numbers = wiring.grid.switches.map(switch => switch.number).filter(_ => made.below(2) == 0)
  cause = made.pick(model.faults(wiring))
  expect machine.predict(cause, :hold(numbers)) == model.reading(wiring, cause, :hold(numbers))
}
