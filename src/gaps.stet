// When some faults don't fit a history, narrows down which others could make up the difference.
//
// Each fault either gives the current more paths or fewer. Say that an observation needs more. Then
// faults that give fewer are no help, and if it's still out of reach with many faults that give
// more, it's out of reach with any few of those. So one try can clear hundreds. The same goes for
// an observation that needs fewer.

import ./circuit { Circuit }
import ./damage { Damage }
import ./faults { Paths }
import ./history { History, Stage }
import ./probes { Clue, Probe }
import ./readings { Reading }

// Some clues of one stage that a start doesn't fit, which all need more paths, or all fewer.
pub type Gap { start: [Size], stage: read Stage, needs: Paths, obstacles: List<Size> }

// The obstacles are those of a gap's that are out of reach even with all of the cleared faults.
type Sieve { obstacles: List<Size>, cleared: List<Size> = [], culprits: List<Size> = [] }

pub fn find_gaps(circuit: Circuit, history: History, start: [Size]) -> List<Gap> {
  var gaps = List<Gap>()
  for stage in history.stages {
    damage = stage.damage(circuit, start)
    misfits = find_misfits(circuit, damage, stage.clues)
    for needs in Paths.all {
      obstacles = misfits.filter(at => is_out_of_reach(circuit, damage, stage.clues[at], needs))
      if not obstacles.is_empty() { gaps.push(Gap { start, stage, needs, obstacles }) }
    }
  }

  gaps
}

pub fn Gap.is_helped_by(self, circuit: Circuit, fault: Size) -> Bool {
  circuit.faults[fault].kind.paths() == @needs
}

// Returns those of some helpful faults that can close the gap alone.
pub fn Gap.lone_culprits(self, circuit: Circuit, block: [Size]) -> List<Size> {
  decreases block.size

  if block.is_empty() { return [] }
  damage = @stage.damage(circuit, @start + block)
  if @obstacles.any(at => is_out_of_reach(circuit, damage, @stage.clues[at], @needs)) { return [] }
  if block.size == 1 { return block }
  @lone_culprits(circuit, block[..block.size / 2])
    + @lone_culprits(circuit, block[block.size / 2..])
}

// Returns some of the others, such that any choice of them that closes the gap has one of those.
pub fn Gap.culprits(self, circuit: Circuit, others: [Size]) -> List<Size> {
  var sieve = Sieve { obstacles: @obstacles }
  @sift(circuit, others.filter(at => @is_helped_by(circuit, at)), edit sieve)
  sieve.culprits
}

// Clears a block of helpful faults at once if it can, and else tries each half.
fn Gap.sift(self, circuit: Circuit, block: [Size], edit sieve: Sieve) {
  decreases block.size

  cleared = sieve.cleared + block
  damage = @stage.damage(circuit, @start + cleared)
  obstacles =
    sieve.obstacles.filter(at => is_out_of_reach(circuit, damage, @stage.clues[at], @needs))
  if not obstacles.is_empty() {
    sieve.cleared = cleared
    sieve.obstacles = obstacles
  } else if block.size <= 1 {
    sieve.culprits.extend(block)
  } else {
    @sift(circuit, block[..block.size / 2], edit sieve)
    @sift(circuit, block[block.size / 2..], edit sieve)
  }
}

// Returns the positions of clues that the damage doesn't fit. A switch that's wrong at rest spoils
// every hold in the same way, and one of those is enough.
fn find_misfits(circuit: Circuit, damage: Damage, clues: [Clue]) -> List<Size> {
  var misfits = List<Size>(), differences = Set<List<Int>>()
  for at, clue in clues {
    reading = damage.reading(circuit, clue.probe)
    if reading == clue.reading { continue }
    if reading is :shows(these) and clue.reading is :shows(those) {
      if not differences.put(without(these, those) + without(those, these)) { continue }
    }

    misfits.push(at)
  }

  misfits
}

fn without(numbers: [Int], others: [Int]) -> List<Int> {
  numbers.filter(number => not others.has(number))
}

fn is_out_of_reach(circuit: Circuit, damage: Damage, clue: Clue, needs: Paths) -> Bool {
  reading = damage.reading(circuit, clue.probe)
  match needs {
    :more => takes_another_path(clue.probe, clue.reading, reading)
    :fewer => takes_another_path(clue.probe, reading, clue.reading)
  }
}

// Whether a reading shows current getting somewhere that the other doesn't.
fn takes_another_path(probe: Probe, reading: Reading, other: Reading) -> Bool {
  match (reading, other) {
    (:shows(these), :shows(those)) => these.any(number => not those.has(number))
    (:yes, :no) => probe is not :diode(_)
    (:no, :yes) => probe is :diode(_)
    else => false
  }
}
