// When some faults don't fit a history, narrows down which others could make up the difference.
//
// Each fault either gives the current more paths or fewer. Say that an observation needs more. Then
// faults that give fewer are no help, and if it's still out of reach with many faults that give
// more, it's out of reach with any few of those. So one try can clear hundreds. The same goes for
// an observation that needs fewer.
//
// - An obstacle is a clue that the faults so far don't fit. It's a position in its stage's clues.
// - A gap is the obstacles of one stage that all need more paths, or all fewer. Added faults close
//   it if the stage then fits.
// - A fault is helpful if it gives what the gap needs.
// - Helpful faults are cleared if an obstacle outlasts them, which means that it's still out of
//   reach with all of them added at once.
// - A culprit is a helpful fault that isn't cleared. It takes at least one to close the gap, so the
//   search need only try adding those.

part gaps_match

import ./circuit { Circuit }
import ./damage { Damage }
import ./faults { Paths }
import ./history { History, Stage }
import ./probes { Clue, Probe }
import ./proofs/more_paths { goes_further, goes_no_further, is_narrower }
import ./readings { Reading }
import ./spec/outcomes { is_outcome }

// `partial` is the faults so far.
pub type Gap { partial: [Size], stage: read Stage, needs: Paths, obstacles: List<Size> }

// Sorts a gap's helpful faults into those that are cleared and the culprits, a block at a time.
type Sieve {
  // Those that outlast the cleared faults.
  obstacles: List<Size>,
  // With this many culprits it's of no use, so it stops trying, and counts the rest as culprits.
  too_many: Size,
  cleared: List<Size> = [],
  culprits: List<Size> = [],
}

pub fn find_gaps(circuit: Circuit, history: History, partial: [Size]) -> List<Gap> {
  proved require history.is_checked(circuit)
  claim every gap in result { gap.is_in(circuit, history, partial) }

  var gaps = List<Gap>()
  for stage in history.stages {
    invariant every gap in gaps { gap.is_in(circuit, history, partial) }

    damage = stage.damage(circuit, partial)
    misfits = find_misfits(circuit, damage, stage.clues)
    for needs in Paths.all {
      invariant every gap in gaps { gap.is_in(circuit, history, partial) }

      obstacles = misfits.filter(at => is_out_of_reach(circuit, stage, damage, at, needs))
      if not obstacles.is_empty() { gaps.push(Gap { partial, stage, needs, obstacles }) }
    }
  }

  gaps
}

pub fn Gap.is_helped_by(self, circuit: Circuit, fault: Size) -> Bool {
  claim result == @wants(circuit, fault)

  circuit.faults[fault].kind.paths() == @needs
}

// Returns those of some helpful faults that may close the gap alone.
pub fn Gap.lone_culprits(self, circuit: Circuit, block: [Size]) -> List<Size> {
  proved require @is_real(circuit) and every at in block { @wants(circuit, at) }
  claim every at in result { block.has(at) }
  claim every at in block { result.has(at) or @outlasts(circuit, [at]) }
  decreases block.size

  if block.is_empty() { return [] }
  trial = @partial + block
  damage = @stage.damage(circuit, trial)
  proof @outlasts_if_beyond(circuit, block, trial)
  if @obstacles.any(at => is_out_of_reach(circuit, @stage, damage, at, @needs)) {
    prove @outlasts(circuit, block)
    return []
  }

  if block.size == 1 { return block }
  @lone_culprits(circuit, block[..block.size / 2])
    + @lone_culprits(circuit, block[block.size / 2..])
}

// Looks for some of the others, fewer than `too_many`, such that any choice of the others that
// closes the gap has one of those.
//
// A sieve ends up with whichever obstacles outlast the faults that it tries first, and those may be
// lamps that any of a hundred wires could put out. So each further try takes the obstacles that are
// left, and begins with the culprits so far, which leads it to another part of the machine.
pub fn Gap.culprits(
  self,
  circuit: Circuit,
  others: [Size],
  too_many: Size,
  tries: Size,
) -> List<Size>? {
  proved require @is_real(circuit)
  claim if result is some(culprits) { @needs_one_of(circuit, culprits, others) }

  helpful = others.filter(at => @is_helped_by(circuit, at))
  var fewest: List<Size>? = none, left = copy @obstacles, blamed = Set<Size>()
  for _ in 0..tries {
    invariant if fewest is some(culprits) { @needs_one_of(circuit, culprits, others) }

    if left.is_empty() { break }
    var sieve = Sieve { obstacles: left, too_many: fewest?.size else too_many }
    proof @outlasts_nothing(circuit)
    @sift(circuit, helpful.filter(at => blamed.has(at)), edit sieve)
    @sift(circuit, helpful.filter(at => not blamed.has(at)), edit sieve)
    prove every at in others {
      if @wants(circuit, at) { helpful.has(at) }
    }

    left.retain(at => not sieve.obstacles.has(at))
    blamed.extend(sieve.culprits.first_items(sieve.too_many))
    if sieve.culprits.size < sieve.too_many { fewest = sieve.culprits }
  }

  fewest
}

// Clears a block of helpful faults at once if it can, and else tries each half. If the block is
// known to have a culprit, it goes straight to the halves.
fn Gap.sift(self, circuit: Circuit, block: [Size], edit sieve: Sieve, has_culprit: Bool = false) {
  proved require @is_real(circuit) and @outlasts(circuit, sieve.cleared)
  proved require every at in sieve.cleared { @wants(circuit, at) }
  proved require every at in block { @wants(circuit, at) }
  claim @outlasts(circuit, sieve.cleared) and every at in sieve.cleared { @wants(circuit, at) }
  claim every at in sieve.culprits { (old sieve.culprits).has(at) or block.has(at) }
  claim every at: Size {
    (sieve.cleared.has(at) or sieve.culprits.has(at))
      == ((old sieve.cleared).has(at) or (old sieve.culprits).has(at) or block.has(at))
  }

  decreases block.size

  if block.is_empty() or sieve.culprits.size >= sieve.too_many {
    sieve.culprits.extend(block)
    return
  }

  if not has_culprit {
    cleared = sieve.cleared + block
    trial = @partial + cleared
    damage = @stage.damage(circuit, trial)
    proof @outlasts_if_beyond(circuit, cleared, trial)
    obstacles = sieve.obstacles.filter(at => is_out_of_reach(circuit, @stage, damage, at, @needs))
    if not obstacles.is_empty() {
      sieve.cleared = cleared
      sieve.obstacles = obstacles
      return
    }
  }

  if block.size == 1 {
    sieve.culprits.extend(block)
    return
  }

  // If all of the first half is cleared, the culprit is in the second.
  count = sieve.culprits.size
  @sift(circuit, block[..block.size / 2], edit sieve)
  @sift(circuit, block[block.size / 2..], edit sieve, has_culprit: sieve.culprits.size == count)
}

// Returns the positions of clues that the damage doesn't fit. A switch that's wrong at rest spoils
// every hold in the same way, and one of those is enough.
fn find_misfits(circuit: Circuit, damage: Damage, clues: [Clue]) -> List<Size> {
  var misfits = List<Size>(), differences = Set<List<Int>>()
  for at, clue in clues {
    reading = damage.reading(circuit, clue.probe)
    if reading == clue.reading { continue }
    if reading is :shows(these) and clue.reading is :shows(those) {
      if not differences.put(without(these, those) + without(those, these)) { continue }
    }

    misfits.push(at)
  }

  misfits
}

fn without(numbers: [Int], others: [Int]) -> List<Int> {
  numbers.filter(number => not others.has(number))
}

// Given the damage that some faults do in a stage, returns whether a clue needs more than that.
fn is_out_of_reach(circuit: Circuit, stage: Stage, damage: Damage, at: Size, needs: Paths) -> Bool {
  spec is_matched = circuit.is_compiled() and stage.is_for(circuit)
  claim every trial: List<Size> {
    if result and is_matched and stage.is_damage_of(circuit, damage, trial) {
      is_beyond(circuit, stage, trial, needs)
    }
  }

  clue = stage.clues[at]
  reading = damage.reading(circuit, clue.probe)
  prove every trial: List<Size> {
    if is_matched
        and stage.is_damage_of(circuit, damage, trial)
        and is_short_of(clue, reading, needs) {
      is_beyond(circuit, stage, trial, needs)
    }
  } by {
    puts_it_beyond(circuit, stage, damage, trial, at, needs)
  }

  match needs {
    :more => takes_another_path(clue.probe, clue.reading, reading)
    :fewer => takes_another_path(clue.probe, reading, clue.reading)
  }
}

// Whether a reading shows current getting somewhere that the other doesn't.
fn takes_another_path(probe: Probe, reading: Reading, other: Reading) -> Bool {
  claim result == goes_further(probe is :diode(_), reading, other)

  match (reading, other) {
    (:shows(these), :shows(those)) => these.any(number => not those.has(number))
    (:yes, :no) => probe is not :diode(_)
    (:no, :yes) => probe is :diode(_)
    else => false
  }
}
