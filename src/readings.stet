// The tests that a restorer can do, and what they can show.

pub type Test =
  // In the machine's switch test, operates the switches with these numbers, and no others. That
  // closes an ordinary one, and opens one that's closed at rest. Which does the screen show as
  // closed?
  | hold(List<Int>)
  // Fires this coil or lights this lamp. Does it work?
  | energize(Text)
  // Puts a voltmeter on this point. Does power reach it, other than through a load? If it isn't one
  // of the usual tests, the loads may have to be disconnected first.
  | power_at(Text)
  // With the power off, puts a meter on these two points. Is there a path with no load in it? If
  // it isn't one of the usual tests, the loads may have to be disconnected first.
  | continuity(Text, Text)
  // Puts a meter on the diode of the switch with this number. Does it block in reverse?
  | diode(Int)

pub type Reading =
  | yes
  | no
  // The number of every switch that the screen shows as closed.
  | shows(List<Int>)

pub fn answer(is_yes: Bool) -> Reading {
  if is_yes { :yes } else { :no }
}

// A test that was done, and what it showed. Switch numbers may be in any order.
pub data Observation { test: Test, reading: Reading }

// One line of a restorer's log.
pub type Entry =
  | observed(Observation)
  // The part with this name has none of its faults from here on. A connector's pins are mended too.
  | repaired(Text)

// A test that the restorer is able to do, and the work that it takes, in any one unit.
pub data Offer { test: Test, effort: u32 }

// What's wrong with a question that the library was asked.
pub type Mistake =
  | unknown_switch(Int)
  | unknown_load(Text)
  | unknown_point(Text)
  | unknown_fault(Text)
  // A `hold` was answered with yes or no, or another test with switches.
  | wrong_kind_of_reading
  // A combination has this switch stuck both open and closed.
  | stuck_both_ways(Text)
  // A repair names a part that the machine doesn't have.
  | unknown_part(Text)
  // The limit on the number of faults isn't 1, 2 or 3.
  | bad_limit(Int)

Mistake is Shown {
  fn text(self) -> Text { @message() }
}

// Returns the mistake in words, for the restorer.
export fn Mistake.message(self) -> Text {
  match self {
    :unknown_switch(number) => "there's no switch {number}"
    :unknown_load(name) => "there's no load named {name}"
    :unknown_point(name) => "there's no point named {name}"
    :unknown_fault(part) => "there's no part named {part} that can have that fault"
    :wrong_kind_of_reading => "holding switches shows switches, and other tests show yes or no"
    :stuck_both_ways(name) => "{name} can't be stuck both open and closed"
    :unknown_part(name) => "there's no part named {name}"
    :bad_limit(limit) => "the limit has to be 1, 2 or 3 faults, and not {limit}"
  }
}

// Whether two readings say the same thing to a restorer, who doesn't mind the order of switches.
pub spec fn agree(a: Reading, b: Reading) -> Bool {
  if a is :shows(these) and b is :shows(those) { have_same_numbers(these, those) } else { a == b }
}

pub spec fn have_same_numbers(these: [Int], those: [Int]) -> Bool {
  (every number in these { those.has(number) }) and (every number in those { these.has(number) })
}

pub spec fn is_rising(numbers: [Int]) -> Bool { numbers.strictly_sorted((a, b) => a < b) }

pub spec fn is_tidy(reading: Reading) -> Bool {
  if reading is :shows(numbers) { is_rising(numbers) }
}

// This is why the code can compare readings with `==`.
pub proof fn tidy_readings_agree_if_equal(a: Reading, b: Reading) {
  require is_tidy(a), is_tidy(b)
  claim agree(a, b) == (a == b)

  if a is :shows(these) and b is :shows(those) and have_same_numbers(these, those) {
    same_members_sorted(these, those, (x, y) => x < y)
  }
}

// Puts switch numbers in rising order with no repeats, so that equal sets are equal lists.
pub fn tidied(take numbers: List<Int>) -> List<Int> {
  claim is_rising(result), have_same_numbers(result, old numbers)

  numbers.sort()
  numbers.dedup()
  numbers
}
