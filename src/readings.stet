// The tests that a restorer can do, and what they can show.

pub type Test =
  // Fires this coil or lights this lamp. Does it work?
  | energize(Text)
  // Puts a voltmeter on this point. Does power reach it, other than through a load?
  | power_at(Text)
  // With the power off, puts a meter on these two points. Is there a path with no load in it?
  | continuity(Text, Text)

pub type Reading = yes | no

// What's wrong with a question that the library was asked.
pub type Mistake = unknown_load(Text) | unknown_point(Text) | unknown_fault(Text)

Mistake is Shown {
  fn text(self) -> Text { @message() }
}

// Returns the mistake in words, for the restorer.
export fn Mistake.message(self) -> Text {
  match self {
    :unknown_load(name) => "there's no load named {name}"
    :unknown_point(name) => "there's no point named {name}"
    :unknown_fault(part) => "there's no part named {part} that can have that fault"
  }
}
