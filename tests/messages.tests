// The words that a restorer reads when something is refused.

import /src/readings { Mistake }
import /src/wiring { WiringProblem }

fn problem_words(problem: WiringProblem) -> Text {
  expect "{problem}" == problem.message()
  problem.message()
}

fn mistake_words(mistake: Mistake) -> Text {
  expect "{mistake}" == mistake.message()
  mistake.message()
}

test problem_words {
  :blank_name                   => "a part or a point has no name"
  :repeated_name("F1")          => "two parts are named F1"
  :same_ends("red")             => "both ends of red are at the same point"
  :no_pins("J1")                => "J1 has no pins"
  :short_circuit("50V", "row")  => "50V is wired straight to row"
  :unwired_load("knocker")      => "knocker isn't wired between a supply and ground"
  :unpowered_grid("board")      => "no supply reaches board, which powers the switch grid"
  :repeated_number(11)          => "two switches have the number 11"
  :unwired_switch("tilt")       => "tilt isn't wired from a column to a row"
  :same_place("tilt", "bumper") => "tilt and bumper have the same column and row"
}

test mistake_words {
  :unknown_switch(99)      => "there's no switch 99"
  :unknown_load("knocker") => "there's no load named knocker"
  :unknown_point("lug")    => "there's no point named lug"
  :unknown_fault("F9")     => "there's no part named F9 that can have that fault"
  :wrong_kind_of_reading   => "holding switches shows switches, and other tests show yes or no"
  :stuck_both_ways("tilt") => "tilt can't be stuck both open and closed"
  :unknown_part("F9")      => "there's no part named F9"
  :bad_limit(4)            => "the limit has to be 1, 2 or 3 faults, and not 4"
}
