// What the library concludes from a restorer's observations.

import ./faults { Fault }

pub type Verdict =
  // There's a test to do next. Until a result is abnormal, the machine may still be sound.
  | keep_testing
  // Every result is normal, and that rules out every single fault.
  | nothing_wrong
  // Something is wrong, and no single fault explains it. No part is blamed.
  | unexplained
  // Every result is normal, so there may be no fault at all. The suspects aren't ruled out, and
  // no offered test separates them. `Machine.symptoms` lists the tests that would settle it.
  | unconfirmed
  // Something is wrong, and just one single fault explains it.
  | found
  // Something is wrong, and several single faults explain it that no offered test separates.
  | tied

pub data Diagnosis {
  verdict: Verdict,
  // Every single fault that agrees with all of the observations.
  suspects: List<Fault>,
  // The position among the offers of the test that best divides the suspects for its effort, if
  // any of them divides them.
  next: Size?,
}

// A symptom is a result that a sound machine wouldn't give.
pub table verdict_for(has_next: Bool, has_symptom: Bool, suspect_count: Size) -> Verdict {
  true  | _     | _ => :keep_testing
  false | false | 0 => :nothing_wrong
  false | false | _ => :unconfirmed
  false | true  | 0 => :unexplained
  false | true  | 1 => :found
  false | true  | _ => :tied
}
