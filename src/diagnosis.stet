// What the library concludes from a restorer's observations.

import ./faults { Fault }

// For `Machine.follow`, read "suspect" for "single fault". Only that gives the last two.
pub type Verdict =
  // There's a test to do next. Until a result is abnormal, the machine may still be sound.
  | keep_testing
  // Every result is normal, and that rules out every single fault.
  | nothing_wrong
  // Something is wrong, and no single fault explains it. No part is blamed.
  | unexplained
  // Every result is normal, so there may be no fault at all. The suspects aren't ruled out, and
  // no offered test separates them. `Machine.symptoms` lists the tests that would settle it.
  | unconfirmed
  // Something is wrong, and just one single fault explains it.
  | found
  // Something is wrong, and several single faults explain it that no offered test separates.
  | tied
  // The only suspect is the empty one, but a test that failed hasn't passed since.
  | retest
  // The only suspect is the empty one, and each test that failed has passed since.
  | repaired

pub data Diagnosis {
  verdict: Verdict,
  // Every single fault that agrees with all of the observations.
  suspects: List<Fault>,
  // The position among the offers of the test that best divides the suspects for its effort, if
  // any of them divides them.
  next: Size?,
}

// How a machine stands at the end of a log.
pub data Progress {
  verdict: Verdict,
  // What each of the smallest explanations leaves after all of the repairs, which may be nothing.
  suspects: List<List<Fault>>,
  // As in `Diagnosis`.
  next: Size?,
  // How many faults each explanation has, repaired ones included. It's 0 if every result is normal,
  // or nothing within the limit explains them.
  fault_count: Size,
  // The position in the log of each test's latest observation, where that's abnormal.
  open_complaints: List<Size>,
  // The faults that all of the suspects have in common, in the order of `Machine.faults`. It's
  // empty if there are no suspects, or every result is normal. A later result can take one off it.
  ready_to_repair: List<Fault>,
}

// A symptom is a result that a sound machine wouldn't give. A machine is mended if its only suspect
// is the empty one, which takes a repair. A complaint is open until its test has passed.
pub table verdict_for(
  has_next: Bool,
  has_symptom: Bool,
  suspect_count: Size,
  is_mended: Bool,
  has_open_complaint: Bool,
) -> Verdict {
  true  | _     | _ | _     | _     => :keep_testing
  false | false | 0 | _     | _     => :nothing_wrong
  false | false | _ | _     | _     => :unconfirmed
  false | true  | 0 | _     | _     => :unexplained
  false | true  | 1 | false | _     => :found
  false | true  | 1 | true  | true  => :retest
  false | true  | 1 | true  | false => :repaired
  false | true  | _ | _     | _     => :tied
}

// Returns those of the faults that are in every suspect, or none if there are no suspects.
pub fn shared_faults(faults: [Fault], suspects: [List<Fault>]) -> List<Fault> {
  claim result
    == if suspects.is_empty() {
      []
    } else {
      faults.filter(fault => every suspect in suspects { suspect.has(fault) })
    }

  if suspects.is_empty() { return [] }
  proof filter_same(
    faults,
    fault => suspects.all(suspect => suspect.has(fault)),
    fault => every suspect in suspects { suspect.has(fault) },
  )
  faults.filter(fault => suspects.all(suspect => suspect.has(fault)))
}
