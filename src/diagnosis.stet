// What the library concludes from a restorer's observations.

import ./faults { Fault }

pub type Verdict =
  // Every result is normal, and that rules out every single fault.
  | nothing_wrong
  // Something is wrong, and no single fault explains it. No part is blamed.
  | unexplained
  // Every result is normal, so there may be no fault at all. The suspects aren't ruled out.
  | unconfirmed
  // Something is wrong, and just one single fault explains it.
  | found
  // Something is wrong, and several single faults explain it.
  | tied

pub data Diagnosis {
  verdict: Verdict,
  // Every single fault that agrees with all of the observations.
  suspects: List<Fault>,
}

// A symptom is a result that a sound machine wouldn't give.
pub table verdict_for(has_symptom: Bool, suspect_count: Size) -> Verdict {
  false | 0 => :nothing_wrong
  false | _ => :unconfirmed
  true  | 0 => :unexplained
  true  | 1 => :found
  true  | _ => :tied
}
