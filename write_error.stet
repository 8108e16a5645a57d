// Why a plan to write failed, and how a log says so.

must not panic

import ./register_map { BadMap, Reading }
import ./setting { Fault }

pub type WriteError = bad_map(BadMap) | bad_change(BadChange)

pub data BadChange {
  name: Text,
  fault: Fault,
  // Whether the name is a flag's, for which `does_not_fit` and `missing_code` have other causes.
  is_flag: Bool,
}

pub fn blame(reading: Reading, fault: Fault) -> WriteError {
  :bad_change(BadChange { name: reading.name, fault, is_flag: reading.is_flag() })
}

WriteError is Shown {
  fn text(self) -> Text {
    match self {
      :bad_map(problem) => "bad register map: {problem}"
      :bad_change(bad) => "can't set {bad.name}: {describe(bad.fault, bad.is_flag)}"
    }
  }
}

table describe(fault: Fault, is_flag: Bool) -> Str {
  :unknown_name | _     => "the map has no such name"
  :not_writable | _     => "it isn't writable"
  :given_twice  | _     => "it's given twice"
  :too_wide     | _     => "it has more registers than the device takes in one write"
  :forbidden    | _     => "it's at a forbidden address"
  :out_of_range | _     => "the number is outside its range, or would be once it's rounded"
  :does_not_fit | false => "its registers can't hold the number"
  :does_not_fit | true  => "a flag takes only 1 or 0"
  :missing_code | false => "the number would be stored as a missing-value code"
  :missing_code | true  => "with its other bits, its register could be left holding a missing-value code"
}

// Returns a message for a log.
export fn write_error_text(problem: WriteError) -> Text { "{problem}" }
