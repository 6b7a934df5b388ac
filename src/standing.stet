// What one family's rounds have come to so far.
import ./vote { Verdict }

// A round is bad if no address has a majority, and `bad_rounds` counts those in a row.
pub data Standing { bad_rounds: Int = 0 }

pub fn Standing.after(self, verdict: Verdict) -> Standing {
  if verdict is not :no_majority { return Standing {} }
  Standing { bad_rounds: @bad_rounds + 1 }
}
