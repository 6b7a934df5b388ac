// What one family's rounds have come to so far, and how bad ones are ridden out.
import ./address { PublicAddress }
import ./vote { Verdict }

pub type GraceRounds = Int where 0 <= it <= 100

// Names show their states for `address`. It's published only while the latest round agrees on it.
// A round is bad if no address has a majority, and `bad_rounds` counts those in a row.
pub data Standing { address: PublicAddress? = none, bad_rounds: Int = 0 }

pub fn Standing.after(self, verdict: Verdict, grace_rounds: GraceRounds) -> Standing {
  if verdict is not :no_majority { return Standing { address: verdict.address() } }

  bad_rounds = @bad_rounds + 1
  Standing { address: if bad_rounds <= grace_rounds { @address } else { none }, bad_rounds }
}
