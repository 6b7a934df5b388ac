// What one family's rounds have come to so far, and how bad ones are ridden out.
import ./address { PublicAddress }
import ./vote { Verdict }

pub type GraceRounds = Int where 0 <= it <= 100

// Names show their states for `address`. It's published only while the latest round agrees on it.
// A round is bad if no address has a majority, and `bad_rounds` counts those in a row.
pub data Standing { address: PublicAddress? = none, bad_rounds: Size = 0 }

pub fn Standing.after(self, verdict: Verdict, grace_rounds: GraceRounds) -> Standing {
  claim result.bad_rounds == if verdict is :no_majority { @bad_rounds + 1 } else { 0 }
  claim if verdict is :agreed(winner) { result.address == winner }
  claim if verdict is :not_public(_) or result.bad_rounds > grace_rounds { result.address is none }

  // A bad round never brings an address back, or puts another in its place.
  claim if verdict is :no_majority { result.address is none or result.address == @address }

  if verdict is not :no_majority { return Standing { address: verdict.address() } }

  bad_rounds = @bad_rounds + 1
  Standing { address: if bad_rounds <= grace_rounds { @address } else { none }, bad_rounds }
}

// The address that a family's names are compared with. Only an agreed one may be published. In a
// grace, it's the last that was agreed, and it's only shown.
pub type Goal = agreed(PublicAddress) | in_grace(PublicAddress)

// The address that names show their states for.
pub fn Goal.shown(self) -> PublicAddress {
  match self {
    :agreed(address) | :in_grace(address) => address
  }
}
