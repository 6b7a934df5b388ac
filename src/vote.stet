// Decides what the office's address is from one round of the witnesses' answers.
import addr { Addr }
import ./address { Family, PublicAddress, family_of }

pub type Verdict = agreed(PublicAddress) | not_public(Addr) | no_majority

pub Verdict is Shown {
  fn text(self) -> LogLine {
    match self {
      :agreed(winner) => "a majority sees {winner}"
      :not_public(winner) => "a majority sees {winner}, which isn't public"
      :no_majority => "no address has a majority"
    }
  }
}

// `votes` has an entry for each configured witness, which is none if it gave no address. So a
// silent witness counts against every address.
pub fn decide(family: Family, votes: [Addr?]) -> Verdict {
  claim if result is :agreed(winner) {
    2 * votes.count(vote => vote == some(winner)) > votes.size and family_of(winner) == family
  }

  claim if result is :agreed(winner) { not is_private(winner) }
  claim if result is :not_public(winner) { winner.scope() is not :public or is_private(winner) }
  claim if result is :no_majority {
    every vote in votes {
      if vote is some(loser) and family_of(loser) == family {
        2 * votes.count(other => other == some(loser)) <= votes.size
      }
    }
  }

  for vote in votes {
    candidate = vote else continue
    if family_of(candidate) == family
        and 2 * votes.count(other => other == some(candidate)) > votes.size {
      return :agreed(PublicAddress.of(candidate) else return :not_public(candidate))
    }
  }

  :no_majority
}

pub fn Verdict.address(self) -> PublicAddress? {
  if self is :agreed(winner) { winner } else { none }
}

// The ranges that would hurt most if they were published, written without the library's help.
pub spec fn is_private(candidate: Addr) -> Bool {
  match candidate {
    :v4(n) => is_private_v4(n)
    :v6(high, low) => high >= 0xfc00_0000_0000_0000
      or (high == 0 and low <= 1)
      or (high == 0x0064_ff9b_0000_0000 and low <= 0xffff_ffff)  // 64:ff9b::/96
      or (high == 0
        and 0xffff_0000_0000 <= low <= 0xffff_ffff_ffff
        and is_private_v4(Int(low) - 0xffff_0000_0000))
  }
}

spec fn is_private_v4(n: Int) -> Bool {
  0x0a00_0000 <= n <= 0x0aff_ffff  // 10.0.0.0/8
    or 0x6440_0000 <= n <= 0x647f_ffff  // 100.64.0.0/10
    or 0x7f00_0000 <= n <= 0x7fff_ffff  // 127.0.0.0/8
    or 0xa9fe_0000 <= n <= 0xa9fe_ffff  // 169.254.0.0/16
    or 0xac10_0000 <= n <= 0xac1f_ffff  // 172.16.0.0/12
    or 0xc0a8_0000 <= n <= 0xc0a8_ffff  // 192.168.0.0/16
}
