// One provider entry's limit and pauses, which outlast a run.
import ./board { Board }
import ./config { Account }
import ./http_reply
import ./ledger { Ledger }
import ./pacer { Pacer }

pub type Quota { name: Text, pub pacer: Pacer, ledger: Ledger }

pub fn Quota.new(folder: Path, account: Account) -> Quota {
  Quota {
    name: account.name,
    pacer: Pacer.new(account.limit),
    ledger: Ledger.new(folder, account.name, account.limit),
  }
}

// Carries on with the count of earlier runs. Saving it at once dates what they had reserved, which
// every later start would otherwise count anew.
pub fn Quota.carry_on_with_count(edit self) {
  @pacer.carry_on(@ledger.earlier_calls(@pacer.calls.limit))
  @ledger.settle(@pacer.calls)
}

// Carries on with a pause that an earlier run began. The date may have been set back since then.
pub fn Quota.carry_on_with_pause(edit self, left: Duration) {
  if left > 0s { @pause(min(left, http_reply.longest_pause)) }
}

// Makes sure that the next run would know of this many more calls.
pub fn Quota.reserve(edit self, requests: Int) { @ledger.reserve(requests, @pacer.calls) }

pub fn Quota.count_request(edit self, now: MonotonicTime) {
  @pacer.count_request(now)
  @ledger.count_request(now)
}

pub fn Quota.pause(edit self, asked: Duration?) {
  length = @pacer.note_throttle(asked, Clock.monotonic())
  Board.note_pause(@name, Clock.now() + length)
  Log.line("provider {@name} is throttling, so it's left alone for {length}")
}

// Gives back the calls that are still reserved, as the run ends.
pub fn Quota.close(edit self) {
  as_cleanup(() => @ledger.settle(@pacer.calls)) catch e {
    Log.line("can't save the count of calls to {@name}: {e}")
  }
}
