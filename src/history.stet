// What a dyndns2 service has been sent and has refused, and what that allows next.
import addr { Addr }
import backoff
import ./address { PublicAddress }
import ./config { Timing }
import ./dyndns { Outcome }
import ./name { HostName }
import ./resolver { Sighting }

// A halt is kept as its cause, in words.
pub data History {
  last_updates: Map<HostName, Update> = Map(),
  name_halts: Map<HostName, Text> = Map(),
  entry_halt: Text? = none,
  paused_until: MonotonicTime? = none,
}

// An update that the service carried out, or may have. With no `doubt`, it was accepted.
pub data Update { address: Addr, ended_at: MonotonicTime, doubt: Doubt? }

// `in_a_row` counts the updates with this address whose outcome is unknown.
pub data Doubt { reason: Text, in_a_row: Int }

pub type UpdateStep = halted | blocked | current | wait(until: MonotonicTime) | send

pub fn History.halt(self, host: HostName) -> Text? { @name_halts.get(host) else @entry_halt }

pub fn History.without_halts(self) -> History {
  claim result.last_updates == @last_updates and result.paused_until == @paused_until

  History { ..self, name_halts: Map(), entry_halt: none }
}

pub fn History.next_step(
  self,
  host: HostName,
  sighting: Sighting,
  wanted: PublicAddress,
  timing: Timing,
  now: MonotonicTime,
) -> UpdateStep {
  claim if result is :send {
    @allows(host, wanted, timing, now) and sighting is not :foreign
  }

  // A name that's ours is current just if DNS shows the address, and that can't be a cached answer
  // from before its last update.
  claim if result is not :halted | :blocked {
    (result is :current) == (sighting == :one(wanted) and @has_no_other_update(host, wanted))
  }

  // A name is left alone only for cause, and a new address never waits for an accepted one.
  claim (result is :halted) == (@name_halts.has(host) or @entry_halt is not none)
  claim if result is :blocked { sighting is :foreign }
  claim if result is :wait(until) {
    now < until
      and @last_updates.get(host) is some(latest)
      and (latest.address == wanted or latest.doubt is not none)
      and until <= latest.ended_at + max(timing.repeat_after, timing.resend_after)
  }

  if @halt(host) is not none { return :halted }
  if sighting is :foreign { return :blocked }

  is_in_dns = sighting == :one(wanted)
  latest = @last_updates.get(host) else return if is_in_dns { :current } else { :send }
  if is_in_dns and latest.is_accepted(wanted) { return :current }

  until = latest.ended_at + (latest.wait_before(wanted, timing) else return :send)
  if now < until { :wait(until) } else { :send }
}

// What a service would lock the worker out for. This uses none of the code's helpers.
pub spec fn History.allows(
  self,
  host: HostName,
  wanted: PublicAddress,
  timing: Timing,
  now: MonotonicTime,
) -> Bool {
  not @name_halts.has(host) and @entry_halt is none and match @last_updates.get(host) {
    none => true
    some(latest) if latest.doubt is none =>
      latest.address != wanted or now >= latest.ended_at + timing.repeat_after
    some(latest) => now >= latest.ended_at + timing.resend_after
  }
}

pub spec fn History.has_no_other_update(self, host: HostName, wanted: Addr) -> Bool {
  if @last_updates.get(host) is some(latest) { latest.address == wanted and latest.doubt is none }
}

pub fn Update.is_accepted(self, wanted: PublicAddress) -> Bool {
  @doubt is none and @address == wanted
}

// How long after this update another may go.
fn Update.wait_before(self, wanted: PublicAddress, timing: Timing) -> Duration? {
  match @doubt {
    none if @address == wanted => timing.repeat_after
    none => none
    some(doubt) if @address == wanted => max(
      timing.resend_after,
      backoff.delay_after(doubt.in_a_row, timing.resend_after, timing.repeat_after),
    )
    some(_) => timing.resend_after
  }
}

pub fn History.note(
  edit self,
  host: HostName,
  address: PublicAddress,
  outcome: Outcome,
  ended_at: MonotonicTime,
) {
  // An update becomes its name's last just if it wasn't turned down.
  claim if outcome is :accepted | :unknown(_) {
    @last_updates.get(host) is some(latest)
      and latest.address == address
      and latest.ended_at == ended_at
      and (latest.doubt is none) == (outcome is :accepted)
  } else {
    @last_updates.get(host) == (old @last_updates).get(host)
  }

  claim every other: HostName {
    if other != host { @last_updates.get(other) == (old @last_updates).get(other) }
  }

  // Every refusal halts what it should and no more, and no reply lifts a halt.
  claim (@entry_halt is not none) == (old @entry_halt is not none or outcome is :halts_entry(_))
  claim every each: HostName {
    @name_halts.has(each)
      == ((old @name_halts).has(each) or (each == host and outcome is :halts_name(_)))
  }

  match outcome {
    :accepted => @last_updates[host] = Update { address, ended_at, doubt: none }
    :unknown(reason) => {
      doubt = Doubt { reason, in_a_row: @doubts_about(host, address) + 1 }
      @last_updates[host] = Update { address, ended_at, doubt }
    }
    :turned_down => {}
    :halts_name(reply) => @name_halts[host] = "the service answered {reply}"
    :halts_entry(reply) => @entry_halt = "the service answered {reply}"
  }
}

fn History.doubts_about(self, host: HostName, address: PublicAddress) -> Int {
  latest = @last_updates.get(host) else return 0
  if latest.address == address and latest.doubt is some(doubt) { doubt.in_a_row } else { 0 }
}
