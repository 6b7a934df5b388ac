// The names that the worker keeps pointed at the office.
import json { Json }
import ./address { Family }

// A host name in its one spelling: lower case, with no final dot.
pub type HostName = distinct Text where is_host_name(it)

// A host's IPv4 and IPv6 records change separately, so each is a target of its own.
pub data Target { host: HostName, family: Family }

pub Target is Shown {
  fn text(self) -> Text { "{@host} {@family.record_type}" }
}

// A target at Cloudflare, whose API reaches records by their zone.
pub data ZonedTarget { zone: Text, host: HostName, family: Family }
pub ZonedTarget is Json

pub fn ZonedTarget.target(self) -> Target {
  claim result.host == @host and result.family == @family

  Target { host: @host, family: @family }
}

pub fn HostName.parse(text: Str) -> HostName? { HostName.of(text.trim_suffix(".").lower_ascii()) }

fn is_host_name(text: Str) -> Bool {
  text.size <= 253 and text.trim_prefix("*.").split('.').all(label => is_label(label))
}

fn is_label(label: Str) -> Bool {
  1 <= label.size <= 63 and label.bytes.all(byte => byte is 'a'..='z' | '0'..='9' | '-' | '_')
}
