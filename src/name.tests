expect HostName.parse("VPN.Example.com.") == HostName("vpn.example.com")
expect HostName.parse("*.example.com") == HostName("*.example.com")

test "what DNS can't hold isn't a host name" {
  expect HostName.parse(each("", ".", "a..b", "a.b..", "a b", "a.*.b", "é.example")) is none
  expect HostName.parse("a".repeat(63)) is not none and HostName.parse("a".repeat(64)) is none
  expect HostName.parse("a.".repeat(127)) is not none and HostName.parse("a.".repeat(128)) is none
}
