// Addresses are compared as numbers and never as text, so their spelling can't matter.
import addr { Addr }
import json { Json }

pub table Family | record_type: Str | record_number: Int {
  ipv4           | "A"              | 1
  ipv6           | "AAAA"           | 28
}

pub Family is Json

pub fn family_of(address: Addr) -> Family {
  if address is :v4(_) { :ipv4 } else { :ipv6 }
}

// An address that the internet can reach. Nothing else can be put in an edit.
pub type PublicAddress = Addr where is_public(it)

// The library judges NAT64's 64:ff9b::/96 by the IPv4 address inside, but only a network that has a
// translator of its own can reach it.
fn is_public(address: Addr) -> Bool {
  address.scope() is :public and address is not :v6(0x0064_ff9b_0000_0000, 0..=0xffff_ffff)
}

// Reads any usual spelling of an address. An IPv4 address in IPv6's mapped form is read as IPv4.
pub fn parse(text: Str) -> Addr? {
  trimmed = text.trim()
  bare = trimmed.strip_prefix("[")?.strip_suffix("]") else trimmed
  address = try (addr.parse(bare) else parse_padded(bare) else parse_padded_tail(bare))
  address.unmapped()
}

// Reads an IPv4 address such as 093.184.216.034, whose zeros are padding and don't mean octal.
fn parse_padded(text: Str) -> Addr? {
  var octets = List<u8>()
  for part in text.split('.') {
    if part.size > 3 { return none }
    octets.push(try u8.of(try part.parse_digits(10)))
  }

  if octets.size == 4 { addr.from_bytes(octets) } else { none }
}

// Reads an IPv6 address that ends in one of those, such as ::ffff:093.184.216.034.
fn parse_padded_tail(text: Str) -> Addr? {
  (head, tail) = text.cut_last(':')
  addr.parse("{head}:{try parse_padded(try tail)}")
}
