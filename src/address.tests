test "every spelling of an IPv4 address is the same address" {
  spelling = each(
    "93.184.216.34",
    " 93.184.216.34\r\n",
    "093.184.216.034",
    "::ffff:93.184.216.34",
    "::ffff:093.184.216.034",
    "[::FFFF:5DB8:D822]",
  )
  expect parse(spelling) == :v4(0x5db8_d822)
}

test "every spelling of an IPv6 address is the same address" {
  spelling = each(
    "2a00:1450::ab",
    "2A00:1450::AB\n",
    "[2a00:1450::ab]",
    "2a00:1450:0:0::0.0.0.171",
    "2a00:1450:0000:0000:0000:0000:0000:00ab",
  )
  expect parse(spelling) == :v6(0x2a00_1450_0000_0000, 0xab)
}

test "other text is no address" {
  text = each(
    "",
    "[]",
    "<html>",
    "1.2.3",
    "1.2.3.",
    "1.2.3.4.5",
    "1.2.3.256",
    "1.2.3.+4",
    "0x8.8.8.8",
    "0010.0.0.1",
    "1.2.3.4, 5.6.7.8",
    "1.2.3.4/32",
    "[2a00::1",
    "fe80::1%eth0",
    "1.2.3.4.5.6.7.8.9.10.11.12.13.14.15.16",
  )
  expect parse(text) is none
}

test "an address reads back from the text that's published" (address: Addr) {
  expect parse("{address}") == address.unmapped()
}

test "padding changes nothing" (octets: [u8; 4]) {
  expect parse(octets.map(octet => Int(octet).zero_pad(3)).join(".")) == addr.from_bytes(octets)
}

data Group { value: u16, is_padded: Bool, is_upper: Bool }
type Position = Int where 0 <= it <= 8

test "case, padding and `::` change nothing in IPv6" (
  groups: [Group; 8],
  gap_from: Position,
  gap_to: Position,
) {
  var octets = List<u8>(), spellings = List<Text>()
  for at, group in groups {
    value = if gap_from <= at < gap_to { 0 } else { group.value }
    octets.put_be16(value)
    digits = Int(value).hex(if group.is_padded { 4 } else { 1 })
    spellings.push(if group.is_upper { digits.upper_ascii() } else { digits })
  }

  expected = addr.from_bytes(octets)?.unmapped()
  expect parse(spellings.join(":")) == expected
  if gap_from < gap_to {
    expect parse(spellings[..gap_from].join(":") + "::" + spellings[gap_to..].join(":")) == expected
  }
}
