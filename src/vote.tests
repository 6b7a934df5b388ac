fn verdict(answers: [Str]) -> Verdict { decide(:ipv4, answers.map(text => address.parse(text))) }

test "more than half have to agree, however they spell it" {
  expect verdict(["8.8.8.8"]) == :agreed(:v4(0x0808_0808))
  expect verdict(["9.9.9.9", "8.8.8.8", "::ffff:8.8.8.8"]) == :agreed(:v4(0x0808_0808))
  expect verdict(["8.8.8.8", "8.8.8.8", "9.9.9.9", "9.9.9.9"]) == :no_majority
  expect verdict([]) == :no_majority
}

test "silent witnesses still count toward the total" {
  expect verdict(["8.8.8.8", "", ""]) == :no_majority
  expect verdict(["8.8.8.8", "8.8.8.8", "", ""]) == :no_majority
}

test "an address of the other family isn't a vote" {
  expect verdict(["2a00::1", "2a00::1", "8.8.8.8"]) == :no_majority
}

test "an address that isn't public is refused even if all agree" {
  text = each(
    "10.0.0.1",
    "172.31.255.255",
    "192.168.1.1",
    "100.64.0.1",
    "127.0.0.1",
    "169.254.1.1",
    "0.0.0.0",
    "224.0.0.1",
    "203.0.113.7",
    "::ffff:10.0.0.1",
    "010.000.000.001",
    "::1",
    "fd00::1",
    "fe80::1",
    "2002:c0a8:101::1",
    "64:ff9b::8.8.8.8",
    "64:ff9b::dfff:ffff",
    "64:ff9b:1::808:808",
    "::8.8.8.8",
    "::ffff:0:808:808",
  )
  seen = address.parse(text) else panic("it's an address")
  expect decide(family_of(seen), [seen, seen, seen]) == :not_public(seen)
}

type Choice = Int where 0 <= it <= 2

test "a majority always wins, in any order" (choices: List<Choice>) {
  answers: [Str] = ["", "8.8.8.8", "9.9.9.9"]
  var tally = [0; 3]
  for choice in choices { tally[choice] += 1 }
  winner = if tally[1] > tally[0] + tally[2] {
    1
  } else if tally[2] > tally[0] + tally[1] {
    2
  } else {
    0
  }

  expect verdict(choices.map(choice => answers[choice])).address() == address.parse(answers[winner])
}
