const office: PublicAddress = :v4(0x0808_0808)
const vpn = Target { host: HostName("vpn.example.com"), family: :ipv4 }

fn ours(id: Str, content: Str) -> Record {
  Record { id, name: "vpn.example.com", kind: "A", content, comment: "mine" }
}

fn theirs(id: Str, content: Str) -> Record { Record { ..ours(id, content), comment: none } }
fn listing(records: [Record]) -> Listing { Listing { target: vpn, mark: "mine", records } }

test "a missing record is created, and a stale one is updated in place" {
  expect listing([]).edits(office) == [:create(office)]
  expect listing([ours("1", each("9.9.9.9", "junk"))]).edits(office) == [:update("1", office)]
  expect not listing([]).is_current(office)
}

test "another spelling of the address or of the name needs no edit" {
  record = ours("1", each("8.8.8.8", "008.008.008.008", "::FFFF:808:808"))
  held = listing([Record { ..record, name: "VPN.example.com." }, ours("2", "8.8.8.8")])
  expect held.edits(office) == [] and held.is_current(office)
}

test "spare stale records are deleted, but only once the name has the address" {
  expect listing([ours("1", "9.9.9.9"), ours("2", "1.1.1.1")]).edits(office)
    == [:update("1", office), :delete("2")]
  expect listing([ours("1", "9.9.9.9"), ours("2", "8.8.8.8")]).edits(office) == [:delete("1")]
}

test "someone else's record is neither changed nor joined" {
  held = listing([
    each(
      theirs("1", "9.9.9.9"),
      Record { ..ours("1", "9.9.9.9"), comment: "mine too" },
      Record { ..ours("1", "example.net"), kind: "CNAME" },
    ),
  ])
  expect held.edits(office) == [] and not held.is_current(office)
}

test "a name isn't current while anything there leads elsewhere" {
  other = each(theirs("2", "9.9.9.9"), ours("2", "junk"), Record {
    ..theirs("2", "8.8.8.8"),
    kind: "CNAME",
  })

  expect listing([ours("1", "8.8.8.8")]).is_current(office)
  expect not listing([ours("1", "8.8.8.8"), other]).is_current(office)
}

test "records of other names and types are ignored, even with the mark" {
  held = listing([
    Record { ..ours("1", "9.9.9.9"), name: "www.example.com" },
    Record { ..ours("2", "2a00::1"), kind: "AAAA" },
    Record { ..ours("3", "8.8.8.8"), kind: "TXT" },
  ])
  expect held.edits(office) == [:create(office)]
}

data Held { is_ours: Bool, is_right: Bool }

test "the edits finish the job, each is needed, and other records survive" (drawn: List<Held>) {
  var records = List<Record>()
  for id, held in drawn {
    content = if held.is_right { "8.8.8.8" } else { "9.9.9.9" }
    records.push(if held.is_ours { ours("{id}", content) } else { theirs("{id}", content) })
  }

  before = listing(records)
  edits = before.edits(office)
  for change in edits {
    match change {
      :create(to) => records.push(ours("new", "{to}"))
      :update(id, to) => for edit record in records {
        if record.id == id { record.content = "{to}" }
      }
      :delete(id) => records.retain(record => record.id != id)
    }

    expect records.any(record => record.content == "8.8.8.8")
  }

  // One edit mends one record, so no plan can be shorter than this.
  needed = if drawn.is_empty() {
    1
  } else {
    drawn.count(held => held.is_ours and not held.is_right)
  }

  expect edits.size == needed
  expect records.all(record => record.comment is none or record.content == "8.8.8.8")
  expect records.filter(record => record.comment is none)
    == before.records.filter(record => record.comment is none)
  expect listing(records).edits(office) == []
}
