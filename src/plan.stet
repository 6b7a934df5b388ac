// Compares a provider's records with the office's address, and works out the edits.
import addr { Addr }
import json { Json }
import ./address { PublicAddress }
import ./name { HostName, Target }

// A record as its provider spells it.
pub data Record { id: Text, name: Text, kind: Text, content: Text?, comment: Text? = none }
pub Record is Json { kind as "type" }

pub type Edit = create(PublicAddress) | update(id: Text, PublicAddress) | delete(id: Text)

// An edit that was sent. It may be an earlier version's, whose address no longer counts as public.
pub type PastEdit = create(Addr) | update(id: Text, Addr) | delete(id: Text)

pub fn Edit.past(self) -> PastEdit {
  match self {
    :create(to) => :create(to)
    :update(id, to) => :update(id, to)
    :delete(id) => :delete(id)
  }
}

// What a provider holds for one target. Records with `mark` as their comment are the worker's.
pub data Listing { target: Target, mark: Text, records: Records }

// More records than DNS can serve for one name, so a listing never has to be pieced together from
// pages that shift while they're read.
pub const max_records = 5000

// An edit names its record by id, so it could reach the wrong one of two that shared an id. The
// size is tested first, since comparing the ids takes its square.
pub type Records = List<Record>
  where it.size <= max_records and every i in 0..it.size {
    every j in 0..i { it[i].id != it[j].id }
  }

// Whether someone who looks the target up may be answered by this record.
fn Listing.answers(self, record: Record) -> Bool {
  HostName.parse(record.name) == @target.host
    and (record.kind == @target.family.record_type or record.kind == "CNAME")
}

fn Listing.owns(self, record: Record) -> Bool {
  @answers(record) and record.kind != "CNAME" and record.comment == @mark
}

fn Listing.points_at(self, record: Record, wanted: Addr) -> Bool {
  @answers(record)
    and record.kind != "CNAME"
    and record.content is some(text)
    and address.parse(text) == wanted
}

// The fewest edits after which none of the worker's records has another address, and the target
// has this one. Nothing is created beside someone else's record, which would split its traffic.
pub fn Listing.edits(self, wanted: PublicAddress) -> List<Edit> {
  claim every change in result { @allows(change, wanted) }

  // An edit mends one record, so no plan could be shorter.
  claim result.size
    == if @records.any(record => @is_address_record(record) or @is_alias(record)) {
      @records.count(record => @is_ours_and_stale(record, wanted))
    } else {
      1
    }

  // None of the worker's records is left with another address.
  claim every record in @records {
    if @is_ours_and_stale(record, wanted) {
      result.has(:update(record.id, wanted)) or result.has(:delete(record.id))
    }
  }

  // The name has the address from the first edit on, so the plan can be cut short anywhere.
  claim every sent in 1..=result.size { @has_address_after(result[..sent], wanted) }

  if not @records.any(record => @answers(record)) { return [:create(wanted)] }

  var edits = List<Edit>(), has_address = @records.any(record => @points_at(record, wanted))

  // The position of a record that has the address, or that the first edit gives it to.
  spec var keeper = @records.find_where(record => @points_at(record, wanted)) else 0
  for at, record in @records {
    invariant edits.size == @records[..at].count(seen => @is_ours_and_stale(seen, wanted))
    invariant has_address or edits.is_empty()
    invariant if has_address {
      0 <= keeper < @records.size
        and @is_address_record(@records[keeper])
        and not edits.has(:delete(@records[keeper].id))
        and (@records[keeper].has_address(wanted)
          or (keeper < at and edits.size > 0 and edits[0] == :update(@records[keeper].id, wanted)))
    }

    if @owns(record) and not @points_at(record, wanted) {
      // Providers refuse two records with one address, so a spare one is deleted.
      edits.push(if has_address { :delete(record.id) } else { :update(record.id, wanted) })
      spec keeper = if has_address { keeper } else { at }
      has_address = true
    }
  }

  edits
}

// Whether an edit that was sent toward this address is still to come. A new plan can't tell, since
// the records' order decides which of them it updates.
pub fn Listing.lacks(self, change: PastEdit, wanted: Addr) -> Bool {
  claim result == @has_yet_to_show(change, wanted)

  match change {
    :create(_) => not @records.any(record => @answers(record))
    :update(id, _) | :delete(id) =>
      @records.any(record => record.id == id and @owns(record) and not @points_at(record, wanted))
  }
}

// What an edit may do. The spec functions here use none of the planner's helpers, so that a slip in
// one of those can't change the claims too.
pub spec fn Listing.allows(self, change: Edit, wanted: Addr) -> Bool {
  match change {
    :create(to) => to == wanted and @is_vacant()
    :update(id, to) => to == wanted and @may_change(id, wanted)
    :delete(id) => @may_change(id, wanted)
  }
}

// What the edit was to mend is still there.
pub spec fn Listing.has_yet_to_show(self, change: PastEdit, wanted: Addr) -> Bool {
  match change {
    :create(_) => @is_vacant()
    :update(id, _) | :delete(id) => @may_change(id, wanted)
  }
}

spec fn Listing.is_vacant(self) -> Bool {
  every record in @records { not @is_address_record(record) and not @is_alias(record) }
}

spec fn Listing.may_change(self, id: Text, wanted: Addr) -> Bool {
  (any record in @records { record.id == id }) and every record in @records {
    if record.id == id { @is_ours_and_stale(record, wanted) }
  }
}

// Whether the name has a record with this address, once the provider has carried out these edits.
pub spec fn Listing.has_address_after(self, edits: [Edit], wanted: PublicAddress) -> Bool {
  edits.has(:create(wanted)) or any record in @records {
    @is_address_record(record)
      and not edits.has(:delete(record.id))
      and (record.has_address(wanted) or edits.has(:update(record.id, wanted)))
  }
}

spec fn Listing.is_ours_and_stale(self, record: Record, wanted: Addr) -> Bool {
  record.comment == @mark and @is_address_record(record) and not record.has_address(wanted)
}

spec fn Record.has_address(self, wanted: Addr) -> Bool {
  @content is some(text) and address.parse(text) == wanted
}

spec fn Listing.is_address_record(self, record: Record) -> Bool {
  HostName.parse(record.name) == @target.host and record.kind == @target.family.record_type
}

spec fn Listing.is_alias(self, record: Record) -> Bool {
  HostName.parse(record.name) == @target.host and record.kind == "CNAME"
}

// The name has a record with this address, none with another, and no CNAME.
pub spec fn Listing.shows_only(self, wanted: Addr) -> Bool {
  (any record in @records { @is_address_record(record) }) and every record in @records {
    not @is_alias(record) and (if @is_address_record(record) { record.has_address(wanted) })
  }
}

// Whether the target leads to this address and nowhere else.
pub fn Listing.is_current(self, wanted: Addr) -> Bool {
  claim result == @shows_only(wanted)

  @records.any(record => @answers(record))
    and @records.all(record => not @answers(record) or @points_at(record, wanted))
}
