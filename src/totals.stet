// Adds a build's lines up into the overhead, each member's charge, and what's held against each.
import server/store
import ./build { Build }
import ./holds { Holder }
import ./ledger { Line }
import ./usage { needed_bytes, needed_bytes_before }

// `counted` is the part of `bytes` that isn't excused. `held` pays for what others are excused.
pub data Charge { bytes: Size = 0, counted: Size = 0, held: Size = 0 } where counted <= bytes

// What has to fit the member's allowance.
pub fn Charge.used(self) -> Int { @counted + @held }

pub type Totals {
  pub readonly reachable: Size = 0,
  pub readonly overhead: Size = 0,
  // It has no default, so that totals without holds can't be read.
  pub readonly reserve_held: Size,
  pub readonly charges: Map<Text, Charge> = Map(),
}
  claim @overhead + @charges.values().sum(charge => charge.bytes) == @reachable

  // Every reachable byte comes out of one allowance, or the reserve.
  claim @overhead + @reserve_held + @charges.values().sum(charge => charge.counted + charge.held)
    == @reachable

pub Totals is store.Row

pub fn Totals.new() -> Totals { Totals { reserve_held: 0 } }

pub fn Totals.charge(self, member: Str) -> Charge { @charges.get(member) else Charge {} }

pub fn Totals.held(self, holder: Holder) -> Size {
  match holder {
    :reserve => @reserve_held
    :member(name) => @charge(name).held
  }
}

// What has to fit the holder's allowance.
pub fn Totals.used(self, holder: Holder) -> Int {
  match holder {
    :reserve => @overhead + @reserve_held
    :member(name) => @charge(name).used()
  }
}

// Whether these are the totals of those lines.
pub spec fn Totals.are_of(self, lines: [Line]) -> Bool {
  opaque
  @reachable == lines.sum(line => if line.is_reachable() { line.size } else { 0 })
    and @overhead == lines.sum(line => if line.is_common { line.size } else { 0 })
    and (every holder: Holder {
      @held(holder) == lines.sum(line => line.holds.against(holder))
    })
    and every member: Text {
      @charge(member).bytes == lines.sum(line => line.share_of(member)?.bytes else 0)
        and @charge(member).counted == lines.sum(line => line.share_of(member)?.counted() else 0)
    }
}

pub fn add_up(lines: [Line]) -> Totals {
  claim result.are_of(lines)

  var totals = Totals()
  for line in lines { totals.add(line) }
  totals
}

fn Totals.add(edit self, line: Line) {
  claim @reachable == old @reachable + if line.is_reachable() { line.size } else { 0 }
  claim @overhead == old @overhead + if line.is_common { line.size } else { 0 }
  claim every member: Text {
    @charge(member).bytes == (old self).charge(member).bytes + (line.share_of(member)?.bytes else 0)
  }

  claim every member: Text {
    @charge(member).counted
      == (old self).charge(member).counted + (line.share_of(member)?.counted() else 0)
  }

  claim every holder: Holder {
    @held(holder) == (old self).held(holder) + line.holds.against(holder)
  }

  if line.is_reachable() { @reachable += line.size }
  if line.is_common { @overhead += line.size }
  for at, share in line.shares {
    invariant @charges.values().sum(charge => charge.bytes)
      == (old @charges).values().sum(charge => charge.bytes)
        + line.shares[..at].sum(done => done.bytes)
    invariant every member: Text {
      was = (old @charges).get(member) else Charge {}
      now = @charges.get(member) else Charge {}
      if line.shares.find_where(each => each.member == member) is some(rank) and rank < at {
        now.bytes == was.bytes + line.shares[rank].bytes
          and now.counted == was.counted + line.shares[rank].counted()
      } else {
        now == was
      }
    }

    edit charge = @charges.get_or_insert(share.member, Charge {})
    charge = Charge {
      ..charge,
      bytes: charge.bytes + share.bytes,
      counted: charge.counted + share.counted(),
    }
  }

  for hold in line.holds.list {
    match hold.holder {
      :reserve => @reserve_held += hold.bytes
      :member(name) => @charges.get_or_insert(name, Charge {}).held += hold.bytes
    }
  }
}

pub fn Totals.pass_hold_to_reserve(edit self, member: Str) {
  require @charge(member).bytes == 0

  if @charges.swap_remove(member) is some(charge) { @reserve_held += charge.held }
}

// The total that the charges and the overhead add up to is the size of all that's reachable.
pub proof fn total_is_the_reachable_bytes(build: Build, earlier: [Line]) {
  claim if ledger.divide(build) returns divided {
    if ledger.excuse(divided, earlier) returns excused {
      if add_up(excused) returns totals { totals.reachable == needed_bytes(build, []) }
    }
  }

  lines = ledger.excuse(ledger.divide(build), earlier)
  lines_are_needed(build, lines, lines.size)
}

pub proof fn lines_are_needed(build: Build, lines: [Line], end: Int) {
  require 0 <= end <= lines.size, every at, line in lines { line.is_for(build, at) }
  claim lines[..end].sum(line => if line.is_reachable() { line.size } else { 0 })
    == needed_bytes_before(build, [], end)

  if end > 0 { lines_are_needed(build, lines, end - 1) }
}

// Going through any list of names that has everyone who is charged finds every charge once.
pub proof fn charges_add_up(totals: Totals, names: [Text]) {
  require names.all_distinct(name => name)
  require every name: Text { names.has(name) or totals.charge(name).bytes == 0 }
  claim names.sum(name => totals.charge(name).bytes)
    == totals.charges.values().sum(charge => charge.bytes)

  entries = totals.charges.entry_list()
  entries_add_up(entries, names)
}

spec fn bytes_in(entries: [MapEntry<Text, Charge>], name: Text) -> Int {
  entries.first_where(entry => entry.key == name)?.value.bytes else 0
}

proof fn entries_add_up(entries: [MapEntry<Text, Charge>], names: [Text]) {
  require names.all_distinct(name => name), entries.all_distinct(entry => entry.key)
  require every entry in entries { names.has(entry.key) or entry.value.bytes == 0 }
  decreases entries.size
  claim names.sum(name => bytes_in(entries, name)) == entries.sum(entry => entry.value.bytes)

  if entries.last() is some(last) {
    rest = entries[..entries.size - 1]
    entries_add_up(rest, names)
  }
}
