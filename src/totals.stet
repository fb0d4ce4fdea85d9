// Adds a build's lines up into the overhead and each member's charge.
import server/store
import ./build { Build }
import ./ledger { Line }
import ./usage { needed_bytes, needed_bytes_before }

// `counted` is the part of `bytes` that isn't excused, and so has to fit the member's allowance.
pub data Charge { bytes: Size = 0, counted: Size = 0 } where counted <= bytes

pub type Totals {
  pub readonly reachable: Size = 0,
  pub readonly overhead: Size = 0,
  pub readonly charges: Map<Text, Charge> = Map(),
}
  claim @overhead + @charges.values().sum(charge => charge.bytes) == @reachable

pub Totals is store.Row

pub fn Totals.new() -> Totals { Totals {} }

pub fn Totals.charge(self, member: Str) -> Charge { @charges.get(member) else Charge {} }

// Whether these are the totals of those lines.
pub spec fn Totals.are_of(self, lines: [Line]) -> Bool {
  opaque
  @reachable == lines.sum(line => if line.is_reachable() { line.size } else { 0 })
    and @overhead == lines.sum(line => if line.is_common { line.size } else { 0 })
    and every member: Text {
      @charge(member).bytes == lines.sum(line => line.share_of(member)?.bytes else 0)
        and @charge(member).counted == lines.sum(line => line.share_of(member)?.counted() else 0)
    }
}

pub fn add_up(lines: [Line]) -> Totals {
  claim result.are_of(lines)

  var totals = Totals {}
  for line in lines { totals.add(line) }
  totals
}

fn Totals.add(edit self, line: Line) {
  claim @reachable == old @reachable + if line.is_reachable() { line.size } else { 0 }
  claim @overhead == old @overhead + if line.is_common { line.size } else { 0 }
  claim every member: Text {
    @charge(member).bytes == (old self).charge(member).bytes + (line.share_of(member)?.bytes else 0)
  }

  claim every member: Text {
    @charge(member).counted
      == (old self).charge(member).counted + (line.share_of(member)?.counted() else 0)
  }

  if line.is_reachable() { @reachable += line.size }
  if line.is_common { @overhead += line.size }
  for at, share in line.shares {
    invariant @charges.values().sum(charge => charge.bytes)
      == (old @charges).values().sum(charge => charge.bytes)
        + line.shares[..at].sum(done => done.bytes)
    invariant every member: Text {
      was = (old @charges).get(member) else Charge {}
      now = @charges.get(member) else Charge {}
      if line.shares.find_where(each => each.member == member) is some(rank) and rank < at {
        now.bytes == was.bytes + line.shares[rank].bytes
          and now.counted == was.counted + line.shares[rank].counted()
      } else {
        now == was
      }
    }

    edit charge = @charges.get_or_insert(share.member, Charge {})
    charge = Charge { bytes: charge.bytes + share.bytes, counted: charge.counted + share.counted() }
  }
}

// The total that the charges and the overhead add up to is the size of all that's reachable.
pub proof fn total_is_the_reachable_bytes(build: Build, earlier: [Line]) {
  claim if ledger.divide(build) returns divided {
    if ledger.excuse(divided, earlier) returns excused {
      if add_up(excused) returns totals { totals.reachable == needed_bytes(build, []) }
    }
  }

  lines = ledger.excuse(ledger.divide(build), earlier)
  lines_are_needed(build, lines, lines.size)
}

pub proof fn lines_are_needed(build: Build, lines: [Line], end: Int) {
  require 0 <= end <= lines.size, every at, line in lines { line.is_for(build, at) }
  claim lines[..end].sum(line => if line.is_reachable() { line.size } else { 0 })
    == needed_bytes_before(build, [], end)

  if end > 0 { lines_are_needed(build, lines, end - 1) }
}
