// Adds a build's lines up into the overhead, each member's charge, and what's held against each.
import server/store
import ./build { Build }
import ./holds { Holder, Holds }
import ./ledger { Line }
import ./usage { needed_bytes, needed_bytes_before }

// `counted` is the part of `bytes` that isn't excused. `held` pays for what others are excused.
pub data Charge { bytes: Size = 0, counted: Size = 0, held: Size = 0 } where counted <= bytes

// What has to fit the member's allowance.
pub fn Charge.used(self) -> Int { @counted + @held }

pub type Totals {
  pub readonly reachable: Size = 0,
  pub readonly overhead: Size = 0,
  // It has no default, so that totals without holds can't be read.
  pub readonly reserve_held: Size,
  pub readonly charges: Map<Text, Charge> = Map(),
}
  claim @overhead + @charges.values().sum(charge => charge.bytes) == @reachable

  // Every reachable byte comes out of one allowance, or the reserve.
  claim @overhead + @reserve_held + @charges.values().sum(charge => charge.counted + charge.held)
    == @reachable

pub Totals is store.Row

pub fn Totals.new() -> Totals { Totals { reserve_held: 0 } }

pub fn Totals.charge(self, member: Str) -> Charge { @charges.get(member) else Charge {} }

pub fn Totals.held(self, holder: Holder) -> Size {
  match holder {
    :reserve => @reserve_held
    :member(name) => @charge(name).held
  }
}

// What has to fit the holder's allowance.
pub fn Totals.used(self, holder: Holder) -> Int {
  match holder {
    :reserve => @overhead + @reserve_held
    :member(name) => @charge(name).used()
  }
}

// Whether these are the totals of those lines.
pub spec fn Totals.are_of(self, lines: [Line]) -> Bool {
  opaque
  @reachable == lines.sum(line => if line.is_reachable() { line.size } else { 0 })
    and @overhead == lines.sum(line => if line.is_common { line.size } else { 0 })
    and (every holder: Holder {
      @held(holder) == lines.sum(line => line.holds.against(holder))
    })
    and every member: Text {
      @charge(member).bytes == lines.sum(line => line.share_of(member)?.bytes else 0)
        and @charge(member).counted == lines.sum(line => line.share_of(member)?.counted() else 0)
    }
}

pub fn add_up(lines: [Line]) -> Totals {
  claim result.are_of(lines)

  var totals = Totals()
  for line in lines { totals.add(line) }
  totals
}

fn Totals.add(edit self, line: Line) {
  claim @reachable == old @reachable + if line.is_reachable() { line.size } else { 0 }
  claim @overhead == old @overhead + if line.is_common { line.size } else { 0 }
  claim every member: Text {
    @charge(member).bytes == (old self).charge(member).bytes + (line.share_of(member)?.bytes else 0)
  }

  claim every member: Text {
    @charge(member).counted
      == (old self).charge(member).counted + (line.share_of(member)?.counted() else 0)
  }

  claim every holder: Holder {
    @held(holder) == (old self).held(holder) + line.holds.against(holder)
  }

  if line.is_reachable() { @reachable += line.size }
  if line.is_common { @overhead += line.size }
  add_shares(edit @charges, line)
  add_holds(edit @charges, edit @reserve_held, line.holds)
}

fn add_shares(edit charges: Map<Text, Charge>, line: Line) {
  claim charges.values().sum(charge => charge.bytes)
    == (old charges).values().sum(charge => charge.bytes) + line.shares.sum(share => share.bytes)
  claim charges.values().sum(charge => charge.counted + charge.held)
    == (old charges).values().sum(charge => charge.counted + charge.held)
      + line.shares.sum(share => share.bytes - share.excused)
  claim every member: Text {
    was = (old charges).get(member) else Charge {}
    now = charges.get(member) else Charge {}
    now.bytes == was.bytes + (line.share_of(member)?.bytes else 0)
      and now.counted == was.counted + (line.share_of(member)?.counted() else 0)
      and now.held == was.held
  }

  for at, share in line.shares {
    invariant charges.values().sum(charge => charge.bytes)
      == (old charges).values().sum(charge => charge.bytes)
        + line.shares[..at].sum(done => done.bytes)
    invariant charges.values().sum(charge => charge.counted + charge.held)
      == (old charges).values().sum(charge => charge.counted + charge.held)
        + line.shares[..at].sum(done => done.bytes - done.excused)
    invariant every member: Text {
      was = (old charges).get(member) else Charge {}
      now = charges.get(member) else Charge {}
      if line.shares.find_where(each => each.member == member) is some(rank) and rank < at {
        now.bytes == was.bytes + line.shares[rank].bytes
          and now.counted == was.counted + line.shares[rank].counted()
          and now.held == was.held
      } else {
        now == was
      }
    }

    edit charge = charges.get_or_insert(share.member, Charge {})
    charge = Charge {
      ..charge,
      bytes: charge.bytes + share.bytes,
      counted: charge.counted + share.counted(),
    }
  }
}

fn add_holds(edit charges: Map<Text, Charge>, edit reserve_held: Size, holds: Holds) {
  claim charges.values().sum(charge => charge.bytes)
    == (old charges).values().sum(charge => charge.bytes)
  claim reserve_held + charges.values().sum(charge => charge.counted + charge.held)
    == old reserve_held
      + (old charges).values().sum(charge => charge.counted + charge.held)
      + holds.total()
  claim reserve_held == old reserve_held + holds.against(:reserve)
  claim every member: Text {
    was = (old charges).get(member) else Charge {}
    now = charges.get(member) else Charge {}
    now.bytes == was.bytes
      and now.counted == was.counted
      and now.held == was.held + holds.against(:member(member))
  }

  for at, hold in holds.list {
    invariant charges.values().sum(charge => charge.bytes)
      == (old charges).values().sum(charge => charge.bytes)
    invariant reserve_held + charges.values().sum(charge => charge.counted + charge.held)
      == old reserve_held
        + (old charges).values().sum(charge => charge.counted + charge.held)
        + holds.list[..at].sum(done => done.bytes)
    invariant reserve_held == old reserve_held + held_in_first(holds, at, :reserve)
    invariant every member: Text {
      was = (old charges).get(member) else Charge {}
      now = charges.get(member) else Charge {}
      now.bytes == was.bytes
        and now.counted == was.counted
        and now.held == was.held + held_in_first(holds, at, :member(member))
    }

    match hold.holder {
      :reserve => reserve_held += hold.bytes
      :member(name) => charges.get_or_insert(name, Charge {}).held += hold.bytes
    }
  }
}

// What's held against the holder, if theirs is among the first `count` holds.
spec fn held_in_first(holds: Holds, count: Int, holder: Holder) -> Int {
  at = holds.list.find_where(hold => hold.holder == holder) else return 0
  if at < count { holds.list[at].bytes } else { 0 }
}

// Whether these are the `earlier` totals, with the member's holds passed to the reserve.
pub spec fn Totals.are_passed_on_from(self, earlier: Totals, member: Str) -> Bool {
  @reachable == earlier.reachable
    and @overhead == earlier.overhead
    and @reserve_held == earlier.reserve_held + earlier.charge(member).held
    and every name: Text {
      @charges.get(name) == if name == member { none } else { earlier.charges.get(name) }
    }
}

pub fn Totals.pass_holds_to_reserve(edit self, member: Str) {
  require @charge(member).bytes == 0
  claim @are_passed_on_from(old self, member)

  // The others keep their order, which is that of a refusal's problems.
  @reserve_held += @charge(member).held
  @charges.retain((name, _) => name != member)
}

pub proof fn lines_are_needed(build: Build, lines: [Line], end: Int) {
  require 0 <= end <= lines.size, every at, line in lines { line.is_for(build, at) }
  claim lines[..end].sum(line => if line.is_reachable() { line.size } else { 0 })
    == needed_bytes_before(build, [], end)

  if end > 0 { lines_are_needed(build, lines, end - 1) }
}

// Going through any list of names that has everyone who has some `amount` finds each amount once.
pub proof fn charges_add_up(totals: Totals, names: [Text], amount: fn(Charge) -> Int) {
  require names.all_distinct(name => name), amount(Charge {}) == 0
  require every name: Text { names.has(name) or amount(totals.charge(name)) == 0 }
  claim names.sum(name => amount(totals.charge(name))) == totals.charges.values().sum(amount)

  entries = totals.charges.entry_list()
  entries_add_up(entries, names, amount)
}

spec fn amount_in(entries: [MapEntry<Text, Charge>], name: Text, amount: fn(Charge) -> Int) -> Int {
  found = entries.first_where(entry => entry.key == name) else return 0
  amount(found.value)
}

proof fn entries_add_up(
  entries: [MapEntry<Text, Charge>],
  names: [Text],
  amount: fn(Charge) -> Int,
) {
  require names.all_distinct(name => name), entries.all_distinct(entry => entry.key)
  require every entry in entries { names.has(entry.key) or amount(entry.value) == 0 }
  decreases entries.size
  claim names.sum(name => amount_in(entries, name, amount))
    == entries.sum(entry => amount(entry.value))

  if entries.last() is some(last) {
    rest = entries[..entries.size - 1]
    entries_add_up(rest, names, amount)
  }
}
