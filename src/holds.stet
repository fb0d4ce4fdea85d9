// Who pays for a piece's excused bytes. Each is held against someone who left the piece, until it's
// no longer excused and can be released.
import server/store
import ./build { ByteCount }

// The reserve is the holder for the common code, and for members who have been removed.
pub type Holder = reserve | member(Text)

// In a request or a reply, a holder that's left out is the reserve.
pub fn Holder.named(name: Text?) -> Holder { :member(name else return :reserve) }

pub fn Holder.member_name(self) -> Text? {
  if self is :member(name) { name } else { none }
}

// By name, in byte order, with the reserve last.
pub fn Holder.is_before(self, other: Holder) -> Bool {
  :member(name) = self else return false
  :member(other_name) = other else return true
  name < other_name
}

pub data Hold { holder: Holder, bytes: ByteCount }

// The holds on one piece.
pub type Holds { pub readonly list: List<Hold> = [] }
  claim every hold in @list { hold.bytes > 0 }

  // They're in order, so nobody has two.
  // allow(slow-guard): a saved piece has at most one hold for each of a show's few members
  claim every at, hold in @list {
    every other in 0..at { @list[other].holder.is_before(hold.holder) }
  }

pub Holds is store.Row

pub fn Holds.new() -> Holds { Holds {} }

pub fn Holds.against(self, holder: Holder) -> ByteCount {
  @list.first_where(hold => hold.holder == holder)?.bytes else 0
}

pub spec fn Holds.total(self) -> Int { @list.sum(hold => hold.bytes) }

pub fn Holds.add(edit self, holder: Holder, bytes: ByteCount) {
  claim @total() == (old self).total() + bytes
  claim every each: Holder {
    @against(each) == (old self).against(each) + if each == holder { bytes } else { 0 }
  }

  if bytes == 0 { return }
  at = @list.find_where(hold => not hold.holder.is_before(holder)) else @list.size
  if at < @list.size and @list[at].holder == holder {
    @list[at].bytes += bytes
  } else {
    @list.insert(at, Hold { holder, bytes })
  }
}

pub spec fn Holds.are_passed_on_from(self, earlier: Holds, member: Str) -> Bool {
  every holder: Holder {
    @against(holder) == match holder {
      :reserve => earlier.against(holder) + earlier.against(:member(member))
      :member(name) => if name == member { 0 } else { earlier.against(holder) }
    }
  }
}

pub fn Holds.pass_to_reserve(edit self, member: Str) {
  claim @total() == (old self).total() and @are_passed_on_from(old self, member)

  at = @list.find_where(hold => hold.holder is :member(name) and name == member) else return
  passed = @list.remove(at)
  @add(:reserve, passed.bytes)
}

// A holder, with the bytes that they have left at some point in a release.
spec data Candidate { holder: Holder, is_user: Bool, bytes: Int }

spec fn Candidate.is_released_before(self, other: Candidate) -> Bool {
  if @is_user != other.is_user { return @is_user }
  if @bytes != other.bytes { return @bytes > other.bytes }
  @holder.is_before(other.holder)
}

// Whether these are what's left of the `earlier` holds, if bytes are released one at a time in the
// right order. That's so if each holder's last released byte goes before everyone else's next.
pub spec fn Holds.are_released_from(
  self,
  earlier: fn(Holder) -> Int,
  is_user: fn(Holder) -> Bool,
) -> Bool {
  every holder: Holder {
    left = @against(holder)
    last = Candidate { holder, is_user: is_user(holder), bytes: left + 1 }
    left == earlier(holder)
      or (left < earlier(holder) and every kept in @list {
        last.is_released_before(Candidate {
          holder: kept.holder,
          is_user: is_user(kept.holder),
          bytes: kept.bytes,
        })
      })
  }
}

// Releases all but `keep` bytes. `is_user` says whether a holder uses the piece again.
pub fn Holds.release_down_to(edit self, keep: Size, is_user: fn(Holder) -> Bool) {
  require keep <= @list.sum(hold => hold.bytes)
  claim @total() == keep
  claim @are_released_from(holder => (old self).against(holder), is_user)

  if keep == @list.sum(hold => hold.bytes) { return }
  piles = @list.map(hold => Pile {
    base: if is_user(hold.holder) { tallest_pile } else { 0 },
    bytes: hold.bytes,
  })

  for at, bytes in lowest_bytes(piles, keep) { @list[at].bytes = bytes }
  @list.retain(hold => hold.bytes > 0)
}

// A hold may have billions of bytes, so they can't really go one at a time. Picture each hold as a
// pile, with the users' piles on a base that's as high as any other's top. Releasing then takes
// the highest bytes first, and leaves those that are under some level.
data Pile { base: ByteCount, bytes: ByteCount }

const tallest_pile = 1 << 32

fn Pile.bytes_under(self, level: Size) -> ByteCount { (level - @base).clamp(0, @bytes) }

// Returns what's left of each pile when only the lowest `keep` bytes are. Of those at one level,
// the earlier piles' go first.
fn lowest_bytes(piles: [Pile], keep: Size) -> List<ByteCount> {
  proved require keep <= piles.sum(pile => pile.bytes)
  claim result.size == piles.size and result.sum() == keep
  claim every at, pile in piles { result[at] <= pile.bytes }
  claim every at, pile in piles {
    result[at] == pile.bytes or every other, kept in result {
      (taken, top) = (pile.base + result[at] + 1, piles[other].base + kept)
      kept == 0 or taken > top or (taken == top and at < other)
    }
  }

  var low: Size = 0, high: Size = 2 * tallest_pile
  while high - low > 1 {
    invariant piles.sum(pile => pile.bytes_under(low)) <= keep
    invariant keep <= piles.sum(pile => pile.bytes_under(high))

    middle = (low + high) / 2
    if piles.sum(pile => pile.bytes_under(middle)) <= keep { low = middle } else { high = middle }
  }

  var excess = piles.sum(pile => pile.bytes_under(high)) - keep, left = List<ByteCount>()
  for at, pile in piles {
    invariant left.size == at and excess >= 0
    invariant left.sum() + piles[at..].sum(rest => rest.bytes_under(high)) - excess == keep
    invariant every done, kept in left {
      piles[done].bytes_under(low) <= kept <= piles[done].bytes_under(high)
        and (kept == piles[done].bytes_under(low)
          or (excess == 0
            and every later in done..at { left[later] == piles[later].bytes_under(high) }))
    }

    released = min(pile.bytes_under(high) - pile.bytes_under(low), excess)
    left.push(pile.bytes_under(high) - released)
    excess -= released
  }

  left
}
