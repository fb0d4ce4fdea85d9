// Splits each piece evenly among the members who use it, and remembers which bytes fell on a member
// through no change of theirs, and who they're held against. A piece that the common code needs is
// overhead, and costs its other users nothing.
import fnv
import splitmix
import server/store
import ./build { Build, ByteCount, Name, Piece }
import ./cover
import ./holds { Holder, Holds }
import ./usage { Need, reaches }

// `excused` is the part of `bytes` that fell on the member because others stopped sharing the
// piece.
pub data Share { member: Name, bytes: ByteCount, excused: ByteCount = 0 } where excused <= bytes

// What the share takes from the member's allowance.
pub fn Share.counted(self) -> ByteCount { @bytes - @excused }

// One piece, with a share for each member who uses it. An unreachable piece has none.
pub type Line {
  pub readonly name: Name,
  pub readonly size: ByteCount,
  pub readonly is_common: Bool,
  pub readonly shares: List<Share>,
  pub readonly holds: Holds,  // This has no default, so that a line saved without it can't be read.
}
  // Nobody has two shares.
  // allow(slow-guard): a saved line has at most one share for each of a show's few members
  claim every rank, share in @shares {
    every other in 0..rank { @shares[other].member != share.member }
  }

  // The split is even, and the first few take the odd bytes. This can't call `portion`, or proofs
  // would know nothing about a table whose rows hold lines.
  claim every rank, share in @shares {
    share.bytes == if @is_common { 0 } else { (@size + @shares.size - 1 - rank) / @shares.size }
  }

  // A piece that members pay for is paid for exactly once.
  claim @shares.sum(share => share.bytes)
    == if @is_common or @shares.is_empty() { 0 } else { @size }

  // Somebody pays for every excused byte.
  claim @holds.list.sum(hold => hold.bytes) == @shares.sum(share => share.excused)

pub Line is store.Row

pub fn Line.is_reachable(self) -> Bool { @is_common or not @shares.is_empty() }

pub fn Line.share_of(self, member: Str) -> Share? {
  @shares.first_where(share => share.member == member)
}

// The reserve stands for the common code.
pub fn Line.has_user(self, holder: Holder) -> Bool {
  match holder {
    :reserve => @is_common
    :member(name) => @share_of(name) is not none
  }
}

// What the user at `rank` pays for a piece. The first few each take one of the odd bytes.
fn portion(size: ByteCount, is_common: Bool, users: Size, rank: Size) -> ByteCount {
  require rank < users
  claim if is_common { result == 0 } else { size / users <= result <= size.ceil_div(users) }

  if is_common { 0 } else if rank < size % users { size / users + 1 } else { size / users }
}

// Whether any of the member's scenes reaches the piece at `at`.
pub spec fn is_used_by(build: Build, at: Int, member: Str) -> Bool {
  any scene in build.scenes {
    scene.owner == member and reaches(build.pieces, scene.roots, at)
  }
}

// Whether the line is for the piece at `at`, and has a share for each user and no others.
pub spec fn Line.is_for(self, build: Build, at: Size) -> Bool {
  at < build.pieces.size
    and @name == build.pieces[at].name
    and @size == build.pieces[at].size
    and @is_common == reaches(build.pieces, build.common, at)
    and (every share in @shares { is_used_by(build, at, share.member) })
    and (every scene in build.scenes {
      if reaches(build.pieces, scene.roots, at) {
        any share in @shares { share.member == scene.owner }
      }
    })
}

pub spec fn Line.excuses_nothing(self) -> Bool {
  every share in @shares { share.excused == 0 }
}

// Whether one member takes an odd byte of this piece before another does.
pub spec fn goes_before(piece: Str, first: Str, second: Str) -> Bool {
  seed = fnv.hash_64(piece)
  (turn(first, seed), first) < (turn(second, seed), second)
}

// Whether the shares are in an order that depends on nothing but the names.
pub spec fn Line.is_in_turn(self) -> Bool {
  every rank, share in @shares {
    every other in 0..rank { goes_before(@name, @shares[other].member, share.member) }
  }
}

// Returns a line for each of the build's pieces.
pub fn divide(build: Build) -> List<Line> {
  claim result.size == build.pieces.size
  claim every at, line in result { line.is_for(build, at) and line.excuses_nothing() }
  claim every line in result { line.is_in_turn() }

  var lines = List<Line>()
  for at, need in usage.needs_of(build) { lines.push(line_for(build, at, need)) }

  lines
}

// Whether there's a line for each of the build's pieces, whatever the lines excuse.
pub spec fn are_for(lines: [Line], build: Build) -> Bool {
  opaque
  lines.size == build.pieces.size
    and lines.all_distinct(line => line.name)
    and every at, line in lines { line.is_for(build, at) and line.is_in_turn() }
}

// A new build and its lines, before any excuses. They're worked out before the change that saves
// them, whose proof knows only what this type claims.
pub type Divided { pub readonly build: Build, pub readonly lines: List<Line> }
  claim are_for(@lines, @build)
  claim every line in @lines { line.excuses_nothing() }

pub fn Divided.new(take build: Build) -> Divided {
  proved require build.pieces.all_distinct(piece => piece.name)
  claim result.build == old build

  lines = divide(build)
  Divided { build, lines }
}

// A build's type doesn't say that it was linked, so one from the store is checked again.
pub fn Divided.of_saved(take build: Build) -> Divided {
  claim result.build == old build

  if not build.has_distinct_pieces() { panic("only a linked build is saved") }
  Divided(build)
}

fn line_for(build: Build, at: Size, need: Need) -> Line {
  proved require at < build.pieces.size, need.is_for(build, at)
  claim result.is_for(build, at) and result.excuses_nothing() and result.is_in_turn()

  members = owners(build, need)
  users = in_turn(members, build.pieces[at].name)
  prove every number, scene in build.scenes {
    if need.scenes.has(number) { users.has(scene.owner) }
  }

  split(build.pieces[at], need.is_common, users)
}

// A member counts once, however many of their scenes need the piece.
fn owners(build: Build, need: Need) -> List<Name> {
  proved require every scene in need.scenes { scene < build.scenes.size }
  claim every scene in need.scenes { result.has(build.scenes[scene].owner) }
  claim every member in result {
    any scene in need.scenes { build.scenes[scene].owner == member }
  }

  claim every rank, member in result {
    every other in 0..rank { result[other] != member }
  }

  var members = List<Name>()
  for scene in need.scenes { members.push_unique(build.scenes[scene].owner) }
  members
}

// Orders a piece's users for its odd bytes. The order differs from piece to piece, so that they
// don't all fall on one member, but it's the same in every build.
fn in_turn(members: [Name], piece: Str) -> List<Name> {
  proved require members.all_distinct(member => member)
  claim is_permutation(result, members)
  claim every rank, member in result {
    every other in 0..rank { goes_before(piece, result[other], member) }
  }

  seed = fnv.hash_64(piece)
  members.sorted_by(member => (turn(member, seed), member[..]))
}

fn turn(member: Str, seed: u64) -> u64 { splitmix.mix(fnv.hash_64(member, earlier: seed)) }

fn split(piece: Piece, is_common: Bool, users: [Name]) -> Line {
  proved require users.all_distinct(member => member)
  claim result.name == piece.name and result.size == piece.size and result.is_common == is_common
  claim result.shares.size == users.size and result.excuses_nothing()
  claim every rank, share in result.shares { share.member == users[rank] }

  var shares = List<Share>()
  for rank, member in users {
    invariant shares.sum(share => share.bytes)
      == if is_common or users.is_empty() {
        0
      } else {
        rank * (piece.size / users.size) + min(rank, piece.size % users.size)
      }

    shares.push(Share { member, bytes: portion(piece.size, is_common, users.size, rank) })
  }

  Line { name: piece.name, size: piece.size, is_common, shares, holds: Holds() }
}

// Whether two lines are for the same piece and make the same charges, whatever they excuse.
pub spec fn Line.charges_as(self, other: Line) -> Bool {
  @name == other.name
    and @size == other.size
    and @is_common == other.is_common
    and @shares.size == other.shares.size
    and every rank, share in @shares {
      share.member == other.shares[rank].member and share.bytes == other.shares[rank].bytes
    }
}

// Whoever left or joined, a piece that hasn't grown counts for no more than it did.
pub spec fn Line.is_fair_after(self, earlier: Line) -> Bool {
  every share in @shares {
    if @size <= earlier.size and earlier.share_of(share.member) is some(before) {
      share.counted() <= before.counted()
    }
  }
}

// How much more the member would pay if only the piece's size had changed, to `new_size`. It's
// negative if they'd pay less. This doesn't call `portion`, so that a slip there can't hide.
pub spec fn Line.own_growth(self, member: Str, new_size: Int) -> Int {
  rank = @shares.find_where(share => share.member == member) else return 0
  if @is_common { return 0 }
  (new_size + @shares.size - 1 - rank) / @shares.size - @shares[rank].bytes
}

// What to excuse of a member's share. That's worked out at the smaller of the piece's two sizes.
// There, what counts is what did before, less the member's part of any shrinking, as far as their
// share allows. The rest is excused. A member who is new to the piece has no excuse.
pub spec fn Line.excuse_due(self, share: Share, earlier: Line) -> Int {
  before = earlier.share_of(share.member) else return 0
  size = min(@size, earlier.size)
  own = before.bytes - before.excused + earlier.own_growth(share.member, size)
  max(share.bytes + @own_growth(share.member, size) - max(own, 0), 0)
}

pub spec fn Line.is_excused_after(self, earlier: Line) -> Bool {
  every share in @shares { share.excused == @excuse_due(share, earlier) }
}

// Whoever left or joined, a piece's growth counts against those who use it now. Each has at least
// an even share of it to fit in their allowance.
pub spec fn Line.counts_growth_after(self, earlier: Line) -> Bool {
  @is_common or every share in @shares {
    share.bytes - share.excused >= (@size - earlier.size) / @shares.size
  }
}

// The holder's charge for the piece, less their excuse. The reserve's is the overhead.
pub spec fn Line.counted_against(self, holder: Holder) -> Int {
  match holder {
    :reserve => if @is_common { @size } else { 0 }
    :member(name) => @share_of(name)?.counted() else 0
  }
}

// All that the piece takes from the holder's allowance.
pub spec fn Line.takes_from(self, holder: Holder) -> Int {
  @counted_against(holder) + @holds.against(holder)
}

// A holder's hold before any is released. A leaver's rises by what counted against them.
pub spec fn Line.raised_hold(self, holder: Holder, earlier: Line) -> Int {
  earlier.holds.against(holder)
    + if @has_user(holder) { 0 } else { earlier.counted_against(holder) }
}

// How much the holds rise by in all.
pub spec fn Line.given_up_since(self, earlier: Line) -> Int {
  earlier.shares.sum(before => if @share_of(before.member) is none { before.counted() } else { 0 })
    + if earlier.is_common and not @is_common { earlier.size } else { 0 }
}

pub spec fn Line.is_held_after(self, earlier: Line) -> Bool {
  @holds.are_released_from(holder => @raised_hold(holder, earlier), holder => @has_user(holder))
}

// Nobody has more held against them than the piece took from their allowance before.
pub spec fn Line.holds_no_more_than_taken_by(self, earlier: Line) -> Bool {
  every holder: Holder { @holds.against(holder) <= earlier.takes_from(holder) }
}

// Whether `lines` have just the excuses and holds that they should, after a build that had the
// `earlier` ones.
pub spec fn are_excused_after(lines: [Line], earlier: [Line]) -> Bool {
  opaque
  every line in lines {
    (line.excuses_nothing() or any before in earlier { before.name == line.name })
      and every before in earlier {
        if before.name == line.name { line.is_excused_after(before) and line.is_held_after(before) }
      }
  }
}

// Returns this line with its excuses and holds, given the same piece's line in the last accepted
// build.
fn Line.following(self, earlier: Line) -> Line {
  claim result.charges_as(self) and result.is_fair_after(earlier)
  claim result.is_excused_after(earlier) and result.counts_growth_after(earlier)
  claim result.is_held_after(earlier) and result.holds_no_more_than_taken_by(earlier)

  // Nothing is excused to someone who has just begun to use the piece.
  claim every share in result.shares {
    if earlier.share_of(share.member) is none { share.excused == 0 }
  }

  shares = @excused_shares(earlier)
  var holds = @raised_holds(earlier)

  // So there's always enough to hold, for lines that `divide` made.
  prove if @name == earlier.name and @is_in_turn() and earlier.is_in_turn() {
    shares.sum(share => share.excused) <= holds.total()
  } by {
    cover.leavers_cover_the_excuses(self, earlier)
  }

  holds.release_down_to(shares.sum(share => share.excused), holder => @has_user(holder))
  line = Line { ..self, shares, holds }
  prove every holder: Holder { line.has_user(holder) == @has_user(holder) }
  line
}

fn Line.excused_shares(self, earlier: Line) -> List<Share> {
  claim result.size == @shares.size and every rank, share in result {
    share.member == @shares[rank].member
      and share.bytes == @shares[rank].bytes
      and share.excused == @excuse_due(@shares[rank], earlier)
  }

  claim @is_common or every share in result {
    share.bytes - share.excused >= (@size - earlier.size) / @shares.size
  }

  // Excuses are worked out before any growth, so that all of that counts.
  size = min(@size, earlier.size)
  List.filled_by(@shares.size, rank => {
    bytes = portion(size, @is_common, @shares.size, rank)
    Share { ..@shares[rank], excused: earlier.excuse_for(@shares[rank].member, bytes, size) }
  })
}

// The earlier line's holds, each raised by what the piece counted against its holder, if they have
// left it since.
fn Line.raised_holds(self, earlier: Line) -> Holds {
  claim result.total() == earlier.holds.total() + @given_up_since(earlier)
  claim every holder: Holder { result.against(holder) == @raised_hold(holder, earlier) }

  var holds = earlier.holds
  for at, before in earlier.shares {
    invariant every holder: Holder {
      is_done = holder is :member(name) and earlier.shares[..at].any(done => done.member == name)
      holds.against(holder)
        == if is_done { @raised_hold(holder, earlier) } else { earlier.holds.against(holder) }
    }

    if @share_of(before.member) is none { holds.add(:member(before.member), before.counted()) }
  }

  if earlier.is_common and not @is_common { holds.add(:reserve, earlier.size) }
  holds
}

// How much to excuse a member who would pay `bytes` for a later version of this piece, at this
// `size`. The excuse moves by as much as the change of users has moved the member's charge. So it
// grows when someone leaves and shrinks when someone joins.
fn Line.excuse_for(self, member: Str, bytes: ByteCount, size: ByteCount) -> ByteCount {
  claim result <= bytes
  claim match @share_of(member) {
    none => result == 0
    some(before) => size > @size or bytes - result <= before.counted()
  }

  claim if @share_of(member) is some(before) {
    own = before.bytes - before.excused + @own_growth(member, size)
    bytes - result == min(max(own, 0), bytes)
  }

  rank = @shares.find_where(before => before.member == member) else return 0
  with_same_users = portion(size, @is_common, @shares.size, rank)
  (@shares[rank].excused + bytes - with_same_users).clamp(0, bytes)
}

// Returns a new build's lines with their excuses and holds, given those of the last accepted build.
// A piece is known by its name.
pub fn excuse(lines: [Line], earlier: [Line]) -> List<Line> {
  claim result.size == lines.size
  claim every at, line in result { line.charges_as(lines[at]) }
  claim if earlier.all_distinct(line => line.name) {
    every line in result {
      every before in earlier {
        if before.name == line.name {
          line.is_fair_after(before)
            and line.counts_growth_after(before)
            and line.holds_no_more_than_taken_by(before)
        }
      }
    }
  }

  claim if earlier.all_distinct(line => line.name)
      and every line in lines { line.excuses_nothing() } {
    are_excused_after(result, earlier)
  }

  positions = positions_by_name(earlier)
  var excused = List<Line>()
  for line in lines {
    excused.push(
      if positions.get(line.name) is some(at) { line.following(earlier[at]) } else { line }
    )
  }

  excused
}

fn positions_by_name(lines: [Line]) -> Map<Text, Size> {
  claim every name, at in result { at < lines.size and lines[at].name == name }
  claim every line in lines { result.has(line.name) }

  var positions = Map<Text, Size>()
  for at, line in lines { positions[line.name] = at }
  positions
}

// Whether these are the `earlier` lines, with the member's holds passed to the reserve.
pub spec fn are_passed_on_from(lines: [Line], earlier: [Line], member: Str) -> Bool {
  opaque
  lines.size == earlier.size
    and every at, line in lines { line.is_passed_on_from(earlier[at], member) }
}

pub spec fn Line.is_passed_on_from(self, earlier: Line, member: Str) -> Bool {
  @charges_as(earlier)
    and @shares == earlier.shares
    and @holds.are_passed_on_from(earlier.holds, member)
}

// Returns false, and changes nothing, if the member has no holds.
pub fn pass_holds_to_reserve(edit lines: List<Line>, member: Str) -> Bool {
  claim are_passed_on_from(lines, old lines, member)
  claim result or identical(lines, old lines)

  leaver = Holder.member(member)
  if lines.all(line => line.holds.against(leaver) == 0) { return false }
  for edit line in lines { line.pass_hold_to_reserve(member) }
  true
}

fn Line.pass_hold_to_reserve(edit self, member: Str) {
  claim @is_passed_on_from(old self, member)

  @holds.pass_to_reserve(member)
}
