// A slow, plain model of a show, written from NOTES.md, for the tests in src/scenarios/ to compare
// the server with. It takes only the manifest's types from the code.
import ./build { ListedScene, Manifest }

pub const names: List<Text> = ["ann", "bo", "cy"]

// In the order that breaks a tie.
pub const holders: List<Text> = ["ann", "bo", "cy", "reserve"]

// Releases a piece's holds a byte at a time. `held` has a number for each of `holders`.
pub fn release(edit held: List<Int>, keep: Int, users: [Text]) {
  while held.sum() > keep {
    var next = List.filled_by(holders.size, at => at).filter(at => held[at] > 0)
    if next.any(at => users.has(holders[at])) { next.retain(at => users.has(holders[at])) }
    largest = next.map(at => held[at]).max()
    held[next.filter(at => held[at] == largest)[0]] -= 1
  }
}

// Adds whatever the found pieces refer to, until nothing is new.
fn reached(sent: Manifest, roots: [build.Name]) -> Set<Text> {
  var found = Set<Text>()
  for root in roots { found.add(root) }
  for _ in sent.pieces {
    for piece in sent.pieces {
      if found.has(piece.name) {
        for target in piece.refs { found.add(target) }
      }
    }
  }

  found
}

// The size of a program that has only these scenes.
pub fn size_with(sent: Manifest, scenes: [ListedScene]) -> Int {
  needed = reached(sent, sent.common + scenes.flat_map(scene => scene.roots))
  sent.pieces.sum(piece => if needed.has(piece.name) { piece.size } else { 0 })
}

// `turns` has the order in which the members take each piece's odd bytes, which NOTES.md leaves to
// the server. `excused` is by member and piece, and `held` by holder and piece.
pub data Model {
  turns: Map<Text, List<Text>>,
  last: Manifest,
  excused: Map<(Text, Text), Int> = Map(),
  held: Map<(Text, Text), Int> = Map(),
}

// What the member would pay in the last build for a piece of this name and size, or none if they
// don't use it. The bytes are dealt out one at a time.
pub fn Model.price(self, member: Str, piece: Str, size: Int) -> Int? {
  users = @turns[piece].filter(name => {
    @last.scenes.any(scene => scene.owner == name and reached(@last, scene.roots).has(piece))
  })

  if not users.has(member) { return none }
  if reached(@last, @last.common).has(piece) { return 0 }
  List.filled_by(size, byte => byte % users.size).count(turn => users[turn] == member)
}

pub fn Model.after(self, sent: Manifest) -> Model {
  var next = Model { turns: @turns, last: sent }
  for member in names {
    for piece in sent.pieces {
      // A piece that has grown has its excuses worked out at its old size.
      before = @last.pieces.first_where(each => each.name == piece.name) else continue
      size = if piece.size > before.size { before.size } else { piece.size }
      now = next.price(member, piece.name, size) else continue
      had_all_stayed = @price(member, piece.name, size) else continue
      own = max(had_all_stayed - @excused_of(member, piece.name), 0)
      if now > own { next.excused[(member, piece.name)] = now - own }
    }
  }

  for piece in sent.pieces {
    var held = holders.map(holder => {
      has_left = @uses(holder, piece.name) and not next.uses(holder, piece.name)
      @held_of(holder, piece.name) + if has_left { @unexcused(holder, piece.name) } else { 0 }
    })

    excuses = names.sum(member => next.excused_of(member, piece.name))
    release(edit held, excuses, holders.filter(holder => next.uses(holder, piece.name)))
    for at, holder in holders { next.held[(holder, piece.name)] = held[at] }
  }

  next
}

fn Model.uses(self, holder: Str, piece: Str) -> Bool {
  if holder == "reserve" { return reached(@last, @last.common).has(piece) }
  @price(holder, piece, 0) is not none
}

// The charge, less the excuse, of a holder who uses the piece.
fn Model.unexcused(self, holder: Str, piece: Str) -> Int {
  size = @last.pieces.filter(each => each.name == piece)[0].size
  if holder == "reserve" { return size }
  (@price(holder, piece, size) else panic("they use it")) - @excused_of(holder, piece)
}

pub fn Model.held_of(self, holder: Str, piece: Str) -> Int { @held.get((holder, piece)) else 0 }

pub fn Model.excused_of(self, member: Str, piece: Str) -> Int {
  @excused.get((member, piece)) else 0
}

pub fn Model.charged(self, member: Str) -> Int {
  @last.pieces.sum(piece => @price(member, piece.name, piece.size) else 0)
}

pub fn Model.excused_to(self, member: Str) -> Int {
  @last.pieces.sum(piece => @excused_of(member, piece.name))
}

pub fn Model.held_against(self, holder: Str) -> Int {
  @last.pieces.sum(piece => @held_of(holder, piece.name))
}

// What has to fit a member's allowance, or the reserve.
pub fn Model.needed(self, holder: Str) -> Int {
  if holder == "reserve" { return size_with(@last, []) + @held_against(holder) }
  @charged(holder) - @excused_to(holder) + @held_against(holder)
}

pub data Move { from: Text?, to: Text?, bytes: Int }

fn named(holder: Str) -> Text? {
  if holder == "reserve" { none } else { holder }
}

// The plan that makes the last build fit these allowances, by holder. Bytes move one at a time.
pub fn Model.plan(self, allowances: Map<Text, Int>) -> List<Move>? {
  if size_with(@last, @last.scenes) > allowances.values().sum() { return none }
  spare = Map.of(holders, holder => (copy holder, allowances[holder] - @needed(holder)))
  var on_offer = List<Text>(), moves = List<Move>()
  for giver in ["reserve"] + names.sorted_by(name => -spare[name]) {
    for _ in 0..spare[giver] { on_offer.push(giver) }
  }

  for taker in holders {
    for _ in spare[taker]..0 {
      (from, to) = (named(on_offer.remove(0)), named(taker))
      if not (moves.last() is some(last) and last.from == from and last.to == to) {
        moves.push(Move { from, to, bytes: 0 })
      }

      moves[moves.size - 1].bytes += 1
    }
  }

  moves
}

// The allowances, by holder, under a new limit.
pub fn under_limit(allowances: Map<Text, Int>, limit: Int, scale: Bool) -> Map<Text, Int> {
  old_limit = allowances.values().sum()
  var next = copy allowances
  if scale {
    for name in names { next[name] = allowances[name] * limit / old_limit }
    next["reserve"] = limit - names.sum(name => next[name])
  } else {
    next["reserve"] += limit - old_limit
  }

  next
}

pub data Shortfall { kind: Text, member: Text?, needed: Int, allowed: Int }

// Why the last build doesn't fit these allowances, with the members by name.
pub fn Model.shortfalls(self, allowances: Map<Text, Int>) -> List<Shortfall> {
  (size, limit) = (size_with(@last, @last.scenes), allowances.values().sum())
  var all: List<Shortfall> = [
    Shortfall { kind: "over_limit", member: none, needed: size, allowed: limit },
  ]
  for holder in ["reserve"] + names {
    kind = if holder == "reserve" { "over_reserve" } else { "over_allowance" }
    all.push(Shortfall {
      kind,
      member: named(holder),
      needed: @needed(holder),
      allowed: allowances[holder],
    })
  }

  all.filter(each => each.needed > each.allowed)
}

// A write, whose `key` is 0 if it has none.
pub data Sent { sender: Int, key: Int, request: Text }

pub data Done { sent: Sent, reply: Text, hour: Int }

// Every write that has been done, and the time now.
pub data Keys { done: List<Done> = [], hour: Int = 0 }

pub fn Keys.add(edit self, sent: Sent, reply: Str) {
  if sent.key != 0 { @done.push(Done { sent, reply, hour: @hour }) }
}

fn Keys.recent(self) -> List<Done> { @done.filter(done => @hour - done.hour < 24) }

pub fn Keys.first_reply(self, sent: Sent) -> Text? {
  copy (try @recent().first_where(done => done.sent == sent)).reply
}

pub fn Keys.is_used(self, sent: Sent) -> Bool {
  @recent().any(done => done.sent.sender == sent.sender and done.sent.key == sent.key)
}
