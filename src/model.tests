// A slow, plain model of a show, written from NOTES.md, for src/main.tests to compare the server
// with. It takes only the manifest's types from the code. Its sizes have to divide evenly, since it
// doesn't say who pays an odd byte.
import ./build { ListedScene, Manifest }

pub const names: List<Text> = ["ann", "bo", "cy"]

// Adds whatever the found pieces refer to, until nothing is new.
fn reached(sent: Manifest, roots: [build.Name]) -> Set<Text> {
  var found = Set<Text>()
  for root in roots { found.add(root) }
  for _ in sent.pieces {
    for piece in sent.pieces {
      if found.has(piece.name) {
        for target in piece.refs { found.add(target) }
      }
    }
  }

  found
}

// The size of a program that has only these scenes.
pub fn size_with(sent: Manifest, scenes: [ListedScene]) -> Int {
  needed = reached(sent, sent.common + scenes.flat_map(scene => scene.roots))
  sent.pieces.sum(piece => if needed.has(piece.name) { piece.size } else { 0 })
}

// What the member would pay for a piece of this name and size, or none if they don't use it.
fn price(sent: Manifest, member: Str, piece: Str, size: Int) -> Int? {
  users = names.filter(name => {
    sent.scenes.any(scene => scene.owner == name and reached(sent, scene.roots).has(piece))
  })

  if not users.has(member) { return none }
  if reached(sent, sent.common).has(piece) { 0 } else { size / users.size }
}

// `excused` is by member and piece.
pub data Model { last: Manifest, excused: Map<(Text, Text), Int> = Map() }

pub fn Model.after(self, sent: Manifest) -> Model {
  var next = Model { last: sent }
  for member in names {
    for piece in sent.pieces {
      now = price(sent, member, piece.name, piece.size) else continue
      had_all_stayed = price(@last, member, piece.name, piece.size) else continue
      own = max(had_all_stayed - (@excused.get((member, piece.name)) else 0), 0)
      if now > own { next.excused[(member, piece.name)] = now - own }
    }
  }

  next
}

pub fn Model.charged(self, member: Str) -> Int {
  @last.pieces.sum(piece => price(@last, member, piece.name, piece.size) else 0)
}

pub fn Model.excused_to(self, member: Str) -> Int {
  @last.pieces.sum(piece => @excused.get((member, piece.name)) else 0)
}
