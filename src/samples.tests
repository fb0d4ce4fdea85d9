// Short ways to write a build in a test.
import ./build { Build, ListedPiece, ListedScene, Manifest }

// `refs` and `roots` are names with spaces between them.
pub fn piece(name: Str, size: Int, refs: Str = "") -> ListedPiece {
  ListedPiece { name, size, refs: names(refs) }
}

pub fn scene(name: Str, owner: Str, roots: Str) -> ListedScene {
  ListedScene { name, owner, roots: names(roots) }
}

pub fn manifest(pieces: [ListedPiece], scenes: [ListedScene], common: Str = "") -> Manifest {
  Manifest { pieces, scenes, common: names(common) }
}

pub fn linked(pieces: [ListedPiece], scenes: [ListedScene], common: Str = "") -> Build {
  build.link(manifest(pieces, scenes, common))
}

fn names(words: Str) -> List<build.Name> { words.words().map(word => copy word) }

// A build in which each piece has a name, a size and its users, among whom "common" is the common
// code. Each use is a scene of its own.
pub fn used(uses: [(Str, Int, Str)]) -> Manifest {
  var scenes = List<ListedScene>(), common = ""
  for (name, _, users) in uses {
    for user in users.words() {
      if user == "common" {
        common.add("{name} ")
      } else {
        scenes.push(scene("{user}-{name}", user, name))
      }
    }
  }

  manifest(uses.map(((name, size, _)) => piece(name, size)), scenes, common)
}

pub fn anns_piece(size: Int) -> Manifest { used([("art", size, "ann")]) }

// Ann uses a synth of 600 bytes, and Bo may. The sizes are of their other work.
pub fn sample_build(art: Int, tune: Int, bo_shares: Bool = true) -> Manifest {
  pieces = [
    piece("header", 50),
    piece("synth", 500, "mixer"),
    piece("mixer", 100, "synth"),
    piece("art", art, "synth header"),
    piece("tune", tune),
    piece("sketch", 9000, "art"),
  ]
  song = scene("song", "bo", if bo_shares { "tune mixer" } else { "tune" })
  manifest(pieces, [scene("tunnel", "ann", "art"), song], "header")
}
