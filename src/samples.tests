// Short ways to write a build in a test.
import ./build { Build, ListedPiece, ListedScene, Manifest }

// `refs` and `roots` are names with spaces between them.
pub fn piece(name: Str, size: Int, refs: Str = "") -> ListedPiece {
  ListedPiece { name, size, refs: names(refs) }
}

pub fn scene(name: Str, owner: Str, roots: Str) -> ListedScene {
  ListedScene { name, owner, roots: names(roots) }
}

pub fn manifest(pieces: [ListedPiece], scenes: [ListedScene], common: Str = "") -> Manifest {
  Manifest { pieces, scenes, common: names(common) }
}

pub fn linked(pieces: [ListedPiece], scenes: [ListedScene], common: Str = "") -> Build {
  build.link(manifest(pieces, scenes, common))
}

fn names(words: Str) -> List<build.Name> { words.words().map(word => copy word) }
