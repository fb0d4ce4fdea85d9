// A build of the show: its pieces, what each refers to, and the scenes that members own. The build
// machine sends a Manifest, which names pieces, and `link` turns those names into positions.
import json { Json }
import server/store

pub const max_references = 200_000

pub type Name = Text where 1 <= it.size <= 500
pub type ByteCount = Int where 0 <= it <= 1 << 32

pub data ListedPiece { name: Name, size: ByteCount, refs: List<Name> = [] }

// `roots` are the pieces that the scene uses directly.
pub data ListedScene { name: Name, owner: Name, roots: List<Name> }

pub type ListedPieces = List<ListedPiece> where it.size <= 10_000, "may have at most 10,000 pieces"
pub type ListedScenes = List<ListedScene> where it.size <= 200, "may have at most 200 scenes"

// `common` are the pieces that the program needs whatever its scenes are.
pub data Manifest is Json { pieces: ListedPieces, common: List<Name> = [], scenes: ListedScenes }

pub data Piece { name: Name, size: ByteCount, refs: List<Size> }
pub data Scene { name: Name, owner: Name, roots: List<Size> }

pub type Build {
  pub readonly pieces: List<Piece> = [],
  pub readonly common: List<Size> = [],
  pub readonly scenes: List<Scene> = [],
}
  // No reference dangles.
  claim every piece in @pieces {
    every target in piece.refs { target < @pieces.size }
  }
  claim every root in @common { root < @pieces.size }
  claim every scene in @scenes {
    every root in scene.roots { root < @pieces.size }
  }

pub Build is store.Row

pub fn Build.empty() -> Build { Build {} }

// Returns the build without the scenes that have these names, or none if one of them isn't there.
pub fn Build.without(self, names: [Text]) -> Build? {
  claim (result is not none) == every name in names {
    any scene in @scenes { scene.name == name }
  }

  claim if result is some(kept) {
    kept.pieces == @pieces
      and kept.common == @common
      and kept.scenes == @scenes.filter(scene => not names.has(scene.name))
  }

  if not names.all(name => @scenes.any(scene => scene.name == name)) { return none }
  Build { ..self, scenes: @scenes.filter(scene => not names.has(scene.name)) }
}

pub fn Build.has_distinct_pieces(self) -> Bool {
  claim if result { @pieces.all_distinct(piece => piece.name) }

  positions = positions_by_name(@pieces.map(piece => piece.name), "pieces") catch _ { return false }
  prove every at, piece in @pieces { positions.get(piece.name) == at }
  true
}

// The text is the path of the field at fault, such as "pieces[3].refs[0]".
pub type LinkError = repeated_name(Text) | unknown_piece(Text) | too_many_references

// Whether `targets` are the positions of the pieces that have these names.
spec fn Manifest.has_at(self, targets: [Size], names: [Name]) -> Bool {
  targets.size == names.size
    and every at, target in targets { target < @pieces.size and @pieces[target].name == names[at] }
}

// Returns the build that a manifest describes.
pub fn link(manifest: Manifest) -> Build {
  claim if succeeds { result.pieces.all_distinct(piece => piece.name) }
  claim if succeeds { manifest.has_at(result.common, manifest.common) }
  claim if succeeds {
    result.pieces.size == manifest.pieces.size and every at, piece in result.pieces {
      listed = manifest.pieces[at]
      piece.name == listed.name
        and piece.size == listed.size
        and manifest.has_at(piece.refs, listed.refs)
    }
  }

  claim if succeeds {
    result.scenes.size == manifest.scenes.size and every at, scene in result.scenes {
      listed = manifest.scenes[at]
      scene.name == listed.name
        and scene.owner == listed.owner
        and manifest.has_at(scene.roots, listed.roots)
    }
  }

  references = manifest.common.size
    + manifest.pieces.sum(piece => piece.refs.size)
    + manifest.scenes.sum(scene => scene.roots.size)
  if references > max_references { fail LinkError.too_many_references }

  positions = positions_by_name(manifest.pieces.map(piece => piece.name), "pieces")
  prove every at, piece in manifest.pieces { positions.get(piece.name) == at }
  _ = positions_by_name(manifest.scenes.map(scene => scene.name), "scenes")

  var pieces = List<Piece>(), scenes = List<Scene>()
  for at, piece in manifest.pieces {
    invariant pieces.size == at
      and every done, linked in pieces { positions.get(linked.name) == done }

    refs = resolve(piece.refs, positions, "pieces[{at}].refs")
    pieces.push(Piece { name: piece.name, size: piece.size, refs })
  }

  for at, scene in manifest.scenes {
    roots = resolve(scene.roots, positions, "scenes[{at}].roots")
    scenes.push(Scene { name: scene.name, owner: scene.owner, roots })
  }

  Build { pieces, common: resolve(manifest.common, positions, "common"), scenes }
}

fn positions_by_name(names: [Name], field: Str) -> Map<Text, Size> {
  claim if succeeds {
    every name, at in result { at < names.size and names[at] == name }
  }

  var positions = Map<Text, Size>()
  for at, name in names {
    if positions.has(name) { fail LinkError.repeated_name("{field}[{at}].name") }
    positions[name] = at
  }

  positions
}

fn resolve(names: [Name], positions: Map<Text, Size>, field: Str) -> List<Size> {
  claim if succeeds { result.size == names.size }
  claim if succeeds {
    every at, target in result { positions.get(names[at]) == target }
  }

  var targets = List<Size>()
  for at, name in names {
    targets.push(positions.get(name) else fail LinkError.unknown_piece("{field}[{at}]"))
  }

  targets
}
