// Finds what is reachable: which scenes need each piece, and whether the common code does.
import ./build { Build, Piece }

// Whether `roots` lead to the piece at `target` by exactly this many references.
spec fn leads_to(pieces: [Piece], roots: [Size], target: Int, steps: Int) -> Bool {
  decreases steps

  if steps <= 0 {
    return any root in roots { root == target }
  }

  any from, piece in pieces {
    leads_to(pieces, roots, from, steps - 1) and any next in piece.refs { next == target }
  }
}

spec data Steps { count: Int }

// Whether any chain of references leads from `roots` to the piece at `target`.
pub spec fn reaches(pieces: [Piece], roots: [Size], target: Int) -> Bool {
  opaque
  any steps: Steps { leads_to(pieces, roots, target, steps.count) }
}

// Whether the program would need the piece at `at`, without the scenes at the positions `dropped`.
pub spec fn is_needed(build: Build, at: Int, dropped: [Size]) -> Bool {
  reaches(build.pieces, build.common, at) or any number, scene in build.scenes {
    not dropped.has(number) and reaches(build.pieces, scene.roots, at)
  }
}

// The size of the program without those scenes.
pub spec fn needed_bytes(build: Build, dropped: [Size]) -> Int {
  needed_bytes_before(build, dropped, build.pieces.size)
}

// The same, for only the pieces before the position `end`.
pub spec fn needed_bytes_before(build: Build, dropped: [Size], end: Int) -> Int {
  decreases end

  last = build.pieces.get(end - 1) else return 0
  earlier = needed_bytes_before(build, dropped, end - 1)
  if is_needed(build, end - 1, dropped) { earlier + last.size } else { earlier }
}

// Returns a flag for each piece, which is set if `roots` reach it.
fn search(pieces: [Piece], roots: [Size]) -> List<Bool> {
  proved require every root in roots { root < pieces.size }
  proved require every piece in pieces {
    every next in piece.refs { next < pieces.size }
  }

  claim result.size == pieces.size
  claim every at, is_reached in result { is_reached == reaches(pieces, roots, at) }

  var is_reached = List.filled(pieces.size, false), waiting = copy roots
  while waiting.pop() is some(at) {
    // All that's waiting is reachable.
    invariant every next in waiting { next < pieces.size and reaches(pieces, roots, next) }

    // So is all that's flagged.
    invariant every done, flag in is_reached {
      if flag { reaches(pieces, roots, done) }
    }

    // Each root, and each piece that a flagged one refers to, is flagged or waiting.
    invariant every root in roots { is_reached[root] or waiting.has(root) }
    invariant every done, flag in is_reached {
      if flag {
        every next in pieces[done].refs { is_reached[next] or waiting.has(next) }
      }
    }

    if is_reached[at] { continue }
    is_reached[at] = true
    proof one_more_step(pieces, roots, at)
    waiting.extend(pieces[at].refs)
  }

  prove every steps: Steps {
    every at in 0..pieces.size {
      if leads_to(pieces, roots, at, steps.count) { is_reached[at] }
    }
  } by {
    nothing_is_missed(pieces, roots, is_reached, steps.count)
  }

  is_reached
}

proof fn one_more_step(pieces: [Piece], roots: [Size], at: Int) {
  require 0 <= at < pieces.size, reaches(pieces, roots, at)
  claim every next in pieces[at].refs { reaches(pieces, roots, next) }

  prove every steps: Steps {
    if leads_to(pieces, roots, at, steps.count) {
      every next in pieces[at].refs { reaches(pieces, roots, next) }
    }
  } by {
    longer = Steps { count: max(steps.count, 0) + 1 }
    prove leads_to(pieces, roots, at, longer.count - 1)
    prove every next in pieces[at].refs { leads_to(pieces, roots, next, longer.count) }
  }
}

// Flags that cover the roots, and all that a flagged piece refers to, cover every chain.
proof fn nothing_is_missed(pieces: [Piece], roots: [Size], flags: [Bool], steps: Int) {
  require flags.size == pieces.size
  require every root in roots { flags.get(root) == true }
  require every at, flag in flags {
    if flag {
      every next in pieces[at].refs { flags.get(next) == true }
    }
  }

  claim every at in 0..pieces.size {
    if leads_to(pieces, roots, at, steps) { flags[at] }
  }

  if steps > 0 { nothing_is_missed(pieces, roots, flags, steps - 1) }
}

// Who needs one piece. `scenes` are positions in the build's list.
pub data Need { is_common: Bool, scenes: List<Size> }

// Whether this is who needs the piece at `at`.
pub spec fn Need.is_for(self, build: Build, at: Int) -> Bool {
  @is_common == reaches(build.pieces, build.common, at)
    and (every scene in @scenes { scene < build.scenes.size })
    and every number, scene in build.scenes {
      @scenes.has(number) == reaches(build.pieces, scene.roots, at)
    }
}

// Whether `needs` says who needs each of the build's pieces.
pub spec fn describes(needs: [Need], build: Build) -> Bool {
  needs.size == build.pieces.size and every at, need in needs { need.is_for(build, at) }
}

pub fn needs_of(build: Build) -> List<Need> {
  claim describes(result, build)

  var needs = search(build.pieces, build.common).map(is_common => Need { is_common, scenes: [] })
  for number, scene in build.scenes {
    for at, is_reached in search(build.pieces, scene.roots) {
      if is_reached { needs[at].scenes.push(number) }
    }
  }

  needs
}
