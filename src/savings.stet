// Quotes how much dropping some scenes would really free.
import ./build { Build }
import ./usage { Need, describes, is_needed, needed_bytes, needed_bytes_before, reaches }

// `pieces` are positions in the build's list.
pub data Saving { bytes: Int, pieces: List<Size> }

// `dropped` are the positions of the scenes that would all go.
pub fn quote(build: Build, needs: [Need], dropped: [Size]) -> Saving {
  proved require describes(needs, build)

  // The quote has every piece that would go, and none that anything else needs.
  claim every at in result.pieces { at < build.pieces.size }
  claim every at in 0..build.pieces.size {
    result.pieces.has(at) == (is_needed(build, at, []) and not is_needed(build, at, dropped))
  }

  // The program would shrink by exactly that much.
  claim result.bytes == needed_bytes(build, []) - needed_bytes(build, dropped)

  var saving = Saving { bytes: 0, pieces: [] }
  for at, need in needs {
    invariant every done in saving.pieces { done < at }
    invariant saving.bytes
      == needed_bytes_before(build, [], at) - needed_bytes_before(build, dropped, at)

    proof freed_is_unneeded(build, needs, dropped, at)
    if is_freed(need, dropped) {
      saving.bytes += build.pieces[at].size
      saving.pieces.push(at)
    }
  }

  saving
}

fn is_freed(need: Need, dropped: [Size]) -> Bool {
  not need.is_common and not need.scenes.is_empty() and need.scenes.all(scene => dropped.has(scene))
}

proof fn freed_is_unneeded(build: Build, needs: [Need], dropped: [Size], at: Size) {
  require describes(needs, build), at < needs.size
  claim is_needed(build, at, []) == (needs[at].is_common or not needs[at].scenes.is_empty())
  claim is_needed(build, at, dropped)
    == (needs[at].is_common or any scene in needs[at].scenes { not dropped.has(scene) })
  prove every scene in needs[at].scenes { reaches(build.pieces, build.scenes[scene].roots, at) }
}
