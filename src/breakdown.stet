// The routes that look inside the last accepted build: who pays for each piece, and what dropping
// scenes would free. Each reply has the number of the build that it's about.
import error
import json { Json }
import server/http { Request, SignedIn }
import server/verbs { Verbs }
import ./access
import ./ledger { Line }
import ./savings
import ./state { database }
import ./usage

pub fn add_routes(edit router: http.Router<Text>) {
  router.read("GET /shows/:show/pieces", list_pieces)
  router.with(http.Options { cpu: 2s }, group => {
    group.read("GET /shows/:show/scenes", list_scenes)
    group.read("GET /shows/:show/saving", quote_saving)
  })
}

type PageSize = Int where 1 <= it <= 1000
data Page is http.Query { from: Size = 0, limit: PageSize = 200 }

type Status = common | charged | unreachable
data ShareReply { member: Text, charged: Int, excused: Int }
data PieceReply { name: Text, size: Int, status: Status, shares: List<ShareReply> }
data PieceList is Json { build: Int, pieces: List<PieceReply>, next: Int? }

fn list_pieces(caller: SignedIn<Text>, request: Request, show: Str, wanted: Page) -> PieceList {
  database.read(request, state => {
    viewer = access.viewer_for(state, caller, show)
    lines = viewer.last_build(state).lines
    start = min(wanted.from, lines.size)
    end = min(start + wanted.limit, lines.size)
    PieceList {
      build: viewer.show.build_number,
      pieces: lines[start..end].map(line => piece_reply(line)),
      next: if end < lines.size { end } else { none },
    }
  })
}

fn piece_reply(line: Line) -> PieceReply {
  status: Status = if line.is_common {
    :common
  } else if line.is_reachable() {
    :charged
  } else {
    :unreachable
  }

  shares = line.shares.map(share => ShareReply {
    member: share.member,
    charged: share.bytes,
    excused: share.excused,
  })

  PieceReply { name: line.name, size: line.size, status, shares }
}

data SceneReply { name: Text, owner: Text, frees: Int }
data SceneList is Json { build: Int, scenes: List<SceneReply> }

fn list_scenes(caller: SignedIn<Text>, request: Request, show: Str) -> SceneList {
  database.read(request, state => {
    viewer = access.viewer_for(state, caller, show)
    build = viewer.last_build(state).build
    needs = usage.needs_of(build)
    var scenes = List<SceneReply>()
    for at, scene in build.scenes {
      frees = savings.quote(build, needs, [at]).bytes
      scenes.push(SceneReply { name: scene.name, owner: scene.owner, frees })
    }

    SceneList { build: viewer.show.build_number, scenes }
  })
}

data Dropped is http.Query { scene: List<Text> }
data FreedPiece { name: Text, size: Int }
data SavingReply is Json { build: Int, frees: Int, pieces: List<FreedPiece> }

fn quote_saving(
  caller: SignedIn<Text>,
  request: Request,
  show: Str,
  dropped: Dropped,
) -> SavingReply {
  database.read(request, state => {
    viewer = access.viewer_for(state, caller, show)
    error.check(not dropped.scene.is_empty(), "name at least one scene")
    build = viewer.last_build(state).build
    var positions = List<Size>()
    for name in dropped.scene {
      at = build.scenes.find_where(scene => scene.name == name)
        else fail error.not_found("the build has no scene by that name")
      positions.push_unique(at)
    }

    saving = savings.quote(build, usage.needs_of(build), positions)
    pieces = saving.pieces.map(at => FreedPiece {
      name: build.pieces[at].name,
      size: build.pieces[at].size,
    })

    SavingReply { build: viewer.show.build_number, frees: saving.bytes, pieces }
  })
}
