// The routes that look inside the last accepted build, or the pending one: who pays for each piece,
// and what dropping scenes would free. Each reply has the number of the build that it's about.
import error
import json { Json }
import server/http { Request, SignedIn }
import server/verbs { Verbs }
import ./access { Viewer }
import ./build { Build, Piece }
import ./consistency { saved_build, saved_pending }
import ./ledger { Divided, Line }
import ./refusals
import ./savings
import ./state { database, Show, State }
import ./usage { is_needed, needed_bytes }

pub fn add_routes(edit router: http.Router<Text>) {
  router.read("GET /shows/:show/pieces", list_pieces)
  router.with(http.Options { cpu: 2s }, group => {
    group.read("GET /shows/:show/scenes", list_scenes)
    group.read("GET /shows/:show/saving", quote_saving)
    group.read("GET /shows/:show/pending/pieces", list_pending_pieces)
    group.read("GET /shows/:show/pending/scenes", list_pending_scenes)
    group.read("GET /shows/:show/pending/saving", quote_pending_saving)
  })
}

// Which of a show's builds a request is about.
pub type Subject = accepted | pending

// A reply's `build` and `pending`, of which it has one.
fn Subject.numbers(self, show: Show) -> (Int?, Int?) {
  match self {
    :accepted => (show.build_number, none)
    :pending => (none, show.pending.number())
  }
}

spec fn Subject.saved(self, state: State, show: Text) -> Build? {
  match self {
    :accepted => saved_build(state, show).build
    :pending => saved_pending(state, show)
  }
}

fn Subject.build(self, state: State, viewer: Viewer) -> Build {
  match self {
    :accepted => viewer.last_build(state).build
    :pending => viewer.pending_build(state) else fail refusals.no_pending_build()
  }
}

fn Subject.lines(self, state: State, viewer: Viewer) -> List<Line> {
  match self {
    :accepted => viewer.last_build(state).lines
    :pending =>
      ledger.excuse(Divided.of_saved(@build(state, viewer)).lines, viewer.last_build(state).lines)
  }
}

type PageSize = Int where 1 <= it <= 1000
pub data Page is http.Query { from: Size = 0, limit: PageSize = 200 }

type Status = common | charged | unreachable
data ShareReply { member: Text, charged: Int, excused: Int }
data HoldReply { member: Text?, bytes: Int }  // The reserve's has no member.

data PieceReply {
  name: Text,
  size: Int,
  status: Status,
  shares: List<ShareReply>,
  held: List<HoldReply>,
}

pub data PieceList is Json { build: Int?, pending: Int?, pieces: List<PieceReply>, next: Int? }

fn list_pieces(caller: SignedIn<Text>, request: Request, show: Str, wanted: Page) -> PieceList {
  database.read(request, state => pieces_for(state, caller, show, :accepted, wanted))
}

fn list_pending_pieces(
  caller: SignedIn<Text>,
  request: Request,
  show: Str,
  wanted: Page,
) -> PieceList {
  database.read(request, state => pieces_for(state, caller, show, :pending, wanted))
}

pub fn pieces_for(
  state: State,
  caller: SignedIn<Text>,
  show: Str,
  subject: Subject,
  wanted: Page,
) -> PieceList {
  claim if succeeds and subject is :accepted {
    result.is_page_of(saved_build(state, show).lines, wanted)
  }

  // The pending build's lines are those that uploading it would save.
  claim if succeeds and subject is :pending {
    saved_pending(state, show) is some(build)
      and if Divided.of_saved(build) returns new {
        if ledger.excuse(new.lines, saved_build(state, show).lines) returns lines {
          result.is_page_of(lines, wanted)
        }
      }
  }

  viewer = access.viewer_for(state, caller, show)
  lines = subject.lines(state, viewer)
  (build, pending) = subject.numbers(viewer.show)
  start = min(wanted.from, lines.size)
  end = min(start + wanted.limit, lines.size)
  PieceList {
    build,
    pending,
    pieces: lines[start..end].map(line => piece_reply(line)),
    next: if end < lines.size { end } else { none },
  }
}

// Following `next` skips no piece, and shows none twice.
spec fn PieceList.is_page_of(self, lines: [Line], wanted: Page) -> Bool {
  shown = wanted.from + @pieces.size
  @pieces.size == min(max(lines.size - wanted.from, 0), wanted.limit)
    and (every at, piece in @pieces { piece.shows(lines[wanted.from + at]) })
    and if shown < lines.size { @next is some(next) and next == shown } else { @next is none }
}

spec fn PieceReply.shows(self, line: Line) -> Bool {
  @name == line.name
    and @size == line.size
    and (@status is :common) == line.is_common
    and (@status is :charged) == (not line.is_common and not line.shares.is_empty())
    and @shares.size == line.shares.size
    and every rank, share in line.shares {
      @shares[rank].member == share.member
        and @shares[rank].charged == share.bytes
        and @shares[rank].excused == share.excused
    }
    and @held.size == line.holds.list.size
    and every at, hold in line.holds.list {
      @held[at].bytes == hold.bytes and match hold.holder {
        :reserve => @held[at].member is none
        :member(name) => @held[at].member == name
      }
    }
}

fn piece_reply(line: Line) -> PieceReply {
  claim result.shows(line)

  status: Status = if line.is_common {
    :common
  } else if line.is_reachable() {
    :charged
  } else {
    :unreachable
  }

  shares = line.shares.map(share => ShareReply {
    member: share.member,
    charged: share.bytes,
    excused: share.excused,
  })

  held =
    line.holds.list.map(hold => HoldReply { member: hold.holder.member_name(), bytes: hold.bytes })

  PieceReply { name: line.name, size: line.size, status, shares, held }
}

data SceneReply { name: Text, owner: Text, frees: Int }
pub data SceneList is Json { build: Int?, pending: Int?, scenes: List<SceneReply> }

fn list_scenes(caller: SignedIn<Text>, request: Request, show: Str) -> SceneList {
  database.read(request, state => scenes_for(state, caller, show, :accepted))
}

fn list_pending_scenes(caller: SignedIn<Text>, request: Request, show: Str) -> SceneList {
  database.read(request, state => scenes_for(state, caller, show, :pending))
}

pub fn scenes_for(state: State, caller: SignedIn<Text>, show: Str, subject: Subject) -> SceneList {
  claim if succeeds {
    subject.saved(state, show) is some(saved) and are_quotes_for(result.scenes, saved)
  }

  viewer = access.viewer_for(state, caller, show)
  (build, pending) = subject.numbers(viewer.show)
  SceneList { build, pending, scenes: quote_each(subject.build(state, viewer)) }
}

spec fn are_quotes_for(scenes: [SceneReply], build: Build) -> Bool {
  scenes.size == build.scenes.size and every at, scene in scenes {
    scene.name == build.scenes[at].name
      and scene.owner == build.scenes[at].owner
      and scene.frees == needed_bytes(build, []) - needed_bytes(build, [at])
  }
}

fn quote_each(build: Build) -> List<SceneReply> {
  claim are_quotes_for(result, build)

  needs = usage.needs_of(build)
  var scenes = List<SceneReply>()
  for at, scene in build.scenes {
    frees = savings.quote(build, needs, [at]).bytes
    scenes.push(SceneReply { name: scene.name, owner: scene.owner, frees })
  }

  scenes
}

data Dropped is http.Query { scene: List<Text> }
data FreedPiece { name: Text, size: Int }
pub data SavingReply is Json { build: Int?, pending: Int?, frees: Int, pieces: List<FreedPiece> }

fn quote_saving(
  caller: SignedIn<Text>,
  request: Request,
  show: Str,
  dropped: Dropped,
) -> SavingReply {
  database.read(request, state => saving_for(state, caller, show, :accepted, dropped.scene))
}

fn quote_pending_saving(
  caller: SignedIn<Text>,
  request: Request,
  show: Str,
  dropped: Dropped,
) -> SavingReply {
  database.read(request, state => saving_for(state, caller, show, :pending, dropped.scene))
}

// Whether `listed` has every piece that would go with the `dropped` scenes, and no other.
spec fn are_freed(listed: [FreedPiece], build: Build, dropped: [Size]) -> Bool {
  (every freed in listed {
    any at, piece in build.pieces {
      freed.is_for(piece) and is_needed(build, at, []) and not is_needed(build, at, dropped)
    }
  })
    and every at, piece in build.pieces {
      if is_needed(build, at, []) and not is_needed(build, at, dropped) {
        any freed in listed { freed.is_for(piece) }
      }
    }
}

spec fn FreedPiece.is_for(self, piece: Piece) -> Bool {
  @name == piece.name and @size == piece.size
}

pub fn saving_for(
  state: State,
  caller: SignedIn<Text>,
  show: Str,
  subject: Subject,
  names: [Text],
) -> SavingReply {
  claim if succeeds {
    subject.saved(state, show) is some(saved)
      and if positions_of(saved, names) returns some(dropped) {
        result.frees == needed_bytes(saved, []) - needed_bytes(saved, dropped)
          and are_freed(result.pieces, saved, dropped)
      }
  }

  viewer = access.viewer_for(state, caller, show)
  build = subject.build(state, viewer)
  error.check(not names.is_empty(), "name at least one scene")
  positions = positions_of(build, names) else fail refusals.no_such_scene()
  saving = savings.quote(build, usage.needs_of(build), positions)
  pieces =
    saving.pieces.map(at => FreedPiece { name: build.pieces[at].name, size: build.pieces[at].size })

  (number, pending) = subject.numbers(viewer.show)
  SavingReply { build: number, pending, frees: saving.bytes, pieces }
}

// Returns where the scenes with these names are, or none if one of them isn't there.
fn positions_of(build: Build, names: [Text]) -> List<Size>? {
  claim (result is not none) == every name in names {
    any scene in build.scenes { scene.name == name }
  }

  claim if result is some(found) {
    (every at in found { at < build.scenes.size and names.has(build.scenes[at].name) })
      and every name in names {
        any at in found { build.scenes[at].name == name }
      }
  }

  var positions = List<Size>()
  for name in names {
    positions.push_unique(try build.scenes.find_where(scene => scene.name == name))
  }

  positions
}
