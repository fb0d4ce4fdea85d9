// The proof that only a show's members see it. Nothing calls this code.
import error
import server/http { SignedIn }
import server/private_rows { Private }
import ./access
import ./breakdown { Page, PieceList, SavingReply, SceneList, Subject }
import ./forecast { Forecast }
import ./report { Report }
import ./state { Accepted, Show, State }

// Each GET that reads one show's rows. Add a case for each new one.
pub type Get =
  | report
  | pieces(Subject, Page)
  | scenes(Subject)
  | saving(Subject, List<Text>)
  | forecast(List<Text>)

type Outcome =
  | report(Report)
  | pieces(PieceList)
  | scenes(SceneList)
  | saving(SavingReply)
  | forecast(Forecast)
  | refused(error.Error)

fn outcome_of(state: State, caller: SignedIn<Text>, show: Str, get: Get) -> Outcome {
  reply_to(state, caller, show, get) catch refusal { :refused(refusal) }
}

fn reply_to(state: State, caller: SignedIn<Text>, show: Str, get: Get) -> Outcome {
  match get {
    :report => :report(report.for_caller(state, caller, show))
    :pieces(subject, page) => :pieces(breakdown.pieces_for(state, caller, show, subject, page))
    :scenes(subject) => :scenes(breakdown.scenes_for(state, caller, show, subject))
    :saving(subject, names) => :saving(breakdown.saving_for(state, caller, show, subject, names))
    :forecast(dropped) => :forecast(forecast.for_caller(state, caller, show, dropped))
  }
}

// Someone who isn't a member of the show `hidden` gets the same replies and refusals as if it
// didn't exist, whichever show they ask about.
pub fn hidden_show_changes_no_reply(
  edit state: State,
  caller: SignedIn<Text>,
  asked: Str,
  get: Get,
  hidden: Str,
) -> ProofOnly<Bool> fails nothing {
  claim result

  // This doesn't call src/access.stet, or a mistake there would change the rule along with the
  // code.
  show = state.shows.get(hidden)?.read(private_rows.read_as(hidden))
  if show is some(found) and found.accounts.values().has(caller.id) { return proof_only(true) }

  before = outcome_of(state, caller, asked, get)
  state.shows.remove(hidden)
  state.builds.remove(hidden)
  state.pending.remove(hidden)
  after = outcome_of(state, caller, asked, get)
  proof_only(identical(before, after))
}
