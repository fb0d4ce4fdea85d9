// The words for what the budget or a build refuses, and for the refusals that routes share.
import error
import json { Json }
import server/http { Response }
import ./budget { BudgetError }
import ./build { LinkError }
import ./draft { Problem }

pub fn from_budget(reason: BudgetError) -> error.Error {
  match reason {
    :not_a_member => error.conflict("the show has no member by that name", code: "not_a_member")
    :already_a_member => error.conflict("they're already a member", code: "already_a_member")
    :is_charged => owns_scenes()  // Only a scene of theirs could have led to a charge.
    :same_sides => error.bad_request("from and to must differ")
    :too_few_spare(spare) => error.conflict("only {spare} bytes are spare", code: "too_few_spare")
  }
}

pub fn from_link(reason: LinkError) -> error.Error {
  match reason {
    :repeated_name(field) =>
      error.with_field(error.bad_request("is used twice", code: "repeated_name"), field)
    :unknown_piece(field) => error.with_field(
      error.bad_request("isn't a piece of this build", code: "unknown_piece"),
      field,
    )
    :too_many_references => error.bad_request(
      "a build may have at most {build.max_references} references",
      code: "too_many_references",
    )
  }
}

pub fn owns_scenes() -> error.Error {
  error.conflict("the last build has scenes of theirs", code: "owns_scenes")
}

pub fn no_such_scene() -> error.Error { error.not_found("the build has no scene by that name") }

pub fn no_pending_build() -> error.Error {
  error.new(404, "the show has no pending build", code: "no_pending_build")
}

// An Error has no room for problems, so a refusal that lists them is a response.
data ProblemList is Json { error: Text, message: Text, pending: Int?, problems: List<Problem> }

pub fn over_budget(pending: Int, problems: [Problem]) -> Response {
  message = "the build doesn't fit"
  http.json(409, json.encode(ProblemList { error: "over_budget", message, pending, problems }))
}

pub fn cannot_scale(problems: [Problem]) -> Response {
  message = "scaling would take bytes that are in use"
  http.json(409, json.encode(ProblemList {
    error: "too_few_spare",
    message,
    pending: none,
    problems,
  }))
}
