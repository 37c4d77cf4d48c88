// Refusals that quote what people wrote. An error's own message is logged, so it can't have that.
import error
import json
import server/http

// Gives a refusal a message that its caller gets in place of the logged one.
pub fn quoting(take refusal: error.Error, message: Str) -> error.Error {
  error.with_sentence(refusal, `{message}`, [("message", message)])
}

// Makes the response to every failure.
pub fn respond(request: http.Request, failure: error.Error) -> http.Response {
  if failure.sentence() is some((_, [("message", message)])) {
    body = json.object().text("error", message).text("code", failure.code).finish()
    return http.json(failure.status, body)
  }

  http.json_errors(request, failure)
}
