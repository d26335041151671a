// An error's own message may be logged, so it can't hold text from a request. This lets its reply.
import error { Error }
import json
import server/http

const names_key: Str = "names"

// The reply's message will end with a colon and these names.
pub fn naming(take refusal: Error, names: [Text]) -> Error {
  error.with_sentence(refusal, `{names}`, [(copy names_key, names.join(", "))])
}

pub fn reply(request: http.Request, failure: Error) -> http.Response {
  if failure.sentence() is some((_, [(key, names)])) and key == names_key {
    message = "{failure.public_message()}: {names}."
    body = json.object().put("error", message).put("code", failure.client_code()).finish()
    return http.json(failure.status, body)
  }

  http.json_errors(request, failure)
}
