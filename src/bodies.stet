// The input of a POST that takes no body. Without it, a body that was meant for another route would
// be ignored.
import json { Json }
import server/http

// The request has no body, or `{}`. Any other gets 400.
pub type NoBody {}

data NoFields is Json {}

pub NoBody is http.Input {
  source = :body
  fn read(request: http.Request, _name: Str) -> NoBody {
    sent = request.any_sent()
    if not sent.body().is_empty() { _ = sent.read<NoFields>() }
    NoBody {}
  }
}
