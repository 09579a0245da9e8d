// The messages on the wire, each of which is one line of JSON. README.md describes them.
import json { Json }
import ./video { Name, Ranking }

// A connection's first line.
pub type Greeting = sign_in(SignIn)

pub Greeting is Json { tag = :member("op") }

pub data SignIn { token: Text }

// Any later line.
pub type Request = put_list(PutList)

pub Request is Json { tag = :member("op") }

pub data PutList { list: Name, videos: Ranking }

pub type Reply = ok | error(Problem)

pub Reply is Json { tag = :member("reply") }

pub data Problem { code: Code, message: Text }

pub type Code =
  | denied       // The first line isn't a sign_in with a valid token.
  | not_json     // The line isn't JSON.
  | too_long     // The line is over the size limit.
  | bad_request  // A field is missing, unknown or out of range.
  | try_later    // The server is full or busy, and nothing was changed.
  | unconfirmed  // The change may or may not have been saved.

// An unknown field is refused, so that a misspelled one can't silently take its default.
pub fn parse(line: [u8]) -> Request fails Problem {
  json.decode_strict<Request>(line) catch e {
    _ = json.parse(line) catch _ { fail Problem { code: :not_json, message: "{e}" } }
    fail Problem { code: :bad_request, message: "{e}" }
  }
}

pub fn Reply.line(self) -> Text { "{json.encode(self)}\n" }
