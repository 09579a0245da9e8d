// The messages on the wire, each of which is one line of JSON. README.md describes them.
import json { Json }
import ./pages { Page, PageSize }
import ./plan { Sources }
import ./problem { Problem }
import ./renewal { Refreshed }
import ./spacing { Rules }
import ./video { Name, Ranking }

pub const max_greeting_bytes = 1_024
pub const max_line_bytes = 4 << 20  // The longest list fits, even if its names are all escapes.

// A connection's first line.
pub type Greeting = sign_in(SignIn)

pub Greeting is Json { tag = :member("op") }

pub data SignIn { token: Text }

// Any later line.
pub type Request =
  | put_list(PutList)
  | remove_list(RemoveList)
  | open(Open)
  | page(GetPage)
  | refresh(Refresh)
  | hide(Hide)
  | unhide(Unhide)
  | commit(Commit)
  | close(Close)

pub Request is Json { tag = :member("op") }

pub data PutList { list: Name, videos: Ranking }
pub data RemoveList { list: Name }
pub data Open { viewer: Name, sources: Sources, rules: Rules = [] }
pub data GetPage { session: Text, cursor: Size, size: PageSize }
pub data Refresh { session: Text }
pub data Hide { session: Text, creator: Name }
pub data Unhide { session: Text, creator: Name }
pub data Commit { session: Text, videos: List<Name> }
pub data Close { session: Text }

pub type Reply = ok | opened(Opened) | page(Page) | refreshed(Refreshed) | error(Problem)

pub Reply is Json { tag = :member("reply") }

pub data Opened { session: Text }

// An unknown field is refused, so that a misspelled one can't silently take its default.
pub fn parse(line: [u8]) -> Request fails Problem {
  claim if succeeds and result is :open(open) { spacing.has_unique_names(open.rules) }

  request = json.decode_strict<Request>(line) catch e {
    any_json = json.Options { allow_duplicates: true, keep_deeper_raw: true }
    _ = json.parse_with(line, any_json) catch _ { fail Problem { code: :not_json, message: "{e}" } }
    fail Problem { code: :bad_request, message: "{e}" }
  }

  if request is :open(open) and spacing.repeated_name(open.rules) is some(name) {
    fail Problem { code: :bad_request, message: "two rules are named {name}" }
  }

  request
}

pub fn Reply.line(self) -> Text { "{json.encode(self)}\n" }
