// Why a request wasn't carried out. The code is for programs, and the message for people.
pub data Problem { code: Code, message: Text }

pub type Code =
  | denied  // The first line isn't a sign_in with a valid token.
  | not_json  // The line isn't JSON.
  | too_long  // The line is over the size limit.
  | bad_request  // A field is missing, unknown, repeated or out of range, or rules share a name.
  | unknown_list  // No list has that name.
  | unknown_session  // The session never existed, was closed or has expired.
  | bad_cursor  // The cursor is past what the session has served.
  | not_served  // A commit names a video that the session hasn't served.
  | session_full  // The session has served too much to refresh, or hidden too many to hide more.
  | try_later  // The server is full or busy, and nothing was changed.
  | unconfirmed  // The change may or may not have been saved.

pub const memory_is_short = Problem { code: :try_later, message: "memory is short" }
pub const may_be_saved = Problem { code: :unconfirmed, message: "the change may have been saved" }
