// These tests run the real main on a simulated network, disk and clock. The helpers come first, and
// then the tests, by subject.
import json
import runtime
import tasks
import server/rules
import server/scenarios {
  checkpoint, close, kill, main_host, move_clock, power_loss, send_sigterm, set_disk_fault, start,
  wait, write_bytes,
}
import ./samples { gap, mix, optional }
import ./spacing { Rule, Rules }

with scenarios

// ## Helpers: the server and its connections

const token = "0123456789abcdef0123"

// Starts the server, and signs in on the connection "a".
fn with_server(scenario: fn()) {
  scenarios.run(main, settings: ["--listen", "127.0.0.1:8090", "TOKENS=app:{token}"], () => {
    sign_in("a")
    scenario()
  })
}

fn sign_in(connection: Str) {
  expect send(connection, `{"op":"sign_in","token":"` + token + `"}`) == ok
}

// Sends a request on the named connection, which stays open. Returns the reply, which is empty if
// there wasn't one.
fn send(connection: Str, request: Str) -> Text {
  write_bytes(connection, "{request}\n", 10s).bytes().utf8_lossy().trim_end()
}

// Replaces the connection "a", which a fault may have ended.
fn reconnect() {
  close("a")
  sign_in("a")
}

// Kills the server, starts it again, and signs in on a new connection "a".
fn restart() {
  kill()
  start([])
  reconnect()
}

// Signs in, and sends 20 KB of a request that never ends.
fn stall(connection: Str) {
  sign_in(connection)
  expect write_bytes(connection, " ".repeat(20_000), 1s).bytes().is_empty()
}

// Kills the server, and counts the saved sessions, plans, positions and commits.
fn count_saved_rows() -> List<Size> {
  kill()
  main_host().run_function(() => {
    with saved_state.Store = saved_state_disk.open_in(database, "data") {
      database.change(rules.no_caller(), (saved, _) => state.row_counts(saved))
    }
  })
}

// ## Helpers: requests

const put_news = `{"op":"put_list","list":"news","videos":[{"id":"a1","creator":"a"}]}`

fn put_request(name: Str, videos: Str) -> Text {
  request = json.object().put("op", "put_list").put("list", name)
  request.put("videos", samples.ranking(videos)).finish()
}

// Each source is a list and its share. Like a client, this leaves out the optional fields that it
// doesn't need.
fn open_request(
  viewer: Str = "ann",
  sources: [(Str, Int)] = [("all", 1)],
  rules: Rules = [],
) -> Text {
  var request = `{"op":"open","viewer":"` + viewer + `"`
  request += `,"sources":[`
    + sources.map(((list, share)) => source_json(list, share)).join(",")
    + "]"
  if not rules.is_empty() {
    request += `,"rules":[` + rules.map(rule_json).join(",") + "]"
  }

  request + "}"
}

fn source_json(list: Str, share: Int) -> Text {
  json.object().put("list", list).put("share", share).finish()
}

fn rule_json(rule: Rule) -> Text {
  var fields = json.object().put("name", rule.name).put("per", rule.per.name)
  if rule.only is some(only) { fields = fields.put("only", only) }
  fields = fields.put("max", rule.max).put("window", rule.window)
  if rule.optional { fields = fields.put("optional", true) }
  fields.finish()
}

fn page_request(session: Str, cursor: Int, size: Int) -> Text {
  json.object()
    .put("op", "page")
    .put("session", session)
    .put("cursor", cursor)
    .put("size", size)
    .finish()
}

fn refresh_request(session: Str) -> Text {
  json.object().put("op", "refresh").put("session", session).finish()
}

fn hide_request(session: Str, creator: Str) -> Text {
  json.object().put("op", "hide").put("session", session).put("creator", creator).finish()
}

fn unhide_request(session: Str, creator: Str) -> Text {
  json.object().put("op", "unhide").put("session", session).put("creator", creator).finish()
}

fn commit_request(session: Str, videos: [Text]) -> Text {
  json.object().put("op", "commit").put("session", session).put("videos", videos).finish()
}

fn close_request(session: Str) -> Text {
  json.object().put("op", "close").put("session", session).finish()
}

// ## Helpers: replies

const ok = `{"reply":"ok"}`

fn refreshed(position: Int, left: Int) -> Text {
  json.object().put("reply", "refreshed").put("position", position).put("left", left).finish()
}

fn is_error(reply: Str, code: Str) -> Bool {
  reply.starts_with(`{"reply":"error","code":"` + code + `"`)
}

fn ids_in(reply: Str) -> Text {
  var ids = List<Text>()
  for item in json.parse(reply).at("items").items() { ids.push(item.at("video").at("id").text()) }

  ids.join(" ")
}

// Checks what a request left behind when it met a fault. `found` has to be `saved` if it was
// confirmed, and `unsaved` if it got try_later. After any other reply, or none, it may be either.
fn expect_whole_or_nothing(reply: Str, confirmation: Str, found: Str, saved: Str, unsaved: Str) {
  if reply == confirmation {
    expect found == saved
  } else if is_error(reply, "try_later") {
    expect found == unsaved
  } else {
    expect found == saved or found == unsaved
  }
}

// ## Helpers: steps that have to succeed

// Saves the videos as the list "all".
fn put_all(videos: Str) { put_list("all", videos) }

fn put_list(name: Str, videos: Str) { expect send("a", put_request(name, videos)) == ok }

// Returns the new session's id.
fn open(viewer: Str = "ann", sources: [(Str, Int)] = [("all", 1)], rules: Rules = []) -> Text {
  json.parse(send("a", open_request(viewer, sources, rules))).at("session").text()
}

// Returns a session that has hidden a, and has served b2 without waiting for a1.
fn open_and_pass_an_episode() -> Text {
  put_all("a1/s1 b2/s2 a3/s3 c1")
  session = open()
  expect send("a", hide_request(session, "a")) == ok
  expect ids_in(send("a", page_request(session, 0, 1))) == "b2"
  session
}

// Asks for a page of 10, which has to end the feed at `next`, and returns its ids.
fn read_to_end(session: Str, cursor: Int, next: Int) -> Text {
  reply = send("a", page_request(session, cursor, 10))
  expect reply.ends_with(`"next":` + "{next}" + `,"end":{"reason":"exhausted"}}`)
  ids_in(reply)
}

// Asks on a new connection, so it works after a restart too.
fn has_list(name: Str) -> Bool {
  sign_in("probe")
  reply = send("probe", open_request(sources: [(name, 1)]))
  close("probe")
  if is_error(reply, "unknown_list") { return false }
  expect reply.starts_with(`{"reply":"opened"`)
  true
}

// ## Connections

test "nothing runs without the right token" {
  with_server(() => {
    first_line =
      each(put_news, `{"op":"sign_in","token":"guess"}`, `{"op":"sign_in","token":""}`, "")
    reply = write_bytes("stranger", "{first_line}\n{put_news}\n", 1s)
    expect is_error(reply.bytes().utf8_lossy(), "denied")
    expect reply.is_closed()
    expect not has_list("news")
  })
}

test "a bad request is refused, and the connection stays open" {
  with_server(() => {
    bad = each(
      `{"op":"dance"}`,
      `{"op":"put_list","list":"news"}`,
      `{"op":"put_list","list":"","videos":[]}`,
      `{"op":"put_list","list":"news","videos":[],"extra":1}`,
      `{"op":"put_list","list":"news","list":"more","videos":[]}`,
      `{"op":"put_list","list":"news","videos":[{"id":"a1","id":"a2","creator":"a"}]}`,
      "[".repeat(200) + "]".repeat(200),
      open_request(sources: []),
      open_request(sources: [("news", 0)]),
      open_request(sources: [("news", 1)], rules: [gap, mix, gap]),
      `{"op":"page","session":"s","cursor":-1,"size":1}`,
      `{"op":"page","session":"s","cursor":0,"size":0}`,
      `{"op":"page","session":"s","cursor":0,"size":101}`,
      `{"op":"unhide","session":"s"}`,
      unhide_request("s", ""),
      unhide_request("s", "a".repeat(65)),
    )
    expect is_error(send("a", bad), "bad_request")
    expect send("a", put_news) == ok
  })
}

test "a name's limit is in bytes, and a list may be empty" {
  with_server(() => {
    name = "é".repeat(32)
    expect send("a", put_request(name, "")) == ok
    expect is_error(send("a", put_request(name + "a", "")), "bad_request")
    expect send("a", put_news) == ok
  })
}

test "a line that isn't JSON closes the connection, and the lines after it aren't run" {
  with_server(() => {
    reply = write_bytes("a", "HELLO\n{put_news}\n", 1s)
    expect is_error(reply.bytes().utf8_lossy(), "not_json")
    expect reply.is_closed()
    expect not has_list("news")
  })
}

test "a reply doesn't wait for the requests that were sent after it" {
  with_server(() => {
    set_disk_fault(:slow(2s))
    requests = List.filled_by(10, n => put_news.replace("news", "list{n}") + "\n").join("")
    expect write_bytes("a", requests, 5s).bytes().utf8_lossy() == "{ok}\n"
  })
}

test "an idle connection is closed without a word after five minutes, and its session goes on" {
  with_server(() => {
    put_all("a1")
    session = open()
    almost = write_bytes("a", "", 5m - 2s)
    expect almost.bytes().is_empty() and not almost.is_closed()
    after = write_bytes("a", "", 4s)
    expect after.bytes().is_empty() and after.is_closed()

    sign_in("b")
    expect ids_in(send("b", page_request(session, 0, 1))) == "a1"
  })
}

test "a shutdown doesn't wait for an idle client" {
  with_server(() => {
    expect send("a", put_news) == ok
    since = checkpoint()
    send_sigterm()
    expect since.exit_codes() == [0]
    expect checkpoint().at - since.at < 1000
  })
}

// ## Long lines

test "a long line is read whole, whether or not memory is short" {
  with_server(() => {
    put_all("a1")
    session = open()
    expect read_to_end(session, 0, 1) == "a1"
    runtime.simulate_memory_shortage(each(false, true))
    for size in [8_191, 8_192, 8_193, 16_384, 100_000] {
      expect send("a", commit_request(session, ["a1"]).pad_end(size)) == ok
    }
  })
}

test "a long line has 30 s in all to arrive" {
  with_server(() => {
    for _ in 0..2 {
      expect not write_bytes("a", " ".repeat(20_000), 12s).is_closed()
    }

    expect write_bytes("a", " ".repeat(40_000), 12s).is_closed()
  })
}

test "with memory to spare, a long line doesn't wait for one that has stalled" {
  with_server(() => {
    stall("b")
    expect send("a", put_news.pad_end(100_000)) == ok
  })
}

test "when memory is short, only long lines wait for stalled ones, and they still get a reply" {
  with_server(() => {
    put_all("a1")
    session = open()
    sign_in("long")
    runtime.simulate_memory_shortage(true)
    for connection in ["b", "c"] { stall(connection) }

    expect write_bytes("long", " ".repeat(20_000), 1s).bytes().is_empty()
    expect read_to_end(session, 0, 1) == "a1"

    // Each stalled line is given 30 s, and so is this one, from when its turn comes.
    wait(70s)
    expect send("long", commit_request(session, ["a1"])) == ok
    for connection in ["b", "c"] { expect write_bytes(connection, "", 1s).is_closed() }
  })
}

// ## Opening and ending a session

// The proofs stop at the State's methods, so this checks what a request passes to them.
test "a session gets the viewer and the shares that were sent" {
  with_server(() => {
    put_all("b1 b2 b3 b4")
    expect send("a", put_news) == ok
    first = open()
    expect ids_in(send("a", page_request(first, 0, 2))) == "b1 b2"
    expect send("a", commit_request(first, ["b1"])) == ok

    (viewer, expected) = each(("ann", "b2 a1 b3 b4"), ("bo", "b1 a1 b2 b3 b4"))
    session = open(viewer, [("news", 1), ("all", 2)])
    expect ids_in(send("a", page_request(session, 0, 9))) == expected
  })
}

test "two rules can't have one name, and names are compared byte for byte" {
  with_server(() => {
    videos = `[{"id":"a1","creator":"al","topic":"news"},{"id":"a2","creator":"al","topic":"news"}]`
    expect send("a", `{"op":"put_list","list":"x","videos":` + videos + `}`) == ok
    (first, second) = (optional(gap), Rule { ..optional(mix), name: "gap" })

    refusal = send("a", open_request(sources: [("x", 1)], rules: [first, second]))
    expect is_error(refusal, "bad_request")
    expect json.parse(refusal).at("message").text().contains("gap")

    session = open(sources: [("x", 1)], rules: [first, Rule { ..second, name: "Gap" }])
    page = send("a", page_request(session, 0, 10))
    expect ids_in(page) == "a1 a2" and page.count("relaxed") == 1
    expect page.contains(`"relaxed":["gap","Gap"]}],"next":2`)
  })
}

test "a session ends when it's closed, or a day after it was opened" {
  with_server(() => {
    put_all("a1")
    closed = open()
    left_open = open()
    expect send("a", close_request(closed)) == ok
    expect is_error(send("a", page_request(closed, 0, 1)), "unknown_session")

    move_clock(24h - 1m)
    wait(5s)
    expect ids_in(send("a", page_request(left_open, 0, 1))) == "a1"
    wait(1m)
    expect is_error(send("a", page_request(left_open, 0, 1)), "unknown_session")
  })
}

test "a viewer's 101st session closes their oldest, even after the clock is set back" {
  with_server(() => {
    put_all("a1")
    oldest = open()
    for _ in 1..99 { _ = open() }

    move_clock(-1h)
    in_use = open()
    _ = open()
    expect send("a", page_request(in_use, 0, 1)).starts_with(`{"reply":"page"`)
    expect is_error(send("a", page_request(oldest, 0, 1)), "unknown_session")
  })
}

test "an expired session's rows are gone from the disk, and its commits aren't" {
  with_server(() => {
    put_all("a1 b1 c1")
    session = open()
    expect ids_in(send("a", page_request(session, 0, 3))) == "a1 b1 c1"
    expect send("a", commit_request(session, ["a1"])) == ok
    move_clock(1h)
    expect ids_in(send("a", page_request(open(), 0, 9))) == "b1 c1"
    expect count_saved_rows() == [2, 2, 5, 1]

    // The first session expires while the server is running, or while it's down.
    is_running = each(true, false)
    if is_running { start([]) }
    move_clock(23h)
    if not is_running { start([]) }
    wait(1m)
    expect count_saved_rows() == [1, 1, 2, 1]
  })
}

// ## Pages

test "a page says where each video is from, and a cursor outlasts a power failure" {
  with_server(() => {
    put_all("a1 b1")
    session = open()
    expect send("a", page_request(session, 0, 1))
      == `{"reply":"page","items":[{"position":0,"video":{"id":"a1","creator":"a"},"list":"all"}],"next":1}`
    expect send("a", `{"op":"remove_list","list":"all"}`) == ok

    power_loss()
    start([])
    sign_in("b")
    expect ids_in(send("b", page_request(session, 1, 9))) == "b1"
  })
}

test "spacing holds from one page to the next, and a blocked feed says so" {
  with_server(() => {
    put_all("a1 a2 a3 b1")
    session = open(rules: [gap])
    expect ids_in(send("a", page_request(session, 0, 1))) == "a1"
    expect ids_in(send("a", page_request(session, 1, 2))) == "b1 a2"
    expect send("a", page_request(session, 3, 2))
      == `{"reply":"page","items":[],"next":3,"end":{"reason":"blocked","rules":["gap"]}}`
  })
}

test "a rule for just one creator doesn't space out the others" {
  with_server(() => {
    put_all("a1 a2 b1 b2 b3")
    session = open(rules: [Rule { ..gap, only: "a" }])
    expect read_to_end(session, 0, 5) == "a1 b1 a2 b2 b3"
  })
}

test "a video says which rules were relaxed for it, on a rewind too" {
  with_server(() => {
    put_all("a1:x a2:y")
    session = open(rules: [optional(gap), optional(mix)])
    expect ids_in(send("a", page_request(session, 0, 2))) == "a1 a2"
    expect send("a", page_request(session, 1, 1)).ends_with(`"relaxed":["gap"]}],"next":2}`)
  })
}

// ## Commits

test "a commit may be empty, and committing just a later episode leaves the earlier one to come" {
  with_server(() => {
    put_all("a1/s1 a2/s2")
    session = open()
    expect read_to_end(session, 0, 2) == "a1 a2"
    expect send("a", commit_request(session, [])) == ok
    expect send("a", commit_request(session, ["a2"])) == ok
    expect read_to_end(open(), 0, 1) == "a1"
  })
}

// ## Hiding and unhiding

test "a blocked feed goes on after a hide and a restart" {
  with_server(() => {
    put_all("b0 b1/s1 a2/s2")
    session = open(rules: [gap])
    blocked = send("a", page_request(session, 0, 10))
    expect ids_in(blocked) == "b0"
    expect blocked.ends_with(`"next":1,"end":{"reason":"blocked","rules":["gap"]}}`)
    expect send("a", hide_request(session, "b")) == ok

    kill()
    start([])
    sign_in("b")
    rest = `{"position":1,"video":{"id":"a2","creator":"a","episode":{"series":"s","number":2}},`
      + `"list":"all"}],"next":2,"end":{"reason":"exhausted"}}`
    expect send("b", page_request(session, 1, 10)) == `{"reply":"page","items":[` + rest
    expect send("b", page_request(session, 0, 10))
      == `{"reply":"page","items":[{"position":0,"hidden":true},` + rest
  })
}

test "a served video still counts toward its topic once its creator is hidden" {
  with_server(() => {
    put_all("a1:news b1:news c1")
    session = open(rules: [mix])
    expect ids_in(send("a", page_request(session, 0, 1))) == "a1"
    expect send("a", hide_request(session, "a")) == ok
    expect send("a", page_request(session, 0, 10))
      == `{"reply":"page","items":[{"position":0,"hidden":true},`
        + `{"position":1,"video":{"id":"c1","creator":"c"},"list":"all"},`
        + `{"position":2,"video":{"id":"b1","creator":"b","topic":"news"},"list":"all"}],`
        + `"next":3,"end":{"reason":"exhausted"}}`
  })
}

test "an unhide moves no served video, and outlasts a restart" {
  with_server(() => {
    put_all("a1 b1 a2 c1")
    session = open()
    expect ids_in(send("a", page_request(session, 0, 2))) == "a1 b1"
    expect send("a", hide_request(session, "a")) == ok
    expect send("a", page_request(session, 0, 3))
      == `{"reply":"page","items":[{"position":0,"hidden":true},`
        + `{"position":1,"video":{"id":"b1","creator":"b"},"list":"all"},`
        + `{"position":2,"video":{"id":"c1","creator":"c"},"list":"all"}],"next":3}`
    expect send("a", unhide_request(session, "a")) == ok

    restart()
    expect read_to_end(session, 0, 4) == "a1 b1 c1 a2"
  })
}

test "an unhide is for one session, which has to exist" {
  with_server(() => {
    put_all("a1 b1")
    (first, second) = (open(), open())
    for session in [first, second] { expect send("a", hide_request(session, "a")) == ok }

    expect send("a", unhide_request(first, "a")) == ok
    expect read_to_end(first, 0, 2) == "a1 b1"
    expect read_to_end(second, 0, 1) == "b1"
    expect send("a", close_request(first)) == ok
    expect is_error(send("a", unhide_request(first, "a")), "unknown_session")
  })
}

// ## Refreshing

test "a refresh replaces what's unserved, is safe to repeat, and outlasts a restart" {
  with_server(() => {
    put_all("a1 b1 c1")
    session = open()
    expect ids_in(send("a", page_request(session, 0, 2))) == "a1 b1"
    put_all("c2 a1 b2")
    for _ in 0..2 {
      expect send("a", refresh_request(session)) == `{"reply":"refreshed","position":2,"left":2}`
    }

    restart()
    expect read_to_end(session, 0, 4) == "a1 b1 c2 b2"
    expect send("a", commit_request(session, ["b1"])) == ok
    put_all("c1 b1 c2")
    expect send("a", refresh_request(session)) == refreshed(4, 1)
    expect read_to_end(session, 4, 5) == "c1"
  })
}

test "a hide covers a creator whose videos arrive later, and one whose videos are all served" {
  with_server(() => {
    put_all("a1 b1")
    session = open()
    expect send("a", hide_request(session, "c")) == ok
    expect read_to_end(session, 0, 2) == "a1 b1"

    restart()
    put_all("c1/s1 a2/s2")
    expect send("a", refresh_request(session)) == refreshed(2, 1)
    expect send("a", hide_request(session, "b")) == ok
    expect send("a", page_request(session, 0, 10))
      == `{"reply":"page","items":[{"position":0,"video":{"id":"a1","creator":"a"},"list":"all"},`
        + `{"position":1,"hidden":true},`
        + `{"position":2,"video":{"id":"a2","creator":"a","episode":{"series":"s","number":2}},`
        + `"list":"all"}],"next":3,"end":{"reason":"exhausted"}}`
  })
}

test "a list that had run dry doesn't flood the feed after a refresh and a restart" {
  with_server(() => {
    put_list("x", "a1 a2 a3 a4 a5")
    put_list("y", "b1")
    session = open(sources: [("x", 1), ("y", 1)])
    expect read_to_end(session, 0, 6) == "a1 b1 a2 a3 a4 a5"

    put_list("x", "a6 a7 a8")
    put_list("y", "b2 b3 b4")
    expect send("a", refresh_request(session)) == refreshed(6, 6)
    restart()
    expect read_to_end(session, 6, 12) == "b2 a6 b3 a7 b4 a8"
  })
}

test "a refresh after an unhide stops the list that waited from catching up in one run" {
  with_server(() => {
    put_list("x", "a1 a2 a3 a4 a5 a6")
    put_list("y", "b1 b2 b3")
    session = open(sources: [("x", 1), ("y", 1)])
    expect send("a", hide_request(session, "b")) == ok
    expect ids_in(send("a", page_request(session, 0, 3))) == "a1 a2 a3"
    expect send("a", unhide_request(session, "b")) == ok
    expect send("a", refresh_request(session)) == refreshed(3, 6)
    expect read_to_end(session, 3, 9) == "b1 a4 b2 a5 b3 a6"
  })
}

// ## Requests that race

test "clients that page through one session at once see the same feed" {
  with_server(() => {
    put_all("a1 b1 c1")
    session = open()
    for i in 0..3 { sign_in("client-{i}") }

    replies = simulate(only: [], () => {
      tasks.map_index(3, i => send("client-{i}", page_request(session, 0, i + 1)))
    })

    expect replies.map(reply => ids_in(reply)) == ["a1", "a1 b1", "a1 b1 c1"]
  })
}

test "a hide that races with a page comes wholly before or after it" {
  with_server(() => {
    put_all("a1 b1 a2 c1")
    session = open()
    sign_in("b")
    (first, hid) = simulate(
      only: [],
      () => tasks.all(
        () => send("a", page_request(session, 0, 2)),
        () => send("b", hide_request(session, "a")),
      ),
    )
    expect hid == ok

    if ids_in(first) == "a1 b1" {
      expect send("a", page_request(session, 0, 1))
        == `{"reply":"page","items":[{"position":0,"hidden":true}],"next":1}`
      expect ids_in(send("a", page_request(session, 1, 9))) == "b1 c1"
    } else {
      expect ids_in(first) == "b1 c1"
      expect ids_in(send("a", page_request(session, 0, 9))) == "b1 c1"
    }
  })
}

test "a refresh that races with a page comes wholly before or after it" {
  with_server(() => {
    put_all("a1 b1 c1")
    session = open()
    put_all("d1 b1 e1")
    sign_in("b")
    (first, reply) = simulate(
      only: [],
      () => tasks.all(
        () => send("a", page_request(session, 0, 2)),
        () => send("b", refresh_request(session)),
      ),
    )

    if ids_in(first) == "a1 b1" {
      expect reply == refreshed(2, 2) and read_to_end(session, 0, 4) == "a1 b1 d1 e1"
    } else {
      expect ids_in(first) == "d1 b1"
      expect reply == refreshed(0, 3) and read_to_end(session, 0, 3) == "d1 b1 e1"
    }
  })
}

test "unhides that race with a page come wholly before or after it" {
  with_server(() => {
    session = open_and_pass_an_episode()
    for i in 0..3 { sign_in("client-{i}") }

    undo = unhide_request(session, "a")
    requests = [page_request(session, 1, 1), undo, undo]
    replies = simulate(only: [], () => tasks.map_index(3, i => send("client-{i}", requests[i])))
    expect replies[1] == ok and replies[2] == ok
    expect (ids_in(replies[0]), read_to_end(session, 1, 3)) is ("a3", "a3 c1") | ("c1", "c1 a3")
  })
}

// ## Crashes and disk faults

test "a list is saved, or the client is told that it wasn't" {
  with_server(() => {
    expect send("a", put_news) == ok
    set_disk_fault(:full)
    expect is_error(send("a", put_news.replace("news", "more")), "try_later")
    set_disk_fault(:ok)
    power_loss()
    start([])
    expect has_list("news") and not has_list("more")
  })
}

test "a rewind still works when the disk is full" {
  with_server(() => {
    put_all("a1 b1")
    session = open()
    expect ids_in(send("a", page_request(session, 0, 1))) == "a1"
    set_disk_fault(:full)
    expect is_error(send("a", page_request(session, 1, 1)), "try_later")
    expect ids_in(send("a", page_request(session, 0, 1))) == "a1"
  })
}

// These run many times, with a crash, a power loss or a disk fault at each write in turn.
test "whatever fails, a commit is saved whole or not at all, and a confirmed one is kept" {
  with_server(() => {
    put_all("a1 b1 c1")
    session = open()
    expect ids_in(send("a", page_request(session, 0, 3))) == "a1 b1 c1"
    reply = simulate(() => send("a", commit_request(session, ["a1", "c1"])))

    reconnect()
    later = ids_in(send("a", page_request(open(), 0, 9)))
    expect_whole_or_nothing(reply, ok, later, saved: "b1", unsaved: "a1 b1 c1")
  })
}

test "whatever fails, a page that was sent is still there after its creator is hidden" {
  with_server(() => {
    put_all("a1 b1 c1")
    session = open()
    reply = simulate(() => send("a", page_request(session, 0, 2)))

    reconnect()
    expect send("a", hide_request(session, "a")) == ok
    if reply.starts_with(`{"reply":"page"`) {
      expect ids_in(reply) == "a1 b1"
      expect ids_in(send("a", page_request(session, 1, 9))) == "b1 c1"
    }
  })
}

test "whatever fails, a confirmed hide is kept" {
  with_server(() => {
    put_all("a1 b1")
    session = open()
    reply = simulate(() => send("a", hide_request(session, "a")))

    reconnect()
    later = ids_in(send("a", page_request(session, 0, 9)))
    expect_whole_or_nothing(reply, ok, later, saved: "b1", unsaved: "a1 b1")
  })
}

test "whatever fails, a refresh is saved whole or not at all, and a confirmed one is kept" {
  with_server(() => {
    put_all("a1 b1")
    session = open()
    expect ids_in(send("a", page_request(session, 0, 1))) == "a1"
    put_all("c1 a1")
    reply = simulate(() => send("a", refresh_request(session)))

    reconnect()
    later = read_to_end(session, 0, 2)
    expect_whole_or_nothing(reply, refreshed(1, 1), later, saved: "a1 c1", unsaved: "a1 b1")
  })
}

test "whatever fails, an unhide is saved whole or not at all, and a confirmed one is kept" {
  with_server(() => {
    session = open_and_pass_an_episode()
    reply = simulate(() => send("a", unhide_request(session, "a")))

    reconnect()
    later = ids_in(send("a", page_request(session, 0, 9)))
    expect_whole_or_nothing(reply, ok, later, saved: "b2 a3 c1", unsaved: "b2 c1")
  })
}

// ## When memory is short

type Step = read_on | rewind | commit

type Steps = List<Step> where it.size <= 6

// Only a hide or a refresh may add to what a session keeps in memory.
test "an open session needs no more memory to be read, committed or closed" (steps: Steps) {
  with_server(() => {
    put_all("a1 b1 c1 d1 e1 f1")
    session = open()
    runtime.simulate_memory_shortage(true)
    expect is_error(send("a", put_news), "try_later")

    ids: List<Text> = ["a1", "b1", "c1", "d1", "e1", "f1"]
    var served = 0
    for step in steps {
      match step {
        :read_on => {
          expect ids_in(send("a", page_request(session, served, 1))) == ids[served]
          served += 1
        }
        :rewind => if served > 0 {
          expect ids_in(send("a", page_request(session, 0, served))) == ids[..served].join(" ")
        }
        :commit => expect send("a", commit_request(session, ids[..served])) == ok
      }
    }

    expect send("a", close_request(session)) == ok
  })
}

test "when memory is short, a refresh is refused before its session is looked up" {
  with_server(() => {
    put_all("a1")
    session = open()
    put_all("b1")
    expect is_error(send("a", refresh_request("nobody's")), "unknown_session")

    runtime.simulate_memory_shortage(true)
    expect is_error(send("a", refresh_request("nobody's")), "try_later")
    expect is_error(send("a", refresh_request(session)), "try_later")
    expect read_to_end(session, 0, 1) == "a1"
  })
}

test "an unhide works when memory is short" {
  with_server(() => {
    session = open_and_pass_an_episode()
    runtime.simulate_memory_shortage(true)
    expect send("a", unhide_request(session, "a")) == ok
    expect read_to_end(session, 0, 3) == "b2 a3 c1"
  })
}

test "a session expires on time when memory is short, also after a restart" {
  with_server(() => {
    put_all("a1")
    session = open()
    runtime.simulate_memory_shortage(true)
    move_clock(24h - 1m)
    restart()
    expect ids_in(send("a", page_request(session, 0, 1))) == "a1"
    wait(1m + 5s)
    expect is_error(send("a", page_request(session, 0, 1)), "unknown_session")
  })
}
