// Tests what the whole program does when a call to a server fails.
import gzip
import server/scenarios {
  Behavior, FakeResponse, Peers, peer_address, read_file, set_peer, set_peer_behavior, write_file,
}
import ./fake_servers { Databases }
import ./main { compare, is_refused, with_tool }
import ./samples { entry_json, log_of, page_json }

with scenarios
with Peers = Databases()

test "a server that can't be read is named, and an earlier plan is kept" {
  with_tool(() => {
    write_file("plan.json", "earlier")
    set_peer("db-2", each(:down, :stall, :status(401), :status(404), :status(503)))
    expect is_refused(compare("--out plan.json"), 3, "can't read the log of the new leader")
    expect read_file("plan.json") == "earlier"
  })
}

test "a redirect is refused, since it may lead to the other server" {
  with_tool(() => {
    headers: List<(Text, Text)> = [("location", "{peer_address("db-2")}/log?limit=9")]
    set_peer_behavior("db-1", Behavior { response: :status(each(301, 307)), headers })
    expect is_refused(compare(), 3, "redirects aren't followed, so give that server's own address")
  })
}

test "a page that's refused is named" {
  with_tool(() => {
    Peers.set("db-1", ["z=1", "z=2", `a={"x":1,"x":2}`, "b=1"])
    expect is_refused(compare(), 3, "the newest page: has a duplicate key")
    expect is_refused(compare("--page-size 1"), 3, "the page before position 4: has a duplicate")
  })
}

test "a long search outlasts servers that fail every other call" {
  with_tool(() => {
    Peers.set("db-1", ["z=1"] + List.filled(100, "a=1"))
    expected = compare().stdout
    Peers.make_flaky()
    run = compare("--page-size 1")
    expect run.exit_code == 0 and run.stdout == expected
  })
}

// ## Replies that are cut off

fn expect_asked_again(spoiled: FakeResponse) {
  Peers.set("db-1", ["z=1", "a=1", "b=1"])
  Peers.set("db-2", ["z=1", "c=1"])
  usual = compare()

  Peers.spoil(spoiled, 1)
  expect compare() == usual and usual.exit_code == 0
  expect Peers.calls == 3  // The last goes to the new leader.

  Peers.spoil(spoiled, 5)
  expect is_refused(compare(), 3, "old leader") and Peers.calls == 4
}

test "a cut page that a proxy passes on as a complete reply is asked for again" {
  with_tool(() => {
    entry = entry_json(log_of(["z=1", "a=1", "b=1"])[2])
    page = page_json([entry])
    expect_asked_again(FakeResponse { body: page.first_bytes(each(90, 0)) })
  })
}

const error_page = "<html>The server is busy. Please try again later.</html>"

test "a busy server whose gzipped error page is cut off is asked again" {
  with_tool(() => {
    expect_asked_again(FakeResponse {
      status: each(503, 429),
      headers: [("content-encoding", "gzip")],
      binary_body: copy gzip.compress(error_page)[..20],
    })
  })
}

test "a whole page that's wrong isn't asked for again" {
  with_tool(() => {
    body = each(
      `{"server": "db-1", "entries": [], "more": true}`,
      `{"server": "db-1", "entries": [],}`,
      `{"server": "db-1", "entries": [NaN]}`,
      `{"server": "db-1", "entries": []} more`,
      `{"server": "db-1", "server": "db-1", "entries": []}`,
    )
    Peers.spoil(FakeResponse { body }, 1)
    expect is_refused(compare(), 3, "old leader") and Peers.calls == 1
  })
}
