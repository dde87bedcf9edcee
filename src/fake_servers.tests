// The two databases that tests of the whole program run against: db-1, the old leader, and db-2.
import server/scenarios { FakeResponse, PeerRequest, Peers }
import ./samples { entry_json, log_of, page_json, page_of, with_weak_hashes }

// A busy server commits another transaction after each page that it sends, and one that's rewriting
// changes its first. One that's flaky fails every other call. The old leader sends its `spoiled`
// replies before any others.
pub shared type Databases {
  pub readonly transactions: Map<Text, List<Text>>,
  is_busy: Bool = false,
  is_rewriting: Bool = false,
  has_weak_hashes: Bool = false,
  is_flaky: Bool = false,
  is_new_log_trimmed: Bool = false,
  spoiled: List<FakeResponse> = [],
  pub readonly calls: Int = 0,
}

pub fn Databases.new() -> Databases {
  Databases {
    transactions: Map.of_pairs([
      ("db-1", ["z=1", "z=2", "#pay a=1", "cart=7", "stock stock=4", "stock order=1"]),
      ("db-2", ["z=1", "z=2", "stock stock=3", "#pay a=1"]),
    ]),
  }
}

pub Databases is Peers {
  fn respond(edit self, request: PeerRequest) -> FakeResponse {
    expect request.route == ["GET", "log"]  // Neither database is ever changed.
    @calls += 1
    if @is_flaky and @calls % 2 == 1 { return FakeResponse { status: 503, delay_ms: 300 } }
    if request.peer == "db-1" and @spoiled.pop() is some(reply) { return reply }

    limit = request.query.get("limit")?.to_int() else return FakeResponse { status: 400 }
    before = request.query.get("before")?.to_int()
    var whole = log_of(@transactions[request.peer].map(words => words[..]))
    if @has_weak_hashes { whole = with_weak_hashes(whole) }
    if @is_new_log_trimmed and request.peer == "db-2" { _ = whole.remove(0) }
    entries = page_of(whole, before, limit)
    if @is_busy { @transactions[request.peer].push("cart=1") }
    if @is_rewriting { @transactions[request.peer][0] += " y" }

    FakeResponse { body: page_json(entries.map(entry => entry_json(entry)), request.peer) }
  }
}

pub fn Databases.set(edit self, name: Str, take transactions: List<Text>) {
  @transactions[name] = transactions
}

pub fn Databases.start_work(edit self) { @is_busy = true }

pub fn Databases.start_rewriting(edit self) { @is_rewriting = true }

pub fn Databases.weaken_hashes(edit self) { @has_weak_hashes = true }

pub fn Databases.make_flaky(edit self) { @is_flaky = true }

pub fn Databases.trim_new_log(edit self) { @is_new_log_trimmed = true }

pub fn Databases.spoil(edit self, reply: FakeResponse, times: Size) {
  @spoiled = List.filled(times, reply)
  @calls = 0
}
