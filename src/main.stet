// lost-writes --old URL --new URL [--decisions FILE] [--ignore PREFIX]...
//   [--out FILE] [--page-size N]
//
// Reads the logs of an old database leader and its replacement, and writes a plan for reviewing the
// transactions that were left behind.
import cli
import io
import json
import settings
import system
import web
import ./decisions { Decisions }
import ./decisions_file { DecidedTwice, parse_decisions }
import ./fork { Search, Side }
import ./ignored_rows { Prefix }
import ./plan { Plan, make_plan }
import ./plan_file { WouldLose }
import ./server { PageSize, Server }

// Nothing else writes a file, so no other code can skip the check on what a plan replaces.
claim never uses files except [files.read, plan_file.save]

// Finds the transactions that a failover left behind, and sorts them by whether they still apply.
// If a server needs a bearer token, set OLD_LEADER_TOKEN or NEW_LEADER_TOKEN.
data Options {
  old_url: cli.Setting,        // the leader before the failover
  new_url: cli.Setting,        // the leader now
  decisions: cli.File?,        // a JSON list of what the reviewer has decided so far
  ignore: List<Prefix>,        // ignore the rows whose names begin with this, which you'll rebuild
  out: cli.File?,              // save the plan here, and don't print it
  page_size: PageSize = 1000,  // ask for this many log entries at a time
}

Options is cli.Cli {
  old_url as "--old URL", new_url as "--new URL", ignore as "--ignore PREFIX"
}

// The ways that a run can end without a plan. Each one holds the message for the user.
type Failure =
  | bad_setting(LogLine)
  | bad_log(LogLine)
  | not_written(LogLine)
  | bad_decisions(LogLine)

fn url_from(option: Str, value: cli.Setting) -> Url {
  settings.parse_url(value.setting())
    else fail Failure.bad_setting("{system.unquoted_line(option)} has to be an http or https URL")
}

fn bad_token(name: LogLine) -> Failure {
  :bad_setting(
    "{name} has to be just the token, and can only be sent to an https address or to this machine"
  )
}

fn connect(options: Options) -> (Server, Server) {
  old_url = url_from("--old", options.old_url)
  new_url = url_from("--new", options.new_url)
  old_auth = if settings.has("OLD_LEADER_TOKEN") {
    web.bearer_from_env("OLD_LEADER_TOKEN", old_url) catch _ { fail bad_token("OLD_LEADER_TOKEN") }
  } else {
    none
  }

  new_auth = if settings.has("NEW_LEADER_TOKEN") {
    web.bearer_from_env("NEW_LEADER_TOKEN", new_url) catch _ { fail bad_token("NEW_LEADER_TOKEN") }
  } else {
    none
  }

  {
    (Server(old_url, old_auth, options.page_size), Server(new_url, new_auth, options.page_size))
  } catch e {
    fail Failure.bad_setting("{e}")
  }
}

fn read_decisions(options: Options) -> Decisions {
  file = options.decisions else return Map()
  contents = io.read(file.path()) catch e {
    fail Failure.bad_decisions("can't read the decisions: {e}")
  }

  parse_decisions(contents) catch e {
    reason: LogLine = match e {
      // This names a wrong field.
      json.Error(error) => system.unquoted_line(error.public_message())
      DecidedTwice(twice) => "there's more than one for position {twice.position}"
    }

    fail Failure.bad_decisions("can't use the decisions in {file}: {reason}")
  }
}

// The decisions are a person's work, so a plan must never be saved over them.
type OutTarget = decisions_file | elsewhere | unknown(io.Error)

fn out_target(options: Options) -> OutTarget {
  input = options.decisions else return :elsewhere
  out = options.out else return :elsewhere
  is_same = io.is_same_file(input.path(), out.path()) catch e { return :unknown(e) }
  if is_same { :decisions_file } else { :elsewhere }
}

fn out_is_decisions() -> Failure { :bad_setting("--out and --decisions are the same file") }

fn page_name(before: Int?) -> LogLine {
  if before is some(position) { "the page before position {position}" } else { "the newest page" }
}

fn unreadable(side: Side, reason: LogLine) -> Failure {
  :bad_log("can't read the log of {side.title}: {reason}")
}

fn search_servers(edit old_leader: Server, edit new_leader: Server) -> Search {
  fork.search((side, before) => {
    edit leader = if side is :old_leader { old_leader } else { new_leader }
    leader.page(before) catch e { fail unreadable(side, "{page_name(before)}: {e}") }
  }) catch e {
    match e {
      Failure(failure) => fail failure
      fork.BrokenLog(broken) => fail unreadable(broken.side, "{broken.reason}")
      fork.Contradiction(at) => fail Failure.bad_log(
        "the servers have the same hash for different transactions at position {at.position}"
      )
    }
  }
}

fn review(options: Options) -> Plan {
  claim if succeeds { result.old_leader.server != result.new_leader.server }

  var (old_leader, new_leader) = connect(options)
  decisions = read_decisions(options)

  // Any other trouble with --out waits for `write_plan`, since exit codes 2, 3 and 5 come first.
  if out_target(options) is :decisions_file { fail out_is_decisions() }

  search = search_servers(edit old_leader, edit new_leader)
  old_name = old_leader.name else panic("a search reads a page from each server")
  new_name = new_leader.name else panic("a search reads a page from each server")

  // After a failover, the old address often leads to the new leader, and nothing would look lost.
  if old_name == new_name {
    fail Failure.bad_setting("--old and --new both lead to the server {old_name}")
  }

  make_plan(search, decisions, options.ignore, old_name, new_name) catch e {
    fail Failure.bad_decisions("{e}")
  }
}

fn unwritable(reason: LogLine) -> Failure { :not_written("can't write the plan: {reason}") }

fn print_plan(plan: Plan) {
  plan_file.print(plan) catch e { fail unwritable("{e}") }
}

fn save_plan(plan: Plan, path: Path) {
  plan_file.save(plan, path) catch e {
    match e {
      io.Error(error) => fail unwritable("{error}")
      WouldLose(lost) => fail unwritable(
        "{path.display()} lists a transaction at position {lost.position} that the new plan doesn't, so choose another path"
      )
    }
  }
}

fn write_plan(plan: Plan, options: Options) {
  out = options.out else return print_plan(plan)

  // The search may have taken long, so what `review` saw before it isn't relied on.
  match out_target(options) {
    :decisions_file => fail out_is_decisions()
    :unknown(error) => fail unwritable("{error}")
    :elsewhere => save_plan(plan, out.path())
  }
}

fn run(options: Options) -> u8 {
  // What's written is the plan of this run's search, and exit code 0 means that it has verdicts.
  claim before make_plan(search, _, _, _, _) {
    last fork.search returned found and identical(found, search)
  }

  // The decisions are read before any server is called, and it's those that the plan is made with.
  claim before fork.search(_) { read_decisions returned _ }
  claim before make_plan(_, decisions, _, _, _) {
    last read_decisions returned given and identical(given, decisions)
  }

  claim before make_plan(_, _, ignored, _, _) { identical(ignored, options.ignore) }

  claim before write_plan(written, _) { last make_plan returned made and identical(made, written) }
  claim if succeeds {
    write_plan returned _
      and last make_plan returned made
      and result == if made.stranded is none { 1 } else { 0 }
  }

  plan = review(options)
  write_plan(plan, options)
  io.report(if plan.stranded is none { 1 } else { 0 }, system.unquoted_line(plan.summary))
}

fn main() -> u8 {
  options = cli.read<Options>("lost-writes", reject_repeats: true) catch e { return cli.report(e) }
  run(options) catch failure {
    match failure {
      :bad_setting(message) => io.report(2, "lost-writes: {message}")
      :bad_log(message) => io.report(3, "lost-writes: {message}")
      :not_written(message) => io.report(4, "lost-writes: {message}")
      :bad_decisions(message) => io.report(5, "lost-writes: {message}")
    }
  }
}
