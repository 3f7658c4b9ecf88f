// onematch ARROW_MATCH BEACON_GAME
//
// ARROW_URL and BEACON_URL say where the providers are, and ARROW_TOKEN and BEACON_KEY are the
// club's credentials.
import cli
import error
import io
import settings
import tasks
import web
import ./arrow
import ./beacon
import ./corrections { Unusable }
import ./disagreements { Priority }
import ./events { Provider }
import ./feed { Account, PagingFault }
import ./json_report
import ./players { ListedTwice }
import ./text_report
import ./timeline { Choices }

// Aligns Arrow's and Beacon's accounts of a football match into one timeline.
data Options {
  arrow_match: Id,            // Arrow's identifier for the match
  beacon_game: Id,            // Beacon's identifier for the same match
  tolerance: Tolerance = 3s,  // never pair events that are further apart than this
  prefer: Provider = :arrow,  // whose value to use where they differ
  check: Priority = :minor,   // list the disagreements down to this priority
  json: Bool,                 // print JSON in place of tables
}

Options is cli.Cli {
  arrow_match as "ARROW_MATCH",
  beacon_game as "BEACON_GAME",
  prefer as "--prefer",
  check as "--check"
}

type Id = Text where not it.is_empty(), "can't be empty"
type Tolerance = Duration where it >= 0s, "can't be negative"

table Problem      | exit_code: u8 {
  no_timeline      | 1
  bad_setting      | 2
  half_not_aligned | 3
}

data Failure { problem: Problem, message: LogLine }

fn main() -> u8 {
  options = cli.read<Options>("onematch") catch e { return cli.report(e) }
  run(options) catch failure {
    return io.report(failure.problem.exit_code, "onematch: {failure.message}")
  }

  0
}

fn run(options: Options) {
  // Nothing is printed unless both feeds were downloaded.
  claim before io.write_stdout(_) {
    download(provider: :arrow) returned _ and download(provider: :beacon) returned _
  }

  (arrow_api, beacon_api) = connect() catch e {
    fail Failure { problem: :bad_setting, message: "{e}" }
  }

  (ours, theirs) = tasks.all(
    () => download(:arrow, arrow_api, options.arrow_match),
    () => download(:beacon, beacon_api, options.beacon_game),
  )

  choices = Choices {
    tolerance_ms: options.tolerance.ms(),
    preferred: options.prefer,
    lowest_listed: options.check,
  }

  merged = timeline.build(ours, theirs, choices) catch dates {
    fail no_timeline(
      "these are different matches: Arrow's was on {dates.arrow}, and Beacon's on {dates.beacon}"
    )
  }

  report = if options.json { json_report.render(merged) } else { text_report.render(merged) }
  io.write_stdout(report) catch e { fail no_timeline("the output was lost: {e}") }

  if merged.warnings.any(warning => warning is :no_offset(_)) {
    fail Failure {
      problem: :half_not_aligned,
      message: "not every half could be aligned: see the warnings",
    }
  }
}

// Every call only reads, so it's safe to try again after any server error.
fn connect() -> (web.Client, web.Client) {
  retry = web.Retry { statuses: [429, 500, 502, 503, 504], first_delay: 500ms }
  arrow_url = settings.url("ARROW_URL") else fail error.other("ARROW_URL isn't set")
  beacon_url = settings.url("BEACON_URL") else fail error.other("BEACON_URL isn't set")
  token = web.bearer_from_env("ARROW_TOKEN", arrow_url)
  key = web.header_from_env("x-api-key", "BEACON_KEY", beacon_url)
  (
    web.Client { site: web.site(arrow_url), auth: token, retry },
    web.Client { site: web.site(beacon_url), auth: key, retry },
  )
}

fn download(provider: Provider, api: web.Client, id: Str) -> Account {
  match provider {
    :arrow => arrow.download(api, id)
    :beacon => beacon.download(api, id)
  } catch e {
    reason: LogLine = match e {
      error.Error(cause) => "{cause}"
      PagingFault(fault) => fault.description
      ListedTwice(player) => "the team sheet repeats the id or the shirt of player {player.id}"
      Unusable(:contradicted(event)) => "it has two latest versions of event {event}"
      Unusable(:flawed(event, flaw)) => "event {event} has {flaw.description}"
    }

    fail no_timeline("can't read {provider.title}'s feed: {reason}")
  }
}

fn no_timeline(message: LogLine) -> Failure { Failure { problem: :no_timeline, message } }
