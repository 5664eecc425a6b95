// crashgroups [--json] [--timeout DURATION]
//
// Prints a crash server's reports as a ranked list of groups. CRASH_URL and SYMBOL_URL say where
// the two servers are, and CRASH_TOKEN and SYMBOL_TOKEN are their tokens, if they need any.
import cli
import client
import error
import io
import settings
import web
import ./json_output
import ./service
import ./survey
import ./text_output

// Names the crashes at CRASH_URL from the symbol tables at SYMBOL_URL, and ranks them in groups.
data Options is cli.Cli {
  json: Bool,              // print JSON, which also lists each group's reports
  timeout: Timeout = 60s,  // the time limit for each try at a page or a table
}

type Timeout = Duration where it > 0s, "must be more than zero"

const no_list: u8 = 1
const bad_setting: u8 = 2
const tables_failed: u8 = 3

fn crash_client(timeout: Duration) -> web.Client {
  url = settings.url("CRASH_URL") else fail error.bad_request("CRASH_URL isn't set")
  auth = if settings.has("CRASH_TOKEN") { web.bearer_from_env("CRASH_TOKEN", url) } else { none }
  service.client(url, auth, timeout)
}

fn symbol_client(timeout: Duration) -> web.Client {
  url = settings.url("SYMBOL_URL") else fail error.bad_request("SYMBOL_URL isn't set")
  auth = if settings.has("SYMBOL_TOKEN") { web.bearer_from_env("SYMBOL_TOKEN", url) } else { none }
  service.client(url, auth, timeout)
}

fn main() -> u8 {
  // A list is only printed once the survey has read every page.
  claim before io.write_stdout(output) {
    any survey.run(_, _) returned found {
      output == json_output.render(found) or output == text_output.render(found)
    }
  }

  claim never uses Stdout except [io.write_stdout, cli.read, cli.report]
  claim after survey.run(_, _) returned _ { io.write_stdout called }

  options = cli.read<Options>("crashgroups") catch e { return cli.report(e) }
  (crash_api, symbol_api) = (
    crash_client(options.timeout),
    symbol_client(options.timeout),
  ) catch e {
    return io.report(bad_setting, "crashgroups: {e}")
  }

  // Each failure is reported once, below, so the client doesn't log its tries.
  found = with Http = client.new_pool(quiet: true) {
    survey.run(crash_api, symbol_api) catch e {
      return io.report(no_list, "crashgroups: can't list the crashes: {e}")
    }
  }

  output = if options.json { json_output.render(found) } else { text_output.render(found) }
  io.write_stdout(output) catch e {
    return io.report(no_list, "crashgroups: output was lost: {e}")
  }

  failed = found.missing_tables.count(missing => missing.problem is :failed(_))
  if failed == 0 { return 0 }
  io.report(tables_failed, "crashgroups: some symbol tables failed to load: {failed}")
}
