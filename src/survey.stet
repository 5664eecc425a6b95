// Takes every report from the crash server through naming, collapsing and grouping.
import web
import ./crash_server { Content, Report }
import ./frames { Tables }
import ./groups { Diagnosis, Finding, Group, Tally }
import ./ids { BuildId }
import ./recursion
import ./symbol_server { MissingTable }

pub data Survey { report_count: Size, groups: List<Group>, missing_tables: List<MissingTable> }

// It works a page at a time, so that of most reports only the ID and the build stay in memory.
pub fn run(crash_api: web.Client, symbol_api: web.Client) -> Survey {
  var cache = symbol_server.Cache(symbol_api), tally = Tally()
  crash_server.each_page(crash_api, reports => {
    cache.load(builds_needed(reports))
    count_page(edit tally, reports, cache.tables)
  })

  Survey { report_count: tally.counted.size, groups: tally.ranked(), missing_tables: cache.missing }
}

fn builds_needed(reports: [Report]) -> Map<BuildId, Text> {
  claim every report in reports {
    if report.content is :crash(crash) {
      every build: BuildId {
        if crash.needs(build) { result.has(build) }
      }
    }
  }

  var builds = Map<BuildId, Text>()
  for report in reports {
    :crash(crash) = report.content else continue
    for build, library in crash.builds_on_stack() { builds[build] = library }
  }

  builds
}

fn count_page(edit tally: Tally, reports: [Report], tables: Tables) {
  // No report is skipped, whichever tables are missing.
  claim every report in reports { tally.counted.has(report.id) }
  claim every id in (old tally).counted { tally.counted.has(id) }

  for report in reports { tally.add(report.id, examine(report.content, tables)) }
}

fn examine(content: Content, tables: Tables) -> Finding {
  match content {
    :unreadable(why) => :unreadable(why)
    :crash(crash) => {
      stack = recursion.collapse(tables.name_stack(crash))
      :crash(Diagnosis { release: crash.app, reason: crash.reason, stack })
    }
  }
}
