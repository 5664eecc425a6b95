// Takes every report from the crash server through naming, collapsing and grouping.
import web
import ./causes { Cause }
import ./crash_server { Content, Report }
import ./frames { Tables }
import ./groups { Diagnosis, Finding, Group, Member, ReportId, Tally }
import ./ids { BuildId }
import ./recursion
import ./symbol_server { Cache, MissingTable }

pub data Survey { report_count: Size, groups: List<Group>, missing_tables: List<MissingTable> }

// It works a page at a time, so that of most reports only the ID and the build stay in memory.
pub fn run(crash_api: web.Client, symbol_api: web.Client) -> Survey {
  // It starts at the first page, follows each cursor, and succeeds only at the last page.
  claim before crash_server.fetch_page(_, cursor, _) {
    if crash_server.fetch_page called {
      last crash_server.fetch_page returned page and page.next is not none and cursor == page.next
    } else {
      cursor is none
    }
  }

  claim if succeeds {
    last crash_server.fetch_page returned page and page.next is none
  }

  // Each report on any page is then in exactly one group.
  claim if succeeds {
    every crash_server.fetch_page(_, _, _) returned page {
      every report in page.reports { groups.times_counted(result.groups, report.id) == 1 }
    }
  }

  claim if succeeds {
    result.report_count == result.groups.sum(group => group.members.size)
      and (last Tally.ranked returned ranked and result.groups == ranked)
  }

  var pages = crash_server.Pages(crash_api), cache = Cache(symbol_api), tally = Tally()
  while not pages.is_done {
    invariant if crash_server.fetch_page called {
      last crash_server.fetch_page returned page
        and pages.cursor == page.next
        and pages.is_done == (page.next is none)
    } else {
      pages.cursor is none and not pages.is_done
    }

    invariant every crash_server.fetch_page(_, _, _) returned page {
      every report in page.reports { tally.counted.has(report.id) }
    }

    reports = pages.read_next()
    cache.load(builds_needed(reports))
    count_page(edit tally, reports, cache)
  }

  Survey { report_count: tally.counted.size, groups: tally.ranked(), missing_tables: cache.missing }
}

fn builds_needed(reports: [Report]) -> Map<BuildId, Text> {
  claim every report in reports {
    if report.content is :crash(crash) {
      every build: BuildId {
        if crash.needs(build) { result.has(build) }
      }
    }
  }

  var builds = Map<BuildId, Text>()
  for report in reports {
    :crash(crash) = report.content else continue
    for build, library in crash.builds_on_stack() { builds[build] = library }
  }

  builds
}

spec fn is_first_listing(tally: Tally, reports: [Report], at: Int) -> Bool {
  reports.get(at) is some(report)
    and not tally.counted.has(report.id)
    and every i in 0..at { reports[i].id != report.id }
}

spec fn is_in_its_group(tally: Tally, report: Report, tables: Tables) -> Bool {
  finding = examine(report.content, tables)
  tally.has_filed(Member { id: report.id, release: finding.release() }, finding.cause())
}

fn count_page(edit tally: Tally, reports: [Report], cache: Cache) {
  // A name is never missing just because its table wasn't asked for.
  proved require every report in reports {
    if report.content is :crash(crash) {
      every build: BuildId {
        if crash.needs(build) { cache.has_asked(build) }
      }
    }
  }

  // No report is skipped, whichever tables are missing.
  claim every report in reports { tally.counted.has(report.id) }
  claim every id in (old tally).counted { tally.counted.has(id) }

  // Nothing else is counted.
  claim every id in tally.counted {
    (old tally).counted.has(id) or any report in reports { report.id == id }
  }

  // An ID's first listing decides its group and its build, and later pages don't change those.
  claim every at, report in reports {
    if is_first_listing(old tally, reports, at) { is_in_its_group(tally, report, cache.tables) }
  }

  claim every member: Member {
    every cause: Cause? {
      if (old tally).has_filed(member, cause) { tally.has_filed(member, cause) }
    }
  }

  for done, next in reports {
    invariant every id: ReportId {
      tally.counted.has(id)
        == ((old tally).counted.has(id) or any report in reports[..done] { report.id == id })
    }

    invariant every at, report in reports[..done] {
      if is_first_listing(old tally, reports, at) { is_in_its_group(tally, report, cache.tables) }
    }

    tally.add(next.id, examine(next.content, cache.tables))
  }
}

fn examine(content: Content, tables: Tables) -> Finding {
  claim if content is :crash(crash) {
    result is :crash(found)
      and found.release == crash.app
      and found.reason == crash.reason
      and found.stack == recursion.collapse(tables.name_stack(crash))
  } else {
    result is :unreadable(_)
  }

  match content {
    :unreadable(why) => :unreadable(why)
    :crash(crash) => {
      stack = recursion.collapse(tables.name_stack(crash))
      :crash(Diagnosis { release: crash.app, reason: crash.reason, stack })
    }
  }
}
