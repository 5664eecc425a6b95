// Writes a survey for another program to read. Unlike the text, it lists each group's reports.
import json { Json }
import ./groups { Caution, Group }
import ./ids { Address, BuildId }
import ./recursion { Call }
import ./reports { Release }
import ./survey { Survey }

pub data Document is Json {
  report_count: Int,
  groups: List<GroupEntry>,
  missing_tables: List<TableEntry>,
}

pub data GroupEntry is Json {
  count: Int,
  reason: Text? = none,
  first_seen: Release? = none,
  unreadable: Text? = none,
  reports: List<Text>,
  example: Text,
  stack: List<FrameEntry> = [],
  cautions: List<Caution>,
}

pub data FrameEntry is Json {
  library: Text? = none,
  function: Text? = none,
  build_id: BuildId? = none,
  offset: Address? = none,
  times: Int,
  shared: Bool,
}

pub data TableEntry is Json { library: Text, build_id: BuildId, problem: Text }

pub fn render(found: Survey) -> Text {
  claim json.means(result, document(found))

  json.encode(document(found)) + "\n"
}

// Says whether the entry has the group's count, reports and first build.
spec fn carries(entry: GroupEntry, group: Group) -> Bool {
  entry.count == group.members.size
    and entry.first_seen == group.first_release()
    and entry.reports.size == group.members.size
    and every i, member in group.members { entry.reports[i] == "{member.id}" }
}

fn document(found: Survey) -> Document {
  claim result.report_count == found.report_count and result.groups.size == found.groups.size
  claim every i, group in found.groups { carries(result.groups[i], group) }

  missing_tables = found.missing_tables.map(missing => {
    TableEntry { library: missing.library, build_id: missing.build, problem: "{missing.problem}" }
  })

  entries = found.groups.map(group => group_entry(group))
  Document { report_count: found.report_count, groups: entries, missing_tables }
}

fn group_entry(group: Group) -> GroupEntry {
  claim carries(result, group)

  entry = GroupEntry {
    count: group.members.size,
    first_seen: group.first_release(),
    reports: group.members.map(member => "{member.id}"),
    example: "{group.example_id()}",
    cautions: group.cautions(),
  }

  match group.example {
    :unreadable(why) => GroupEntry { ..entry, unreadable: why }
    :crash(crash) => {
      shared = group.shared_frames()
      stack = crash.stack.map(call => frame_entry(call, shared.has(call.frame)))
      GroupEntry { ..entry, reason: crash.reason, stack }
    }
  }
}

fn frame_entry(call: Call, shared: Bool) -> FrameEntry {
  entry = FrameEntry { times: call.times, shared }
  match call.frame {
    :named(library, function) => FrameEntry { ..entry, library: library.name, function }
    :unnamed(library, scope, value) => {
      build_id: BuildId? = if scope is :library_build(build) { build } else { none }
      FrameEntry { ..entry, library: library.name, build_id, offset: Address { value } }
    }
    :unknown_site | :unknown_caller => entry
  }
}
