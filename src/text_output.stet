// Writes a survey for a person to read.
import printf
import ./groups { Caution, Group }
import ./recursion { Call }
import ./survey { Survey }

pub fn render(found: Survey) -> Text {
  var lines: List<Text> = [
    "{found.report_count.with_noun("report", "reports")} in {found.groups.size.with_noun("group", "groups")}",
  ]
  for i, group in found.groups {
    lines.push("")
    lines.append(group_lines(i + 1, group))
  }

  if not found.missing_tables.is_empty() { lines.append(["", "Missing symbol tables:"]) }
  for missing in found.missing_tables {
    lines.push("  {missing.library} (build ID {missing.build}): {missing.problem}")
  }

  // Reports come from users' devices, so their text mustn't add lines or drive the terminal.
  lines.map(line => printf.replace_control_chars(line) + "\n").join("")
}

fn group_lines(rank: Int, group: Group) -> List<Text> {
  heading = "{rank}. {group.members.size.with_noun("report", "reports")}"
  match group.example {
    :unreadable(why) => ["{heading}, unreadable", "   Report {group.example_id()}: {why}"]
    :crash(crash) => {
      release = crash.release
      var lines: List<Text> = [
        "{heading}, {crash.reason}, first seen in {release.version} (build {release.build})",
        "   Report {group.example_id()}:",
      ]
      shared = group.shared_frames()
      for call in crash.stack { lines.push(call_line(call, shared.has(call.frame))) }
      for caution in group.cautions() { lines.push("   {warning(caution)}") }
      lines
    }
  }
}

fn call_line(call: Call, is_shared: Bool) -> Text {
  times = if call.times > 1 { " x{call.times}" } else { "" }
  "   {if is_shared { "*" } else { " " }} {call.frame}{times}"
}

table warning(caution: Caution) -> Str {
  :not_comparable => "This stack says too little to be compared with others."
  :names_missing  => "Names are missing, so this crash may be in other groups too, and in older builds."
  :no_app_code    => "None of the app's code is on this stack, so these crashes may have several causes."
}
