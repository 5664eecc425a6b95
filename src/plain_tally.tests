// Drawn reports, and a plain model of how they're tallied, for the tests of both outputs.
import ./frames { stack_of }
import ./groups { Diagnosis, Finding, ReportId, Tally }
import ./recursion { collapse }
import ./reports { Release }
import ./survey { Survey }

pub type Bug = pay | sync | draw | no_stack | unreadable
pub type Number = Int where 0 <= it <= 15
pub type Build = Int where 8 <= it <= 11  // As text, 10 would come before 9.

// A beta has its build's number and another version. The ID 0 stands for none.
pub data Listed { id: Number, bug: Bug, build: Build, is_beta: Bool }

pub type Listing = List<Listed> where it.size <= 24

fn Listed.release(self) -> Release? {
  if @bug is :unreadable { return none }
  Release { build: @build, version: "{20 - @build}.0{if @is_beta { "b" } else { "" }}" }
}

pub fn tallied(listing: [Listed]) -> Survey {
  var tally = Tally()
  for at, listed in listing {
    id: ReportId = if listed.id == 0 { :position(at + 1) } else { :given("r{listed.id}") }
    stack = collapse(stack_of(if listed.bug is :no_stack { "" } else { listed.bug.name }))
    finding: Finding = if listed.release() is some(release) {
      :crash(Diagnosis { release, reason: "SIGSEGV", stack })
    } else {
      :unreadable("bad")
    }

    tally.add(id, finding)
  }

  Survey { report_count: tally.counted.size, groups: tally.ranked(), missing_tables: [] }
}

pub data Row { bug: Bug, reports: List<Text>, example: Text, first_seen: Release? }

// Returns the groups in the order that they should be shown.
pub fn expected_rows(listing: [Listed]) -> List<Row> {
  var rows = List<Row>()
  for at, listed in listing {
    id = if listed.id == 0 { "#{at + 1}" } else { "r{listed.id}" }
    if rows.any(row => row.reports.has(id)) { continue }

    has_cause = listed.bug is :pay | :sync | :draw
    if edit rows.first_where(row => has_cause and row.bug == listed.bug) is some(row) {
      row.reports.push(id)
      if row.first_seen is some(first) and listed.build < first.build {
        row.example = id
        row.first_seen = listed.release()
      }
    } else {
      rows.push(Row { bug: listed.bug, reports: [id], example: id, first_seen: listed.release() })
    }
  }

  rows.sorted_by(row => (-row.reports.size, -(row.first_seen?.build else 0)))
}
