// Counts reports into groups, and ranks the groups.
import ./causes { Cause }
import ./frames { Frame }
import ./recursion { Call }
import ./reports { Release }

// A report that has no ID goes by its position in the server's list, counting from 1.
pub type ReportId = given(Text) | position(Int)

pub ReportId is Shown {
  fn text(self) -> Text {
    match self {
      :given(id) => id
      :position(number) => "#{number}"
    }
  }
}

// What could be made of one report.
pub type Finding = crash(Diagnosis) | unreadable(Text)

pub data Diagnosis { release: Release, reason: Text, stack: List<Call> }

pub fn Finding.release(self) -> Release? {
  claim if self is :crash(crash) { result == crash.release } else { result is none }

  if self is :crash(crash) { crash.release } else { none }
}

// Returns none if the report can't be compared with others.
pub fn Finding.cause(self) -> Cause? {
  claim if self is :crash(crash) {
    result == causes.of(crash.reason, crash.stack)
  } else {
    result is none
  }

  if self is :crash(crash) { causes.of(crash.reason, crash.stack) } else { none }
}

pub data Member { id: ReportId, release: Release? }

// `example` is the first report that was listed from the group's oldest build.
pub type Group {
  pub readonly cause: Cause?,
  pub readonly example: Finding,
  pub readonly members: List<Member>,
}
  // A group's first build is the oldest build among its reports.
  claim any member in @members { member.release == @example.release() }
  claim every member in @members {
    if member.release is some(release) {
      @example.release() is some(first) and first.build <= release.build
    }
  }

pub fn Group.first_release(self) -> Release? {
  claim any member in @members { member.release == result }
  claim every member in @members {
    if member.release is some(release) { result is some(first) and first.build <= release.build }
  }

  @example.release()
}

pub fn Group.shared_frames(self) -> Set<Frame> { Set.of(@cause?.frames else []) }

// A reason not to take a group of readable reports at face value.
pub type Caution = not_comparable | names_missing | no_app_code

pub fn Group.cautions(self) -> List<Caution> {
  if @example is :unreadable(_) { return [] }

  cause = @cause else return [:not_comparable]
  var found = List<Caution>()
  if cause.frames.any(frame => frame is :unnamed(_, _, _)) { found.push(:names_missing) }
  if not cause.frames.any(frame => frame.is_app()) { found.push(:no_app_code) }
  found
}

pub fn Group.example_id(self) -> ReportId {
  first = @first_release()
  member = @members.first_where(each => each.release == first) else panic("the example is a member")
  member.id
}

fn Group.add(edit self, id: ReportId, take finding: Finding) {
  claim @members == old @members + [Member { id, release: (old finding).release() }]
  claim @cause == old @cause

  release = finding.release()
  is_oldest =
    release is some(added) and not (@first_release() is some(first) and first.build <= added.build)
  @members.push(Member { id, release })
  if is_oldest { @example = finding }
}

// A report that can't be compared with others gets a group to itself.
type GroupKey = shared(Cause) | alone(ReportId)

fn key_of(id: ReportId, finding: Finding) -> GroupKey {
  if finding.cause() is some(cause) { :shared(cause) } else { :alone(id) }
}

pub type Tally { groups: Map<GroupKey, Group> = Map(), pub readonly counted: Set<ReportId> = Set() }
  // Every report is counted in exactly one group.
  claim every id: ReportId {
    times_counted(@groups.values(), id) == if @counted.has(id) { 1 } else { 0 }
  }
  claim @counted.size == @groups.values().sum(group => group.members.size)
  claim every key, group in @groups {
    match key {
      :shared(cause) => group.cause == cause
      :alone(id) => group.cause is none and group.members.size == 1 and @counted.has(id)
    }
  }

// Says whether the report is in a group with this cause, and is on record with this build.
pub spec fn is_filed(groups: [Group], member: Member, cause: Cause?) -> Bool {
  any group in groups { group.cause == cause and group.members.has(member) }
}

pub spec fn Tally.has_filed(self, member: Member, cause: Cause?) -> Bool {
  is_filed(@groups.values(), member, cause)
}

pub spec fn times_counted(groups: [Group], id: ReportId) -> Int {
  groups.sum(group => group.members.count(member => member.id == id))
}

pub fn Tally.new() -> Tally { Tally {} }

// A report that's already counted is ignored. Pages overlap when new crashes arrive between them.
pub fn Tally.add(edit self, id: ReportId, finding: Finding) {
  claim every other: ReportId {
    @counted.has(other) == (other == id or (old @counted).has(other))
  }

  claim if not (old @counted).has(id) {
    @groups.get(key_of(id, finding)) is some(group)
      and group.members.has(Member { id, release: finding.release() })
  }

  claim if (old @counted).has(id) {
    identical(@groups, old @groups)
  } else {
    @has_filed(Member { id, release: finding.release() }, finding.cause())
  }

  // No earlier report is moved to another group, or to another build.
  claim every member: Member {
    every cause: Cause? {
      if (old self).has_filed(member, cause) { @has_filed(member, cause) }
    }
  }

  if not @counted.add(id) { return }
  key = key_of(id, finding)
  if edit @groups.get(key) is some(group) { return group.add(id, finding) }

  cause: Cause? = if key is :shared(found) { found } else { none }
  members: List<Member> = [Member { id, release: finding.release() }]
  @groups[key] = Group { cause, example: finding, members }
}

// The largest group comes first. Of two the same size, it's the one that began in the newer build.
pub fn Tally.ranked(self) -> List<Group> {
  claim every id: ReportId {
    times_counted(result, id) == if @counted.has(id) { 1 } else { 0 }
  }

  claim every i in 1..result.size { result[i - 1].members.size >= result[i].members.size }

  claim result.sum(group => group.members.size) == @counted.size
  claim every member: Member {
    every cause: Cause? { is_filed(result, member, cause) == @has_filed(member, cause) }
  }

  // No cause has two groups, and a report with no cause shares its group with no other.
  claim every j, group in result {
    if group.cause is none {
      group.members.size == 1
    } else {
      every i in 0..j { result[i].cause != group.cause }
    }
  }

  // Among groups of one size, newer ones come first and unreadable ones last.
  claim every i in 1..result.size {
    if result[i - 1].members.size == result[i].members.size
        and result[i].first_release() is some(later) {
      result[i - 1].first_release() is some(earlier) and earlier.build >= later.build
    }
  }

  var ranked = @groups.values()
  ranked.sort_with((a, b) => weight(a) > weight(b))
  ranked
}

fn weight(group: Group) -> (Int, Bool, Int) {
  first = group.first_release()
  (group.members.size, first is not none, first?.build else 0)
}
