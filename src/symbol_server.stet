// Fetches symbol tables as they're needed, and keeps them for the rest of the run.
import json { Json }
import tasks
import web
import ./frames { Tables }
import ./ids { Address, BuildId }
import ./service
import ./symbols { BadRange, Symbol, Table }

const calls_at_once = 8

data SentTable is Json {
  build_id: BuildId,
  base_address: Address = Address { value: 0 },
  symbols: List<Symbol>,
}

// It's normal for the server not to have a table. Anything else means that something is wrong.
pub type Problem = not_on_server | failed(Text)

pub Problem is Shown {
  fn text(self) -> Text {
    match self {
      :not_on_server => "the symbol server doesn't have it"
      :failed(why) => why
    }
  }
}

pub data MissingTable { library: Text, build: BuildId, problem: Problem }

type Answer = table(Table) | missing(Problem)

fn fetch(api: web.Client, build: BuildId) -> Answer {
  claim if result is :table(table) { table.build == build }

  // It's the table that the server sent, and only another build's or an unsound one is refused.
  claim if result is :table(table) {
    any service.get_json<SentTable>(_, _) returned sent {
      sent.build_id == build
        and table.base == sent.base_address.value
        and table.is_made_of(sent.symbols)
    }
  }

  claim every service.get_json<SentTable>(_, _) returned sent {
    (result is :table(_)) == (sent.build_id == build and symbols.is_consistent(sent.symbols))
  }

  sent = service.get_json<SentTable>(api, "/symbols/{build}") catch e {
    return :missing(
      if e.cause is :missing { :not_on_server } else { :failed(e.operator_message()) }
    )
  }

  // Some servers fall back to the latest build that they have.
  if sent.build_id != build {
    return :missing(:failed("the server sent the table of {sent.build_id}"))
  }

  table = Table(sent.build_id, sent.base_address.value, sent.symbols) catch e {
    return :missing(:failed("{e}"))
  }

  :table(table)
}

pub type Cache {
  api: web.Client,
  asked: Set<BuildId> = Set(),
  pub readonly tables: Tables = Tables(),
  pub readonly missing: List<MissingTable> = [],
}
  // Each build that was asked for has its table, or else is listed as missing.
  claim every build: BuildId {
    @missing.count(each => each.build == build)
        + (if @tables.of_build(build) is none { 0 } else { 1 })
      == if @asked.has(build) { 1 } else { 0 }
  }

pub spec fn Cache.has_asked(self, build: BuildId) -> Bool { @asked.has(build) }

pub fn Cache.new(take api: web.Client) -> Cache { Cache { api } }

// Takes builds with their libraries' names. A build that failed isn't asked for again, since a
// table that turned up halfway through a run would split that build's groups in two.
pub fn Cache.load(edit self, builds: Map<BuildId, Text>) {
  claim every build: BuildId {
    @has_asked(build) == (builds.has(build) or (old self).has_asked(build))
  }

  claim every build in old @asked { @tables.of_build(build) == (old @tables).of_build(build) }

  wanted = builds.keys().filter(build => not @asked.has(build))
  @asked.extend(wanted)
  answers = tasks.map(wanted, max_tasks: calls_at_once, build => fetch(@api, build))
  prove every i, answer in answers {
    if answer is :table(table) { table.build == wanted[i] }
  }

  for i, answer in take answers {
    invariant every build: BuildId {
      @missing.count(each => each.build == build)
          + (if @tables.of_build(build) is none { 0 } else { 1 })
          + wanted[i..].count_of(build)
        == if @asked.has(build) { 1 } else { 0 }
    }

    build = wanted[i]
    match take answer {
      :table(table) => @tables.add(table)
      :missing(problem) => @missing.push(MissingTable { library: builds[build], build, problem })
    }
  }
}
