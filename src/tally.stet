// Counts the projects in which each kind of link has failed.
import json { Json }
import ./chain { Link }
import ./facts { Facts }
import ./verdicts { Verdict, verdict }

// These are sets of projects' ids, so a project can only be in each once.
data Projects { using: Set<Text> = Set(), failed: Set<Text> = Set(), worked: Set<Text> = Set() }

pub type Tally { by_kind: Map<Text, Projects> = Map() }

pub fn Tally.new() -> Tally {
  claim every kind: Text, project: Text { not result.has_failed(kind, project) }

  Tally {}
}

spec fn Tally.has_failed(self, kind: Str, project: Str) -> Bool {
  @by_kind.get(kind) is some(projects) and projects.failed.has(project)
}

pub fn Tally.add_project(edit self, project: Str, facts: Facts, links: [Link]) {
  claim every kind: Text, other: Text {
    @has_failed(kind, other)
      == ((old self).has_failed(kind, other)
        or (other == project
          and any link in links { link.kind == kind and verdict(facts, link) is :failed }))
  }

  for link in links { @add_link(project, link.kind, verdict(facts, link)) }
}

fn Tally.add_link(edit self, project: Str, kind: Str, found: Verdict) {
  edit projects = @by_kind.get_or_insert(kind, Projects {})
  projects.using.add(project)
  if found is :failed { projects.failed.add(project) }
  if found is :worked { projects.worked.add(project) }
}

// Each project that uses the kind is in one of `failed`, `worked` and `undecided`. If it has
// several links of the kind, one failure is enough.
pub data KindCount is Json {
  kind: Text,
  projects: Int,
  failed: Int,
  worked: Int,
  undecided: Int,
  failed_in: List<Text>,
}

// The kinds that have failed in the most projects come first.
pub fn Tally.counts(self) -> List<KindCount> {
  claim result.size == @by_kind.size
  claim every count in result {
    count.failed == count.failed_in.size and every project: Text {
      count.failed_in.count(each => each == project)
        == if @has_failed(count.kind, project) { 1 } else { 0 }
    }
  }

  var counts = @by_kind.map((kind, projects) => projects.count(kind))
  counts.sort_by(count => (-count.failed, count.kind[..]))
  counts
}

fn Projects.count(self, kind: Str) -> KindCount {
  claim result.kind == kind and result.failed == @failed.size == result.failed_in.size
  claim every project: Text {
    result.failed_in.count(each => each == project) == if @failed.has(project) { 1 } else { 0 }
  }

  worked = @worked.difference(@failed).size
  KindCount {
    kind,
    projects: @using.size,
    failed: @failed.size,
    worked,
    undecided: @using.size - @failed.size - worked,
    failed_in: @failed.keys(),
  }
}
