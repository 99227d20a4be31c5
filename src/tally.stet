// Counts the projects, and the sites, in which each kind of link has failed.
import json { Json }
import ./chain { Link }
import ./decisions { had_worked }
import ./facts { Facts }
import ./merges { Merge }
import ./verdicts { Verdict, is_blamed, verdict }

// These are sets of projects' ids, so a project can only be in each once.
data Projects { using: Set<Text> = Set(), failed: Set<Text> = Set(), worked: Set<Text> = Set() }

pub data SiteCounts { failed: Int = 0, worked: Int = 0, undecided: Int = 0 }

// A link counts as the kind that `merge` puts it in, so the maps go by the names of the rows.
// `own_kinds` has the kinds that the counted links have in their chains.
pub type Tally {
  merge: Merge,
  by_kind: Map<Text, Projects> = Map(),
  sites: Map<Text, SiteCounts> = Map(),
  own_kinds: Set<Text> = Set(),
}
  claim every _, projects in @by_kind { projects.is_consistent() }
  claim every kind, _ in @by_kind { not @merge.is_from(kind) }

spec fn Projects.is_consistent(self) -> Bool {
  not @using.is_empty()
    and (every project in @failed { @using.has(project) })
    and every project in @worked { @using.has(project) }
}

pub fn Tally.new(take merge: Merge = Merge()) -> Tally {
  claim result.merge == old merge and result.own_kinds.is_empty()
  claim every kind: Text, project: Text { not result.has_failed(kind, project) }
  claim every kind: Text, project: Text {
    not result.has_used(kind, project) and not result.has_worked(kind, project)
  }

  claim every kind: Text {
    result.sites_of(kind) == SiteCounts { failed: 0, worked: 0, undecided: 0 }
  }

  Tally { merge }
}

spec fn Tally.has_failed(self, kind: Str, project: Str) -> Bool {
  @by_kind.get(kind) is some(projects) and projects.failed.has(project)
}

spec fn Tally.has_worked(self, kind: Str, project: Str) -> Bool {
  @by_kind.get(kind) is some(projects) and projects.worked.has(project)
}

spec fn Tally.has_used(self, kind: Str, project: Str) -> Bool {
  @by_kind.get(kind) is some(projects) and projects.using.has(project)
}

pub fn Tally.add_project(edit self, project: Str, facts: Facts, links: [Link]) {
  claim every kind: Text, other: Text {
    @has_failed(kind, other)
      == ((old self).has_failed(kind, other)
        or (other == project and any link in links {
          @merge.row_of(link.kind) == kind and verdict(facts, link) is :failed
        }))
  }

  claim every kind: Text, other: Text {
    @has_worked(kind, other)
      == ((old self).has_worked(kind, other)
        or (other == project and any link in links {
          @merge.row_of(link.kind) == kind and verdict(facts, link) is :worked
        }))
  }

  claim every kind: Text, other: Text {
    @has_used(kind, other)
      == ((old self).has_used(kind, other) or (other == project and has_kind(@merge, links, kind)))
  }

  claim @adds_own_kinds(old self, links)
  claim @sites == old @sites and @merge == old @merge

  for link in links { @own_kinds.add(link.kind) }
  for link in links {
    @add_link(project, copy @merge.row_of(link.kind), verdict(facts, link))
  }
}

// Counts one of a project's sites by its by-site links, which count toward the project too.
pub fn Tally.add_site(edit self, project: Str, facts: Facts, links: [Link]) {
  claim every kind: Text, other: Text {
    spec is_this = other == project
    @has_used(kind, other)
        == ((old self).has_used(kind, other) or (is_this and has_kind(@merge, links, kind)))
      and @has_failed(kind, other)
        == ((old self).has_failed(kind, other)
          or (is_this and any_failed(@merge, facts, links, kind)))
      and (@has_failed(kind, other)
        or @has_worked(kind, other)
          == ((old self).has_worked(kind, other)
            or (is_this and any_worked(@merge, facts, links, kind))))
  }

  // The site adds one to just one count of each kind that it has, and nothing to any other.
  claim every kind: Text {
    spec failed = any_failed(@merge, facts, links, kind)
    spec worked = not failed and any_worked(@merge, facts, links, kind)
    @sites_of(kind).adds_to(
      (old self).sites_of(kind),
      failed,
      worked,
      has_kind(@merge, links, kind) and not failed and not worked,
    )
  }

  claim @adds_own_kinds(old self, links)
  claim @merge == old @merge

  for link in links { @own_kinds.add(link.kind) }
  telling = telling_verdicts(@merge, facts, links)
  @add_kinds(project, telling)
  count_site(edit @sites, telling)
}

spec fn Tally.adds_own_kinds(self, before: Tally, links: [Link]) -> Bool {
  every kind: Text {
    @own_kinds.has(kind) == (before.own_kinds.has(kind) or any link in links { link.kind == kind })
  }
}

spec fn has_kind(merge: Merge, links: [Link], kind: Str) -> Bool {
  any link in links { merge.row_of(link.kind) == kind }
}

spec fn any_failed(merge: Merge, facts: Facts, links: [Link], kind: Str) -> Bool {
  any link in links { merge.row_of(link.kind) == kind and is_blamed(facts, link) }
}

spec fn any_worked(merge: Merge, facts: Facts, links: [Link], kind: Str) -> Bool {
  any link in links {
    merge.row_of(link.kind) == kind and had_worked(facts.histories, link, facts.day_of(link))
  }
}

spec fn SiteCounts.adds_to(
  self,
  before: SiteCounts,
  failed: Bool,
  worked: Bool,
  undecided: Bool,
) -> Bool {
  @failed == before.failed + Int(failed)
    and @worked == before.worked + Int(worked)
    and @undecided == before.undecided + Int(undecided)
}

// For each kind, the verdict of a link that failed, or else of one that worked, or else of any.
spec fn tells_of(telling: Map<Text, Verdict>, merge: Merge, facts: Facts, links: [Link]) -> Bool {
  every kind: Text {
    telling.has(kind) == has_kind(merge, links, kind)
      and (telling.get(kind) is some(:failed)) == any_failed(merge, facts, links, kind)
      and (telling.get(kind) is some(:failed | :worked))
        == (any_failed(merge, facts, links, kind) or any_worked(merge, facts, links, kind))
  }
}

fn telling_verdicts(merge: Merge, facts: Facts, links: [Link]) -> Map<Text, Verdict> {
  claim tells_of(result, merge, facts, links)

  var telling = Map<Text, Verdict>()
  for at, link in links {
    invariant tells_of(telling, merge, facts, links[..at])

    found = verdict(facts, link)
    edit kept = telling.get_or_insert(merge.row_of(link.kind), found)
    if found is :failed | :worked and kept is not :failed { kept = found }
  }

  telling
}

spec fn Tally.adds_to(self, before: Tally, kind: Str, project: Str, found: Verdict?) -> Bool {
  @has_used(kind, project) == (before.has_used(kind, project) or found is not none)
    and @has_failed(kind, project) == (before.has_failed(kind, project) or found is some(:failed))
    and @has_worked(kind, project) == (before.has_worked(kind, project) or found is some(:worked))
}

fn Tally.add_kinds(edit self, project: Str, telling: Map<Text, Verdict>) {
  proved require every kind, _ in telling { not @merge.is_from(kind) }
  claim every kind: Text, other: Text {
    @adds_to(old self, kind, other, if other == project { telling.get(kind) } else { none })
  }

  for each, told in telling {
    invariant every kind: Text, other: Text {
      spec found = if other == project and not _rest.has(kind) { telling.get(kind) } else { none }
      @adds_to(old self, kind, other, found)
    }

    @add_link(project, each, told)
  }
}

fn count_site(edit sites: Map<Text, SiteCounts>, telling: Map<Text, Verdict>) {
  claim every kind: Text {
    spec found = telling.get(kind)
    (sites.get(kind) else SiteCounts {}).adds_to(
      (old sites).get(kind) else SiteCounts {},
      found is some(:failed),
      found is some(:worked),
      found is some(other) and other is not :failed | :worked,
    )
  }

  for kind, found in telling {
    edit counts = sites.get_or_insert(kind, SiteCounts {})
    match found {
      :failed => counts.failed += 1
      :worked => counts.worked += 1
      else => counts.undecided += 1
    }
  }
}

fn Tally.sites_of(self, kind: Str) -> SiteCounts { @sites.get(kind) else SiteCounts {} }

fn Tally.add_link(edit self, project: Str, kind: Str, found: Verdict) {
  proved require not @merge.is_from(kind)
  claim every each: Text, other: Text {
    spec is_this = each == kind and other == project
    @has_used(each, other) == ((old self).has_used(each, other) or is_this)
      and @has_failed(each, other)
        == ((old self).has_failed(each, other) or (is_this and found is :failed))
      and @has_worked(each, other)
        == ((old self).has_worked(each, other) or (is_this and found is :worked))
  }

  edit projects = @by_kind.get_or_insert(kind, Projects {})
  projects.using.add(project)
  if found is :failed { projects.failed.add(project) }
  if found is :worked { projects.worked.add(project) }
}

// Each project that uses the kind is in one of `failed`, `worked` and `undecided`. If it has
// several links of the kind, one failure is enough. `includes` has the kinds in use that count as
// this one.
pub data KindCount is Json {
  kind: Text,
  projects: Int,
  failed: Int,
  worked: Int,
  undecided: Int,
  failed_in: List<Text>,
  sites: SiteCounts,
  includes: List<Text>,
}

// Each number counts the projects that use the kind and stand in that way.
spec fn Projects.is_counted_by(self, count: KindCount) -> Bool {
  using = @using.keys()
  count.projects == using.size
    and count.failed == using.count(each => @failed.has(each))
    and count.worked == using.count(each => @worked.has(each) and not @failed.has(each))
    and count.undecided == using.count(each => not @worked.has(each) and not @failed.has(each))
}

// The kinds that have failed in the most projects come first.
pub fn Tally.counts(self) -> List<KindCount> {
  claim result.size == @by_kind.size
  claim every count in result {
    count.failed == count.failed_in.size and every project: Text {
      count.failed_in.count(each => each == project)
        == if @has_failed(count.kind, project) { 1 } else { 0 }
    }
  }

  // Each kind that some project uses is listed once, with its own projects' numbers.
  claim result.all_distinct(count => count.kind)
  claim every kind: Text {
    (any count in result { count.kind == kind }) == any project: Text { @has_used(kind, project) }
  }

  claim every count in result {
    @by_kind.get(count.kind) is some(projects) and projects.is_counted_by(count)
  }

  claim every count in result {
    count.failed + count.worked + count.undecided == count.projects
  }

  claim every count in result { count.sites == @sites_of(count.kind) }
  claim every count in result { @is_included_by(count.kind, count.includes) }
  claim every count in result { not @merge.is_from(count.kind) }
  claim every at in 1..result.size { result[at - 1].failed >= result[at].failed }

  var counts =
    @by_kind.map((kind, projects) => projects.count(kind, @sites_of(kind), @includes(kind)))
  prove every kind, projects in @by_kind { @has_used(kind, projects.using.keys()[0]) }
  counts.sort_by(count => (-count.failed, count.kind[..]))
  counts
}

// The list has each kind in use that the row covers, once, in the order of their keys.
spec fn Tally.is_included_by(self, row: Str, kinds: [Text]) -> Bool {
  (every kind: Text {
    kinds.has(kind) == (@own_kinds.has(kind) and @merge.row_of(kind) == row)
  }) and every at in 1..kinds.size { kinds[at - 1] < kinds[at] }
}

fn Tally.includes(self, row: Str) -> List<Text> {
  claim @is_included_by(row, result)

  @merge.kinds_in(row).filter(kind => @own_kinds.has(kind)).sorted()
}

fn Projects.count(self, kind: Str, sites: SiteCounts, take includes: List<Text>) -> KindCount {
  claim if @is_consistent() { @is_counted_by(result) }
  claim result.failed + result.worked + result.undecided == result.projects
  claim result.sites == sites and result.includes == old includes
  claim result.kind == kind and result.failed == @failed.size == result.failed_in.size
  claim every project: Text {
    result.failed_in.count(each => each == project) == if @failed.has(project) { 1 } else { 0 }
  }

  only_worked = @worked.difference(@failed)
  worked = only_worked.size
  proof counts_subset(@using, @failed)
  proof counts_subset(@using, only_worked)
  KindCount {
    kind,
    projects: @using.size,
    failed: @failed.size,
    worked,
    undecided: @using.size - @failed.size - worked,
    failed_in: @failed.keys(),
    sites,
    includes,
  }
}

proof fn counts_subset(whole: Set<Text>, part: Set<Text>) {
  claim if every key in part { whole.has(key) } {
    whole.keys().count(key => part.has(key)) == part.size
  }

  if every key in part { whole.has(key) } {
    shared_keys = whole.keys().filter(key => part.has(key))
    pigeonhole(shared_keys, key => key, part.keys())
    pigeonhole(part.keys(), key => key, shared_keys)
  }
}
