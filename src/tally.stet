// Counts the projects, and the sites, in which each kind of link has failed.
import json { Json }
import ./chain { Link }
import ./decisions { had_worked }
import ./facts { Facts }
import ./merges { Merge }
import ./verdicts { Verdict, is_blamed, verdict }

// These are sets of projects' ids, so a project can only be in each once.
data Projects { using: Set<Text> = Set(), failed: Set<Text> = Set(), worked: Set<Text> = Set() }

pub data SiteCounts { failed: Int = 0, worked: Int = 0, undecided: Int = 0 }

// A link's `kind` is the one in its chain. It counts in the `row` that `merge` gives that kind, and
// the maps go by those rows' names. `kinds` has the kind of each link that's been counted.
pub type Tally {
  merge: Merge,
  by_row: Map<Text, Projects> = Map(),
  sites: Map<Text, SiteCounts> = Map(),
  kinds: Set<Text> = Set(),
}
  claim every _, projects in @by_row { projects.is_consistent() }
  claim every row, _ in @by_row { not @merge.is_from(row) }

spec fn Projects.is_consistent(self) -> Bool {
  not @using.is_empty()
    and (every project in @failed { @using.has(project) })
    and every project in @worked { @using.has(project) }
}

pub fn Tally.new(take merge: Merge = Merge()) -> Tally {
  claim result.merge == old merge and result.kinds.is_empty()
  claim every row: Text, project: Text { not result.has_failed(row, project) }
  claim every row: Text, project: Text {
    not result.has_used(row, project) and not result.has_worked(row, project)
  }

  claim every row: Text {
    result.sites_of(row) == SiteCounts { failed: 0, worked: 0, undecided: 0 }
  }

  Tally { merge }
}

spec fn Tally.has_failed(self, row: Str, project: Str) -> Bool {
  @by_row.get(row) is some(projects) and projects.failed.has(project)
}

spec fn Tally.has_worked(self, row: Str, project: Str) -> Bool {
  @by_row.get(row) is some(projects) and projects.worked.has(project)
}

spec fn Tally.has_used(self, row: Str, project: Str) -> Bool {
  @by_row.get(row) is some(projects) and projects.using.has(project)
}

pub fn Tally.add_project(edit self, project: Str, facts: Facts, links: [Link]) {
  claim every row: Text, other: Text {
    @has_failed(row, other)
      == ((old self).has_failed(row, other)
        or (other == project and any link in links {
          @merge.row_of(link.kind) == row and verdict(facts, link) is :failed
        }))
  }

  claim every row: Text, other: Text {
    @has_worked(row, other)
      == ((old self).has_worked(row, other)
        or (other == project and any link in links {
          @merge.row_of(link.kind) == row and verdict(facts, link) is :worked
        }))
  }

  claim every row: Text, other: Text {
    @has_used(row, other)
      == ((old self).has_used(row, other) or (other == project and has_row(@merge, links, row)))
  }

  claim @adds_kinds(old self, links)
  claim @sites == old @sites and @merge == old @merge

  for link in links { @kinds.add(link.kind) }
  for link in links {
    @add_link(project, copy @merge.row_of(link.kind), verdict(facts, link))
  }
}

// Counts one of a project's sites by its by-site links, which count toward the project too.
pub fn Tally.add_site(edit self, project: Str, facts: Facts, links: [Link]) {
  claim every row: Text, other: Text {
    spec is_this = other == project
    @has_used(row, other)
        == ((old self).has_used(row, other) or (is_this and has_row(@merge, links, row)))
      and @has_failed(row, other)
        == ((old self).has_failed(row, other)
          or (is_this and any_failed(@merge, facts, links, row)))
      and (@has_failed(row, other)
        or @has_worked(row, other)
          == ((old self).has_worked(row, other)
            or (is_this and any_worked(@merge, facts, links, row))))
  }

  // The site adds one to just one count of each row that it has, and nothing to any other.
  claim every row: Text {
    spec failed = any_failed(@merge, facts, links, row)
    spec worked = not failed and any_worked(@merge, facts, links, row)
    @sites_of(row).adds_to(
      (old self).sites_of(row),
      failed,
      worked,
      has_row(@merge, links, row) and not failed and not worked,
    )
  }

  claim @adds_kinds(old self, links)
  claim @merge == old @merge

  for link in links { @kinds.add(link.kind) }
  telling = telling_verdicts(@merge, facts, links)
  @add_rows(project, telling)
  count_site(edit @sites, telling)
}

spec fn Tally.adds_kinds(self, before: Tally, links: [Link]) -> Bool {
  every kind: Text {
    @kinds.has(kind) == (before.kinds.has(kind) or any link in links { link.kind == kind })
  }
}

spec fn has_row(merge: Merge, links: [Link], row: Str) -> Bool {
  any link in links { merge.row_of(link.kind) == row }
}

spec fn any_failed(merge: Merge, facts: Facts, links: [Link], row: Str) -> Bool {
  any link in links { merge.row_of(link.kind) == row and is_blamed(facts, link) }
}

spec fn any_worked(merge: Merge, facts: Facts, links: [Link], row: Str) -> Bool {
  any link in links {
    merge.row_of(link.kind) == row and had_worked(facts.histories, link, facts.day_of(link))
  }
}

spec fn SiteCounts.adds_to(
  self,
  before: SiteCounts,
  failed: Bool,
  worked: Bool,
  undecided: Bool,
) -> Bool {
  @failed == before.failed + Int(failed)
    and @worked == before.worked + Int(worked)
    and @undecided == before.undecided + Int(undecided)
}

// For each row, the verdict of a link that failed, or else of one that worked, or else of any.
spec fn tells_of(telling: Map<Text, Verdict>, merge: Merge, facts: Facts, links: [Link]) -> Bool {
  every row: Text {
    telling.has(row) == has_row(merge, links, row)
      and (telling.get(row) is some(:failed)) == any_failed(merge, facts, links, row)
      and (telling.get(row) is some(:failed | :worked))
        == (any_failed(merge, facts, links, row) or any_worked(merge, facts, links, row))
  }
}

fn telling_verdicts(merge: Merge, facts: Facts, links: [Link]) -> Map<Text, Verdict> {
  claim tells_of(result, merge, facts, links)

  var telling = Map<Text, Verdict>()
  for at, link in links {
    invariant tells_of(telling, merge, facts, links[..at])

    found = verdict(facts, link)
    edit kept = telling.get_or_insert(merge.row_of(link.kind), found)
    if found is :failed | :worked and kept is not :failed { kept = found }
  }

  telling
}

spec fn Tally.adds_to(self, before: Tally, row: Str, project: Str, found: Verdict?) -> Bool {
  @has_used(row, project) == (before.has_used(row, project) or found is not none)
    and @has_failed(row, project) == (before.has_failed(row, project) or found is some(:failed))
    and @has_worked(row, project) == (before.has_worked(row, project) or found is some(:worked))
}

fn Tally.add_rows(edit self, project: Str, telling: Map<Text, Verdict>) {
  proved require every row, _ in telling { not @merge.is_from(row) }
  claim every row: Text, other: Text {
    @adds_to(old self, row, other, if other == project { telling.get(row) } else { none })
  }

  for each, told in telling {
    invariant every row: Text, other: Text {
      spec found = if other == project and not _rest.has(row) { telling.get(row) } else { none }
      @adds_to(old self, row, other, found)
    }

    @add_link(project, each, told)
  }
}

fn count_site(edit sites: Map<Text, SiteCounts>, telling: Map<Text, Verdict>) {
  claim every row: Text {
    spec found = telling.get(row)
    (sites.get(row) else SiteCounts {}).adds_to(
      (old sites).get(row) else SiteCounts {},
      found is some(:failed),
      found is some(:worked),
      found is some(other) and other is not :failed | :worked,
    )
  }

  for row, found in telling {
    edit counts = sites.get_or_insert(row, SiteCounts {})
    match found {
      :failed => counts.failed += 1
      :worked => counts.worked += 1
      else => counts.undecided += 1
    }
  }
}

fn Tally.sites_of(self, row: Str) -> SiteCounts { @sites.get(row) else SiteCounts {} }

fn Tally.add_link(edit self, project: Str, row: Str, found: Verdict) {
  proved require not @merge.is_from(row)
  claim every each: Text, other: Text {
    spec is_this = each == row and other == project
    @has_used(each, other) == ((old self).has_used(each, other) or is_this)
      and @has_failed(each, other)
        == ((old self).has_failed(each, other) or (is_this and found is :failed))
      and @has_worked(each, other)
        == ((old self).has_worked(each, other) or (is_this and found is :worked))
  }

  edit projects = @by_row.get_or_insert(row, Projects {})
  projects.using.add(project)
  if found is :failed { projects.failed.add(project) }
  if found is :worked { projects.worked.add(project) }
}

// Each project that has a link in the row is in one of `failed`, `worked` and `undecided`. If it
// has several, one failure is enough. `includes` has the kinds in use that the row covers.
pub data TallyRow {
  name: Text,
  projects: Int,
  failed: Int,
  worked: Int,
  undecided: Int,
  failed_in: List<Text>,
  sites: SiteCounts,
  includes: List<Text>,
}

pub TallyRow is Json { name as "kind" }

// Each number counts the row's projects that stand in that way.
spec fn Projects.is_counted_by(self, row: TallyRow) -> Bool {
  using = @using.keys()
  row.projects == using.size
    and row.failed == using.count(each => @failed.has(each))
    and row.worked == using.count(each => @worked.has(each) and not @failed.has(each))
    and row.undecided == using.count(each => not @worked.has(each) and not @failed.has(each))
}

// The rows that have failed in the most projects come first.
pub fn Tally.rows(self) -> List<TallyRow> {
  claim result.size == @by_row.size
  claim every row in result {
    row.failed == row.failed_in.size and every project: Text {
      row.failed_in.count(each => each == project)
        == if @has_failed(row.name, project) { 1 } else { 0 }
    }
  }

  // Each row that some project uses is listed once, with its own projects' numbers.
  claim result.all_distinct(row => row.name)
  claim every name: Text {
    (any row in result { row.name == name }) == any project: Text { @has_used(name, project) }
  }

  claim every row in result {
    @by_row.get(row.name) is some(projects) and projects.is_counted_by(row)
  }

  claim every row in result { row.failed + row.worked + row.undecided == row.projects }

  claim every row in result { row.sites == @sites_of(row.name) }
  claim every row in result { @is_included_by(row.name, row.includes) }
  claim every row in result { not @merge.is_from(row.name) }
  claim every at in 1..result.size { result[at - 1].failed >= result[at].failed }

  var rows = @by_row.map((name, projects) => projects.row(name, @sites_of(name), @includes(name)))
  prove every name, projects in @by_row { @has_used(name, projects.using.keys()[0]) }
  rows.sort_by(row => (-row.failed, row.name[..]))
  rows
}

// The list has each kind in use that the row covers, once, in the order of their keys.
spec fn Tally.is_included_by(self, row: Str, kinds: [Text]) -> Bool {
  (every kind: Text {
    kinds.has(kind) == (@kinds.has(kind) and @merge.row_of(kind) == row)
  }) and every at in 1..kinds.size { kinds[at - 1] < kinds[at] }
}

fn Tally.includes(self, row: Str) -> List<Text> {
  claim @is_included_by(row, result)

  @merge.kinds_in(row).filter(kind => @kinds.has(kind)).sorted()
}

fn Projects.row(self, name: Str, sites: SiteCounts, take includes: List<Text>) -> TallyRow {
  claim if @is_consistent() { @is_counted_by(result) }
  claim result.failed + result.worked + result.undecided == result.projects
  claim result.sites == sites and result.includes == old includes
  claim result.name == name and result.failed == @failed.size == result.failed_in.size
  claim every project: Text {
    result.failed_in.count(each => each == project) == if @failed.has(project) { 1 } else { 0 }
  }

  only_worked = @worked.difference(@failed)
  worked = only_worked.size
  proof counts_subset(@using, @failed)
  proof counts_subset(@using, only_worked)
  TallyRow {
    name,
    projects: @using.size,
    failed: @failed.size,
    worked,
    undecided: @using.size - @failed.size - worked,
    failed_in: @failed.keys(),
    sites,
    includes,
  }
}

proof fn counts_subset(whole: Set<Text>, part: Set<Text>) {
  claim if every key in part { whole.has(key) } {
    whole.keys().count(key => part.has(key)) == part.size
  }

  if every key in part { whole.has(key) } {
    shared_keys = whole.keys().filter(key => part.has(key))
    pigeonhole(shared_keys, key => key, part.keys())
    pigeonhole(part.keys(), key => key, shared_keys)
  }
}
