// Counts the projects, and the sites, in which each kind of link has failed.
import json { Json }
import ./chain { Link }
import ./decisions { had_worked }
import ./facts { Facts }
import ./merges { Merge }
import ./verdicts { is_blamed, verdict }

// These are sets of projects' ids, so a project can only be in each once.
data Projects { using: Set<Text> = Set(), failed: Set<Text> = Set(), worked: Set<Text> = Set() }

pub data SiteCounts { failed: Int = 0, worked: Int = 0, undecided: Int = 0 }

// A link's `kind` is the one in its chain. It counts in the `row` that `merge` gives that kind, and
// the maps go by those rows' names. `kinds_in_use` has the kind of each link that's been counted.
pub type Tally {
  merge: Merge,
  by_row: Map<Text, Projects> = Map(),
  sites: Map<Text, SiteCounts> = Map(),
  kinds_in_use: Set<Text> = Set(),
}
  claim every _, projects in @by_row { projects.is_consistent() }
  claim every row, _ in @by_row { not @merge.is_from(row) }

spec fn Projects.is_consistent(self) -> Bool {
  not @using.is_empty()
    and (every project in @failed { @using.has(project) })
    and every project in @worked { @using.has(project) }
}

pub fn Tally.new(take merge: Merge = Merge()) -> Tally {
  claim result.merge == old merge and result.kinds_in_use.is_empty()
  claim every row: Text, project: Text { not result.has_failed(row, project) }
  claim every row: Text, project: Text {
    not result.has_used(row, project) and not result.has_worked(row, project)
  }

  claim every row: Text {
    result.sites_of(row) == SiteCounts { failed: 0, worked: 0, undecided: 0 }
  }

  Tally { merge }
}

spec fn Tally.has_failed(self, row: Str, project: Str) -> Bool {
  @by_row.get(row) is some(projects) and projects.failed.has(project)
}

spec fn Tally.has_worked(self, row: Str, project: Str) -> Bool {
  @by_row.get(row) is some(projects) and projects.worked.has(project)
}

spec fn Tally.has_used(self, row: Str, project: Str) -> Bool {
  @by_row.get(row) is some(projects) and projects.using.has(project)
}

fn Tally.sites_of(self, row: Str) -> SiteCounts { @sites.get(row) else SiteCounts {} }

// Counts a project by its project-wide links.
pub fn Tally.add_project(edit self, project: Str, facts: Facts, links: [Link]) {
  claim @adds_links(old self, project, facts, links)
  claim @sites == old @sites

  _ = @add_links(project, facts, links)
}

// Counts one of a project's sites by its by-site links, which count toward the project too.
pub fn Tally.add_site(edit self, project: Str, facts: Facts, links: [Link]) {
  claim @adds_links(old self, project, facts, links)
  claim every row: Text {
    @sites_of(row).adds_site((old self).sites_of(row), showing_in(@merge, facts, links, row))
  }

  showings = @add_links(project, facts, links)
  for row, showing in showings {
    edit counts = @sites.get_or_insert(row, SiteCounts {})
    if showing.any_failed {
      counts.failed += 1
    } else if showing.any_worked {
      counts.worked += 1
    } else {
      counts.undecided += 1
    }
  }
}

// How some links that share a row have done.
data Showing { any_failed: Bool = false, any_worked: Bool = false }

// It's none if no link is in the row.
spec fn showing_in(merge: Merge, facts: Facts, links: [Link], row: Str) -> Showing? {
  if not any link in links { merge.row_of(link.kind) == row } { return none }
  Showing {
    any_failed: any link in links { merge.row_of(link.kind) == row and is_blamed(facts, link) },
    any_worked: any link in links {
      merge.row_of(link.kind) == row and had_worked(facts.histories, link, facts.day_of(link))
    },
  }
}

// The tally has gained these links' kinds, and their showing in each row, for this project alone.
spec fn Tally.adds_links(self, before: Tally, project: Str, facts: Facts, links: [Link]) -> Bool {
  @merge == before.merge
    and (every kind: Text {
      @kinds_in_use.has(kind)
        == (before.kinds_in_use.has(kind) or any link in links { link.kind == kind })
    })
    and every row: Text, other: Text {
      added = if other == project { showing_in(@merge, facts, links, row) } else { none }
      @adds_showing(before, row, other, added)
    }
}

spec fn Tally.adds_showing(self, before: Tally, row: Str, project: Str, added: Showing?) -> Bool {
  @has_used(row, project) == (before.has_used(row, project) or added is not none)
    and @has_failed(row, project) == (before.has_failed(row, project) or added?.any_failed == true)
    and @has_worked(row, project) == (before.has_worked(row, project) or added?.any_worked == true)
}

// A site adds one to just one count of each row that it has links in, and nothing to any other.
spec fn SiteCounts.adds_site(self, before: SiteCounts, added: Showing?) -> Bool {
  showing = added else return self == before
  @failed == before.failed + Int(showing.any_failed)
    and @worked == before.worked + Int(showing.any_worked and not showing.any_failed)
    and @undecided == before.undecided + Int(not showing.any_worked and not showing.any_failed)
}

// Returns the links' showing in each of their rows.
fn Tally.add_links(edit self, project: Str, facts: Facts, links: [Link]) -> Map<Text, Showing> {
  claim @adds_links(old self, project, facts, links) and @sites == old @sites
  claim every row: Text { result.get(row) == showing_in(@merge, facts, links, row) }

  for link in links { @kinds_in_use.add(link.kind) }
  showings = showings_by_row(@merge, facts, links)
  for row, showing in showings {
    invariant every each: Text, other: Text {
      spec added = if other == project and not _rest.has(each) { showings.get(each) } else { none }
      @adds_showing(old self, each, other, added)
    }

    edit projects = @by_row.get_or_insert(row, Projects {})
    projects.using.add(project)
    if showing.any_failed { projects.failed.add(project) }
    if showing.any_worked { projects.worked.add(project) }
  }

  showings
}

fn showings_by_row(merge: Merge, facts: Facts, links: [Link]) -> Map<Text, Showing> {
  claim every row: Text { result.get(row) == showing_in(merge, facts, links, row) }

  var showings = Map<Text, Showing>()
  for at, link in links {
    invariant every row: Text {
      showings.get(row) == showing_in(merge, facts, links[..at], row)
    }

    found = verdict(facts, link)
    edit showing = showings.get_or_insert(merge.row_of(link.kind), Showing {})
    if found is :failed { showing.any_failed = true }
    if found is :worked { showing.any_worked = true }
  }

  showings
}

// Each project that has a link in the row is in one of `failed`, `worked` and `undecided`. If it
// has several, one failure is enough. `includes` has the kinds in use that the row covers.
pub data TallyRow {
  name: Text,
  projects: Int,
  failed: Int,
  worked: Int,
  undecided: Int,
  failed_in: List<Text>,
  sites: SiteCounts,
  includes: List<Text>,
}

pub TallyRow is Json { name as "kind" }

// Each number counts the row's projects that stand in that way.
spec fn Projects.is_counted_by(self, row: TallyRow) -> Bool {
  using = @using.keys()
  row.projects == using.size
    and row.failed == using.count(each => @failed.has(each))
    and row.worked == using.count(each => @worked.has(each) and not @failed.has(each))
    and row.undecided == using.count(each => not @worked.has(each) and not @failed.has(each))
}

// The rows that have failed in the most projects come first.
pub fn Tally.rows(self) -> List<TallyRow> {
  claim result.size == @by_row.size
  claim every row in result {
    row.failed == row.failed_in.size and every project: Text {
      row.failed_in.count(each => each == project)
        == if @has_failed(row.name, project) { 1 } else { 0 }
    }
  }

  // Each row that some project uses is listed once, with its own projects' numbers.
  claim result.all_distinct(row => row.name)
  claim every name: Text {
    (any row in result { row.name == name }) == any project: Text { @has_used(name, project) }
  }

  claim every row in result {
    @by_row.get(row.name) is some(projects) and projects.is_counted_by(row)
  }

  claim every row in result { row.failed + row.worked + row.undecided == row.projects }
  claim every row in result { row.sites == @sites_of(row.name) }
  claim every row in result { @is_included_by(row.name, row.includes) }
  claim every row in result { not @merge.is_from(row.name) }
  claim every at in 1..result.size { result[at - 1].failed >= result[at].failed }

  var rows = @by_row.map((name, projects) => projects.row(name, @sites_of(name), @includes(name)))
  prove every name, projects in @by_row { @has_used(name, projects.using.keys()[0]) }
  rows.sort_by(row => (-row.failed, row.name[..]))
  rows
}

// The list has each kind in use that the row covers, once, in the order of their keys.
spec fn Tally.is_included_by(self, row: Str, kinds: [Text]) -> Bool {
  (every kind: Text {
    kinds.has(kind) == (@kinds_in_use.has(kind) and @merge.row_of(kind) == row)
  }) and every at in 1..kinds.size { kinds[at - 1] < kinds[at] }
}

fn Tally.includes(self, row: Str) -> List<Text> {
  claim @is_included_by(row, result)

  @merge.kinds_in(row).filter(kind => @kinds_in_use.has(kind)).sorted()
}

fn Projects.row(self, name: Str, sites: SiteCounts, take includes: List<Text>) -> TallyRow {
  claim if @is_consistent() { @is_counted_by(result) }
  claim result.failed + result.worked + result.undecided == result.projects
  claim result.sites == sites and result.includes == old includes
  claim result.name == name and result.failed == @failed.size == result.failed_in.size
  claim every project: Text {
    result.failed_in.count(each => each == project) == if @failed.has(project) { 1 } else { 0 }
  }

  only_worked = @worked.difference(@failed)
  worked = only_worked.size
  proof counts_subset(@using, @failed)
  proof counts_subset(@using, only_worked)
  TallyRow {
    name,
    projects: @using.size,
    failed: @failed.size,
    worked,
    undecided: @using.size - @failed.size - worked,
    failed_in: @failed.keys(),
    sites,
    includes,
  }
}

proof fn counts_subset(whole: Set<Text>, part: Set<Text>) {
  claim if every key in part { whole.has(key) } {
    whole.keys().count(key => part.has(key)) == part.size
  }

  if every key in part { whole.has(key) } {
    shared_keys = whole.keys().filter(key => part.has(key))
    pigeonhole(shared_keys, key => key, part.keys())
    pigeonhole(part.keys(), key => key, shared_keys)
  }
}
