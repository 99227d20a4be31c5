import ./chain { Chain }
import ./samples { Seen, facts_of, fast, few_traders, paved, poor, road, slow }

// The road leads straight to each outcome, by three links of one kind.
fn fan() -> Chain {
  var chain = road()
  for edit link in chain.links {
    link.kind = "direct"
    link.requires = ["road"]
    link.assumes = []
  }

  chain
}

fn Tally.add(edit self, project: Str, chain: Chain, evidence: [Seen]) {
  @add_project(project, facts_of(chain, evidence), chain.links)
}

test "a project counts once, however many of its links of a kind failed or worked" {
  var tally = Tally()
  tally.add("all failed", fan(), [paved(), slow(), few_traders(), poor()])
  tally.add("mixed", fan(), [paved(), fast(), poor()])
  tally.add("worked", fan(), [paved(), fast()])
  tally.add("no evidence", fan(), [])
  tally.add("never built", fan(), [:measured("road", "2025-01-01", 0), slow(), poor()])
  expect tally.rows() == [
    TallyRow {
      name: "direct",
      projects: 5,
      failed: 2,
      worked: 1,
      undecided: 2,
      failed_in: ["all failed", "mixed"],
      sites: SiteCounts {},
      includes: ["direct"],
    },
  ]
}

test "a project counts once, however many outcomes depended on the link" {
  var tally = Tally()
  tally.add("valley", road(), [paved(), slow(), few_traders(), poor()])
  expect tally.rows().map(row => "{row.name} {row.failed}")
    == ["road-to-access 1", "access-to-trade 0", "trade-to-income 0"]
}

test "a project counts once however many of its sites failed, and each site counts once" {
  var tally = Tally()
  surveys: List<(Text, List<Seen>)> = [
    ("valley", [paved(), slow(), few_traders(), poor()]),
    ("valley", [paved(), fast(), poor()]),
    ("valley", [paved(), slow(), :measured("income", "2026-01-01", 900)]),
    ("valley", [paved(), fast()]),
    ("ridge", [paved(), fast()]),
    ("ridge", []),
  ]
  for (project, evidence) in surveys {
    tally.add_site(project, facts_of(fan(), evidence), fan().links)
  }

  tally.add("no sites", fan(), [paved(), slow()])

  [row] = tally.rows() else panic("there's one row")
  expect (row.projects, row.failed, row.worked) == (3, 2, 1)
  expect row.failed_in == ["valley", "no sites"]
  expect row.sites == SiteCounts { failed: 3, worked: 2, undecided: 1 }
}

// The road leads straight to each outcome, by links of the kinds a, b and c.
fn fan_of_three_kinds() -> Chain {
  var chain = fan()
  for at, kind in ["a", "b", "c"] { chain.links[at].kind = kind }
  chain
}

test "a project or a site that has several of a merged row's kinds counts once in it" {
  var tally = Tally(merges.parse("a:c,b:c"))
  chain = fan_of_three_kinds()
  tally.add("all failed", chain, [paved(), slow(), few_traders(), poor()])
  tally.add("worked", chain, [paved(), fast()])
  surveys: List<List<Seen>> = [
    [paved(), slow(), poor()],
    [paved(), fast(), poor()],
    [paved(), fast()],
    [],
  ]
  for evidence in surveys {
    tally.add_site("valley", facts_of(chain, evidence), chain.links)
  }

  [row] = tally.rows() else panic("there's one row")
  expect (row.projects, row.failed, row.worked, row.undecided) == (3, 2, 1, 0)
  expect row.name == "c" and row.failed_in == ["all failed", "valley"]
  expect row.sites == SiteCounts { failed: 2, worked: 1, undecided: 1 }
}

test "a row includes the kinds in use that it covers, in order, even if only sites use them" {
  var tally = Tally(merges.parse("c:b,unused:b,a:b,direct:new"))
  chain = fan_of_three_kinds()
  tally.add("valley", fan(), [])
  tally.add_site("valley", facts_of(chain, []), chain.links.reversed())
  expect tally.rows().map(row => "{row.name}: {row.includes.join(" ")}")
    == ["b: a b c", "new: direct"]
}
