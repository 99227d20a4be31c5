import random
import ./model { SitedModel }
import ./verdicts { Verdict, expect_judged_as }
import ./walk

fn assess(sited: SitedModel) -> Assessment {
  Assessment(sited.whole.chain, sited.surveys(), sited.whole.today)
}

test "a plain model judges each site in the same way, as a project of its own" {
  set_time_limit(120s)
  var verdicts_seen = Set<Text>()
  for seed in 0..1000 {
    sited = model.random_sited_model(u64(seed))
    sited.whole.chain.check()
    assess(sited).each_site((site, found) => {
      expect_judged_as(sited.at(site), found)
      for link in sited.site_links() { verdicts_seen.add(verdict(found, link).name) }
    })
  }

  expect verdicts_seen.size == Verdict.all.size
}

// All that a report can say of these parts.
fn said_of(parts: Chain, found: Facts) -> List<Text> {
  results = parts.work.map(work => work.key) + parts.outcomes.map(outcome => outcome.key)
  results.map(key => "{found.standing(key)} {found.status(key)} {found.due_day(key)}")
    + parts.outcomes.map(outcome => "{verdicts.is_unexplained(found, parts.links, outcome.key)}")
    + parts.assumptions.map(assumption => "{found.standing(assumption.key)}")
    + parts.links.map(link => "{verdict(found, link)} {found.wait_ends(link) else -1}")
    + walk.disappointments(parts, found).map(each => "{each}")
}

test "one site's evidence, targets and dates change nothing elsewhere" {
  set_time_limit(120s)
  for seed in 0..1000 {
    var sited = model.random_sited_model(u64(seed)), rng = random.new(u64(seed))
    before = assess(sited)
    changed = seed % 3
    sited.redraw_site(changed, edit rng)
    after = assess(sited)

    project_wide = said_of(before.project_wide, before.facts)
    expect said_of(after.project_wide, after.facts) == project_wide
    for at, site in after.chain.sites {
      expect said_of(after.project_wide, after.at(site)) == project_wide
      if at == changed { continue }
      expect said_of(after.chain, after.at(site)) == said_of(before.chain, before.at(site))
    }
  }
}
