import ./samples { date, road, road_json, villages }

fn road_with(before: Str, after: Str) -> Chain {
  json.decode<Chain>(road_json.replace(before, after))
}

fn flaw_in(chain: Chain) -> Flaw? {
  chain.check() catch flaw { return flaw }
  none
}

test "a value that's exactly on its target meets it" {
  expect Target.at_least(40).is_met_by(40) and not Target.at_least(40).is_met_by(39.9999)
  expect Target.at_most(45).is_met_by(45) and not Target.at_most(45).is_met_by(45.0001)
}

test "delays add up along the chain, in whatever order it's written" {
  var chain = road()
  chain.outcomes.reverse()
  chain.links.reverse()
  expect chain.schedule() == road().schedule()
  expect chain.schedule().get("income") == date("2025-08-29").day_number()
}

test "a link waits for its last required result, and an outcome for its quickest link" {
  var chain = road()
  chain.links.push(Link {
    key: "direct",
    kind: "access-to-income",
    requires: ["road", "travel"],
    leads_to: "income",
    delay_days: 10,
  })

  expect chain.schedule().get("income") == date("2025-02-10").day_number()
}

test "a chain that makes no sense is refused, with the place" {
  (before, after, problem, field) = each(
    (`"key": "peace"`, `"key": "road"`, Problem.repeated_key, "assumptions[0]"),
    (`["road"]`, `["road", "road"]`, Problem.repeated_key, "links[0].requires[1]"),
    (`["road"]`, `["peace"]`, Problem.not_a_result, "links[0].requires[0]"),
    (`["peace"]`, `["road"]`, Problem.not_an_assumption, "links[1].assumes[0]"),
    (`"leads_to": "travel"`, `"leads_to": "road"`, Problem.not_an_outcome, "links[0].leads_to"),
    (`"leads_to": "travel"`, `"leads_to": "income"`, Problem.no_link, "outcomes[0]"),
    (`["road"]`, `["road", "income"]`, Problem.cycle, "outcomes[0]"),
    (`["traders"]`, `["income"]`, Problem.cycle, "outcomes[2]"),
    ("2025-01-01", "9999-12-01", Problem.too_late, "outcomes[1]"),
  )
  expect flaw_in(road_with(before, after)) == Flaw { problem, field }
}

test "a link has to require something, and its kind has one spelling" {
  expect road_with(`["road"]`, "[]") fails json.Error { path: "links[0].requires", .. }
  expect road_with("road-to", "Road-to") fails json.Error { path: "links[0].kind", .. }
}

// Describes the flaw that a change gives the village chain, such as "no_sites sites".
fn flaw_after(change: fn(edit Chain)) -> Text? {
  var chain = villages()
  change(edit chain)
  flaw_in(chain).map(flaw => "{flaw.problem} {flaw.field}")
}

test "a site's key is its own" {
  key = each("ford", "road", "travel", "peace", "faster")
  expect flaw_after(chain => chain.sites[1].key = key) == "repeated_key sites[1]"
}

test "anything that's by site needs a site, but sites need nothing to be by site" {
  expect flaw_after(chain => chain.sites = []) == "no_sites sites"
  part = each(`"key": "road"`, `"key": "income"`, `"key": "peace"`)
  expect flaw_in(road_with(part, part + `, "by_site": true`))?.problem == :no_sites
  expect flaw_after(chain => chain.outcomes = road().outcomes) is none
}

test "a site only has targets for by-site results, and dates for by-site work" {
  var chain = villages()
  (is_road_by_site, key) = (each(true, false), each("road", "travel", "peace", "faster", "Other"))
  chain.work[0].by_site = is_road_by_site
  chain.assumptions[0].by_site = true
  is_by_site_work = key == "road" and is_road_by_site

  chain.sites[2].targets[key] = :at_least(1)
  bad_target = Flaw { problem: :not_by_site, field: "sites[2].targets.{key}" }
  expect flaw_in(chain) == if is_by_site_work or key == "travel" { none } else { bad_target }

  chain.sites[2].targets = Map()
  chain.sites[2].due_on[key] = date("2025-06-01")
  bad_date = Flaw { problem: :not_by_site, field: "sites[2].due_on.{key}" }
  expect flaw_in(chain) == if is_by_site_work { none } else { bad_date }
}

test "a project-wide link can't require or assume what's by site" {
  expect flaw_after(chain => chain.outcomes[2].by_site = false) == "needs_site links[2].requires[0]"
  flaw = flaw_after(chain => {
    chain.outcomes = road().outcomes
    chain.assumptions[0].by_site = true
  })

  expect flaw == "needs_site links[1].assumes[0]"
}

test "one site's date can make an outcome too late" {
  flaw = flaw_after(chain => {
    chain.work[0].by_site = true
    chain.sites[2].due_on["road"] = date("9999-12-01")
  })

  expect flaw == "too_late outcomes[1]"
}

fn road_with_sites(count: Size) -> Chain {
  sites = List.filled_by(count, n => json.object().text("key", "s{n}").text("title", "S").finish())
  road_with(`"work"`, `"sites": [` + sites.join(",") + `], "work"`)
}

test "a chain has at most 50 sites" {
  expect road_with_sites(50).sites.size == 50
  expect road_with_sites(51) fails json.Error { path: "sites", .. }
}
