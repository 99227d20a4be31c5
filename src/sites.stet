// Judges a project's project-wide parts once, and each of its sites on that site's own evidence.
import error
import tasks
import time { DayNumber }
import ./chain { Chain, Link, Routes, Site }
import ./facts { Facts, Observations }
import ./verdicts { verdict }

// A project's evidence, by the key of the site that it names.
pub data Surveys {
  project_wide: Observations = Observations {},
  by_site: Map<Text, Observations> = Map(),
}

const unsurveyed = Observations {}

pub fn Surveys.at(self, site: Str) -> read Observations { @by_site.get(site) else unsurveyed }

// A chain set against all of its evidence on one day.
pub type Assessment {
  pub readonly chain: Chain,
  pub readonly project_wide: Chain,
  pub readonly by_site: Chain,

  // These are from no site's evidence, so they only speak for what's project-wide.
  pub readonly facts: Facts,
  surveys: Surveys,
  routes: List<Routes>,
}
  claim @by_site.is_part_of(@chain, true) and @project_wide.is_part_of(@chain, false)
  claim @chain.subjects_differ()
    and @by_site.subjects_differ()
    and @by_site.links_lead_to_outcomes()

pub fn Assessment.new(take chain: Chain, take surveys: Surveys, as_of: DayNumber) -> Assessment {
  claim result.chain == old chain and result.surveys == old surveys and result.facts.as_of == as_of
  claim result.facts.are_from(result.surveys.project_wide, result.chain, Map())
  claim every work in result.chain.work {
    result.facts.due.get(work.key) == some(work.due_on.day_number())
  }

  claim result.facts.are_due_by_waits(result.chain.links)

  facts = Facts(chain, surveys.project_wide, as_of)
  routes = chain.routes() catch _ { panic("a chain is checked before it's saved") }
  (project_wide, by_site) = (chain.only(by_site: false), chain.only(by_site: true))
  Assessment { chain, project_wide, by_site, facts, surveys, routes }
}

// Covers the whole chain, as though the site were a project of its own.
pub fn Assessment.at(self, site: Site) -> Facts {
  // What's by site goes by this site's own evidence, targets and dates.
  claim result.as_of == @facts.as_of
  claim result.are_from(@surveys.at(site.key), @by_site, site.targets)
  claim every work in @by_site.work {
    result.due.get(work.key) == some((site.due_on.get(work.key) else work.due_on).day_number())
  }

  claim result.are_due_by_waits(@by_site.links)

  // The site changes nothing else.
  claim every key: Text { @chain.is_by_site(key) or result.agree_on(@facts, key) }

  planned = @chain.due_days(@routes, site.due_on) catch _ {
    panic("a site's dates are checked before they're saved")
  }

  @facts.at_site(@chain, @by_site, @surveys.at(site.key), site.targets, planned)
}

// At any site, a project-wide link has the verdict and the wait that it has without sites.
pub proof fn no_site_sways(assessed: Assessment, site: Site, link: Link) {
  require assessed.chain.keeps_sites_apart(), assessed.project_wide.links.has(link)
  claim if assessed.at(site) returns there {
    if verdict(there, link) returns at_site {
      if verdict(assessed.facts, link) returns overall {
        at_site == overall and there.wait(link) == assessed.facts.wait(link)
      }
    }
  }

  if assessed.at(site) returns there { verdicts.verdict_is_local(there, assessed.facts, link) }
}

// Fifty sites can take longer than a request may compute for at once, so this lets others run.
pub fn Assessment.each_site(self, visit: fn(Site, Facts)) {
  for site in @chain.sites {
    if not tasks.yield_now() {
      fail error.stopped("The report was stopped before it was done.")
    }

    visit(site, @at(site))
  }
}
