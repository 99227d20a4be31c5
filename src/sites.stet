// Judges a project's project-wide parts once, and each of its sites on that site's own evidence.
import error
import tasks
import time { DayNumber }
import ./chain { Chain, Routes, Site }
import ./facts { Facts, Observations }

// A project's evidence, by the key of the site that it names.
pub data Surveys {
  project_wide: Observations = Observations {},
  by_site: Map<Text, Observations> = Map(),
}

const unsurveyed = Observations {}

pub fn Surveys.at(self, site: Str) -> read Observations { @by_site.get(site) else unsurveyed }

// A chain set against all of its evidence on one day.
pub type Assessment {
  pub readonly chain: Chain,
  pub readonly project_wide: Chain,
  pub readonly by_site: Chain,

  // These are from no site's evidence, so they only speak for what's project-wide.
  pub readonly facts: Facts,
  surveys: Surveys,
  routes: List<Routes>,
}

pub fn Assessment.new(take chain: Chain, take surveys: Surveys, as_of: DayNumber) -> Assessment {
  facts = Facts(chain, surveys.project_wide, as_of)
  routes = chain.routes() catch _ { panic("a chain is checked before it's saved") }
  (project_wide, by_site) = (chain.only(by_site: false), chain.only(by_site: true))
  Assessment { chain, project_wide, by_site, facts, surveys, routes }
}

// Covers the whole chain, as though the site were a project of its own.
pub fn Assessment.at(self, site: Site) -> Facts {
  planned = @chain.due_days(@routes, site.due_on) catch _ {
    panic("a site's dates are checked before they're saved")
  }

  @facts.at_site(@chain, @by_site, @surveys.at(site.key), site.targets, planned)
}

// Fifty sites can take longer than a request may compute for at once, so this lets others run.
pub fn Assessment.each_site(self, visit: fn(Site, Facts)) {
  for site in @chain.sites {
    if not tasks.yield_now() {
      fail error.stopped("The report was stopped before it was done.")
    }

    visit(site, @at(site))
  }
}
