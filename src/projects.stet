// Projects, and who belongs to each.
import json { Json }
import server/db { Page, Tx }
import server/http { Created, SignedIn }
import server/owned
import server/verbs { Verbs }
import ./access { Project }

pub fn add_routes(edit router: http.Router<Text>) {
  router.change("POST /projects", create_project)
  router.read("GET /projects", list_projects)
}

type Name = Text where 1 <= it.char_count() <= 200
data NewProject is Json { name: Name }

fn create_project(caller: SignedIn<Text>, edit tx: Tx, new: NewProject) -> Created<Project> {
  Created(access.create_project(edit tx, caller, new.name))
}

fn list_projects(caller: SignedIn<Text>, paging: owned.Wanted<100>) -> Page<Project> {
  db.page<Project>(access.projects_of(caller), "name, id", paging.page())
}
