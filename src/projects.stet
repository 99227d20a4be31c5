// Projects, and who belongs to each.
import error
import json { Json }
import server/db { Page, Tx }
import server/http { Created, SignedIn }
import server/owned
import server/verbs { Verbs }
import ./access { Manager, Member, NamedMember, Project, ProjectRole }
import ./queries { Only }

pub fn add_routes(edit router: http.Router<Text>) {
  router.change("POST /projects", create_project)
  router.read("GET /projects", list_projects)
  router.change("DELETE /projects/:project", delete_project)
  router.query("GET /projects/:project/members", list_members)
  router.change("PUT /projects/:project/members/:account", set_member)
  router.change("DELETE /projects/:project/members/:account", remove_member)
  router.change("POST /projects/:project/leave", leave)
}

type Name = Text where 1 <= it.char_count() <= 200
data NewProject is Json { name: Name }

fn create_project(caller: SignedIn<Text>, edit tx: Tx, new: NewProject) -> Created<Project> {
  Created(access.create_project(edit tx, caller, new.name))
}

fn list_projects(
  caller: SignedIn<Text>,
  _: Only<owned.Wanted<100>>,
  paging: owned.Wanted<100>,
) -> Page<Project> {
  db.page<Project>(access.projects_of(caller), "name, id", paging.page())
}

fn delete_project(manager: Manager, edit tx: Tx) { tx.must_change(manager.delete_project()) }

fn list_members(
  member: Member,
  edit tx: Tx,
  _: Only<owned.Wanted<100>>,
  paging: owned.Wanted<100>,
) -> Page<NamedMember> {
  tx.page<NamedMember>(member.members(), "account_id", paging.page())
}

data NewRole is Json { role: ProjectRole }

// The database refuses an account that doesn't exist, and the loss of a project's last manager.
fn set_member(manager: Manager, edit tx: Tx, account: Int, new: NewRole) {
  _ = tx.execute_one<Int>("""
    insert into {manager.memberships()} (account_id, role) values ({account}, {new.role})
    on conflict (project_id, account_id) do update set role = excluded.role
    returning account_id
    """) catch error.Error { cause: :foreign_key(_), .. } {
    fail error.conflict("There's no such account.", code: "no_such_account")
  }
}

fn remove_member(manager: Manager, edit tx: Tx, account: Int) {
  tx.must_change("delete from {manager.memberships()} where account_id = {account}")
}

fn leave(member: Member, edit tx: Tx) { tx.must_change(member.leave()) }
