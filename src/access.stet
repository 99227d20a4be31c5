// Who is calling, and which rows they may reach. A statement takes each table from one of these
// functions, and the library adds the owner's condition, so a handler can't forget it.

import error
import json { Json }
import keys
import sql { Row }
import uuid { Uuid }
import server/auth
import server/db
import server/http { SignedIn, Staff }
import server/owned
import server/row
import server/row_ids { Id }
import server/tables
import server/verbs
import ./chain { Chain }

// ## Accounts

// Staff hand out accounts and tokens. That gives them no role in any project.
// The cases are in order of rank, since the library knows a role by its number.
pub type Role = member | staff
pub Role is Json
pub Role is Row

// The first migration adds this account, which is staff.
const admin_id: Str = "1"

pub fn is_admin(account_id: Int) -> Bool { "{account_id}" == admin_id }

data TokenOwner is Row { id: Int, role: Role }

// The admin's token is a setting. Every other is stored, as its hash.
pub fn sign_in(request: http.SignInRequest, admin_token: keys.Key) -> auth.SignIn<Text> {
  proof = auth.verify_key("ADMIN_TOKEN", request.bearer(), admin_token) catch e {
    return auth.key_unavailable(e)
  }

  if proof is not none {
    return auth.by_proof_lookup(proof, _ => :found(copy admin_id, Int(Role.staff)))
  }

  auth.by_hash(request.bearer(), hash => holder_of(hash))
}

fn holder_of(hash: [u8; 32]) -> auth.LookupResult<Text> {
  // No stored token signs in as the admin, whatever is in the table.
  claim if succeeds and result is :found(id, _) { id != admin_id }

  owner = Accounts.whole().find_by_token<TokenOwner>("token_hash", hash) else return :unknown
  if is_admin(owner.id) { :unknown } else { :found("{owner.id}", Int(owner.role)) }
}

pub type Accounts {}

Accounts is tables.OfMember {
  name = "account"
  member_column = "id"
}

pub fn accounts_for_staff(staff: Staff<Text>) -> sql.Writable<Accounts, sql.Everyone> {
  Accounts.whole().for_staff(staff)
}

// ## Projects
// Each project is a tenant, since an evaluator is often from outside and works on just one.

pub type ProjectRole = manager | team | evaluator
pub ProjectRole is Json
pub ProjectRole is Row

pub type ProjectTenant {}
pub ProjectTenant is auth.TenantKind { name = "project" }

pub type Projects {}

Projects is tables.OfTenant {
  Tenant = ProjectTenant
  name = "project"
  tenant_column = "id"
}

pub Projects is row_ids.Table {
  fn column() -> row_ids.Column { Projects.whole().ids_in("id") }
}

pub type Memberships {}
data Membership is Row { role: ProjectRole }

Memberships is tables.OfTenant {
  Tenant = ProjectTenant
  name = "membership"
  tenant_column = "project_id"
}

Memberships is tables.Admits {
  Row = Membership
  member_column = "account_id"
}

pub data Project is Json, Row { id: Id<Projects>, name: Text, role: ProjectRole }

// Whoever creates a project is its first manager.
pub fn create_project(edit tx: db.Tx, caller: SignedIn<Text>, name: Str) -> Project {
  project = Projects.add_tenant(edit tx, "name = {name}")
  tx.execute("""
    insert into {Memberships.writable(project)} (account_id, role)
    values ({account_id(caller)}, 'manager')
    """)
  row.required(tx.one<Project>("select * from {projects_of(caller)} where id = {project.id}::uuid"))
}

// The projects that the caller belongs to, each with their role in it.
pub fn projects_of(caller: SignedIn<Text>) -> sql.Rows<Project> {
  projects = Projects.readable_in(Memberships.tenants_of(caller.owner()))
  """
    select project.id, project.name, membership.role
    from {projects} join {Memberships.rows_naming(caller.owner())}
      on membership.project_id = project.id
    """
}

fn account_id(caller: SignedIn<Text>) -> Int {
  caller.id.to_int() else panic("sign_in names a caller by their account's number")
}

// ## Callers of a project's routes

pub data InProject { project: Uuid }  // This is the path's :project.

// Fails with 404 for an outsider, and with 403 for a member in another role. In a change, it also
// locks the project.
fn admit_as(
  roles: [ProjectRole],
  take caller: SignedIn<Text>,
  project_id: Str,
  edit tx: db.Tx,
) -> Member {
  (project, membership) = Memberships.admit_in(edit tx, caller.owner(), project_id)
  if not roles.has(membership.role) { fail error.forbidden() }
  Member { project, caller }
}

// Someone in any of the project's roles.
pub check Member { project: owned.TenantOf<ProjectTenant>, caller: SignedIn<Text> }

pub Member is verbs.Caller<Text> {
  checks = ["member"]
  fn admit(take by: SignedIn<Text>, given: InProject, edit tx: db.Tx) -> Member {
    admit_as(ProjectRole.all, by, "{given.project}", edit tx)
  }
}

// This is for a route that covers several projects, and so has none in its path.
pub fn member_of(edit tx: db.Tx, caller: SignedIn<Text>, project: Id<Projects>) -> Member {
  admit_as(ProjectRole.all, caller, project.value, edit tx)
}

pub check Manager { project: owned.TenantOf<ProjectTenant> }

pub Manager is verbs.Caller<Text> {
  checks = ["member", "manager"]
  fn admit(take by: SignedIn<Text>, given: InProject, edit tx: db.Tx) -> Manager {
    Manager { project: admit_as([:manager], by, "{given.project}", edit tx).project }
  }
}

data AccountName is Row { id: Int, name: Text }
pub data NamedMember is Json, Row { account_id: Int, name: Text, role: ProjectRole }

pub fn Member.members(self) -> sql.Rows<NamedMember> {
  names: sql.Rows<AccountName> = Accounts.readable_of_members(Memberships.members_of(@project))
  """
    select membership.account_id, account.name, membership.role
    from {Memberships.readable(@project)} join {names} account on account.id = membership.account_id
    """
}

pub fn Member.leave(self) -> sql.Statement {
  "delete from {Memberships.writable(@project)} where account_id = {account_id(@caller)}"
}

pub fn Manager.memberships(self) -> sql.Writable<Memberships> { Memberships.writable(@project) }

// The project's other rows are deleted along with it.
pub fn Manager.delete_project(self) -> sql.Statement { "delete from {Projects.writable(@project)}" }

// ## Chains

pub type Revisions {}

Revisions is tables.OfAuthor {
  Tenant = ProjectTenant
  name = "chain_revision"
  tenant_column = "project_id"
  author_column = "author_id"
}

pub fn Member.revisions(self) -> sql.Rows<Revisions> { Revisions.readable(@project) }

// Someone who may record the chain.
pub check Planner { pub member: Member }

pub Planner is verbs.Caller<Text> {
  checks = ["member", "not_evaluator"]
  fn admit(take by: SignedIn<Text>, given: InProject, edit tx: db.Tx) -> Planner {
    Planner { member: admit_as([:manager, :team], by, "{given.project}", edit tx) }
  }
}

// This is the only write to the table, so a revision never changes.
pub fn Planner.add_revision(self, revision: Int, content: Chain) -> sql.Statement {
  """
    insert into {Revisions.mine(@member.project, @member.caller.owner())} (revision, chain)
    values ({revision}, {json.AsText(content)})
    """
}

// ## Evidence

pub type Evidence {}

Evidence is tables.OfAuthor {
  Tenant = ProjectTenant
  name = "evidence"
  tenant_column = "project_id"
  author_column = "author_id"
  fixed = [
    "subject", "site", "observed_on", "value", "holds", "source", "recorded_at", "key_hash",
    "body_hash",
  ]
}

// This includes what has been withdrawn.
pub fn Member.evidence(self) -> sql.Rows<Evidence> { Evidence.readable(@project) }

pub check Evaluator { pub member: Member }

pub Evaluator is verbs.Caller<Text> {
  checks = ["member", "evaluator"]
  fn admit(take by: SignedIn<Text>, given: InProject, edit tx: db.Tx) -> Evaluator {
    Evaluator { member: admit_as([:evaluator], by, "{given.project}", edit tx) }
  }
}

pub fn Evaluator.own_evidence(self) -> sql.Writable<Evidence> {
  Evidence.mine(@member.project, @member.caller.owner())
}

// An evaluator may withdraw another's entry, since its author may have left.
pub fn Evaluator.withdraw(self, id: Int) -> sql.Statement {
  """
    update {Evidence.by_anyone(@member.project)}
    set withdrawn_by = {account_id(@member.caller)}, withdrawn_at = now()
    where id = {id} and withdrawn_at is null
    """
}
