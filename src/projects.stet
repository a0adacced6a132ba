// The routes for projects and their teams.
import error
import json { Json }
import server/http { Created, Reply, Request, Response, SignedIn }
import server/private_rows { Private }
import server/saved_state { Tx }
import server/verbs { Verbs }
import ./access
import ./paging { Page, Wanted }
import ./project { Account, Currency, Project, Side }
import ./space { newcomer_bytes }
import ./state { State, database }
import ./words { Title }

pub fn add_routes(edit router: http.Router<Text>) {
  router.write("POST /projects", create)
  router.read("GET /projects", list)
  router.read("GET /projects/:id", show)
  router.write("POST /projects/:id/people", add_person)
  router.write("DELETE /projects/:id/people/:name", remove_person)
  router.write("PUT /projects/:id/sponsor", hand_over)
}

data PersonView is Json { name: Text, side: Side, sponsor: Bool }
data ProjectView is Json { id: Text, name: Text, currency: Text, people: List<PersonView> }

fn view(id: Str, project: Project) -> ProjectView {
  people = project.people.filter_map((person_id, person) => {
    side = try project.side_of(person_id)
    PersonView { name: person.name, side, sponsor: project.sponsor(side) == person_id }
  })

  ProjectView { id, name: project.name, currency: project.currency, people }
}

// An email address is just a name here. Nobody confirms one, so `by_name` would never find it.
fn account_named(tx: Tx, name: Str) -> Account {
  member = tx.members.any_by_name(name)
    else fail error.bad_request("Nobody has signed up with that name.", code: "unknown_person")
  Account { id: member.id, name: member.name }
}

data NewProject is Json { name: Title, currency: Currency, client_sponsor: Text }

// The caller becomes the agency's sponsor. The client's isn't asked, since nothing binds them until
// they sign.
fn create(caller: SignedIn<Text>, request: Request, new: NewProject) -> Response {
  database.write(request, caller, (state, tx) => {
    member = tx.members.get(tx.user_id) else panic("accounts are never removed")
    agency = Account { id: member.id, name: member.name }
    project = Project(new.name, new.currency, agency, account_named(tx, new.client_sponsor))
    id = tx.new_id()
    state.projects.insert(id, Private(id, project))
    Created(view(id, project)).respond()
  })
}

fn list(caller: SignedIn<Text>, request: Request, wanted: Wanted) -> Page<ProjectView> {
  database.read(request, state => {
    rows = state.projects.all_with_key(it => it.person, caller.id)
    paging.reply(rows.page(wanted.from, wanted.limit, (id, _) => {
      view(id, access.viewer_for(state, caller, id).project)
    }))
  })
}

fn show(caller: SignedIn<Text>, request: Request, id: Str) -> ProjectView {
  database.read(request, state => view(id, access.viewer_for(state, caller, id).project))
}

// Lets a sponsor change their own side of a project.
fn change_team(
  caller: SignedIn<Text>,
  request: Request,
  id: Str,
  change: fn(edit Project, Side, edit State, edit Tx) fails error.Error,
) -> Response {
  database.write(request, caller, (state, tx) => {
    viewer = access.viewer_for(state, caller, id)
    viewer.permit(tx, :manage_team)
    var project = viewer.project
    change(edit project, viewer.side, edit state, edit tx)
    state.projects.put(id, Private(id, project))
    http.json_of(200, view(id, project))
  })
}

data Named is Json { name: Text }

fn add_person(caller: SignedIn<Text>, request: Request, id: Str, person: Named) -> Response {
  change_team(caller, request, id, (project, side, state, tx) => {
    account = account_named(tx, person.name)
    state.use_space(tx.user_id, newcomer_bytes(project, side, account.id))
    project.add(side, account)
  })
}

fn remove_person(caller: SignedIn<Text>, request: Request, id: Str, name: Str) -> Response {
  change_team(caller, request, id, (project, side, _, tx) => {
    leaver = account_named(tx, name)
    project.remove(side, leaver.id)
    tx.withhold_stored_responses(leaver.id)
  })
}

fn hand_over(caller: SignedIn<Text>, request: Request, id: Str, person: Named) -> Response {
  change_team(caller, request, id, (project, side, _, tx) => {
    project.hand_over(side, account_named(tx, person.name).id)
  })
}
