// The routes for projects.
import error
import json { Json }
import server/http { Created, Reply, Request, Response, SignedIn }
import server/members { Member }
import server/private_rows { Private }
import server/saved_state { Tx }
import server/verbs { Verbs }
import ./access
import ./paging { Page, Wanted }
import ./project { Currency, Person, Project, Side }
import ./state { database }
import ./words { Title }

pub fn add_routes(edit router: http.Router<Text>) {
  router.write("POST /projects", create)
  router.read("GET /projects", list)
  router.read("GET /projects/:id", show)
}

data PersonView is Json { name: Text, side: Side, sponsor: Bool }
data ProjectView is Json { id: Text, name: Text, currency: Text, people: List<PersonView> }

fn view(id: Str, project: Project) -> ProjectView {
  people = project.people.map((person_id, person) => PersonView {
    name: person.name,
    side: person.side,
    sponsor: project.sponsor(person.side) == person_id,
  })

  ProjectView { id, name: project.name, currency: project.currency, people }
}

fn account_named(tx: Tx, name: Str) -> Member {
  tx.members.by_name(name)
    else fail error.bad_request("Nobody has signed up with that name.", code: "unknown_person")
}

data NewProject is Json { name: Title, currency: Currency, client_sponsor: Text }

// The caller becomes the agency's sponsor. The client's isn't asked, since nothing binds them until
// they sign.
fn create(caller: SignedIn<Text>, request: Request, new: NewProject) -> Response {
  database.write(request, caller, (state, tx) => {
    agency = tx.members.get(tx.user_id) else panic("accounts are never removed")
    client = account_named(tx, new.client_sponsor)
    if client.id == agency.id {
      fail error.conflict("Nobody can work for both sides of a project.", code: "other_side")
    }

    project = Project {
      name: new.name,
      currency: new.currency,
      people: Map.of_pairs([
        (agency.id, Person { name: agency.name, side: :agency }),
        (client.id, Person { name: client.name, side: :client }),
      ]),
      agency_sponsor: agency.id,
      client_sponsor: client.id,
    }

    id = tx.new_id()
    state.projects.insert(id, Private(id, project))
    Created(view(id, project)).respond()
  })
}

fn list(caller: SignedIn<Text>, request: Request, wanted: Wanted) -> Page<ProjectView> {
  database.read(request, state => {
    rows = state.projects.all_with_key(it => it.person, caller.id)
    paging.reply(rows.page(wanted.from, wanted.limit, (id, _) => {
      view(id, access.viewer_for(state, caller, id).project)
    }))
  })
}

fn show(caller: SignedIn<Text>, request: Request, id: Str) -> ProjectView {
  database.read(request, state => view(id, access.viewer_for(state, caller, id).project))
}
