// README.md's table of who may use each route, tried by every kind of person.
import server/scenarios { Reply, TestClient }
import ./requests {
  duplicate_of, first_order, named, note, retest, ruling, slow_search, warranty_order,
}
import ./scenes { complain, created, is_refused, new_deal, sign_up, with_server }

type Role = agency_sponsor | developer | client_sponsor | tester | leaver | other_sponsor

const sponsors: List<Role> = [:agency_sponsor, :client_sponsor]
const agency: List<Role> = [:agency_sponsor, :developer]
const client: List<Role> = [:client_sponsor, :tester]
const everyone = agency + client

// `people` are in the order of `Role`, and `role` is the one who is being tested.
data Cast { people: List<TestClient>, role: Role }

// The person who's being tested sends a valid request. If they aren't among `allowed`, they have to
// be refused, and the first who is sends it instead.
fn Cast.send(self, allowed: [Role], request: fn(TestClient) -> Reply) -> Reply {
  if not allowed.has(@role) {
    refusal = request(@people[Int(@role)])
    expect if everyone.has(@role) {
      is_refused(refusal, 403, "not_allowed")
    } else {
      refusal.status() == 404
    }
  }

  reply = request(@people[Int(if allowed.has(@role) { @role } else { allowed[0] })])
  expect reply.status() is 200 | 201
  reply
}

fn Cast.post(self, allowed: [Role], path: Str, body: Str) -> Reply {
  @send(allowed, person => person.post(path, body))
}

test "each route works for just the people who may use it" with scenarios {
  with_server(() => {
    deal = new_deal()
    developer = deal.hire(deal.agency, "dev")
    leaver = deal.hire(deal.client, "lee")
    expect deal.client.delete("{deal.project}/people/lee").status() == 200
    cast = Cast {
      people: [deal.agency, developer, deal.client, deal.tester, leaver, new_deal("bank").client],
      role: each(Role.all),
    }

    milestones = "{deal.project}/milestones"
    milestone = created("milestones", cast.post(everyone, milestones, `{"title": "Beta"}`))
    order = created("orders", cast.post(everyone, "{milestone}/orders", first_order))
    _ = cast.post(sponsors, "{order}/sign", "")
    _ = cast.post(sponsors, "{order}/decline", "")
    _ = deal.agree(milestone, warranty_order)

    delivery = created("deliveries", cast.post(agency, "{milestone}/deliveries", note("Build")))
    complaint = created("complaints", cast.post(client, "{delivery}/complaints", slow_search))
    repeat = complain(deal.client, delivery, slow_search)
    _ = cast.post(everyone, "{repeat}/duplicate", duplicate_of(complaint))
    _ = cast.post(agency, "{complaint}/fix", note("Done"))
    _ = cast.post(client, "{complaint}/reopen", retest(400))
    _ = cast.post(everyone, "{complaint}/dispute", note("Why"))
    _ = cast.post(sponsors, "{complaint}/rule", ruling("minor_defect"))
    _ = cast.post(client, "{complaint}/close", note("Fine"))
    _ = cast.post([:client_sponsor], "{delivery}/accept", "")
    _ = cast.post(client, "{delivery}/complaints", slow_search)
    _ = cast.post([:client_sponsor], "{delivery}/release", "")

    reads = [
      deal.project,
      milestones,
      "{deal.project}/disputes",
      "{deal.project}/billable",
      milestone,
      "{milestone}/orders",
      "{milestone}/deliveries",
      order,
      delivery,
      "{delivery}/complaints",
      complaint,
      "{complaint}/history",
    ]
    for path in reads { _ = cast.send(everyone, person => person.get(path)) }

    _ = (sign_up("ivo"), sign_up("al"))
    for name in ["ivo", "al"] {
      _ = cast.post(sponsors, "{deal.project}/people", named(name))
    }

    _ = cast.send(sponsors, person => person.delete("{deal.project}/people/ivo"))
    _ = cast.send(sponsors, person => person.put("{deal.project}/sponsor", named("al")))
  })
}
