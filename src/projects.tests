import server/scenarios { anonymous, as_user, start }
import ./requests { named, project_body }
import ./scenes { created, is_refused, new_deal, sign_up, with_server }

test "a project is seen by its people and nobody else" with scenarios {
  with_server(() => {
    deal = new_deal()
    for person in [deal.agency, deal.client, deal.tester] {
      expect person.get("/projects").text_at("items.0.name") == "shop"
      expect person.get(deal.project).json_at("people.1")
        == `{"name":"shop-client","side":"client","sponsor":true}`
    }

    stranger = sign_up("stranger")
    expect stranger.get(deal.project).status() == 404
    expect stranger.get("/projects").int_at("items.size") == 0
  })
}

test "the client's sponsor has to be someone else who has signed up" with scenarios {
  with_server(() => {
    ann = sign_up("ann")
    expect is_refused(ann.post("/projects", project_body("App", "ANN")), 409, "other_side")
    expect is_refused(ann.post("/projects", project_body("App", "cy")), 400, "unknown_person")
  })
}

test "a sponsor adds and removes the people of their own side" with scenarios {
  with_server(() => {
    deal = new_deal()
    expect deal.tester.get(deal.project).text_at("people.2.side") == "client"
    expect is_refused(
      deal.tester.post("{deal.project}/people", named("shop-tester")),
      403,
      "not_allowed",
    )
    expect is_refused(deal.agency.delete("{deal.project}/people/shop-tester"), 409, "not_on_side")

    expect deal.client.delete("{deal.project}/people/shop-tester").int_at("people.size") == 2
    expect deal.tester.get(deal.project).status() == 404
    expect deal.tester.get("/projects").int_at("items.size") == 0

    // She may come back, but not for the agency.
    expect is_refused(
      deal.agency.post("{deal.project}/people", named("shop-tester")),
      409,
      "other_side",
    )
    expect deal.client.post("{deal.project}/people", named("shop-tester")).int_at("people.size")
      == 3
  })
}

test "a sponsor can leave after handing over to someone on their side" with scenarios {
  with_server(() => {
    deal = new_deal()
    heir = deal.hire(deal.agency, "al")
    sponsor = "{deal.project}/sponsor"
    expect is_refused(deal.agency.delete("{deal.project}/people/shop-agency"), 409, "is_sponsor")
    expect is_refused(deal.agency.put(sponsor, named("shop-client")), 409, "not_on_side")
    expect is_refused(heir.put(sponsor, named("al")), 403, "not_allowed")

    expect deal.agency.put(sponsor, named("al")).json_at("people.3.sponsor") == "true"
    expect is_refused(deal.agency.put(sponsor, named("shop-agency")), 403, "not_allowed")
    expect heir.delete("{deal.project}/people/shop-agency").status() == 200
  })
}

test "someone who has left can't have an old reply sent again" with scenarios {
  with_server(() => {
    deal = new_deal()
    tester = deal.tester.with_header("idempotency-key", "one")
    (milestones, body) = ("{deal.project}/milestones", `{"title": "Secret plan"}`)
    for _ in 0..2 {
      expect tester.post(milestones, body).text_at("title") == "Secret plan"
    }

    expect deal.client.delete("{deal.project}/people/shop-tester").status() == 200
    expect not tester.post(milestones, body).contains("Secret plan")
    expect deal.client.get(milestones).int_at("items.size") == 1
  })
}

test "an email address is a name like any other" with scenarios {
  with_server(() => {
    (bo, cy, dev) = (sign_up("bo@agency.com"), sign_up("cy@client.com"), sign_up("dev"))
    _ = sign_up("tess@qa")
    if each(false, true) { start([]) }

    project = created("projects", bo.post("/projects", project_body("App", "cy@client.com")))
    (people, sponsor) = ("{project}/people", "{project}/sponsor")
    expect bo.post(people, named("dev")).status() == 200
    expect bo.put(sponsor, named("dev")).status() == 200
    expect dev.put(sponsor, named("Bo@Agency.com")).status() == 200
    expect bo.put(sponsor, named("dev")).status() == 200
    expect dev.delete("{people}/bo@agency.com").status() == 200
    expect cy.post(people, named("tess@qa")).status() == 200

    for path in [project, "{project}/billable"] { expect bo.get(path).status() == 404 }
    expect is_refused(cy.post(people, named("nobody@client.com")), 400, "unknown_person")
  })
}

// Names are made of what means something in an address, a path or a query.
const pieces = ["@", "@x.com", "Bo", "\u{c9}", ".", "/", "\\", "%2F", "?", "#", "+", " ", ":", "*"]

type Piece = Int where 0 <= it < pieces.size
type Spelling = List<Piece> where 1 <= it.size <= 4

test "whoever can join can be named, added, handed over to and removed" (spelling: Spelling)
    with scenarios {
  with_server(() => {
    name = spelling.map(piece => pieces[piece]).join("")
    login = json.object().put("name", name).put("password", "a long password").finish()
    joined = anonymous().post("/join", login)
    if joined.status() == 400 { return }

    (person, deal) = (as_user("person").with_login(joined), new_deal())
    (people, sponsor) = ("{deal.project}/people", "{deal.project}/sponsor")
    expect deal.agency.post("/projects", project_body("Other", name)).status() == 201
    expect deal.agency.post(people, named(name)).status() == 200
    expect deal.agency.put(sponsor, named(name)).status() == 200
    expect person.put(sponsor, named("shop-agency")).status() == 200
    expect deal.agency.delete("{people}/{name.percent_encode()}").status() == 200
    expect person.get(deal.project).status() == 404
  })
}
