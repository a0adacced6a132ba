import server/scenarios
import ./scenes { is_refused, new_deal, project_body, sign_up, with_server }

test "a project is seen by its two sponsors and nobody else" with scenarios {
  with_server(() => {
    deal = new_deal()
    for sponsor in [deal.agency, deal.client] {
      expect sponsor.get("/projects").text_at("items.0.name") == "shop"
      expect sponsor.get(deal.project).json_at("people.1")
        == `{"name":"shop-client","side":"client","sponsor":true}`
    }

    stranger = sign_up("stranger")
    expect stranger.get(deal.project).status() == 404
    expect stranger.get("/projects").int_at("items.size") == 0
  })
}

test "the client's sponsor has to be someone else who has signed up" with scenarios {
  with_server(() => {
    ann = sign_up("ann")
    expect is_refused(ann.post("/projects", project_body("App", "ANN")), 409, "other_side")
    expect is_refused(ann.post("/projects", project_body("App", "cy")), 400, "unknown_person")
  })
}
