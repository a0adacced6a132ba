// Steps for the tests that run the real server on a simulated network, disk and clock.
import json
import time
import server/scenarios { Reply, TestClient, anonymous, as_user, checkpoint, wait }
import ./main
import ./requests { duplicate_of, first_order, named, note, project_body, ruling, two_phone_order }

pub fn with_server(scene: fn()) { scenarios.run(main.main, scene) }

pub fn sign_up(name: Str) -> TestClient {
  as_user(name).with_login(anonymous().post("/join", "name={name}&password={name}+password", :form))
}

pub fn log_in(name: Str) -> TestClient {
  as_user(name)
    .with_login(anonymous().post("/login", "name={name}&password={name}+password", :form))
}

pub fn is_refused(reply: Reply, status: Int, code: Str) -> Bool {
  reply.status() == status and reply.text_at("error") == code
}

pub fn time_at(reply: Reply, path: Str) -> Moment {
  time.parse(reply.text_at(path)) else panic("it isn't a time")
}

// Returns the path of what the reply created, such as /projects/ID.
pub fn created(kind: Str, reply: Reply) -> Text {
  expect reply.status() == 201
  "/{kind}/{reply.text_at("id")}"
}

// A project's path, and its two sponsors.
pub data Deal { project: Text, agency: TestClient, client: TestClient }

pub fn new_deal(name: Str = "shop") -> Deal {
  (agency, client) = (sign_up("{name}-agency"), sign_up("{name}-client"))
  project = created("projects", agency.post("/projects", project_body(name, "{name}-client")))
  Deal { project, agency, client }
}

// Signs someone up, and puts them on the sponsor's side.
pub fn Deal.hire(self, sponsor: TestClient, name: Str) -> TestClient {
  person = sign_up(name)
  expect sponsor.post("{@project}/people", named(name)).status() == 200
  person
}

pub fn Deal.new_milestone(self, title: Str = "Beta") -> Text {
  body = json.object().put("title", title).finish()
  created("milestones", @agency.post("{@project}/milestones", body))
}

pub fn Deal.draft(self, milestone: Str, body: Str) -> Text {
  created("orders", @agency.post("{milestone}/orders", body))
}

// Drafts an order and has both sponsors sign it.
pub fn Deal.agree(self, milestone: Str, body: Str) -> Text {
  order = @draft(milestone, body)
  expect @agency.post("{order}/sign", "").text_at("status") == "proposed"
  expect @client.post("{order}/sign", "").text_at("status") == "signed"
  order
}

pub const day = 24h

pub fn Deal.deliver(self, milestone: Str) -> Text {
  created("deliveries", @agency.post("{milestone}/deliveries", note("A new build")))
}

// Returns the paths of a milestone with `first_order`'s terms, and of its delivery.
pub fn Deal.new_delivery(self, title: Str = "Beta") -> (Text, Text) {
  milestone = @new_milestone(title)
  _ = @agree(milestone, first_order)
  (milestone, @deliver(milestone))
}

// Returns the path of a delivery whose `login` has to work on a Pixel 8 too.
pub fn Deal.two_phone_delivery(self) -> Text {
  milestone = @new_milestone()
  _ = @agree(milestone, two_phone_order)
  @deliver(milestone)
}

pub fn Deal.has_deadline(self, delivery: Str) -> Bool {
  @client.get(delivery).json_at("deadline") != "null"
}

pub fn Deal.status(self, path: Str) -> Text { @client.get(path).text_at("status") }

pub fn Deal.complain(self, delivery: Str, body: Str) -> Text {
  created("complaints", @client.post("{delivery}/complaints", body))
}

pub fn Deal.verdict(self, complaint: Str) -> Text { @agency.get(complaint).text_at("verdict") }

// Disputes a complaint, and has both sponsors give it this verdict.
pub fn Deal.settle(self, complaint: Str, verdict: Str) {
  expect @client.post("{complaint}/dispute", note("Let's look at this")).status() == 200
  expect @agency.post("{complaint}/rule", ruling(verdict)).status() == 200
  expect @client.post("{complaint}/rule", ruling(verdict)).text_at("verdict") == verdict
}

pub fn mark(person: TestClient, repeat: Str, original: Str) -> Reply {
  person.post("{repeat}/duplicate", duplicate_of(original))
}

// A milestone and its first delivery, which was made on day 0. Tess is on the client's side.
pub data Launch { deal: Deal, tess: TestClient, milestone: Text, delivery: Text, began: Moment }

pub fn new_launch(order: Str) -> Launch {
  deal = new_deal()
  (tess, milestone) = (deal.hire(deal.client, "tess"), deal.new_milestone())
  _ = deal.agree(milestone, order)
  delivery = deal.deliver(milestone)
  began = time_at(deal.client.get(delivery), "delivered.at")
  Launch { deal, tess, milestone, delivery, began }
}

// The client's sponsor accepts it on day 2.
pub fn accepted_launch(order: Str) -> Launch {
  var launch = new_launch(order)
  launch.go_to(2)
  _ = launch.accept()
  launch
}

pub fn Launch.day(self, n: Int) -> Moment { @began + n * day }

fn Launch.day_of(self, moment: Moment) -> Int { (moment - @began).seconds() / day.seconds() }

// Waits until a minute into this day.
pub fn Launch.go_to(edit self, n: Int) { @wait_until(@day(n) + 1m) }

// A session doesn't last as long as a warranty, so everyone logs in again afterward.
pub fn Launch.wait_until(edit self, moment: Moment) {
  wait(moment - Moment.from_ms(checkpoint().at))
  @log_in()
}

pub fn Launch.log_in(edit self) {
  @deal.agency = log_in("shop-agency")
  @deal.client = log_in("shop-client")
  @tess = log_in("tess")
}

pub fn Launch.accept(self) -> Reply {
  accepted = @deal.client.post("{@delivery}/accept", "")
  expect accepted.status() == 200
  accepted
}

pub fn Launch.shown(self) -> Reply { @deal.agency.get(@delivery) }

// The day that the first delivery shows in this field, or none if it's null.
pub fn Launch.day_shown(self, field: Str) -> Int? {
  shown = @shown()
  if shown.json_at(field) == "null" { return none }
  @day_of(time_at(shown, field))
}

pub fn Launch.is_released(self) -> Bool { @shown().json_at("released") != "null" }

// The project's billable lines, such as "holdback 900.00 on day 32".
pub fn Launch.lines(self) -> List<Text> {
  page = @deal.agency.get("{@deal.project}/billable")
  List.filled_by(page.int_at("items.size"), i => {
    on = @day_of(time_at(page, "items.{i}.billable_at"))
    "{page.text_at("items.{i}.part")} {page.json_at("items.{i}.amount")} on day {on}"
  })
}

// Tess files a complaint on the first delivery.
pub fn Launch.report(self, body: Str) -> Reply { @tess.post("{@delivery}/complaints", body) }
