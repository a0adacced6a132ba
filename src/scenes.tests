// Steps for the tests that run the real server on a simulated network, disk and clock.
import json
import time
import server/scenarios { Reply, TestClient, anonymous, as_user, checkpoint, wait }
import ./main
import ./requests { duplicate_of, first_order, named, note, project_body, ruling }

pub fn with_server(scene: fn()) { scenarios.run(main.main, scene) }

pub fn sign_up(name: Str) -> TestClient {
  as_user(name).with_login(anonymous().post("/join", "name={name}&password={name}+password", :form))
}

pub fn log_in(name: Str) -> TestClient {
  as_user(name)
    .with_login(anonymous().post("/login", "name={name}&password={name}+password", :form))
}

pub fn is_refused(reply: Reply, status: Int, code: Str) -> Bool {
  reply.status() == status and reply.text_at("error") == code
}

pub fn time_at(reply: Reply, path: Str) -> Moment {
  time.parse(reply.text_at(path)) else panic("it isn't a time")
}

// Returns the path of what the reply created, such as /projects/ID.
pub fn created(kind: Str, reply: Reply) -> Text {
  expect reply.status() == 201
  "/{kind}/{reply.text_at("id")}"
}

// A project's path, its two sponsors, and a tester on the client's side. Its day 0 starts at
// `began`.
pub data Deal {
  name: Text,
  project: Text,
  agency: TestClient,
  client: TestClient,
  tester: TestClient,
  began: Moment,
}

pub fn new_deal(name: Str = "shop") -> Deal {
  (agency, client) = (sign_up("{name}-agency"), sign_up("{name}-client"))
  project = created("projects", agency.post("/projects", project_body(name, "{name}-client")))
  tester = sign_up("{name}-tester")
  expect client.post("{project}/people", named("{name}-tester")).status() == 200
  Deal { name, project, agency, client, tester, began: now() }
}

// Signs someone up, and puts them on the sponsor's side.
pub fn Deal.hire(self, sponsor: TestClient, name: Str) -> TestClient {
  person = sign_up(name)
  expect sponsor.post("{@project}/people", named(name)).status() == 200
  person
}

pub fn Deal.new_milestone(self, title: Str = "Beta") -> Text {
  body = json.object().put("title", title).finish()
  created("milestones", @agency.post("{@project}/milestones", body))
}

pub fn Deal.draft(self, milestone: Str, body: Str) -> Text {
  created("orders", @agency.post("{milestone}/orders", body))
}

// Drafts an order and has both sponsors sign it.
pub fn Deal.agree(self, milestone: Str, body: Str) -> Text {
  order = @draft(milestone, body)
  expect @agency.post("{order}/sign", "").text_at("status") == "proposed"
  expect @client.post("{order}/sign", "").text_at("status") == "signed"
  order
}

pub fn Deal.deliver(self, milestone: Str) -> Text {
  created("deliveries", @agency.post("{milestone}/deliveries", note("A new build")))
}

// Returns the paths of a new milestone with this order's terms, and of its delivery.
pub fn Deal.new_delivery(self, order: Str = first_order) -> (Text, Text) {
  milestone = @new_milestone()
  _ = @agree(milestone, order)
  (milestone, @deliver(milestone))
}

pub fn Deal.accept(self, delivery: Str) -> Reply {
  accepted = @client.post("{delivery}/accept", "")
  expect accepted.status() == 200
  accepted
}

// A `new_delivery` that the client's sponsor accepts on day 2.
pub fn Deal.accepted_delivery(edit self, order: Str) -> (Text, Text) {
  (milestone, delivery) = @new_delivery(order)
  @go_to(2)
  _ = @accept(delivery)
  (milestone, delivery)
}

// Files a complaint, and returns its path.
pub fn complain(person: TestClient, delivery: Str, body: Str) -> Text {
  created("complaints", person.post("{delivery}/complaints", body))
}

pub fn mark(person: TestClient, repeat: Str, original: Str) -> Reply {
  person.post("{repeat}/duplicate", duplicate_of(original))
}

pub fn Deal.fix(self, complaint: Str) {
  expect @agency.post("{complaint}/fix", note("Done")).status() == 200
}

// Has both sponsors give a disputed complaint this verdict.
pub fn Deal.rule_together(self, complaint: Str, verdict: Str) {
  expect @agency.post("{complaint}/rule", ruling(verdict)).status() == 200
  expect @client.post("{complaint}/rule", ruling(verdict)).text_at("verdict") == verdict
}

// Disputes a complaint, and has both sponsors give it this verdict.
pub fn Deal.settle(self, complaint: Str, verdict: Str) {
  expect @client.post("{complaint}/dispute", note("Let's look at this")).status() == 200
  @rule_together(complaint, verdict)
}

pub const day = 24h

fn now() -> Moment { Moment.from_ms(checkpoint().at) }

// Waits until a minute into this day.
pub fn Deal.go_to(edit self, n: Int) { @wait_until(@began + n * day + 1m) }

// A session doesn't last as long as a warranty, so everyone logs in again afterward.
pub fn Deal.wait_until(edit self, moment: Moment) {
  wait(moment - now())
  @agency = log_in("{@name}-agency")
  @client = log_in("{@name}-client")
  @tester = log_in("{@name}-tester")
}

fn Deal.day_of(self, moment: Moment) -> Int { (moment - @began).seconds() / day.seconds() }

pub fn Deal.status(self, path: Str) -> Text { @client.get(path).text_at("status") }

pub fn Deal.verdict(self, complaint: Str) -> Text { @agency.get(complaint).text_at("verdict") }

pub fn Deal.delivered_at(self, delivery: Str) -> Moment {
  time_at(@agency.get(delivery), "delivered.at")
}

// The day that a delivery shows in this field, or none if it's null.
pub fn Deal.day_shown(self, delivery: Str, field: Str) -> Int? {
  shown = @agency.get(delivery)
  if shown.json_at(field) == "null" { return none }
  @day_of(time_at(shown, field))
}

pub fn Deal.has_deadline(self, delivery: Str) -> Bool {
  @client.get(delivery).json_at("deadline") != "null"
}

pub fn Deal.is_released(self, delivery: Str) -> Bool {
  @agency.get(delivery).json_at("released") != "null"
}

// The project's billable lines, such as "holdback 900.00 on day 32".
pub fn Deal.lines(self) -> List<Text> {
  page = @agency.get("{@project}/billable")
  List.filled_by(page.int_at("items.size"), i => {
    on = @day_of(time_at(page, "items.{i}.billable_at"))
    "{page.text_at("items.{i}.part")} {page.json_at("items.{i}.amount")} on day {on}"
  })
}
