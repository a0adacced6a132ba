// The bodies that scenes send. They don't use the server's types, so that a scene notices if one of
// those changes what it reads.
import json { Json, RawJson }

pub fn project_body(name: Str, client_sponsor: Str) -> Text {
  json.object()
    .put("name", name)
    .put("currency", "EUR")
    .put("client_sponsor", client_sponsor)
    .finish()
}

pub fn named(name: Str) -> Text { json.object().put("name", name).finish() }

pub fn note(text: Str) -> Text { json.object().put("note", text).finish() }

pub fn id_of(complaint: Str) -> Text { complaint.trim_prefix("/complaints/") }

// The value is sent just as it's spelled.
fn quantity(value: Str, unit: Str) -> RawJson {
  json.object().raw("value", value).put("unit", unit).finish_raw()
}

pub type Target = works | at_most(RawJson) | at_least(RawJson)

pub fn at_most(value: Str, unit: Str) -> Target { :at_most(quantity(value, unit)) }

pub fn at_least(value: Str, unit: Str) -> Target { :at_least(quantity(value, unit)) }

// Here and below, a field that's none is left out.
pub data Requirement {
  text: Text = "As agreed",
  target: Target = :works,
  devices: List<Text>? = none,
  blocking: Bool = true,
}

pub data ChangeBody {
  price: F64 = 0,
  review_days: Int? = none,
  warranty_days: Int? = none,
  holdback_percent: F64? = none,
  set: Map<Text, Requirement>? = none,
  remove: List<Text>? = none,
}

// This change, which also sets a requirement.
pub fn ChangeBody.setting(self, key: Str, requirement: Requirement) -> ChangeBody {
  var set = @set else Map<Text, Requirement>()
  set[key] = requirement
  ChangeBody { ..self, set }
}

data Draft is Json { complaint: Text?, note: Text, change: ChangeBody }

pub fn order_of(change: ChangeBody, note: Str = "A change") -> Text {
  json.encode(Draft { complaint: none, note, change })
}

pub fn login_on(devices: List<Text>) -> Requirement { Requirement { text: "Log in", devices } }

pub fn search_within(value: Str, unit: Str = "ms") -> Requirement {
  Requirement { text: "Search", target: at_most(value, unit) }
}

pub const first_change = ChangeBody { review_days: 10, price: 9000 }
  .setting("login", login_on(["iPhone 15"]))
  .setting("search", search_within("300"))
  .setting("logo", Requirement { text: "Show the logo", blocking: false })

pub const warranty_change = ChangeBody { ..first_change, warranty_days: 30, holdback_percent: 10 }

const both_phones = login_on(["iPhone 15", "Pixel 8"])
const android_change = ChangeBody { price: 2500.5 }.setting("login", both_phones)

pub const first_order = order_of(first_change, "Version 1")
pub const two_phone_order = order_of(first_change.setting("login", both_phones))
pub const warranty_order = order_of(warranty_change)
pub const android_order = order_of(android_change)

// `android_order`, as the price of a complaint's extra work.
pub fn order_for(complaint: Str, price: F64 = 2500.5) -> Text {
  change = ChangeBody { ..android_change, price }
  json.encode(Draft { complaint: id_of(complaint), note: "Android too", change })
}

pub type Observed = failed | measured(RawJson)

pub fn measured(value: Str, unit: Str = "ms") -> Observed { :measured(quantity(value, unit)) }

data Complaint is Json { note: Text, requirement: Text?, device: Text?, result: Observed }

pub fn report_of(
  requirement: Text?,
  result: Observed = :failed,
  device: Text? = none,
  note: Str = "It's wrong",
) -> Text {
  json.encode(Complaint { note, requirement, device, result })
}

pub fn failed_login(device: Text) -> Text { report_of("login", device: device) }

pub fn search_took(ms: Int) -> Text { report_of("search", measured("{ms}")) }

// Under `first_order`, the first two are blocking defects, the third is a minor one and the last is
// extra work.
pub const slow_search = search_took(450)
pub const failed_search = report_of("search")
pub const no_logo = report_of("logo")
pub const android_crash = failed_login("Pixel 8")

data Retest is Json { note: Text, result: Observed }

pub fn retest(ms: Int, unit: Str = "ms") -> Text {
  json.encode(Retest { note: "Tried it", result: measured("{ms}", unit) })
}

pub const failed_again = json.encode(Retest { note: "Still broken", result: :failed })

pub fn ruling(verdict: Str) -> Text {
  json.object().put("note", "My view").put("verdict", verdict).finish()
}

pub fn duplicate_of(original: Str) -> Text {
  json.object().put("note", "The same again").put("of", id_of(original)).finish()
}
