import error
import json
import unicode
import ./terms { Change, Key, Number, Quantity, Requirement, Terms, amend }
import ./words { Title }

fn signed_terms() -> Terms {
  json.decode<Terms>("""
    \{"review_days": 10, "price": 9000, "requirements": \{
      "login": \{"text": "Log in", "target": "works", "devices": ["iPhone 15"], "blocking": true},
      "search": \{"text": "Search", "target": \{"at_most": \{"value": 300, "unit": "ms"}}, "blocking": true},
      "scroll": \{"text": "Scroll", "target": \{"at_least": \{"value": 59.5, "unit": "fps"}}, "blocking": false}
    }}
    """)
}

fn judged(report: Str) -> (Verdict, Reason) {
  judgment = judge(signed_terms(), json.decode<Report>(report))
  (judgment.verdict, judgment.reason)
}

fn measured(key: Str, value: Str, unit: Str) -> (Verdict, Reason) {
  quantity = "\{\"value\": {value}, \"unit\": \"{unit}\"}"
  judged(
    "\{\"requirement\": \"{key}\", \"device\": \"iPhone 15\", \"result\": \{\"measured\": {quantity}}}"
  )
}

test "a failure is a defect only on a device that was signed for" {
  expect judged(`{"requirement": "login", "device": " IPHONE 15", "result": "failed"}`)
    == (:blocking_defect, :does_not_work)
  expect judged(`{"requirement": "login", "device": "iPhone 1", "result": "failed"}`)
    == (:extra_work, :device_not_covered)
  expect judged(`{"requirement": "scroll", "device": "Nokia 3310", "result": "failed"}`)
    == (:minor_defect, :does_not_work)
}

// What makes a difference to a device's name, and what doesn't. U+2013 is a dash, but no hyphen.
const marks = ["x", "\u{e9}", "e", "1", "+", ".", "_", "\u{2013}"]

const gaps = [
  "",
  " ",
  "  ",
  "\t",
  "\n",
  "\u{a0}",
  "\u{2009}",
  "\u{202f}",
  "\u{3000}",
  "-",
  " - ",
  "\u{ad}",
  "\u{2010}",
  "\u{2011}",
  "\u{fe63}",
  "\u{ff0d}",
]

type Mark = Int where 0 <= it < marks.size
type Gap = Int where 0 <= it < gaps.size
data Typing { gap: Gap, is_upper: Bool }
type Name = List<Mark> where 1 <= it.size <= 4

fn typed(name: Name, typings: [Typing; 5]) -> Title {
  var text = copy gaps[typings[4].gap]
  for i, mark in name {
    text += if typings[i].is_upper { unicode.upper(marks[mark]) } else { marks[mark] }
    text += gaps[typings[i].gap]
  }

  Title(text)
}

test "who pays depends on a device's name, and not on how either side typed it" (
  name: Name,
  other: Name,
  in_terms: [Typing; 5],
  in_report: [Typing; 5],
) {
  signed = Requirement {
    text: "Log in",
    target: :works,
    devices: [typed(name, in_terms)],
    blocking: true,
  }

  terms = amend(none, Change { set: Map.of_pairs([("login", signed)]), review_days: 10, price: 0 })
  for failed_on in [name, other] {
    report = Report { requirement: "login", device: typed(failed_on, in_report), result: :failed }
    expect (judge(terms, report).verdict.payer is :agency) == (failed_on == name)
  }
}

test "a result exactly at the limit meets it" {
  expect measured("search", "300", "ms") == (:extra_work, :within_limit)
  expect measured("search", "300.000001", "ms") == (:blocking_defect, :limit_missed)
  expect measured("scroll", "59.5", "fps") == (:extra_work, :within_limit)
  expect measured("scroll", "59.499999", "fps") == (:minor_defect, :limit_missed)
}

test "what nobody signed is extra work" {
  expect judged(`{"result": "failed"}`) == (:extra_work, :not_in_terms)
  expect judged(`{"requirement": "dark-mode", "result": "failed"}`) == (:extra_work, :not_in_terms)
  expect measured("login", "9", "s") == (:extra_work, :no_limit_signed)
}

test "a report that can't be compared is refused" {
  expect measured("search", "2", "s") fails error.Error(e) and e.code == "wrong_unit"
  expect judged(`{"requirement": "login", "result": "failed"}`) fails error.Error(e)
    and e.code == "device_needed"
}

expect Verdict.all.map(verdict => verdict.payer) == [:agency, :agency, :client]

fn result_of(text: Str) -> Observed {
  (value, some(unit)) = text.cut(' ') else return :failed
  :measured(Quantity { value: json.decode<Number>(value), unit: Title(unit) })
}

fn is_as_bad(requirement: Key?, own: Str, other: Str) -> Bool {
  report = Report { requirement, device: none, result: result_of(own) }
  report.is_as_bad_as(result_of(other), signed_terms())
}

test "a failure is the worst result, and a limit only ranks measurements in one unit" {
  key = each<Key?>("search", "scroll", "login", "dark-mode", none)
  expect is_as_bad(key, "failed", "failed") and is_as_bad(key, "failed", "9000 ms")
  expect not is_as_bad(key, "9000 ms", "failed")

  // That unit needn't be the limit's own.
  expect is_as_bad(key, "2 s", "2.0 s")
  expect is_as_bad(key, "2.000001 s", "2 s") == (key == "search")
  expect is_as_bad(key, "-2 s", "2 s") == (key == "scroll")
  for value in [1, 2, 3] { expect not is_as_bad(key, "2 s", "{value} ms") }
}
