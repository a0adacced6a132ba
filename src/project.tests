import error

test "a side that's full doesn't keep the other from adding people" {
  var project =
    Project("App", "EUR", Account { id: "a", name: "ann" }, Account { id: "c", name: "cy" })
  for i in 1..500 { project.add(:agency, Account { id: "{i}", name: "dev {i}" }) }
  newcomer = Account { id: "n", name: "nell" }
  expect project.add(:agency, newcomer) fails error.Error(e) and e.code == "quota"
  project.add(:client, newcomer)
  expect project.side_of("n") == :client
}
