// A project, and the people who work on it for each side.
import error
import json { Json }
import server/store
import ./words { Title }

pub type Side = agency | client
pub Side is Json

pub fn Side.other(self) -> Side {
  claim result != self

  if self is :agency { :client } else { :agency }
}

pub type Currency = Text
  where it.size == 3 and it.bytes.all(b => b is 'A'..='Z'), "must be three capitals, such as EUR"

// Someone who has left stays listed, so that their signatures keep a name, and so that they can't
// come back to sign for the other side too.
pub data Person { name: Text, side: Side, has_left: Bool = false }

// People are kept by their account's id.
pub type Project {
  pub readonly name: Title,
  pub readonly currency: Currency,
  pub readonly people: Map<Text, Person>,
  agency_sponsor: Text,
  client_sponsor: Text,
}
  // Each side always has a sponsor, who works for it.
  claim @people.get(@agency_sponsor) is some(person)
    and person.side is :agency
    and not person.has_left
  claim @people.get(@client_sponsor) is some(person)
    and person.side is :client
    and not person.has_left

pub Project is store.Row

const max_people_per_side = 500

pub data Account { id: Text, name: Text }

pub fn Project.new(name: Title, currency: Currency, agency: Account, client: Account) -> Project {
  if agency.id == client.id { fail on_other_side() }

  var people = Map<Text, Person>()
  people[agency.id] = Person { name: agency.name, side: :agency }
  people[client.id] = Person { name: client.name, side: :client }
  Project { name, currency, people, agency_sponsor: agency.id, client_sponsor: client.id }
}

fn on_other_side() -> error.Error {
  error.conflict("Nobody can work for both sides of a project.", code: "other_side")
}

pub fn Project.sponsor(self, side: Side) -> Str {
  match side {
    :agency => @agency_sponsor
    :client => @client_sponsor
  }
}

// Returns none for anyone who isn't on the project now.
pub fn Project.side_of(self, id: Str) -> Side? {
  person = try @people.get(id)
  if person.has_left { none } else { person.side }
}

// The rules and the routes both go by `sponsor` and `side_of`, so a slip in one would pass both.
pub proof fn sponsors_work_for_their_side(project: Project, side: Side, id: Text) {
  claim project.side_of(project.sponsor(side)) == side
  claim (project.side_of(id) == side)
    == (project.people.get(id) is some(person) and person.side == side and not person.has_left)
}

// This includes those who have left.
pub fn Project.people_count(self, side: Side) -> Size {
  @people.count((_, person) => person.side == side)
}

pub fn Project.name_of(self, id: Str) -> Text {
  @people.get(id)?.name else panic("everyone who has acted on a project is among its people")
}

// Whether this is the `earlier` project with changes to only `side`'s team. Nobody changes sides,
// and the signed prices keep their currency.
pub fn Project.changes_only(self, side: Side, earlier: Project) -> Bool {
  @currency == earlier.currency
    and @sponsor(side.other()) == earlier.sponsor(side.other())
    and earlier.people.all((id, person) => @people.get(id)?.side == person.side)
    and @people.all((id, person) => person.side == side or earlier.people.get(id) == person)
}

pub fn Project.add(edit self, side: Side, account: Account) {
  // Nobody changes sides.
  claim every id, was in old @people { @people.get(id)?.side == was.side }
  claim @changes_only(side, old self)

  if @people.get(account.id) is some(known) {
    if known.side != side { fail on_other_side() }
  } else if @people_count(side) >= max_people_per_side {
    fail error.conflict("This side has had as many people as it may.", code: "quota")
  }

  @people[account.id] = Person { name: account.name, side }
}

pub fn Project.remove(edit self, side: Side, id: Str) {
  claim @changes_only(side, old self)
  claim if succeeds { @side_of(id) is none }

  @require_on(side, id)
  if @sponsor(side) == id {
    fail error.conflict("A sponsor has to hand over before leaving.", code: "is_sponsor")
  }

  @people[id] = Person { name: @name_of(id), side, has_left: true }
}

pub fn Project.hand_over(edit self, side: Side, id: Str) {
  claim @changes_only(side, old self)

  @require_on(side, id)
  match side {
    :agency => @agency_sponsor = id
    :client => @client_sponsor = id
  }
}

fn Project.require_on(self, side: Side, id: Str) {
  if @side_of(id) != side {
    fail error.conflict("That person isn't on your side of the project.", code: "not_on_side")
  }
}
