// A project, and the people who work on it for each side.
import json { Json }
import ./words { Title }

pub type Side = agency | client
pub Side is Json

pub type Currency = Text
  where it.size == 3 and it.bytes.all(b => b is 'A'..='Z'), "must be three capitals, such as EUR"

pub data Person { name: Text, side: Side }

// People are kept by their account's id.
pub data Project {
  name: Title,
  currency: Currency,
  people: Map<Text, Person>,
  agency_sponsor: Text,
  client_sponsor: Text,
}

pub fn Project.sponsor(self, side: Side) -> Str {
  match side {
    :agency => @agency_sponsor
    :client => @client_sponsor
  }
}

// Returns none for anyone who isn't on the project.
pub fn Project.side_of(self, id: Str) -> Side? { @people.get(id)?.side }

pub fn Project.name_of(self, id: Str) -> Text {
  @people.get(id)?.name else panic("everyone who has acted on a project is among its people")
}
