// The stored data, and the rules that every change to it follows.
import server/private_rows { Private }
import server/saved_state { Tx }
import server/store
import ./project { Project }

// Each row is private to its project, whose id is the row's owner.
pub type State {
  pub projects: store.Table<Text, Private<Project>, store.InMemory, ProjectIndexes> = store.Table(),
}

pub State is store.Tables

pub const database = saved_state.Database<State>.new()

pub data ProjectIndexes { person: store.Index<Text> }

pub ProjectIndexes is store.Indexes<Text, Private<Project>> {
  fn add_keys(edit self, _id: Text, stored: Private<Project>) {
    for id, person in stored.read_for_index(@person).people {
      if not person.has_left { @person.add(id) }
    }
  }
}

pub State is saved_state.Stored {
  keeps_members = true

  // This runs after every change, whichever route made it. If a rule is broken, nothing is saved.
  fn rules(before: State, after: State, edit tx: Tx) {
    State { projects } = after  // A new table won't compile until it's listed here.

    by_sponsor = projects.all_changes(before.projects, (id, was, now) => {
      stored = was else now else return true
      project = stored.read(private_rows.read_as(id)) else return false
      tx.user_id == project.sponsor(:agency) or tx.user_id == project.sponsor(:client)
    })

    tx.guard_rule("only its sponsors change a project", by_sponsor)
  }
}
