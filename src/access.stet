// Who may do what. Handlers look inside rows only through these functions, and don't test the
// caller themselves.
import error
import server/http { SignedIn }
import server/private_rows { Private, Reader }
import server/saved_state { Tx }
import ./project { Project, Side }
import ./rows { opened }
import ./stamp { Stamp }
import ./state { State }

// Someone who is on a project.
pub check Viewer { reader: Reader, pub id: Text, pub side: Side, pub project: Project }

// Anyone who isn't on the project gets 404, as if it didn't exist.
pub fn viewer_for(state: State, caller: SignedIn<Text>, project_id: Str) -> Viewer {
  claim if succeeds {
    result.id == caller.id
      and result.reader.owner == project_id
      and state.projects.row(project_id) is some(stored)
      and stored.read(result.reader) is some(project)
      and project.side_of(caller.id) == result.side
  }

  claim succeeds == is_member(state, project_id, caller.id)
  claim if fails error.Error(refusal) { identical(refusal, error.not_found()) }

  reader = private_rows.read_as(project_id)
  stored = error.found(state.projects.get(project_id))
  project = stored.read(reader) else panic("a project owns its row")
  side = error.found(project.side_of(caller.id))
  Viewer { reader, id: caller.id, side, project }
}

// This doesn't call `side_of`, so that a slip there can't let in someone who has left.
spec fn is_member(state: State, project_id: Str, user: Str) -> Bool {
  opened(state.projects.row(project_id))?.people.get(user) is some(person) and not person.has_left
}

pub fn Viewer.project_id(self) -> Str { @reader.owner }

// Opens a row that a request names by its id. That's 404 too, unless it's the caller's project's.
pub fn open<T: Copy + Owned>(
  state: State,
  caller: SignedIn<Text>,
  stored: Private<T>?,
) -> (Viewer, T) {
  claim succeeds == (stored is some(found) and is_member(state, found.owner, caller.id))
  claim if fails error.Error(refusal) { identical(refusal, error.not_found()) }

  viewer = viewer_for(state, caller, error.found(stored?.owner))
  row = viewer.read(stored)
  (viewer, row)
}

// Returns none if there's no such row, or it's another project's.
pub fn Viewer.find<T: Copy + Owned>(self, stored: Private<T>?) -> T? {
  claim (result is not none) == (stored?.owner == @reader.owner)

  stored?.read(@reader)
}

// Reads a row that another of the project's rows refers to.
pub fn Viewer.read<T: Copy + Owned>(self, stored: Private<T>?) -> T {
  @find(stored) else panic("a project's rows only refer to each other")
}

pub fn Viewer.own<T>(self, take row: T) -> Private<T> { Private(@reader.owner, row) }

// A Stamp as replies show it, with the person's name in place of their id.
pub data Byline { by: Text, at: Moment }

pub fn Viewer.named(self, stamp: Stamp) -> Byline {
  Byline { by: @project.name_of(stamp.by), at: stamp.at }
}

type Rank = sponsor | member

// To `refile` is to report as a defect what looks like one that the sponsors have lowered. To
// `give_up` a complaint is to mark it as a duplicate even if the original can't take its place.
pub type Action =
  | manage_team
  | draft
  | sign
  | deliver
  | accept
  | release
  | complain
  | refile
  | fix
  | dispute
  | rule
  | mark_duplicate
  | give_up

table may(side: Side, rank: Rank, action: Action) -> Bool {
  _       | :sponsor | :manage_team or :sign or :rule        => true
  _       | _        | :draft or :dispute or :mark_duplicate => true
  :agency | _        | :deliver or :fix                      => true
  :client | _        | :complain or :give_up                 => true
  :client | :sponsor | :accept or :release or :refile        => true
  _       | _        | _                                     => false
}

pub fn Viewer.is_allowed(self, action: Action) -> Bool {
  rank: Rank = if @project.sponsor(@side) == @id { :sponsor } else { :member }
  may(@side, rank, action)
}

pub fn Viewer.permit(self, tx: Tx, action: Action) {
  if tx.user_id != @id { panic("a change is made for its caller") }
  if not @is_allowed(action) {
    fail error.forbidden("Your role on this project can't do that.", code: "not_allowed")
  }
}

// The step that ends a review or releases a holdback. It acts for nobody, and so it returns
// nothing.
pub fn let_time_pass(edit state: State, edit tx: Tx, id: Str) {
  stored = state.deliveries.get(id) else panic("a row that's due is there")
  found = stored.read(private_rows.read_as(stored.owner)) else panic("it has this owner")
  var delivery = copy found
  delivery.advance(tx.now)
  state.deliveries.put(id, Private(stored.owner, delivery))
}
