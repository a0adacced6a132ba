// The routes for milestones.
import json { Json }
import server/http { Created, Reply, Request, Response, SignedIn }
import server/verbs { Verbs }
import ./access
import ./delivery { Status, milestone_status }
import ./order { Milestone }
import ./paging { Page, Wanted }
import ./state { State, database }
import ./words { Title }

pub fn add_routes(edit router: http.Router<Text>) {
  router.write("POST /projects/:id/milestones", create)
  router.read("GET /projects/:id/milestones", list)
  router.read("GET /milestones/:id", show)
}

data MilestoneView {
  id: Text,
  project: Text,
  title: Text,
  status: Status,
  order_in_force: Text?,
  latest_delivery: Text?,
}

MilestoneView is Json { writes_null = true }

fn view(
  state: State,
  viewer: access.Viewer,
  id: Str,
  milestone: Milestone,
  now: Moment,
) -> MilestoneView {
  latest = milestone.latest_delivery.map(key => viewer.read(state.deliveries.get(key)))
  MilestoneView {
    id,
    project: viewer.project_id(),
    title: milestone.title,
    status: milestone_status(milestone, latest, now),
    order_in_force: milestone.in_force,
    latest_delivery: milestone.latest_delivery,
  }
}

data NewMilestone is Json { title: Title }

fn create(caller: SignedIn<Text>, request: Request, id: Str, new: NewMilestone) -> Response {
  database.write(request, caller, (state, tx) => {
    viewer = access.viewer_for(state, caller, id)
    viewer.permit(tx, :draft)
    (milestone_id, milestone) = (tx.new_id(), Milestone { title: new.title })
    state.milestones.insert(milestone_id, viewer.own(milestone))
    Created(view(state, viewer, milestone_id, milestone, tx.now)).respond()
  })
}

fn list(caller: SignedIn<Text>, request: Request, id: Str, wanted: Wanted) -> Page<MilestoneView> {
  now = Clock.now()
  database.read(request, state => {
    viewer = access.viewer_for(state, caller, id)
    rows = state.milestones.all_with_key(it => it.project, id)
    paging.reply(
      rows.page(
        wanted.from,
        wanted.limit,
        (key, row) => view(state, viewer, key, viewer.read(row), now),
      )
    )
  })
}

fn show(caller: SignedIn<Text>, request: Request, id: Str) -> MilestoneView {
  now = Clock.now()
  database.read(request, state => {
    (viewer, milestone) = access.open(state, caller, state.milestones.get(id))
    view(state, viewer, id, milestone, now)
  })
}
