// The stored data.
import server/private_rows { Private }
import server/saved_state { Tx }
import server/store
import ./complaint { Complaint, Event, Topic }
import ./delivery { Delivery, Part }
import ./holds { holds_agree }
import ./order { Milestone, Order }
import ./project { Project }
import ./room
import ./rules
import ./space { quota_bytes, row_bytes }

// Each row is private to its project, whose id is the row's owner.
pub type State {
  pub projects: store.Table<Text, Private<Project>, store.InMemory, ProjectIndexes> = store.Table(),
  pub milestones: store.Table<Text, Private<Milestone>, store.InMemory, MilestoneIndexes> =
    store.Table(),
  pub orders: store.Table<Text, Private<Order>, store.InMemory, OrderIndexes> = store.Table(),
  pub deliveries: store.Table<Text, Private<Delivery>, store.InMemory, DeliveryIndexes> =
    store.Table(),
  pub complaints: store.Table<Text, Private<Complaint>, store.InMemory, ComplaintIndexes> =
    store.Table(),

  // By complaint, and then in the order that they happened.
  pub events: store.Table<(Text, Text), Private<Event>> = store.Table(),

  // Roughly how many bytes each account has added. Nobody can use up the other side's quota.
  pub bytes_used: store.Table<Text, Int> = store.Table(),
}

pub State is store.Tables

pub const database = saved_state.Database<State>.new()

pub data ProjectIndexes { person: store.Index<Text> }

pub ProjectIndexes is store.Indexes<Text, Private<Project>> {
  fn add_keys(edit self, _id: Text, stored: Private<Project>) {
    for id, person in stored.read_for_index(@person).people {
      if not person.has_left { @person.add(id) }
    }
  }
}

pub data MilestoneIndexes { project: store.Index<Text> }

pub MilestoneIndexes is store.Indexes<Text, Private<Milestone>> {
  fn add_keys(edit self, _id: Text, stored: Private<Milestone>) { @project.add(stored.owner) }
}

pub data OrderIndexes { milestone: store.Index<Text> }

pub OrderIndexes is store.Indexes<Text, Private<Order>> {
  fn add_keys(edit self, _id: Text, stored: Private<Order>) {
    @milestone.add(stored.read_for_index(@milestone).proposal.milestone)
  }
}

// A billable line's project, its time, its delivery's id and its part's position.
pub type LineKey = (Text, Moment, Text, Int)

// Nothing looks in `room`, whose keys only take up memory (see src/room.stet).
pub data DeliveryIndexes {
  milestone: store.Index<Text>,
  billable: store.Index<LineKey>,
  due: store.Due,
  room: store.Index<(Text, Int, Text)>,
}

pub DeliveryIndexes is store.Indexes<Text, Private<Delivery>> {
  fn add_keys(edit self, id: Text, stored: Private<Delivery>) {
    delivery = stored.read_for_index(@milestone)
    @milestone.add(delivery.milestone)
    @due.add(delivery.due())
    for part in Part.all {
      if delivery.line(part) is some(line) { @billable.add((stored.owner, line.at, id, Int(part))) }
    }

    room.set_aside(edit @room, id, delivery)
  }
}

// `disputed` is by project.
pub data ComplaintIndexes {
  delivery: store.Index<Text>,
  disputed: store.Index<Text>,
  lowered: store.Index<Topic>,
}

pub ComplaintIndexes is store.Indexes<Text, Private<Complaint>> {
  fn add_keys(edit self, _id: Text, stored: Private<Complaint>) {
    // The rule about repeats and the route both go by this index, so a slip here would pass both.
    spec row = stored.read_for_index(old @delivery)
    spec is_milder = (row.proposed.verdict, row.verdict) is (
      :blocking_defect,
      :minor_defect | :extra_work,
    ) | (:minor_defect, :extra_work)
    claim every topic: Topic {
      @lowered.has(topic)
        == ((old @lowered).has(topic) or (is_milder and row.filing.topic() == topic))
    }

    complaint = stored.read_for_index(@delivery)
    @delivery.add(complaint.filing.delivery)
    if complaint.dispute is not none { @disputed.add(stored.owner) }
    if complaint.is_lowered() { @lowered.add(complaint.filing.topic()) }
  }
}

pub fn State.use_space(edit self, user: Str, bytes: Int) {
  @bytes_used.put(user, (@bytes_used.get(user) else 0) + bytes)
}

fn State.row_count(self) -> Int {
  @projects.size()
    + @milestones.size()
    + @orders.size()
    + @deliveries.size()
    + @complaints.size()
    + @events.size()
}

pub State is saved_state.Stored {
  keeps_members = true

  fn add_to_change(before: State, edit after: State, edit tx: Tx) {
    added = after.row_count() - before.row_count()
    delivered = after.deliveries.size() - before.deliveries.size()
    if added > 0 {
      after.use_space(tx.user_id, added * row_bytes + delivered * room.report_bytes)
    }
  }

  fn rules(before: State, after: State, edit tx: Tx) {
    // A new table won't compile until it's listed here.
    State {
      projects: _,
      milestones: _,
      orders: _,
      deliveries: _,
      complaints: _,
      events: _,
      bytes_used,
    } = after

    // The proofs need these to come first. A rule's search gets longer with each rule before it,
    // and further down, those of `acceptance_is_earned` and `new_rows_are_stamped` run out for the
    // steps on a complaint.
    rules.keep_delivery_rules(before, after, edit tx)
    rules.keep_billing_rules(before, after, edit tx)
    rules.keep_record_rules(before, after, edit tx)

    rules.keep_project_rules(before, after, edit tx)
    rules.keep_order_rules(before, after, edit tx)
    rules.keep_complaint_rules(before, after, edit tx)
    rules.keep_verdict_rules(before, after, edit tx)
    rules.keep_duplicate_rules(before, after, edit tx)

    // The clock's rule has two forms. `holds_agree` is about every row, so it's proved but never
    // runs. `holds_match` reads just the rows that changed, so it's checked on every write.
    if not tx.skips_proof {
      proved require if holds_agree(before) { holds_agree(after) }
    }

    tx.guard_rule(
      "the clock stops for open blocking defects, and for nothing else",
      rules.holds_match(before, after),
    )

    // A client who reports a blocking defect in time isn't treated as silent for lack of room.
    is_urgent = room.has_urgent_report(before, after)
    if is_urgent { tx.allow_when_full() }

    // This is last, so that its 409 doesn't hide a broken rule.
    fits = bytes_used.all_new_values(before.bytes_used, used => used, used => used <= quota_bytes)
    tx.guard_rule(
      "each account has a quota",
      fits or is_urgent,
      message: "Your account has used up its storage.",
    )
  }
}
