// The stored data.
import server/private_rows { Private }
import server/saved_state { Tx }
import server/store
import ./complaint { Complaint, Event, Topic }
import ./delivery { Delivery, Part }
import ./holds { holds_agree }
import ./order { Milestone, Order }
import ./project { Project }
import ./room
import ./rules
import ./space { quota_bytes, row_bytes }

// Each row is private to its project, whose id is the row's owner.
pub type State {
  pub projects: store.Table<Text, Private<Project>, store.InMemory, ProjectIndexes> = store.Table(),
  pub milestones: store.Table<Text, Private<Milestone>, store.InMemory, MilestoneIndexes> =
    store.Table(),
  pub orders: store.Table<Text, Private<Order>, store.InMemory, OrderIndexes> = store.Table(),
  pub deliveries: store.Table<Text, Private<Delivery>, store.InMemory, DeliveryIndexes> =
    store.Table(),
  pub complaints: store.Table<Text, Private<Complaint>, store.InMemory, ComplaintIndexes> =
    store.Table(),

  // By complaint, and then in the order that they happened.
  pub events: store.Table<(Text, Text), Private<Event>> = store.Table(),

  // Roughly how many bytes each account has added. Nobody can use up the other side's quota.
  pub bytes_used: store.Table<Text, Int> = store.Table(),
}

pub State is store.Tables

pub const database = saved_state.Database<State>.new()

pub data ProjectIndexes { person: store.Index<Text> }

pub ProjectIndexes is store.Indexes<Text, Private<Project>> {
  fn add_keys(edit self, _id: Text, stored: Private<Project>) {
    for id, person in stored.read_for_index(@person).people {
      if not person.has_left { @person.add(id) }
    }
  }
}

pub data MilestoneIndexes { project: store.Index<Text> }

pub MilestoneIndexes is store.Indexes<Text, Private<Milestone>> {
  fn add_keys(edit self, _id: Text, stored: Private<Milestone>) { @project.add(stored.owner) }
}

pub data OrderIndexes { milestone: store.Index<Text> }

pub OrderIndexes is store.Indexes<Text, Private<Order>> {
  fn add_keys(edit self, _id: Text, stored: Private<Order>) {
    @milestone.add(stored.read_for_index(@milestone).proposal.milestone)
  }
}

// A billable line's project, its time, its delivery's id and its part's position.
pub type LineKey = (Text, Moment, Text, Int)

// Nothing looks in `room`, whose keys only take up memory (see src/room.stet).
pub data DeliveryIndexes {
  milestone: store.Index<Text>,
  billable: store.Index<LineKey>,
  due: store.Due,
  room: store.Index<(Text, Int, Text)>,
}

pub DeliveryIndexes is store.Indexes<Text, Private<Delivery>> {
  fn add_keys(edit self, id: Text, stored: Private<Delivery>) {
    delivery = stored.read_for_index(@milestone)
    @milestone.add(delivery.milestone)
    @due.add(delivery.due())
    for part in Part.all {
      if delivery.line(part) is some(line) { @billable.add((stored.owner, line.at, id, Int(part))) }
    }

    room.set_aside(edit @room, id, delivery)
  }
}

// `disputed` is by project.
pub data ComplaintIndexes {
  delivery: store.Index<Text>,
  disputed: store.Index<Text>,
  lowered: store.Index<Topic>,
}

pub ComplaintIndexes is store.Indexes<Text, Private<Complaint>> {
  fn add_keys(edit self, _id: Text, stored: Private<Complaint>) {
    // The rule about repeats and the route both go by this index, so a slip here would pass both.
    spec row = stored.read_for_index(old @delivery)
    spec is_milder = (row.proposed.verdict, row.verdict) is (
      :blocking_defect,
      :minor_defect | :extra_work,
    ) | (:minor_defect, :extra_work)
    claim every topic: Topic {
      @lowered.has(topic)
        == ((old @lowered).has(topic) or (is_milder and row.filing.topic() == topic))
    }

    complaint = stored.read_for_index(@delivery)
    @delivery.add(complaint.filing.delivery)
    if complaint.dispute is not none { @disputed.add(stored.owner) }
    if complaint.is_lowered() { @lowered.add(complaint.filing.topic()) }
  }
}

pub fn State.use_space(edit self, user: Str, bytes: Int) {
  @bytes_used.put(user, (@bytes_used.get(user) else 0) + bytes)
}

fn State.row_count(self) -> Int {
  @projects.size()
    + @milestones.size()
    + @orders.size()
    + @deliveries.size()
    + @complaints.size()
    + @events.size()
}

pub State is saved_state.Stored {
  keeps_members = true

  fn add_to_change(before: State, edit after: State, edit tx: Tx) {
    added = after.row_count() - before.row_count()
    delivered = after.deliveries.size() - before.deliveries.size()
    if added > 0 {
      after.use_space(tx.user_id, added * row_bytes + delivered * room.report_bytes)
    }
  }

  // A `keeps_rule` is checked on every write, and proved for every route and job. A `guard_rule` is
  // only checked. They're all in this one function, since the proofs for the steps on a complaint
  // aren't found if each subject has a function of its own. A change that breaks several is logged
  // under the first, which is the one that src/rules.tests expects.
  fn rules(before: State, after: State, edit tx: Tx) {
    // A new table won't compile until it's listed here.
    State {
      projects: _,
      milestones: _,
      orders: _,
      deliveries: _,
      complaints: _,
      events: _,
      bytes_used,
    } = after

    // --- Projects (src/rules/projects.stet) ---

    projects_change_by_sponsors = tx.keeps_rule(
      "only its sponsors change a project",
      rules.projects_change_by_sponsors(before, after, tx),
    )
    proved require projects_change_by_sponsors

    sponsors_keep_to_their_side = tx.keeps_rule(
      "a sponsor changes only their own side's team",
      rules.sponsors_keep_to_their_side(before, after, tx),
    )
    proved require sponsors_keep_to_their_side

    outsiders_change_nothing = tx.keeps_rule(
      "only someone on a project changes its rows",
      rules.outsiders_change_nothing(before, after, tx),
    )
    proved require outsiders_change_nothing

    // --- Orders (src/rules/orders.stet) ---

    sponsors_sign =
      tx.keeps_rule("only a side's sponsor signs for it", rules.sponsors_sign(before, after, tx))
    proved require sponsors_sign

    terms_are_agreed = tx.keeps_rule(
      "terms are only replaced by an order that both sides signed",
      rules.terms_are_agreed(before, after),
    )
    proved require terms_are_agreed

    orders_are_fixed = tx.keeps_rule(
      "what an order says never changes, and nor does a signed or declined one",
      rules.orders_are_fixed(before, after),
    )
    proved require orders_are_fixed

    terms_follow_changes = tx.keeps_rule(
      "an order's terms are the earlier ones with its change applied",
      rules.terms_follow_changes(before, after),
    )
    proved require terms_follow_changes

    sponsors_decline =
      tx.keeps_rule("only a sponsor declines an order", rules.sponsors_decline(before, after, tx))
    proved require sponsors_decline

    only_extra_work_is_charged = tx.keeps_rule(
      "a complaint is charged for only as extra work, and only once",
      rules.only_extra_work_is_charged(before, after),
    )
    proved require only_extra_work_is_charged

    ordered_work_is_signed = tx.keeps_rule(
      "a complaint is only ordered once both sides have signed for it",
      rules.ordered_work_is_signed(before, after),
    )
    proved require ordered_work_is_signed

    // --- Deliveries (src/rules/deliveries.stet) ---

    deliveries_are_pinned = tx.keeps_rule(
      "a delivery keeps the terms that were in force when it was made",
      rules.deliveries_are_pinned(before, after, tx),
    )
    proved require deliveries_are_pinned

    warranties_are_pinned = tx.keeps_rule(
      "a delivery keeps the warranty and the holdback of its own order",
      rules.warranties_are_pinned(before, after),
    )
    proved require warranties_are_pinned

    acceptance_is_earned = tx.keeps_rule(
      "only the client's sponsor or the full period accepts a delivery, for good",
      rules.acceptance_is_earned(before, after, tx),
    )
    proved require acceptance_is_earned

    releases_are_earned = tx.keeps_rule(
      "a holdback is released when it's due or by the client's sponsor, for good",
      rules.releases_are_earned(before, after, tx),
    )
    proved require releases_are_earned

    // --- Billing (src/rules/billing.stet) ---

    work_is_billed_once = tx.keeps_rule(
      "a delivery is billed for what no earlier one was",
      rules.work_is_billed_once(before, after),
    )
    proved require work_is_billed_once

    lines_stand = tx.keeps_rule(
      "what's billable stays so, and is never more than its delivery's amount",
      rules.lines_stand(before, after),
    )
    proved require lines_stand

    tx.guard_rule(
      "a milestone's deliveries add up to its delivered price",
      rules.amounts_add_up(before, after),
    )

    // --- Complaints (src/rules/complaints.stet) ---

    complaints_are_judged = tx.keeps_rule(
      "a complaint is judged against its delivery's terms",
      rules.complaints_are_judged(before, after),
    )
    proved require complaints_are_judged

    complaints_come_in_time = tx.keeps_rule(
      "a complaint is filed before its review or its warranty ends",
      rules.complaints_come_in_time(before, after, tx),
    )
    proved require complaints_come_in_time

    warranty_defects_are_current = tx.keeps_rule(
      "a new defect under warranty also breaks the terms of the latest delivery",
      rules.warranty_defects_are_current(before, after),
    )
    proved require warranty_defects_are_current

    fixes_are_dated = tx.keeps_rule(
      "only the agency reports a fix, and its time is when it does",
      rules.fixes_are_dated(before, after, tx),
    )
    proved require fixes_are_dated

    reopenings_are_judged = tx.keeps_rule(
      "only the client reopens a fix, in time and by its delivery's terms",
      rules.reopenings_are_judged(before, after, tx),
    )
    proved require reopenings_are_judged

    clients_close =
      tx.keeps_rule("only the client closes a complaint", rules.clients_close(before, after, tx))
    proved require clients_close

    // --- Verdicts (src/rules/verdicts.stet) ---

    sponsors_overturn = tx.keeps_rule(
      "only the two sponsors together overturn a verdict",
      rules.sponsors_overturn(before, after, tx),
    )
    proved require sponsors_overturn

    rulings_bind_repeats = tx.keeps_rule(
      "only the client's sponsor makes a new defect of what the sponsors have lowered",
      rules.rulings_bind_repeats(before, after, tx),
    )
    proved require rulings_bind_repeats

    reopenings_leave_no_concession = tx.keeps_rule(
      "a verdict isn't lowered by a ruling that the client gave before a reopening",
      rules.reopenings_leave_no_concession(before, after),
    )
    proved require reopenings_leave_no_concession

    // --- Duplicates (src/rules/duplicates.stet) ---

    duplicates_repeat_originals = tx.keeps_rule(
      "a duplicate repeats an original that's left as it was, and never changes again",
      rules.duplicates_repeat_originals(before, after),
    )
    proved require duplicates_repeat_originals

    markings_drop_no_complaint = tx.keeps_rule(
      "only the client gives up a complaint by marking it as a duplicate",
      rules.markings_drop_no_complaint(before, after, tx),
    )
    proved require markings_drop_no_complaint

    markings_hide_no_result = tx.keeps_rule(
      "the agency only marks a defect as a duplicate of a report that's at least as bad",
      rules.markings_hide_no_result(before, after, tx),
    )
    proved require markings_hide_no_result

    // --- The record (src/rules/record.stet) ---

    sides_add_their_own = tx.keeps_rule(
      "only the agency delivers, and only the client complains",
      rules.sides_add_their_own(before, after, tx),
    )
    proved require sides_add_their_own

    delivery_records_are_fixed = tx.keeps_rule(
      "a delivery keeps its note, and who made it and when",
      rules.delivery_records_are_fixed(before, after),
    )
    proved require delivery_records_are_fixed

    new_rows_are_stamped = tx.keeps_rule(
      "a new row says who made it and when",
      rules.new_rows_are_stamped(before, after, tx),
    )
    proved require new_rows_are_stamped

    history_is_kept = tx.keeps_rule(
      "every change to a complaint stays in its history",
      rules.history_is_kept(before, after),
    )
    proved require history_is_kept

    // --- The clock (src/rules/clock.stet) ---

    // This is one rule in two forms. `holds_agree` is about every row, so it's proved but never
    // runs. `holds_match` reads just the rows that changed, so it's checked on every write.
    if not tx.skips_proof {
      proved require if holds_agree(before) { holds_agree(after) }
    }

    tx.guard_rule(
      "the clock stops for open blocking defects, and for nothing else",
      rules.holds_match(before, after),
    )

    // --- Room (src/room.stet) ---

    // A client who reports a blocking defect in time isn't treated as silent for lack of room.
    is_urgent = room.has_urgent_report(before, after)
    if is_urgent { tx.allow_when_full() }

    // This is last, so that its 409 doesn't hide a broken rule.
    fits = bytes_used.all_new_values(before.bytes_used, used => used, used => used <= quota_bytes)
    tx.guard_rule(
      "each account has a quota",
      fits or is_urgent,
      message: "Your account has used up its storage.",
    )
  }
}
