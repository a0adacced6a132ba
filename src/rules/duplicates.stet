// What may be marked as a duplicate, and by whom.
part of rules

pub fn keep_duplicate_rules(before: State, after: State, edit tx: Tx) {
  kept_duplicates_repeat_originals = tx.keeps_rule(
    "a duplicate repeats an original that's left as it was, and never changes again",
    duplicates_repeat_originals(before, after),
  )
  proved require kept_duplicates_repeat_originals

  kept_markings_drop_no_complaint = tx.keeps_rule(
    "only the client gives up a complaint by marking it as a duplicate",
    markings_drop_no_complaint(before, after, tx),
  )
  proved require kept_markings_drop_no_complaint

  kept_markings_hide_no_result = tx.keeps_rule(
    "the agency only marks a defect as a duplicate of a report that's at least as bad",
    markings_hide_no_result(before, after, tx),
  )
  proved require kept_markings_hide_no_result
}

// With `only_extra_work_is_charged`, this also keeps a duplicate from being charged for.
fn duplicates_repeat_originals(before: State, after: State) -> Bool {
  after.complaints.all_changes(before.complaints, (id, was, now) => {
    if opened(was)?.progress is some(:duplicate(_)) { return false }
    later = opened(now) else return true
    :duplicate(original_id) = later.progress else return true
    opened(was) is some(earlier)
      and earlier.progress is :open
      and earlier.dispute is none
      and later.verdict == earlier.verdict
      and original_id != id
      and opened(before.complaints.get(original_id)) is some(original)
      and opened(after.complaints.get(original_id)) == original
      and original.progress is not :duplicate(_)
      and original.filing.topic() == earlier.filing.topic()
  })
}

// A duplicate has no hold, and is never fixed or ruled on. So unless the client gives a complaint
// up, its original has to be still waiting for that, with a verdict that's no milder.
fn markings_drop_no_complaint(before: State, after: State, tx: Tx) -> Bool {
  after.complaints.all_changes(before.complaints, (_, _, now) => {
    stored = now else return true
    repeat = open(stored)
    :duplicate(original_id) = repeat.progress else return true
    if is_on(before, stored.owner, :client, tx.user_id) { return true }
    original = opened(before.complaints.get(original_id)) else return false
    original.progress is :open and match repeat.verdict {
      :extra_work => true
      :minor_defect => original.verdict is not :extra_work
      :blocking_defect => original.verdict is :blocking_defect
    }
  })
}

// The sponsors' ruling on an original ends its duplicates too, so it has to show them the worst.
fn markings_hide_no_result(before: State, after: State, tx: Tx) -> Bool {
  after.complaints.all_changes(before.complaints, (id, _, now) => {
    stored = now else return true
    repeat = open(stored)
    :duplicate(original_id) = repeat.progress else return true
    if repeat.verdict is :extra_work or is_on(before, stored.owner, :client, tx.user_id) {
      return true
    }

    shown = opened(before.complaints.get(original_id))?.filing.report else return false
    terms = delivered_terms(before, repeat) else return false
    shown.is_as_bad_as(repeat.filing.report.result, terms)
      and has_no_worse_reopening(before, id, shown, terms)
  })
}

fn has_no_worse_reopening(state: State, id: Str, shown: Report, terms: Terms) -> Bool {
  claim result == is_never_reopened_worse(state, id, shown, terms)

  state.events.all().under(id).keys().all(key => {
    some(:reopen(found)) = opened(state.events.get(key))?.step else return true
    shown.is_as_bad_as(found, terms)
  })
}

pub spec fn is_never_reopened_worse(state: State, id: Str, shown: Report, terms: Terms) -> Bool {
  opaque

  every event_id: Text {
    if opened(state.events.row((id, event_id)))?.step is some(:reopen(found)) {
      shown.is_as_bad_as(found, terms)
    }
  }
}
