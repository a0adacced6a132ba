// A complaint about a delivery, and what becomes of it.
import error
import server/store
import ./judging { Judgment, Observed, Report, Verdict, device_key, judge }
import ./project { Side }
import ./review { Hold, Period, Time }
import ./stamp { Stamp }
import ./terms { Terms }
import ./words { Prose }

// `covered_by` is an order that was signed after the delivery, and whose terms ask for this.
pub data Filing {
  delivery: Text,
  note: Prose,
  report: Report,
  covered_by: Text?,
  filed: Stamp,
  under_warranty: Bool = false,
}

// Two filings with the same topic look like the same report, whatever their results.
pub data Topic { delivery: Text, requirement: Text, has_device: Bool, device: Text }
pub Topic is Ordered

pub fn topic_of(delivery: Str, report: Report) -> Topic {
  Topic {
    delivery,
    requirement: report.requirement else "",
    has_device: report.device is not none,
    device: device_key(report.device else ""),
  }
}

pub fn Filing.topic(self) -> Topic { topic_of(@delivery, @report) }

pub proof fn topics_match_by_requirement_and_device(a: Filing, b: Filing) {
  claim (a.topic() == b.topic())
    == (a.delivery == b.delivery
      and a.report.requirement == b.report.requirement
      and match (a.report.device, b.report.device) {
        (none, none) => true
        (some(one), some(other)) => device_key(one) == device_key(other)
        else => false
      })
}

// `ordered` has the id of the signed change order that pays for the work, and `duplicate` has that
// of the original complaint.
pub type Progress = open | fixed(Time) | closed | ordered(Text) | duplicate(Text)

// The verdict that each side's sponsor has given so far.
pub data Dispute { agency: Verdict? = none, client: Verdict? = none }

pub type Complaint {
  pub readonly filing: Filing,
  pub readonly proposed: Judgment,
  pub readonly verdict: Verdict,
  pub readonly progress: Progress = :open,
  pub readonly dispute: Dispute? = none,
}
  // The client never pays for a defect, and never gets for free what they've ordered.
  claim if @progress is :ordered(_) { @verdict is :extra_work and @dispute is none }

  // Nobody can rule on a duplicate, so it mustn't be left waiting for the sponsors.
  claim if @progress is :duplicate(_) { @dispute is none }

pub Complaint is store.Row
pub Complaint is Equal

// `terms` are those of the filing's delivery.
pub fn Complaint.new(take filing: Filing, terms: Terms) -> Complaint {
  claim if succeeds { result.verdict == judge(terms, result.filing.report).verdict }
  claim if succeeds { result.progress is :open }

  proposed = judge(terms, filing.report)
  Complaint { filing, proposed, verdict: proposed.verdict }
}

pub fn Complaint.ruling(self, side: Side) -> Verdict? {
  match side {
    :agency => @dispute?.agency
    :client => @dispute?.client
  }
}

// Whether the agency's sponsor could get a milder verdict than this by matching the client's
// ruling.
pub fn Complaint.concedes_below(self, verdict: Verdict) -> Bool {
  @ruling(:client) is some(given) and given.is_milder_than(verdict)
}

// Whether the sponsors have given it a milder verdict than the one that was proposed.
pub fn Complaint.is_lowered(self) -> Bool { @verdict.is_milder_than(@proposed.verdict) }

// What this complaint does to its delivery's review clock, and to the release of its holdback.
pub fn Complaint.hold(self) -> Hold? {
  claim (result is not none) == (@verdict is :blocking_defect and @progress is :open | :fixed(_))
  claim if result is some(:fixed(at)) { @progress == :fixed(at) }

  if @verdict is not :blocking_defect { return none }
  match @progress {
    :open => :open
    :fixed(at) => :fixed(at)
    :closed | :ordered(_) | :duplicate(_) => none
  }
}

// A fix closes its complaint once the client has let a whole review period pass.
pub fn Complaint.progress_at(self, now: Moment, period: Period) -> Progress {
  if @progress is :fixed(at) and now >= at + period { :closed } else { @progress }
}

// Fails unless a change order may charge for this.
pub fn Complaint.require_chargeable(self) {
  @require_changeable()
  if @verdict is not :extra_work {
    fail error.conflict("The agency fixes a defect for free.", code: "not_extra_work")
  }

  @require_undisputed()
}

// Fails unless this may be marked as a duplicate, given a fitting original.
pub fn Complaint.require_markable(self) {
  @require_changeable()
  @require_open()
  @require_undisputed()
}

fn Complaint.require_changeable(self) {
  if @progress is :ordered(_) {
    fail error.conflict("A change order has been signed for this.", code: "ordered")
  }

  if @progress is :duplicate(_) {
    fail error.conflict("This is a duplicate of another complaint.", code: "duplicate")
  }
}

fn Complaint.require_open(self) {
  if @progress is not :open { fail error.conflict("This isn't open.", code: "not_open") }
}

fn Complaint.require_undisputed(self) {
  if @dispute is not none {
    fail error.conflict("This is with the sponsors.", code: "disputed")
  }
}

pub fn Complaint.is_repeat_of(self, original: Complaint) -> Bool {
  @filing.topic() == original.filing.topic() and original.progress is not :duplicate(_)
}

// What someone can do about a complaint. To reopen one, the client reports a new result.
pub type Step =
  | fix
  | reopen(Observed)
  | close
  | dispute
  | rule(Verdict)
  | order(Text)
  | duplicate(Text)

// A step as the complaint's history keeps it.
pub data Event { step: Step, note: Prose, stamp: Stamp }

// For one review period, a fix is reopened by a result that still breaks the terms. If it was only
// the sponsors who made it a defect, any result that can be compared with them will do.
pub spec fn Complaint.may_reopen(self, found: Observed, terms: Terms, now: Time) -> Bool {
  @progress is :fixed(at)
    and now < at + terms.review_period()
    and judge(terms, Report { ..@filing.report, result: found }) returns retried
    and (retried.verdict is not :extra_work or not @proposed.reason.is_breach)
}

// `side` takes the step, and `terms` are those of the complaint's delivery.
pub fn Complaint.apply(edit self, step: Step, side: Side, terms: Terms, now: Time) {
  claim @filing == old @filing and @proposed == old @proposed
  claim if fails { identical(self, old self) }

  // The verdict changes when both sides have given the same one, and at no other time.
  claim if step is :rule(given) and (old self).ruling(side.other()) == given {
    succeeds and @verdict == given and @dispute is none
  } else {
    @verdict == old @verdict
      and (step is :reopen(_) or @ruling(side.other()) == (old self).ruling(side.other()))
  }

  // A reopening withdraws a milder ruling of the client's, and leaves the rest of the dispute.
  claim if succeeds and step is :reopen(_) {
    (@dispute is none) == (old @dispute is none)
      and @ruling(:agency) == (old self).ruling(:agency)
      and @ruling(:client)
        == if (old self).concedes_below(@verdict) { none } else { (old self).ruling(:client) }
  }

  // Neither side can stop or start the clock just by disagreeing.
  claim if step is :dispute | :rule(_) and @verdict == old @verdict { @hold() == (old self).hold() }

  // The same work is never ordered twice, and a duplicate is never ordered at all.
  claim if old @progress is :ordered(_) | :duplicate(_) { fails }

  claim if step is :reopen(found) { succeeds == (old self).may_reopen(found, terms, now) }
  claim if succeeds { @follows(old self, step, side, terms, now) }

  @require_changeable()
  progress = @progress_at(now, terms.review_period())
  match step {
    :fix => {
      @require_open()
      if @verdict is :extra_work {
        fail error.conflict("Extra work needs a change order.", code: "not_a_defect")
      }

      @progress = :fixed(now)
    }
    :reopen(found) => {
      if progress is not :fixed(_) {
        fail error.conflict("This has no fix that's waiting to be tried.", code: "not_fixed")
      }

      retried = judge(terms, Report { ..@filing.report, result: found })
      if @proposed.reason.is_breach and not retried.reason.is_breach {
        fail error.conflict("That result meets the signed terms.", code: "meets_terms")
      }

      @progress = :open

      // The client gave that ruling before this result was known.
      if @concedes_below(@verdict) { @dispute = Dispute { agency: @ruling(:agency) } }
    }
    :close => {
      if progress is :closed {
        fail error.conflict("This is closed already.", code: "closed")
      }

      @progress = :closed
    }
    :dispute => {
      @require_undisputed()

      @dispute = Dispute {}
    }
    :rule(given) => @rule(side, given)
    :order(id) => {
      @require_chargeable()
      @progress = :ordered(id)
    }
    :duplicate(id) => {
      @require_markable()
      @progress = :duplicate(id)
    }
  }
}

// A sponsor may change their ruling until the other's matches it.
fn Complaint.rule(edit self, side: Side, given: Verdict) {
  dispute = @dispute else fail error.conflict("Nobody disputes this.", code: "not_disputed")
  if @ruling(side.other()) == given {
    @verdict = given
    @dispute = none
    return
  }

  @dispute = match side {
    :agency => Dispute { ..dispute, agency: given }
    :client => Dispute { ..dispute, client: given }
  }
}

// All that the rules on the data need to know about a step that `side` took on `earlier`.
pub spec fn Complaint.follows(
  self,
  earlier: Complaint,
  step: Step,
  side: Side,
  terms: Terms,
  now: Time,
) -> Bool {
  opaque

  is_overturned =
    step is :rule(given) and earlier.ruling(side.other()) == given and @verdict == given
  identical(@filing, earlier.filing)
    and @proposed == earlier.proposed
    and earlier.progress is not :ordered(_) | :duplicate(_)
    and (@verdict == earlier.verdict or is_overturned)
    and (@ruling(side.other()) is none or @ruling(side.other()) == earlier.ruling(side.other()))
    and (step is :rule(_)
      or @ruling(side) == earlier.ruling(side)
      or (step is :reopen(_) and @ruling(side) is none))
    and match step {
      :fix => earlier.progress is :open and @progress == :fixed(now)
      :reopen(found) => earlier.may_reopen(found, terms, now)
        and @progress is :open
        and not @concedes_below(@verdict)
      :close => @progress is :closed
      :dispute | :rule(_) => @progress == earlier.progress
      :order(id) => @progress == :ordered(id)
      :duplicate(id) => earlier.progress is :open and @progress == :duplicate(id)
    }
}
