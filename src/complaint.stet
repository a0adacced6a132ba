// A complaint about a delivery, and what becomes of it.
import server/store
import ./judging { Judgment, Report, Verdict, judge }
import ./order { Stamp }
import ./review { Hold }
import ./terms { Terms }
import ./words { Prose }

pub data Filing { delivery: Text, note: Prose, report: Report, filed: Stamp }

pub type Complaint {
  pub readonly filing: Filing,
  pub readonly proposed: Judgment,
  pub readonly verdict: Verdict,
}

pub Complaint is store.Row
pub Complaint is Equal

// `terms` are those of the filing's delivery.
pub fn Complaint.new(take filing: Filing, terms: Terms) -> Complaint {
  claim if succeeds { result.verdict == judge(terms, result.filing.report).verdict }

  proposed = judge(terms, filing.report)
  Complaint { filing, proposed, verdict: proposed.verdict }
}

// What this complaint does to its delivery's review clock.
pub fn Complaint.hold(self) -> Hold? {
  claim (result is not none) == (@verdict is :blocking_defect)

  if @verdict is :blocking_defect { :open } else { none }
}
