// The office's statuses, each with the share of the votes that earns it.
import ./threshold { Threshold, Votes, reaches }

// `wording` is the threshold as the office wrote it.
pub data Status { name: Text, threshold: Threshold, wording: Text, is_control: Bool, row: Int }

pub type Scale {
  pub readonly statuses: List<Status>,  // The strictest is first.
  pub readonly control: Status,         // The easiest status that means control.
}

pub type ScaleError =
  | no_control
  | same_threshold(Status, Status)
  | control_is_easier(controlling: Status, other: Status)

pub fn Scale.new(listed: [Status]) -> Scale {
  var statuses = copy listed
  statuses.sort_with((a, b) => a.threshold.is_stricter_than(b.threshold))
  for at in 1..statuses.size {
    above = statuses[at - 1]
    below = statuses[at]
    if not above.threshold.is_stricter_than(below.threshold) {
      fail ScaleError.same_threshold(above, below)
    }

    if below.is_control and not above.is_control { fail ScaleError.control_is_easier(below, above) }
  }

  control = copy (statuses.last_where(status => status.is_control) else fail ScaleError.no_control)
  Scale { statuses, control }
}

// Returns the position of the strictest status that these votes earn.
pub fn Scale.earned(self, votes: Votes, total: Votes) -> Size? {
  claim if result is some(at) { reaches(@statuses[at].threshold, votes, total) }
  claim every at in 0..(result else @statuses.size) {
    not reaches(@statuses[at].threshold, votes, total)
  }

  @statuses.find_where(status => status.threshold.is_met(votes, total))
}
