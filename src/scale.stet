// The office's statuses, each with the share of the votes that earns it.
import ./threshold { Threshold, Votes, reaches, strictness_is_an_order }

// `wording` is the threshold as the office wrote it.
pub data Status { name: Text, threshold: Threshold, wording: Text, is_control: Bool, row: Int }

pub type Scale {
  pub readonly statuses: List<Status>,  // The strictest is first.
  pub readonly control: Status,         // The easiest status that means control.
}
  claim @statuses.sorted((a, b) => a.threshold.is_stricter_than(b.threshold))
  claim @statuses.has(@control)

  // A status means control just when it's at least as hard to earn as control is.
  claim every status in @statuses {
    status.is_control == not @control.threshold.is_stricter_than(status.threshold)
  }

pub type ScaleError =
  | no_control
  | same_threshold(Status, Status)
  | control_is_easier(controlling: Status, other: Status)

pub fn Scale.new(listed: [Status]) -> Scale {
  claim if succeeds { is_permutation(result.statuses, listed) }

  // The sort is only known to work if its comparison is a valid one.
  prove every a in listed, b in listed, c in listed {
    not (a.threshold.is_stricter_than(b.threshold) and b.threshold.is_stricter_than(a.threshold))
      and (not a.threshold.is_stricter_than(c.threshold)
        or a.threshold.is_stricter_than(b.threshold)
        or b.threshold.is_stricter_than(c.threshold))
  }

  var statuses = copy listed
  statuses.sort_with((a, b) => a.threshold.is_stricter_than(b.threshold))
  for at in 1..statuses.size {
    invariant every i in 1..at {
      statuses[i - 1].threshold.is_stricter_than(statuses[i].threshold)
    }

    invariant every i in 0..min(at, statuses.size), j in 0..i {
      if statuses[i].is_control { statuses[j].is_control }
    }

    above = statuses[at - 1]
    below = statuses[at]
    if not above.threshold.is_stricter_than(below.threshold) {
      fail ScaleError.same_threshold(above, below)
    }

    if below.is_control and not above.is_control { fail ScaleError.control_is_easier(below, above) }
  }

  control = copy (statuses.last_where(status => status.is_control) else fail ScaleError.no_control)
  prove every i in 0..statuses.size, j in 0..i {
    statuses[j].threshold.is_stricter_than(statuses[i].threshold)
  } by {
    strictness_is_an_order(statuses[j].threshold, statuses[i].threshold, statuses[j + 1].threshold)
  }

  Scale { statuses, control }
}

// Returns the position of the strictest status that these votes earn.
pub fn Scale.earned(self, votes: Votes, total: Votes) -> Size? {
  claim if result is some(at) { reaches(@statuses[at].threshold, votes, total) }
  claim every at in 0..(result else @statuses.size) {
    not reaches(@statuses[at].threshold, votes, total)
  }

  // No status that these votes meet is stricter than the one that they earn.
  claim every status in @statuses {
    if reaches(status.threshold, votes, total) {
      result is some(at) and not status.threshold.is_stricter_than(@statuses[at].threshold)
    }
  }

  // The status means control just when the votes give it.
  claim (result is some(at) and @statuses[at].is_control)
    == reaches(@control.threshold, votes, total)

  @statuses.find_where(status => status.threshold.is_met(votes, total))
}
