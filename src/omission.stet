// Finds the companies that may be outside the group only because their rows are wrong.
import ./period { Day }
import ./register { CompanyId, Register }
import ./standing { is_inside }
import ./survey { Survey }

// A company that's left out, and the position of a class that puts its count in doubt.
pub data Omission { company: CompanyId, class: Size }

spec fn needs_warning(register: Register, parent: CompanyId, day: Day, omission: Omission) -> Bool {
  company = register.companies.get(omission.company) else return false
  class = company.classes.get(omission.class) else return false
  is_held_or_voted = any listed in company.classes, holding in listed.holdings {
    is_held = holding.holder == parent or is_inside(register, parent, day, holding.holder)
    is_voted =
      holding.holder != omission.company and is_inside(register, parent, day, holding.voter_on(day))
    holding.is_held_on(day) and (is_held or is_voted)
  }

  company.exists_on(day)
    and not is_inside(register, parent, day, omission.company)
    and is_held_or_voted
    and class.is_overallocated_on(day)
    and not (class.issue_on(day) is some(issue) and issue.votes_per_share == 0)
}

spec fn Omission.is_before(self, id: Int, at: Int) -> Bool {
  @company < id or (@company == id and @class < at)
}

spec fn is_in_order(found: [Omission]) -> Bool {
  every later in 0..found.size, earlier in 0..later {
    found[earlier].is_before(found[later].company, found[later].class)
  }
}

// Whether `found` has just the warnings for the classes that come before this one.
spec fn is_done_before(found: [Omission], survey: Survey, next_id: Int, next_at: Int) -> Bool {
  every omission: Omission {
    found.has(omission)
      == (omission.is_before(next_id, next_at)
        and needs_warning(survey.register, survey.parent, survey.day, omission))
  }
}

pub fn find(survey: Survey) -> List<Omission> {
  claim every omission: Omission {
    result.has(omission) == needs_warning(survey.register, survey.parent, survey.day, omission)
  }

  claim is_in_order(result)

  var found = List<Omission>()
  for id, company in survey.register.companies {
    if survey.group.has(id) or not company.exists_on(survey.day) { continue }
    if survey.group_rows(id).is_empty() { continue }
    for at, class in company.classes {
      invariant is_done_before(found, survey, id, at) and is_in_order(found)

      if class.issue_on(survey.day)?.votes_per_share == 0 { continue }
      if class.is_overallocated_on(survey.day) { found.push(Omission { company: id, class: at }) }
    }
  }

  found
}
