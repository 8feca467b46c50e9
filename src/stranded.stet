// Finds the shares that a dissolved holder has left behind. Whoever should have them now may be a
// member, so the lists of `group` and `interests` may be short.
import ./period { Day }
import ./register { CompanyId, Holding, Register }

// A holding, and the company that it's in.
pub data Stranded { company: CompanyId, holding: Holding }

spec fn needs_warning(register: Register, parent: CompanyId, day: Day, stranded: Stranded) -> Bool {
  company = register.companies.get(stranded.company) else return false
  holder = register.companies.get(stranded.holding.holder) else return false
  stranded.holding.is_held_on(day)
    and not holder.exists_on(day)
    and company.exists_on(day)
    and stranded.company != parent
}

// How many of the register's rows are this holding.
spec fn rows_of(register: Register, stranded: Stranded) -> Int {
  company = register.companies.get(stranded.company) else return 0
  company.classes.flat_map(class => class.holdings).count_of(stranded.holding)
}

pub fn find(register: Register, parent: CompanyId, day: Day) -> List<Stranded> {
  claim every stranded: Stranded {
    result.count_of(stranded)
      == if needs_warning(register, parent, day, stranded) {
        rows_of(register, stranded)
      } else {
        0
      }
  }

  claim result.sorted((a, b) => a.holding.row < b.holding.row)

  var found = List<Stranded>()
  for id, company in register.companies {
    invariant every stranded: Stranded {
      is_due = stranded.company < id and needs_warning(register, parent, day, stranded)
      found.count_of(stranded) == if is_due { rows_of(register, stranded) } else { 0 }
    }

    if id == parent or not company.exists_on(day) { continue }
    spec before = found
    holdings = company.classes.flat_map(class => class.holdings)
    for done, holding in holdings {
      invariant every stranded: Stranded {
        is_due = stranded.company == id and needs_warning(register, parent, day, stranded)
        found.count_of(stranded)
          == before.count_of(stranded)
            + if is_due { holdings[..done].count_of(stranded.holding) } else { 0 }
      }

      if holding.is_held_on(day) and not register.companies[holding.holder].exists_on(day) {
        found.push(Stranded { company: id, holding })
      }
    }
  }

  found.sorted_by(stranded => stranded.holding.row)
}
