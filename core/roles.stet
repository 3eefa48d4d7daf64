// The office's role table, and the decisions that follow from it.

pub type Concern = harmless | review | conflict

// What it means if a party with `new_role` had `earlier_role` in another case. Roles are the
// office's own words, and are compared exactly.
pub data Rule { new_role: Text, earlier_role: Text, concern: Concern }

// Two rules for the same roles disagree.
pub data Contradiction { new_role: Text, earlier_role: Text }

Contradiction is Shown {
  fn text(self) -> Text {
    "the rules for {@new_role}, earlier {@earlier_role}, disagree"
  }
}

pub type RoleTable { pub readonly rules: List<Rule> }
  claim every a in @rules {
    every b in @rules { not contradicts(a, b) }
  }

fn contradicts(a: Rule, b: Rule) -> Bool {
  a.new_role == b.new_role and a.earlier_role == b.earlier_role and a.concern != b.concern
}

pub fn RoleTable.new(rules: [Rule]) -> RoleTable fails Contradiction {
  claim fails == rules.any(a => rules.any(b => contradicts(a, b)))
  claim if succeeds { result.rules == rules }

  if rules.first_where(a => rules.any(b => contradicts(a, b))) is some(rule) {
    fail Contradiction { new_role: rule.new_role, earlier_role: rule.earlier_role }
  }

  RoleTable { rules: copy rules }
}

// Returns none if the table has no rule for these roles.
pub fn RoleTable.concern(self, new_role: Str, earlier_role: Str) -> Concern? {
  claim every concern: Concern {
    (result == concern) == @rules.any(rule => {
      rule.new_role == new_role and rule.earlier_role == earlier_role and rule.concern == concern
    })
  }

  @rules.first_where(
    rule => rule.new_role == new_role and rule.earlier_role == earlier_role
  )?.concern
}

// A person's part in an earlier case.
pub data CaseRole { case_id: Text, role: Text }

// The same, with what the table says about it. That's none if it has no rule.
pub data WeighedRole { case_id: Text, role: Text, concern: Concern? }

pub fn RoleTable.weigh(self, new_role: Str, cases: [CaseRole]) -> List<WeighedRole> {
  cases.map(earlier => WeighedRole {
    case_id: earlier.case_id,
    role: earlier.role,
    concern: @concern(new_role, earlier.role),
  })
}

// The most serious concern about one person. What the office hasn't ruled on needs a review, and
// so does a person with no recorded role.
pub fn overall_concern(roles: [WeighedRole]) -> Concern {
  claim (result == :conflict) == roles.any(role => role.concern == :conflict)
  claim (result == :harmless) == (roles.size > 0 and roles.all(role => role.concern == :harmless))

  if roles.any(role => role.concern == :conflict) { return :conflict }
  if roles.is_empty() or roles.any(role => role.concern != :harmless) { :review } else { :harmless }
}
