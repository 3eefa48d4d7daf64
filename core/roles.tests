const rules: List<Rule> = [
  Rule { new_role: "opponent", earlier_role: "client", concern: :conflict },
  Rule { new_role: "opponent", earlier_role: "witness", concern: :review },
  Rule { new_role: "opponent", earlier_role: "opponent", concern: :harmless },
]

fn concern_about(new_role: Str, earlier_roles: [Str]) -> Concern {
  cases = earlier_roles.map(role => CaseRole { case_id: "1", role })
  overall_concern(RoleTable(rules).weigh(new_role, cases))
}

test concern_about {
  "opponent", ["opponent", "opponent"]          => :harmless
  "opponent", ["opponent", "witness"]           => :review
  "opponent", ["opponent", "client", "witness"] => :conflict
  "opponent", ["opponent", "guardian"]          => :review
  "opponent", []                                => :review
  "client", ["opponent"]                        => :review
}

test "a rule may be repeated, but not contradicted" {
  expect RoleTable(rules + rules).concern("opponent", "client") == :conflict
  expect RoleTable(rules + [Rule { ..rules[0], concern: :harmless }]) fails Contradiction {
    new_role: "opponent",
    earlier_role: "client",
  }
}
