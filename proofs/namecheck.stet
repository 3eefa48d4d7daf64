// How a party's leads become its matches, with nobody lost or mistaken for someone else.

part of namecheck

spec fn is_lead_to(lead: Lead, person: Int, closeness: Closeness) -> Bool {
  lead.holder.id == person and is_within(lead.closeness, closeness)
}

spec fn has_lead(leads: [Lead], person: Int, closeness: Closeness) -> Bool {
  any lead in leads { is_lead_to(lead, person, closeness) }
}

spec fn Register.has_everyone(self, leads: [Lead], written: Str) -> Bool {
  every person: Size {
    if @is_filed(key_for(written), person) { has_lead(leads, person, :exact) }
  }
}

spec fn Register.explains(
  self,
  found: Match,
  lead: Lead,
  new_role: Str,
  role_table: RoleTable,
) -> Bool {
  @people.get(lead.holder.id) is some(person)
    and describes(found, person, new_role, role_table)
    and found.closeness == lead.closeness
}

spec fn come_from(matches: [Match], positions: [Size], leads: [Lead]) -> Bool {
  every person: Size, closeness: Closeness {
    is_listed(matches, positions, person, closeness) == has_lead(leads, person, closeness)
  }
}

// Reorders `tags` as the items of `before` were reordered to make `after`.
spec fn moved<T: Exact>(tags: [Size], before: [T], after: [T]) -> [Size] {
  require tags.size == before.size == after.size, is_permutation(after, before)
  decreases after.size
  claim result.size == tags.size and is_permutation(result, tags)
  claim every to, tag in result {
    any from in 0..tags.size { tags[from] == tag and identical(before[from], after[to]) }
  }

  last = after.last() else return []
  at = before.find_where(item => identical(item, last)) else never
  moved(tags.without(at), before.without(at), after[..after.size - 1]) + [tags[at]]
}

proof fn keeps_positions(
  register: Register,
  leads: [Lead],
  unsorted: [Match],
  sorted: [Match],
  new_role: Str,
  role_table: RoleTable,
) {
  require leads.size == unsorted.size == sorted.size, leads.size <= 1 << 48
  require is_permutation(sorted, unsorted), leads.all_distinct(lead => lead.holder.id)
  require every at, found in unsorted { register.explains(found, leads[at], new_role, role_table) }
  claim any positions: List<Size> {
    register.are_about(sorted, positions, new_role, role_table)
      and come_from(sorted, positions, leads)
  }

  tags = leads.map(lead => Size(lead.holder.id))
  positions = moved(tags, unsorted, sorted)
  permutation_distinct(positions, tags, person => person)
  prove register.are_about(sorted, positions, new_role, role_table)
  prove come_from(sorted, positions, leads)
}
