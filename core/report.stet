// What a check returns, and how its verdicts are reached.

import ./completeness { Gap }
import ./index { Pair }
import ./pairing { Closeness }
import ./roles { Concern, WeighedRole }

// Someone in the new case. `role` is looked up as a Rule's `new_role`.
pub data Party { name: Text, role: Text, aliases: List<Text> = [] }

// A person in the register who may be the party. If several of their names match, this is about the
// closest.
pub data Match {
  person_id: Text,
  person_name: Text,
  new_name: Text,     // The party's name or alias that matched, as it was written.
  stored_name: Text,  // The same for the person.
  closeness: Closeness,
  pairs: List<Pair>,
  roles: List<WeighedRole>,
  concern: Concern,
}

pub data IncompleteName { name: Text, gap: Gap }

// These go from the least serious to the most.
pub table Verdict   | label: Str {
  clear             | "clear"
  needs_review      | "needs review"
  incomplete        | "incomplete"
  possible_conflict | "possible conflict"
}

// The result for one party. Matches that aren't harmless come first, and then the closest.
pub data Finding { party: Party, incomplete_names: List<IncompleteName>, matches: List<Match> }

// There's a finding for each party, in the order in which they were given.
pub data Report { findings: List<Finding> }

pub fn Finding.verdict(self) -> Verdict {
  claim (result == :clear)
    == (@incomplete_names.is_empty() and @matches.all(found => found.concern == :harmless))

  if @matches.any(found => found.concern == :conflict) { return :possible_conflict }
  if not @incomplete_names.is_empty() { return :incomplete }
  if @matches.any(found => found.concern == :review) { :needs_review } else { :clear }
}

// The most serious verdict of any party. With no parties, nothing was checked, so it's incomplete.
pub fn Report.verdict(self) -> Verdict {
  claim (result == :clear)
    == (@findings.size > 0 and @findings.all(finding => finding.verdict() == :clear))

  // Nothing else that's wrong with a case can hide a conflict.
  claim (result == :possible_conflict)
    == @findings.any(finding => finding.matches.any(found => found.concern == :conflict))

  if @findings.any(finding => finding.verdict() == :possible_conflict) { return :possible_conflict }
  if @findings.is_empty() or @findings.any(finding => finding.verdict() == :incomplete) {
    return :incomplete
  }

  if @findings.any(finding => finding.verdict() == :needs_review) { :needs_review } else { :clear }
}

Report is Shown {
  fn text(self) -> Text {
    (["Result: {@verdict().label}"] + @findings.map(finding => "{finding}")).join("\n\n")
  }
}

Finding is Shown {
  fn text(self) -> Text {
    var text = "{quoted(@party.name)} ({@party.role}): {@verdict().label}"
    for incomplete in @incomplete_names {
      text.add("\n  {quoted(incomplete.name)} can't be fully checked: {incomplete.gap.reason}")
    }

    for found in @matches { text.add("\n  {found.text().replace("\n", "\n  ")}") }
    text
  }
}

Match is Shown {
  fn text(self) -> Text {
    var text = "{quoted(@new_name)} {@closeness.phrase} {quoted(@stored_name)}"
    if @stored_name != @person_name { text.add(", an alias of {quoted(@person_name)}") }
    text.add(" ({@person_id})")

    if @closeness != :exact {
      pairs = @pairs.map(pair => "{pair.new}/{pair.stored}: {pair.likeness}")
      text.add("\n  {pairs.join(", ")}")
    }

    if @roles.is_empty() { text.add("\n  no role is recorded: review") }
    for role in @roles {
      concern = role.concern?.name else "review, since the table has no rule"
      text.add("\n  {role.role} in {role.case_id}: {concern}")
    }

    text
  }
}

// Names come from the public, and one with a line break could pass for more of the report.
fn quoted(name: Str) -> Text {
  var text = "\""
  for letter in name.chars {
    text.push_char(if letter == '\n' or letter.is_unsafe_to_print() { ' ' } else { letter })
  }

  text + "\""
}
