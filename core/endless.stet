// Finds a rule that could never end at any spot, so that the artist hears of it as soon as her
// rules are read, and not only when some seed reaches it.

import graph { Graph }
import ./grammar { Grammar, Option }
import ./problem { Problem }

pub fn check(grammar: Grammar) fails Problem {
  can_end = rules_that_can_end(grammar)
  if can_end.size == grammar.rules.size { return }

  // A rule that can't end may only be waiting for another one. So blame a rule from a group whose
  // members lead to each other, and to no other rule that can't end. Groups are listed after those
  // that they lead to, so that's the first.
  leads_to = List.filled_by(grammar.rules.size, index => {
    if can_end.has(index) { [] } else { grammar.rule(index).options.flat_map(rules_in) }
  })

  groups = Graph.of_lists(leads_to).strongly_connected_components().to_lists()
  first = groups.filter_map(members => members.min()).first_where(index => not can_end.has(index))
  rule = grammar.rule(Size.of(first else panic("some rule can't end")) else panic("it's an index"))

  message = "rule {rule.name} recurses forever, since each of its lines leads back to it"
  fail Problem { kind: :endless_rule, message, rule: rule.name, line: rule.line }
}

// A rule can end if it has a line in which every rule can. Sizes and conditions are left out.
fn rules_that_can_end(grammar: Grammar) -> Set<Int> {
  // Each line counts the rules that it's still waiting for, and each rule lists those lines.
  var lines = List<Line>(), waiting_lines = Map<Int, List<Size>>(), ready = List<Int>()
  for index, rule in grammar.rules {
    for option in rule.options {
      needed = rules_in(option)
      for next in needed { waiting_lines.get_or_insert(next, []).push(lines.size) }
      if needed.is_empty() { ready.push(index) }
      lines.push(Line { rule: index, waits_for: needed.size })
    }
  }

  var can_end = Set<Int>()
  while ready.pop() is some(rule) {
    decreases ready.size + lines.sum(each => each.waits_for)

    can_end.add(rule)
    spec work_left = ready.size + lines.sum(each => each.waits_for)
    for index in waiting_lines.swap_remove(rule) else [] {
      invariant ready.size + lines.sum(each => each.waits_for) <= work_left

      edit line = lines.get(index) else panic("it was added above")
      line.waits_for = Size.of(line.waits_for - 1) else panic("each wait ends once")
      if line.waits_for == 0 { ready.push(line.rule) }
    }
  }

  can_end
}

data Line { rule: Size, waits_for: Size }

fn rules_in(option: Option) -> List<Int> {
  option.split.parts.filter_map(part => if part.symbol is :rule(index) {
    some(Int(index))
  } else {
    none
  })
}
