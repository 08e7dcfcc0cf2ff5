// Finds a rule that could never end at any spot, so that the artist hears of it as soon as her
// rules are read, and not only when some seed reaches it.

import graph { Graph }
import ./grammar { Grammar, Option }
import ./problem { Problem }

pub fn check(grammar: Grammar) fails Problem {
  can_end = rules_that_can_end(grammar)
  if can_end.all(ends => ends) { return }

  // A rule that can't end may only be waiting for another one. So blame a rule from a group whose
  // members lead to each other, and to no other rule that can't end. Groups are listed after those
  // that they lead to, so that's the first.
  leads_to = grammar.rules.map(rule => {
    rule.options.flat_map(rules_in).filter(next => not can_end[next])
  })

  var stuck = leads_to
  for index, ends in can_end {
    if ends { stuck[index].clear() }
  }

  groups = Graph.of_lists(stuck).strongly_connected_components().to_lists()
  group = groups.first_where(members => not can_end[members[0]]) else panic("some rule can't end")
  rule = grammar.rule(group.min() else panic("a group isn't empty"))

  message = "rule {rule.name} recurses forever, since each of its lines leads back to it"
  fail Problem { kind: :endless_rule, message, rule: rule.name, line: rule.line }
}

// A rule can end if it has a line in which every rule can. Sizes and conditions are left out.
fn rules_that_can_end(grammar: Grammar) -> List<Bool> {
  // Each line counts the rules that it's still waiting for, and each rule lists those lines.
  var lines = List<Line>()
  var waiting_lines = grammar.rules.map(_ => List<Size>())
  var ready = List<Size>()
  for index, rule in grammar.rules {
    for option in rule.options {
      needed = rules_in(option)
      for next in needed { waiting_lines[next].push(lines.size) }
      if needed.is_empty() { ready.push(index) }
      lines.push(Line { rule: index, waits_for: needed.size })
    }
  }

  var can_end = grammar.rules.map(_ => false)
  while ready.pop() is some(rule) {
    if replace(edit can_end[rule], true) { continue }
    for index in waiting_lines[rule] {
      edit line = lines[index]
      line.waits_for -= 1
      if line.waits_for == 0 { ready.push(line.rule) }
    }
  }

  can_end
}

data Line { rule: Size, waits_for: Size }

fn rules_in(option: Option) -> List<Int> {
  option.split.parts.filter_map(part => if part.symbol is :rule(index) {
    some(Int(index))
  } else {
    none
  })
}
