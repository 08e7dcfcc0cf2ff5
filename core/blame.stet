// Chooses the rule that `too_much_work` names, from the jobs that trail.stet has added up.
//
// There are two suspects, and "most" means more than half of the wall's steps.
// - The ongoing one is the rule that's in progress the most times.
// - The costly one is a recursion that took most of the steps, even if it has ended.
//
// Neither is looked for among the rules that only led up to the long work. Then:
// 1. If no recursion is costly, the ongoing rule is named. That's how a runaway repeat is found.
// 2. If the costly rule is no longer in progress, it's named, since the ongoing one only came
//    after.
// 3. Otherwise the one with more calls is named, and a tie goes to the ongoing one. Sound floors
//    may have taken most of the steps on their way to a runaway roof.
//
// tests/runaways.tests tries all three.

import ./trail { Job, add_counts }

// A rule, and how many times it was called in one go.
data Suspect { rule: Size, calls: Int }

pub fn culprit(jobs: [Job]) -> Size {
  half = outermost(jobs).steps / 2
  in_progress = jobs.filter(job => job.is_in_progress)
  ongoing = most_repeated(without_lead_up(in_progress, half))
  match costliest_recursion(jobs, half) {
    none => ongoing.rule
    some(costly) if not in_progress.any(job => job.rule == costly.rule) => costly.rule
    some(costly) => if costly.calls > ongoing.calls { costly.rule } else { ongoing.rule }
  }
}

fn outermost(jobs: [Job]) -> Job { jobs.first() else panic("a rule is in progress") }

// Leaves out the jobs before the long one. That's the innermost job that took most of the steps and
// isn't inside another of its own rule, so a recursion is kept from where it began.
fn without_lead_up(jobs: [Job], half: Size) -> [Job] {
  claim result.size <= jobs.size and result == jobs[jobs.size - result.size..]

  // Only one job at each depth can have taken most of the steps, so each is inside the one before.
  var seen = Set<Size>(), long: Size = 0
  for at, job in jobs {
    if job.steps > half and seen.add(job.rule) { long = at }
  }

  jobs[long..]
}

// Returns the rule that has the most of these jobs. A tie goes to the innermost.
fn most_repeated(jobs: [Job]) -> Suspect {
  var counts = Map<Size, Int>()
  for job in reverse jobs { counts.increment(job.rule) }
  most = counts.entry_list().max_by(entry => entry.value) else panic("a rule is in progress")
  Suspect { rule: most.key, calls: most.value }
}

// Returns a recursion in the long job whose rule took most of the steps, over all the times that it
// recursed on the wall. Sound ones inside a runaway or around it may have too, so it's the one with
// the most calls. A tie goes to the first that `recursions` lists.
fn costliest_recursion(jobs: [Job], half: Size) -> Suspect? {
  var steps_by_rule = Map<Size, Size>()
  for each in recursions(jobs) {
    edit sum = steps_by_rule.get_or_insert(each.rule, 0)
    sum = add_counts(sum, each.steps)
  }

  rest = without_lead_up(jobs, half)
  long_job = rest.first_items(outermost(rest).size)
  costliest = try recursions(long_job)
    .filter(each => steps_by_rule.get(each.rule) is some(sum) and sum > half)
    .max_by(each => each.calls)
  Suspect { rule: costliest.rule, calls: costliest.calls }
}

// The outermost job of a rule that led to itself. It ends before the job at `end`, and has `calls`
// jobs of that rule.
data Recursion { rule: Size, steps: Size, end: Int, calls: Size = 1 }

// Lists a recursion once its rule begins afresh, and then those that were their rule's last.
fn recursions(jobs: [Job]) -> List<Recursion> {
  var ended = List<Recursion>(), latest = Map<Size, Recursion>()
  for at, job in jobs {
    if edit latest.get(job.rule) is some(earlier) {
      if at < earlier.end {
        earlier.calls = add_counts(earlier.calls, 1)
        continue
      }

      if earlier.calls > 1 { ended.push(earlier) }
    }

    latest[job.rule] = Recursion { rule: job.rule, steps: job.steps, end: at + job.size }
  }

  ended + latest.values().filter(each => each.calls > 1)
}
