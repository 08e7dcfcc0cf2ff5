// Chooses the rule that `too_much_work` names.

import ./trail { Job, add_counts }

// Returns the rule to name once the steps have run out.
pub fn culprit(jobs: [Job]) -> Size {
  half = outermost(jobs).steps / 2
  in_progress = jobs.filter(job => job.is_in_progress)
  (busiest, depth) = most_repeated(in_progress[long_job(in_progress, half)..])
  recursion = costliest_recursion(jobs, half) else return busiest

  // Sound floors may have taken most of the steps on their way to a runaway roof.
  is_still_going = in_progress.any(job => job.rule == recursion.rule)
  if is_still_going and depth >= recursion.calls { busiest } else { recursion.rule }
}

// Finds the innermost rule that took more than half of the steps in one go, and returns where it
// was first entered. The rules outside it only led up to it.
fn long_job(jobs: [Job], half: Size) -> Size {
  claim result <= jobs.size

  var seen = Set<Size>(), first: Size = 0
  for at, job in jobs {
    if job.steps > half and seen.add(job.rule) { first = at }
  }

  first
}

// Returns the rule that has the most of these jobs, and how many. A tie goes to the innermost.
fn most_repeated(jobs: [Job]) -> (Size, Int) {
  var counts = Map<Size, Int>()
  for job in reverse jobs { counts.increment(job.rule) }
  most = counts.entry_list().max_by(entry => entry.value) else panic("a rule is in progress")
  (most.key, most.value)
}

// Returns a recursion whose rule took more than half of the steps, over all the times that it
// recursed. Sound ones inside a runaway or around it may have too, so it's the one with most calls.
fn costliest_recursion(jobs: [Job], half: Size) -> Recursion? {
  var steps = Map<Size, Size>()
  for each in recursions(jobs) {
    edit sum = steps.get_or_insert(each.rule, 0)
    sum = add_counts(sum, each.steps)
  }

  rest = jobs[long_job(jobs, half)..]
  recursions(rest.first_items(outermost(rest).size))
    .filter(each => steps.get(each.rule) is some(sum) and sum > half)
    .max_by(each => each.calls)
}

// The outermost job of a rule that led to itself. It ends before the job at `end`, and has `calls`
// jobs of that rule.
data Recursion { rule: Size, steps: Size, end: Int, calls: Size = 1 }

fn recursions(jobs: [Job]) -> List<Recursion> {
  var ended = List<Recursion>(), latest = Map<Size, Recursion>()
  for at, job in jobs {
    fresh = Recursion { rule: job.rule, steps: job.steps, end: at + job.size }
    if edit latest.get(job.rule) is some(earlier) {
      if at < earlier.end {
        earlier.calls = add_counts(earlier.calls, 1)
        continue
      }

      if earlier.calls > 1 { ended.push(earlier) }
    }

    latest[job.rule] = fresh
  }

  ended + latest.values().filter(each => each.calls > 1)
}

fn outermost(jobs: [Job]) -> Job { jobs.first() else panic("a rule is in progress") }
