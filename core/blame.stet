// Keeps track of where a wall's steps go, so that the rule at fault can be named if they run out.
//
// The rules in progress don't show that. A recursion may have ended by then, or have been put off,
// so that its levels are done one by one with nothing around them.

// A position among a trail's entries.
pub type Index = u32

// One time that a rule was entered. Its steps leave out those of the rules that it led to.
data Entry { rule: Size, caller: Index?, steps: Size = 0 }

// Each rule that has been entered on a wall, whether or not it was taken back.
pub type Trail {
  entries: List<Entry>,
  // The entry that steps are being spent on, and how many were left when it was last charged.
  pub readonly current: Index?,
  steps_left: Size,
}

// It has room for a house's wall.
pub fn Trail.new(max_steps: Size) -> Trail {
  var entries = List<Entry>()
  entries.reserve(128)
  Trail { entries, current: none, steps_left: max_steps }
}

pub fn Trail.enter(edit self, rule: Size, steps_left: Size) {
  @charge(steps_left)
  index = Index.of(@entries.size) else panic("each entry takes a step, and steps have 32 bits")
  @entries.push(Entry { rule, caller: @current })
  @current = index
}

pub fn Trail.leave(edit self, steps_left: Size) {
  @charge(steps_left)
  @current = item(@entries, @current else panic("a rule is in progress")).caller
}

// Goes back to an entry, for a rule that it put off.
pub fn Trail.resume(edit self, caller: Index?) { @current = caller }

fn Trail.charge(edit self, steps_left: Size) {
  spent = @uncharged(steps_left)
  @steps_left = steps_left
  edit entry = item(edit @entries, @current else return)
  entry.steps = total(entry.steps, spent)
}

fn Trail.uncharged(self, steps_left: Size) -> Size {
  Size.of(@steps_left - steps_left) else panic("steps only run down")
}

// Returns the rule to name once the steps have run out.
pub fn Trail.culprit(self, steps_left: Size) -> Size {
  jobs = @jobs(steps_left)
  half = item(jobs, 0).steps / 2
  in_progress = jobs.filter(job => job.is_in_progress)
  (busiest, depth) = most_repeated(in_progress[long_job(in_progress, half)..])
  recursion = costliest_recursion(jobs, half) else return busiest

  // Sound floors may have taken most of the steps on their way to a runaway roof.
  is_still_going = in_progress.any(job => job.rule == recursion.rule)
  if is_still_going and depth >= recursion.calls { busiest } else { recursion.rule }
}

// An entry together with all that it led to. `size` counts those entries, and this one.
data Job { rule: Size, steps: Size, size: Size, is_in_progress: Bool }

// Returns a job for each entry, with those that it led to directly after it.
fn Trail.jobs(self, steps_left: Size) -> List<Job> {
  var jobs = @entries.map(entry => {
    Job { rule: entry.rule, steps: entry.steps, size: 1, is_in_progress: false }
  })

  edit innermost = item(edit jobs, @current else panic("a rule is in progress"))
  innermost.steps = total(innermost.steps, @uncharged(steps_left))
  innermost.is_in_progress = true

  for at, entry in reverse @entries {
    inner = item(jobs, at)
    edit outer = item(edit jobs, entry.caller else continue)
    outer.steps = total(outer.steps, inner.steps)
    outer.size = total(outer.size, inner.size)
    if inner.is_in_progress { outer.is_in_progress = true }
  }

  // For each entry, where the next job that it led to goes.
  var next_inner = List<Size>(), ordered = copy jobs
  for at, entry in @entries {
    job = item(jobs, at)
    var position: Size = 0
    if entry.caller is some(caller) {
      position = item(next_inner, caller)
      item(edit next_inner, caller) = total(position, job.size)
    }

    item(edit ordered, position) = job
    next_inner.push(total(position, 1))
  }

  ordered
}

// Finds the innermost rule that took more than half of the steps in one go, and returns where it
// was first entered. The rules outside it only led up to it.
fn long_job(jobs: [Job], half: Size) -> Size {
  claim result <= jobs.size

  var seen = Set<Size>(), first: Size = 0
  for at, job in jobs {
    if job.steps > half and seen.add(job.rule) { first = at }
  }

  first
}

// Returns the rule that has the most of these jobs, and how many. A tie goes to the innermost.
fn most_repeated(jobs: [Job]) -> (Size, Int) {
  var counts = Map<Size, Int>()
  for job in reverse jobs { counts.increment(job.rule) }
  most = counts.entry_list().max_by(entry => entry.value) else panic("a rule is in progress")
  (most.key, most.value)
}

// Returns a recursion whose rule took more than half of the steps, over all the times that it
// recursed. Sound ones inside a runaway or around it may have too, so it's the one with most calls.
fn costliest_recursion(jobs: [Job], half: Size) -> Recursion? {
  var steps = Map<Size, Size>()
  for each in recursions(jobs) {
    edit sum = steps.get_or_insert(each.rule, 0)
    sum = total(sum, each.steps)
  }

  rest = jobs[long_job(jobs, half)..]
  recursions(rest.first_items(item(rest, 0).size))
    .filter(each => steps.get(each.rule) is some(sum) and sum > half)
    .max_by(each => each.calls)
}

// The outermost job of a rule that led to itself. It ends before the job at `end`, and has `calls`
// jobs of that rule.
data Recursion { rule: Size, steps: Size, end: Int, calls: Size = 1 }

fn recursions(jobs: [Job]) -> List<Recursion> {
  var ended = List<Recursion>(), latest = Map<Size, Recursion>()
  for at, job in jobs {
    outermost = Recursion { rule: job.rule, steps: job.steps, end: at + job.size }
    if edit latest.get(job.rule) is some(earlier) {
      if at < earlier.end {
        earlier.calls = total(earlier.calls, 1)
        continue
      }

      if earlier.calls > 1 { ended.push(earlier) }
    }

    latest[job.rule] = outermost
  }

  ended + latest.values().filter(each => each.calls > 1)
}

fn item<T>(items: [T], at: Size) -> edit T { items.get(at) else panic("it's on the trail") }

fn total(a: Size, b: Size) -> Size { Size.of(a + b) else panic("a wall's steps have 32 bits") }
