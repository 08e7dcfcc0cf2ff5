// Keeps track of where a wall's steps go, so that blame.stet can name a rule if they run out.
//
// The rules in progress don't show that. A recursion may have ended by then, or have been put off,
// so that its levels are done one by one with nothing around them.

// A position among a trail's entries.
pub type EntryIndex = u32

// One time that a rule was entered. Its steps leave out those of the rules that it led to.
data Entry { rule: Size, caller: EntryIndex?, steps: Size = 0 }

// Each rule that has been entered on a wall, whether or not it was taken back. The first entry is
// the style's, and every other comes after its caller's.
pub type Trail {
  entries: List<Entry>,
  // The entry that steps are being spent on, and how many were left when it was last charged.
  pub readonly current: EntryIndex?,
  steps_left: Size,
}

// It has room for a house's wall.
pub fn Trail.new(max_steps: Size) -> Trail {
  var entries = List<Entry>()
  entries.reserve(128)
  Trail { entries, current: none, steps_left: max_steps }
}

pub fn Trail.enter(edit self, rule: Size, steps_left: Size) {
  @charge(steps_left)
  index = EntryIndex.of(@entries.size) else panic("each entry takes a step, and steps have 32 bits")
  @entries.push(Entry { rule, caller: @current })
  @current = index
}

pub fn Trail.leave(edit self, steps_left: Size) {
  @charge(steps_left)
  @current = for_entry(@entries, @current else panic("a rule is in progress")).caller
}

// Goes back to an entry, for a rule that it put off.
pub fn Trail.resume(edit self, caller: EntryIndex?) { @current = caller }

fn Trail.charge(edit self, steps_left: Size) {
  spent = @uncharged(steps_left)
  @steps_left = steps_left
  edit entry = for_entry(edit @entries, @current else return)
  entry.steps = add_counts(entry.steps, spent)
}

fn Trail.uncharged(self, steps_left: Size) -> Size {
  Size.of(@steps_left - steps_left) else panic("steps only run down")
}

// An entry together with all that it led to. `size` counts those entries, and this one. A job is
// still in progress while a rule that it put off is.
pub data Job { rule: Size, steps: Size, size: Size, is_in_progress: Bool }

// Returns a job for each entry, as an outline would list them: the style's comes first, and each is
// followed directly by the `size - 1` jobs inside it.
pub fn Trail.jobs(self, steps_left: Size) -> List<Job> { @outline(@add_up(steps_left)) }

// Returns each entry's job, in the entries' order.
fn Trail.add_up(self, steps_left: Size) -> List<Job> {
  var jobs = @entries.map(entry => {
    Job { rule: entry.rule, steps: entry.steps, size: 1, is_in_progress: false }
  })

  edit innermost = for_entry(edit jobs, @current else panic("a rule is in progress"))
  innermost.steps = add_counts(innermost.steps, @uncharged(steps_left))
  innermost.is_in_progress = true

  // Going backward, each job is complete by the time that it's added to its caller's.
  for index, entry in reverse @entries {
    inner = for_entry(jobs, index)
    edit outer = for_entry(edit jobs, entry.caller else continue)
    outer.steps = add_counts(outer.steps, inner.steps)
    outer.size = add_counts(outer.size, inner.size)
    if inner.is_in_progress { outer.is_in_progress = true }
  }

  jobs
}

// Puts the entries' jobs in an outline's order. They aren't in it already, since a rule that was
// put off is entered long after its caller.
//
// Each job gets a run of `size` places. It takes the first, and hands out the rest in runs to the
// jobs that it led to, as those come up. So one pass is enough, with no sorting and no recursion.
fn Trail.outline(self, jobs: [Job]) -> List<Job> {
  // For each entry so far, the first place in its run that hasn't been handed out.
  var first_free = List<Size>()
  var outline = copy jobs
  for index, entry in @entries {
    job = for_entry(jobs, index)
    var start: Size = 0
    if entry.caller is some(caller) {
      edit free = for_entry(edit first_free, caller)
      start = free
      free = add_counts(start, job.size)
    }

    edit place = outline.get(start) else panic("a job's run is inside its caller's")
    place = job
    first_free.push(add_counts(start, 1))
  }

  outline
}

// Looks an entry up in a list that has an item for each.
fn for_entry<T>(items: [T], index: Size) -> edit T {
  items.get(index) else panic("the index is of an entry that's on the trail")
}

// Adds two counts of a wall's steps or entries, which `max_steps` keeps from overflowing.
pub fn add_counts(a: Size, b: Size) -> Size {
  Size.of(a + b) else panic("a wall's steps have 32 bits")
}
