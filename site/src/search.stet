// Looks for the order of undoing that ends soonest, by branch and bound.
//
// This only proposes. retreat.stet checks the order and works out the times, so a mistake here can
// make a retreat longer, but can't make it unsafe.
import ./change { Change, Crew, Minute }

// How many times to consider a job before settling for the best order so far. It keeps the page
// quick on a large night.
const usual_effort = 40_000

// `tail` is the longest chain of undos from this job's start. `above` holds the positions of the
// jobs that have to end first.
type Job { id: Int, minutes: Int, tail: Int, is_under_way: Bool, above: List<Size> }

// A job that could be the next to begin, and when.
type Choice { start: Int, job: Size }

type Search {
  jobs: List<Job>,
  effort_left: Int,
  // The order that's being tried, when each job in it ends, and when each engineer comes free.
  order: List<Choice> = [],
  ends: List<Int?>,
  free_at: List<Int>,
  best_order: List<Choice> = [],
  best_length: Int? = none,
}

// Gives each change's place in the order, by its id. `changes` has to be in an order of undoing.
pub fn propose_order(
  changes: [Change],
  crew: Crew,
  now: Minute,
  effort: Int = usual_effort,
) -> Map<Int, Int> {
  var search = Search {
    jobs: jobs_for(changes, now),
    effort_left: effort,
    ends: List<Int?>.filled(changes.size, none),
    free_at: List.filled(crew, 0),
  }

  search.explore()

  var places = Map<Int, Int>()
  for place, choice in search.best_order { places[search.jobs[choice.job].id] = place }
  places
}

// Undos that are under way come first, and then those with the longest tails, so that the first
// order to be tried is already a good one.
fn jobs_for(changes: [Change], now: Minute) -> List<Job> {
  var tails = Map<Int, Int>()
  for change in reverse changes {
    below = change.card.builds_on.filter_map(id => tails.get(id)).max() else 0
    tails[change.id] = change.minutes_to_undo(now) + below
  }

  sorted = changes.sorted_by(change => match change.stage {
    :undoing(_, engineer) => (0, Int(engineer))
    else => (1, -tails[change.id])
  })

  sorted.map(change => Job {
    id: change.id,
    minutes: change.minutes_to_undo(now),
    tail: tails[change.id],
    is_under_way: change.stage is :undoing(_, _),
    above: positions_above(change, sorted),
  })
}

fn positions_above(base: Change, changes: [Change]) -> List<Size> {
  var positions = List<Size>()
  for at, change in changes {
    if change.is_built_on(base) { positions.push(at) }
  }

  positions
}

// Tries each way of finishing the order that has been begun.
fn Search.explore(edit self) {
  @effort_left -= @jobs.size
  choices = @choices()
  bound = @lower_bound(choices)
  if choices.is_empty() {
    if @is_worth_trying(bound) { (@best_order, @best_length) = (copy @order, bound) }
    return
  }

  for choice in @narrow(choices) {
    if not @is_worth_trying(bound) { return }
    engineer = @free_at.find(@first_free()) else panic("a crew has someone in it")
    end = choice.start + @jobs[choice.job].minutes
    was_free_at = replace(edit @free_at[engineer], end)
    @ends[choice.job] = end
    @order.push(choice)
    @explore()
    _ = @order.pop()
    @ends[choice.job] = none
    @free_at[engineer] = was_free_at
  }
}

fn Search.is_worth_trying(self, bound: Int) -> Bool {
  best = @best_length else return true
  bound < best and @effort_left >= 0
}

fn Search.first_free(self) -> Int { @free_at.min() else panic("a crew has someone in it") }

// Nothing begins before an engineer is free, or before the job that's ahead of it in the order.
fn Search.next_start(self) -> Int { max(@first_free(), @order.last()?.start else 0) }

// The jobs that aren't in the order yet, though all those above them are.
fn Search.choices(self) -> List<Choice> {
  soonest = @next_start()
  var choices = List<Choice>()
  for at, job in @jobs {
    if @ends[at] is none and @ready_at(job) is some(ready) {
      choices.push(Choice { start: max(soonest, ready), job: at })
    }
  }

  choices
}

fn Search.ready_at(self, job: Job) -> Int? {
  var ready = 0
  for above in job.above { ready = max(ready, try @ends[above]) }
  ready
}

// No way of finishing this order can end sooner than its longest chain, or than its work would if
// it were shared out evenly. For a whole order, this is its length.
fn Search.lower_bound(self, choices: [Choice]) -> Int {
  soonest = @next_start()
  var work = @free_at.sum(free => max(free, soonest))
  for at, job in @jobs {
    if @ends[at] is none { work += job.minutes }
  }

  longest_chain = choices.map(choice => choice.start + @jobs[choice.job].tail).max() else 0
  max(max(longest_chain, @free_at.max() else 0), work.ceil_div(@free_at.size))
}

// Leaves out the choices that another is at least as good as, and puts the soonest first.
fn Search.narrow(self, choices: [Choice]) -> List<Choice> {
  if choices.first_where(choice => @jobs[choice.job].is_under_way) is some(choice) {
    return [choice]
  }

  // It never helps to wait for one job while another could be done from start to end.
  first_end = choices.map(choice => choice.start + @jobs[choice.job].minutes).min() else 0
  choices
    .filter(choice => choice.start < first_end and not @only_swaps_a_tie(choice))
    .sorted_by(choice => choice.start)
}

// Jobs that begin together give the same times in either order, so only one order is tried.
fn Search.only_swaps_a_tie(self, choice: Choice) -> Bool {
  previous = @order.last() else return false
  previous.start == choice.start and previous.job > choice.job
}
