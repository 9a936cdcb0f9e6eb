// Examines every pair of edges on every part at once. Evaluators work on all cores, and report to
// one task that owns the table.
import cores
import tasks
import server/mailbox
import ./best_table { BestTable }
import ./grasp { Grasp, Gripper }
import ./parts { Part }
import ./seats { Seats }
import ./setup { Setup }
import ./shortlist

// A large outline is split into jobs, so that it doesn't keep one core busy while others are idle.
const edges_per_job = 64

// The pairs on one part whose first edge has an index in `from..to`.
data Job { part: Size, from: Size, to: Size }

data Report { part: Size, found: Grasp }

shared port Reports = mailbox.Mailbox<Report, ()>

// Returns each part's best grasp, in the parts' order, or none for one that has no grasp.
pub fn best_grasps(gripper: Gripper, all_parts: [Part]) -> List<Grasp?> {
  claim if succeeds { result.size == all_parts.size }
  claim if succeeds { are_grasps_of(result, gripper, all_parts) }
  claim if succeeds {
    any own_table(_, _) returned table { identical(result, table.entries) }
  }

  // Every job is run, with the gripper and the parts that were asked for.
  claim if succeeds {
    every job in plan_jobs(all_parts) {
      evaluate(gripper: gripper, all_parts: all_parts, job: job) returned _
    }
  }

  claim before evaluate(_, _, given, _) {
    any seat_parts(used, seated) returned made {
      identical(used, gripper) and identical(seated, all_parts) and identical(made, given)
    }
  }

  claim if succeeds { evaluate.calls.size == plan_jobs(all_parts).size }

  jobs = plan_jobs(all_parts)
  seating = seat_parts(gripper, all_parts)
  with Reports = mailbox.new() {
    (table, _) = tasks.all(
      () => own_table(gripper, all_parts),
      () => {
        // With more tasks than cores, a core has work while an evaluator waits to report.
        tasks.each_index(jobs.size, max_tasks: 4 * cores.count(), index => {
          evaluate(gripper, all_parts, seating, jobs[index])
        })

        Reports.close()
      },
    )

    table.entries
  }
}

// Works out each part's seats once, for all of its jobs.
fn seat_parts(gripper: Gripper, all_parts: [Part]) -> List<Seats?> {
  claim result.size == all_parts.size
  claim every index, part in all_parts {
    if part.content is :usable(shape) { identical(result[index], Seats.of(gripper, shape)) }
  }

  // With nothing to work out, it's quicker to stay on this core.
  if gripper.is_bare() { return all_parts.map(part => seats_of(gripper, part)) }
  cores.map(all_parts, part => seats_of(gripper, part))
}

fn seats_of(gripper: Gripper, part: Part) -> Seats? {
  :usable(shape) = part.content else return none
  Seats.of(gripper, shape)
}

fn plan_jobs(all_parts: [Part]) -> List<Job> {
  // Every edge of every usable part is in a job, and no two jobs overlap.
  claim every index, part in all_parts {
    every edge in 0..edge_count(part) { has_job_for(result, index, edge) }
  }

  claim every j in 0..result.size {
    every i in 0..j { result[i].is_before(result[j]) }
  }

  var jobs = List<Job>()
  for index, part in all_parts {
    :usable(shape) = part.content else continue
    for from in 0..shape.edges.size by edges_per_job {
      jobs.push(Job { part: index, from, to: min(from + edges_per_job, shape.edges.size) })
    }
  }

  jobs
}

spec fn edge_count(part: Part) -> Int {
  if part.content is :usable(shape) { shape.edges.size } else { 0 }
}

spec fn has_job_for(jobs: [Job], part: Int, edge: Int) -> Bool {
  any job in jobs { job.part == part and job.from <= edge < job.to }
}

spec fn Job.is_before(self, other: Job) -> Bool {
  @part < other.part or (@part == other.part and @to <= other.from)
}

// Records reports until the mailbox is closed.
fn own_table(gripper: Gripper, all_parts: [Part]) -> BestTable {
  claim are_grasps_of(result.entries, gripper, all_parts)

  // No report that was recorded is better than its part's final entry.
  claim every BestTable.record(_, part, found) returned _ {
    result.entries.get(part) is some(some(held)) and not found.score.beats(held.score)
  }

  // And each entry is a report that was recorded for its part.
  claim every index, entry in result.entries {
    entry is none
      or any BestTable.record(_, part, found) returned _ {
        part == index and identical(entry, found)
      }
  }

  var table = BestTable.new(all_parts.size)
  mailbox.serve(Reports, report => {
    claim receive(report: report) returned _

    receive(edit table, gripper, all_parts, report)
  })

  table
}

fn receive(edit table: BestTable, gripper: Gripper, all_parts: [Part], report: Report) {
  claim BestTable.record(part: report.part, found: report.found) returned _
  claim if are_grasps_of(old table.entries, gripper, all_parts) {
    are_grasps_of(table.entries, gripper, all_parts)
  }

  // `evaluate` is proved to send the right part, but a proof can't see through the mailbox.
  if not is_grasp_of(report.found, gripper, all_parts[report.part]) {
    panic("a report is a grasp of its own part")
  }

  table.record(report.part, report.found)
}

// True if there's an entry for each part, and each grasp is by this gripper on its own part's
// edges, clear of that part's corners and with room for the fingers.
pub spec fn are_grasps_of(entries: [Grasp?], gripper: Gripper, all_parts: [Part]) -> Bool {
  entries.size == all_parts.size and every index, entry in entries {
    if entry is some(found) {
      found.gripper == gripper
        and all_parts[index].content is :usable(shape)
        and shape.edges.has(found.first.edge)
        and shape.edges.has(found.second.edge)
        and grasp.suits_part(gripper, shape, found.first, found.second)
    }
  }
}

fn is_grasp_of(found: Grasp, gripper: Gripper, part: Part) -> Bool {
  :usable(shape) = part.content else return false
  found.gripper == gripper
    and shape.edges.has(found.first.edge)
    and shape.edges.has(found.second.edge)
    and gripper.fits(shape, found.first, found.second)
}

fn evaluate(gripper: Gripper, all_parts: [Part], seating: [Seats?], job: Job) {
  // A job reports its own best grip, under its own part, once. It's only silent if it has none.
  claim before mailbox.call<Report, ()>(_, report, _) {
    report.part == job.part and identical(best_of(gripper, all_parts, seating, job), report.found)
  }

  claim mailbox.call.calls.size <= 1
  claim if succeeds and best_of(gripper, all_parts, seating, job) is not none {
    mailbox.call returned _
  }

  best = cores.compute(() => best_of(gripper, all_parts, seating, job)) else fail NoAnswer {}
  if best is some(found) { mailbox.call(Reports, Report { part: job.part, found }) }
}

fn best_of(gripper: Gripper, all_parts: [Part], seating: [Seats?], job: Job) -> Grasp? {
  claim all_parts.get(job.part)?.content is some(:usable(shape))
    and is_best_of(result, Setup { gripper, shape, seats: seating[job.part] }, job)

  :usable(shape) = all_parts[job.part].content else panic("only a usable part has jobs")
  shortlist.best_from(Setup { gripper, shape, seats: seating[job.part] }, job.from, job.to)
}

// True if `best` is on one of the job's pairs, and none of them is left unsettled.
spec fn is_best_of(best: Grasp?, setup: Setup, job: Job) -> Bool {
  (best is not some(found) or shortlist.is_from(found, setup, job.from, job.to))
    and every i in job.from..job.to { shortlist.is_settled_row(setup, i, best) }
}

// Whichever of two jobs reports first, the table is the same. The jobs of one part don't overlap,
// so their grips are on different edges and can't tie.
pub fn jobs_may_finish_in_either_order(
  table: BestTable,
  gripper: Gripper,
  all_parts: [Part],
  seating: [Seats?],
  earlier: Size,
  later: Size,
) -> ProofOnly<Bool> {
  require table.entries.size == all_parts.size, earlier < later
  claim result

  jobs = plan_jobs(all_parts)
  if later >= jobs.size { return proof_only(true) }
  one = best_of(gripper, all_parts, seating, jobs[earlier]) else return proof_only(true)
  other = best_of(gripper, all_parts, seating, jobs[later]) else return proof_only(true)
  best_table.order_is_ignored(table, (jobs[earlier].part, one), (jobs[later].part, other))
}
