// Examines every pair of edges on every part at once. Evaluators work on all cores, and report to
// one task that owns the table.
import cores
import tasks
import server/mailbox
import ./best_table { BestTable }
import ./grasp { Grasp, Gripper }
import ./parts { Part }
import ./shortlist

// A large outline is split into jobs, so that it doesn't keep one core busy while others are idle.
const edges_per_job = 64

// The pairs on one part whose first edge has an index in `from..to`.
data Job { part: Size, from: Size, to: Size }

data Report { part: Size, found: Grasp }

shared port Reports = mailbox.Mailbox<Report, ()>

// Returns each part's best grasp, in the parts' order, or none for one that has no grasp.
pub fn best_grasps(gripper: Gripper, all_parts: [Part]) -> List<Grasp?> {
  claim if succeeds { result.size == all_parts.size }

  jobs = plan_jobs(all_parts)
  with Reports = mailbox.new() {
    (table, _) = tasks.all(
      () => own_table(all_parts.size),
      () => {
        // With more tasks than cores, a core has work while an evaluator waits to report.
        tasks.each_index(jobs.size, max_tasks: 4 * cores.count(), index => {
          evaluate(gripper, all_parts, jobs[index])
        })

        Reports.close()
      },
    )

    table.entries
  }
}

fn plan_jobs(all_parts: [Part]) -> List<Job> {
  var jobs = List<Job>()
  for index, part in all_parts {
    :usable(shape) = part.content else continue
    for from in 0..shape.edges.size by edges_per_job {
      jobs.push(Job { part: index, from, to: min(from + edges_per_job, shape.edges.size) })
    }
  }

  jobs
}

// Records reports until the mailbox is closed.
fn own_table(part_count: Size) -> BestTable {
  claim result.entries.size == part_count

  var table = BestTable.new(part_count)
  mailbox.serve(Reports, report => table.record(report.part, report.found))
  table
}

fn evaluate(gripper: Gripper, all_parts: [Part], job: Job) {
  :usable(shape) = all_parts[job.part].content else panic("only a usable part has jobs")
  best = cores.compute(() => shortlist.best_from(gripper, shape, job.from, job.to))
    else fail NoAnswer {}
  if best is some(found) { mailbox.call(Reports, Report { part: job.part, found }) }
}
