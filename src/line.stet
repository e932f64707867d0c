// All the residues that are on the line between two jobs.

import ./buildup { Buildup, Remnant }
import ./gap { Conflict, JobRef }
import ./rules { Deposit, Kind, Step }
import ./timeline { Job, Timeline }

pub type Line { buildups: Map<Text, Buildup> }

pub fn Line.clean() -> Line { Line { buildups: Map() } }

// Adds what the job at `source` leaves behind, and drops what won't linger until the next one.
pub fn Line.run_job(edit self, source: Size, leaves: [Deposit], times: Timeline) {
  for deposit in leaves {
    gone_by = times.gone_by(source, deposit.lingers)
    edit buildup = @buildups.get_or_insert(deposit.residue, Buildup())
    buildup.add(Remnant { source, gone_by, amount: deposit.amount })
  }

  for _, edit buildup in @buildups { buildup.fade_to(source + 1) }
}

pub fn Line.carry_out(edit self, step: Step) {
  for residue, limit in step.reduces_to {
    if edit @buildups.get(residue) is some(buildup) { buildup.reduce_to(limit) }
  }
}

// Returns what would stop the job at `later`, which is of this kind, from starting now.
pub fn Line.conflicts(self, kind: Kind, jobs: [Job], later: Size) -> List<Conflict> {
  var conflicts = List<Conflict>()
  for residue, buildup in @buildups {
    // Most residues are absent at any one time, so this saves most of the lookups.
    if buildup.total == 0 { continue }

    if kind.tolerance_of(residue) is :up_to(limit) and buildup.total > limit {
      conflicts.push(Conflict {
        residue,
        earlier_job: job_ref(jobs, buildup.main_source()),
        later_job: job_ref(jobs, later),
        amount: buildup.total,
        limit,
      })
    }
  }

  conflicts
}

fn job_ref(jobs: [Job], position: Size) -> JobRef { JobRef { position, name: jobs[position].name } }
