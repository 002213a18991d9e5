// What's missing from a plan or wasted in it, and the changes that mend that.
import ./obstacles { Obstacle }
import ./people { Ages }
import ./plan { Activity, Block, Office, Plan, Total }
import ./tally { Tally }

pub data Flag { total: Total, obstacles: List<Obstacle> }

pub data Findings { flags: List<Flag>, idle_offices: List<Office>, unused_rows: List<Activity> }

pub fn Findings.size(self) -> Int { @flags.size + @idle_offices.size + @unused_rows.size }

pub fn findings(plan: Plan, worked_out: Tally) -> Findings {
  Findings {
    flags: worked_out.lines.filter_map(line => match line.answer {
      :impossible(obstacles) => some(Flag { total: line.total, obstacles })
      :sum(_) => none
    }),
    idle_offices: plan.offices.filter(
      office => not plan.totals.any(total => total.office == office.id)
    ),
    unused_rows: tally.rows(plan).filter(row => plan.totals_counting(row.id).is_empty()),
  }
}

// A block as it would have to be, and the words on the button that makes it so.
pub data Remedy { label: Text, block: Block }

// Asks the worker for just as much more as the total needs. Not every obstacle has such a remedy.
pub fn remedy(plan: Plan, total: Total, obstacle: Obstacle) -> Remedy? {
  match obstacle {
    :no_ages(id) | :only_years(id) => ask_age(try plan.block(id), total.group.ages)
    :no_sex(id) => Remedy {
      label: "Ask for sex",
      block: Block { ..try plan.block(id), knows_sex: true },
    }
    :counts_people | :off_sheet(_) => none
  }
}

fn ask_age(block: Block, ages: Ages) -> Remedy {
  if ages.is_in_whole_years() {
    Remedy { label: "Ask for age in years", block: Block { ..block, age_detail: :years } }
  } else {
    Remedy { label: "Ask for age in months", block: Block { ..block, age_detail: :months } }
  }
}
