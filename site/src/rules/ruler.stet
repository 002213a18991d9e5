// Lines an activity's totals up against its age bands, to show which total needs each cut.
import ./bands
import ./people { Ages }
import ./plan { Activity, Plan, Total }
import ./tally { TallyBox }

pub data Band { ages: Ages, boxes: List<TallyBox> }

// A total that takes in `span` bands, after skipping the first `skip`.
pub data Bar { total: Total, skip: Int, span: Int }

pub data Ruler { activity: Activity, bands: List<Band>, bars: List<Bar> }

pub fn rulers(plan: Plan, boxes: [TallyBox]) -> List<Ruler> {
  tally.rows(plan)
    .map(activity => ruler(plan, activity, boxes.filter(box => box.activity == activity.id)))
}

fn ruler(plan: Plan, activity: Activity, boxes: [TallyBox]) -> Ruler {
  totals = tally.totals_served(plan, activity.id)
  cut = bands.cut_ages(totals.map(total => total.group))
  Ruler {
    activity,
    bands: cut.map(ages => Band { ages, boxes: boxes.filter(box => box.group.ages == ages) }),
    bars: totals.map(total => bar(total, cut)).sorted_by(it => (it.skip, it.span)),
  }
}

fn bar(total: Total, cut: [Ages]) -> Bar {
  Bar {
    total,
    skip: cut.count(band => band.from < total.group.ages.from),
    span: cut.count(band => total.group.ages.has(band.from)),
  }
}
