// Shows why each activity's ages are cut where they are.
import ../rules/advice
import ../rules/plan { Id }
import ../rules/ruler { Bar, Ruler }
import ../rules/wording
import ../spotlight
import ../workbench

const hue_count = 6

pub view AgeBands() {
  live rulers = ruler.rulers(workbench.plan, workbench.worked_out.boxes)
  live whole = @rulers.filter(it => it.bands.size == 1).map(it => it.activity.name)

  <header class="intro">
    <h2>"Why the ages are cut where they are"</h2>
    <p>
      "Each bar is a total. An activity’s ages are cut only where one of its bars starts or stops, so no fewer bands would do."
    </p>
  </header>
  if @rulers.is_empty() {
    <p class="muted">"There’s nothing to cut until an activity is in a block."</p>
  }
  <ul class="legend" aria-label="Offices">
    for office in workbench.plan.offices {
      <li class="office-{hue_of(office.id)}">{office.name}</li>
    }
  </ul>
  for each in @rulers key each.activity.id {
    if each.bands.size > 1 { <Diagram ruler={each}/> }
  }
  if not @whole.is_empty() {
    <p class="muted uncut">"No age cuts are needed for: {@whole.join(", ")}."</p>
  }
}

fn hue_of(office: Id) -> Int {
  at = workbench.plan.offices.find_where(it => it.id == office) else 0
  at % hue_count + 1
}

view Diagram(ruler: Ruler) {
  <section class="group-card" aria-label={ruler.activity.name}>
    <header>
      <h3>{ruler.activity.name}</h3><span class="badge">"{ruler.bands.size} bands"</span>
    </header>
    <div class="scroller">
      <div class="ruler" style.--bands={ruler.bands.size}>
        <div class="line">
          <small class="muted">"Cut at"</small>
          <div class="track ticks">
            for band in ruler.bands key band.ages.from {
              <span class="tick">{short_age(band.ages.from)}</span>
            }
          </div>
        </div>
        for at, bar in ruler.bars key at { <TotalBar bar={bar}/> }
        <div class="line">
          <small class="muted">"Boxes"</small>
          <div class="track">
            for band in ruler.bands key band.ages.from {
              <b class="band" class.lit={band.boxes.any(box => spotlight.is_lit(box))}>
                {band.boxes.map(box => box.name).join(" ")}
              </b>
            }
          </div>
        </div>
      </div>
    </div>
  </section>
}

fn short_age(months: Int) -> Text {
  if months == 0 { "birth" } else if months % 12 == 0 { "{months / 12} yr" } else { "{months} mo" }
}

view TotalBar(bar: Bar) {
  live total = bar.total

  <div
    class="line wanted"
    on.pointerenter={spotlight.point_at(@total.id, cell: @total.group)}
    on.pointerleave={spotlight.point_at(none)}
  >
    <div class="titled">
      <b>{@total.name}</b>
      <small>{wording.group_label(@total.group)}</small>
    </div>
    <div class="track cuts">
      <span
        class="bar office-{hue_of(@total.office)}"
        style.--first={bar.skip + 1}
        style.--span={bar.span}
        role="img"
        aria-label={advice.office_name(workbench.plan, @total.office)}
      ></span>
    </div>
  </div>
}
