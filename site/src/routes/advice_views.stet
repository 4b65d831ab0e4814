// The signs that are worth changing, as a list and on the map.
import icons { Icon }
import widgets/toasts
import ../map/layers { Marker, Stroke }
import ../map/shapes
import ../plan/advice { Advice }
import ../planning
import ../sign_plate { SignPlate }
import ../store
import ../town/geometry { miles_text }
import ../town/names { street_names }
import ../town/town { Town }

pub view AdviceList() {
  all = planning.sign_advice else []

  <div class="stack">
    if planning.sign_advice is none {
      <p class="muted">"Trying other hours on each street…"</p>
    } else if all.is_empty() {
      <p class="muted">
        "No sign was found that would save a long detour by matching its neighbors."
      </p>
    } else {
      <p class="muted">
        "Across the week, these signs would do better with their neighbors' hours. Each saving is for making just that change and planning its days again."
      </p>
    }
    for i, item in all key i { <AdviceCard item={item} number={i + 1}/> }
  </div>
}

view AdviceCard(item: Advice, number: Int) {
  live streets = street_names(store.town, item.curbs.map(curb => curb.block)).join(", ")

  fn accept() {
    toasts.show("{@streets} is now posted {item.proposed.label()}.", kind: :success)
    store.set_project(item.applied_to(store.project))
  }

  <section class="card advice">
    <span class="ordinal">"{number}"</span>
    <hgroup>
      <h3>"{@streets}, {item.curbs.size.with_noun("curb", "curbs")}"</h3>
      <p>{gain_text(item)}</p>
      if item.more_sent_out > 0 and store.town.sweepers.size > 1 {
        <p>"Sends out {item.more_sent_out.with_noun("more sweeper", "more sweepers")} each week"</p>
      }
    </hgroup>
    <div class="row">
      <SignPlate sign={item.posted}/>
      <Icon name={icons.arrow_right}/>
      <SignPlate sign={item.proposed}/>
      <button class="end" aria-label="Change signs {number}" on.click={accept()}>"Change"</button>
    </div>
  </section>
}

fn gain_text(item: Advice) -> Text {
  if item.misses_saved == 0 {
    return "Saves {miles_text(item.feet_saved)} a week with the brushes up"
  }

  rescued = "Misses {item.misses_saved.with_noun("curb", "curbs")} fewer each week"
  if item.feet_saved >= 0 {
    rescued
  } else {
    "{rescued}, for {miles_text(-item.feet_saved)} more driving"
  }
}

pub view AdvisedCurbs(town: Town) {
  for i, item in planning.sign_advice else [] key i {
    <g class="advised">
      for curb in item.curbs key curb {
        <Stroke class="curb" along={shapes.curb_line(town, curb)}/>
      }
      <Marker class="run-number" at={town.block(item.curbs[0].block).line.point_at(0.5)}>
        <circle r="80"/>
        <text>"{i + 1}"</text>
      </Marker>
    </g>
  }
}
