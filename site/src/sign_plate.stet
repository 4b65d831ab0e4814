// A no-parking sign, as it looks on its post.
import ./town/signs { Sign }

pub view SignPlate(sign: Sign) {
  <span class="sign-plate" role="img" aria-label="No parking {sign.label()}">
    <small>"No parking"</small>
    <b>{sign.hours.label()}</b>
    <span>{sign.days.map(day => day.short).join(" · ")}</span>
  </span>
}
