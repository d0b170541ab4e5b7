// A level's postage stamp. It's blank until the level has been finished.
import ./buildings { Building }
import ./figures
import ./levels { Level }
import ./scores { Medal }

pub view Stamp(level: Level, medal: Medal?) {
  <span class="stamp shift-{level.shift.name} medal-{medal?.name else "none"}" aria-hidden="true">
    <span class="face">
      <svg viewBox="-58 -78 116 140">
        <figures.Ground is_anchored={false}/>
        <Building place={level.stamp}/>
      </svg>
      if level.number() is some(number) { <b>"{number}"</b> }
    </span>
    <span class="stars">{"★".repeat(medal?.stars else 0)}</span>
  </span>
}
