// How far a dragon has come along its list of muddles.
import icons { Icon }
import ../../share/methods { Method }
import ../../src/summary { Summary }

// A dragon skips a muddle if an earlier example has already ruled it out.
pub type Standing = cured | skipped | current | ahead

pub fn standing(dragon: Summary, muddle: Method) -> Standing {
  claim (result is :cured) == dragon.cured.has(muddle)

  // The server's Summary.new proves this condition.
  claim if every cured in dragon.cured { Int(cured) < Int(dragon.method) } {
    (result is :cured | :skipped) == (Int(muddle) < Int(dragon.method))
      and (result is :current) == (muddle == dragon.method)
  }

  if dragon.cured.has(muddle) { return :cured }
  if muddle == dragon.method { return :current }
  if Int(muddle) < Int(dragon.method) { :skipped } else { :ahead }
}

pub fn progress(dragon: Summary) -> Text {
  "{dragon.level.beaten(dragon.method)} of {dragon.level.muddles().size}"
}

pub fn progress_text(dragon: Summary) -> Text { "{progress(dragon)} muddles beaten" }

pub view Trail(dragon: Summary) {
  <div class="trail" role="img" aria-label={progress_text(dragon)}>
    for muddle in dragon.level.muddles() { <Stone standing={standing(dragon, muddle)}/> }
  </div>
}

pub view Stone(standing: Standing) {
  <span class="stone {standing.name}">
    match standing {
      :cured => <Icon name={icons.star}/>
      :skipped => <Icon name={icons.chevrons_right}/>
      :current => "?"
      :ahead => {}
    }
  </span>
}
