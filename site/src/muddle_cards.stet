// A card for each muddle, with a problem that it gets wrong.
import ../../share/levels { Level }
import ../../share/methods { Method }
import ../../src/summary { Summary }
import ./reader { Reader }
import ./sum { DragonSum }
import ./trail { Standing, Stone, standing }
import ./wording

// Someone's own notebook only names the muddles that are beaten, so as not to spoil the hunt.
pub view MuddleBook(dragon: Summary, reader: Reader) {
  <div class="muddle-cards">
    for muddle in dragon.level.muddles() {
      where_it_stands = standing(dragon, muddle)
      if reader is :tutor or where_it_stands is :cured | :skipped {
        <MuddleCard muddle={muddle} level={dragon.level}>
          <Status standing={where_it_stands}/>
        </MuddleCard>
      } else {
        <article class="muddle secret">
          <h3>"A secret muddle"</h3>
          <Status standing={where_it_stands}/>
        </article>
      }
    }
  </div>
}

pub view MuddleCard(muddle: Method, level: Level, children: view()) {
  <article class="muddle" id="about-{muddle.name}">
    <div>
      <h3>"{level.beaten(muddle) + 1}. {wording.title(muddle)}"</h3>
      <p>"“{wording.belief(muddle)}”"</p>
      children()
    </div>
    <div class="example"><DragonSum method={muddle} problem={level.telltale(muddle)}/></div>
  </article>
}

view Status(standing: Standing) {
  <p class="standing"><Stone standing={standing}/><span>{status_text(standing)}</span></p>
}

table status_text(where_it_stands: Standing) -> Str {
  :cured   => "Cured"
  :skipped => "Skipped, thanks to an earlier example"
  :current => "Has it now"
  :ahead   => "Not met yet"
}
