// The examples in a notebook.
import icons { Icon }
import widgets/dialog
import widgets/relative_time { RelativeTime }
import ../../share/subtraction { Example }
import ../../src/den
import ../../src/notebook { Entry }
import ../../src/summary { Summary }
import ./reader { Reader }
import ./sum { Sum }
import ./wording

pub view AcceptedEntries(dragon: Summary, entries: List<Entry>, reader: Reader) {
  var chosen: Example? = none

  fn rub_out() {
    example = @chosen else return
    @chosen = none
    await Server.den.rub_out(dragon.number, example)
  }

  if dragon.rubbed_out_count > 0 {
    <p class="muted">"{dragon.rubbed_out_count} rubbed out"</p>
  } else if entries.is_empty() {
    <p class="empty">"No examples have been accepted yet."</p>
  }
  <ul class="entries" tabindex="-1">
    for entry in entries key entry.example.problem.text() {
      <EntryCard entry={entry}>
        <p>
          if entry.cured is some(muddle) {
            <span class="success">"Cured {wording.title(muddle)}"</span>
          } else {
            <span class="muted">"Nothing new"</span>
          }
        </p>
        if reader.can_rub_out() and entry.cured is none {
          <button
            class="small"
            aria-label="Rub out {entry.example.problem.text()}"
            on.click={@chosen = entry.example}
          >
            <Icon name={icons.eraser}/>"Rub out"
          </button>
        }
      </EntryCard>
    }
  </ul>

  // This isn't dialog.confirm, which complains if another device rubs out the card first.
  if @chosen is some(example) {
    problem = example.problem.text()
    <dialog.AlertDialog class="confirm" aria-label="Rub out {problem}?" on.close={@chosen = none}>
      <h2>"Rub out " <span class="one-line">"{problem}?"</span></h2>
      // The page only teaches the newest dragon, so only that one's cards can be brought back.
      if reader is :child_of_newest {
        <p>"{dragon.name} will still remember it. Teach it again to bring the card back."</p>
      } else {
        <p>"{dragon.name} will still remember it, but you can't get this card back."</p>
      }
      <div class="confirm-buttons">
        <button on.click={@chosen = none}>"Cancel"</button>
        <button class="danger" on.click={await rub_out()}>"Rub out"</button>
      </div>
    </dialog.AlertDialog>
  }
}

pub view SentBackEntries(entries: List<Entry>, total: Int, reader: Reader) {
  if entries.is_empty() { <p class="empty">"No examples have been sent back."</p> }
  if total > entries.size {
    <p class="muted">"These are the latest {entries.size} of {total}."</p>
  }
  <ul class="entries">
    for i, entry in entries key i {
      <EntryCard entry={entry}>
        <p>
          if entry.example.fault() is some(fault) { <span>{wording.fault_label(fault)}</span> }
          if reader is :tutor and wording.resemblance(entry.example) is some(hint) {
            <span class="warning">{hint}</span>
          }
        </p>
      </EntryCard>
    }
  </ul>
}

view EntryCard(entry: Entry, children: view()) {
  <li class="entry">
    <Sum example={entry.example}/>
    children()
    <small class="muted"><RelativeTime at={entry.at} is_past={true}/></small>
  </li>
}
