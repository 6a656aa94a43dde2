// The examples in a notebook.
import widgets/relative_time { RelativeTime }
import ../../src/notebook { Entry }
import ./sum { Sum }
import ./wording

pub view AcceptedEntries(entries: List<Entry>) {
  if entries.is_empty() { <p class="empty">"No examples have been accepted yet."</p> }
  <ul class="entries">
    for i, entry in entries key i {
      <EntryCard entry={entry}>
        if entry.cured is some(muddle) {
          <span class="success">"Cured {wording.title(muddle)}"</span>
        } else {
          <span class="muted">"Nothing new"</span>
        }
      </EntryCard>
    }
  </ul>
}

pub view SentBackEntries(entries: List<Entry>, total: Int, is_for_tutor: Bool) {
  if entries.is_empty() { <p class="empty">"No examples have been sent back."</p> }
  if total > entries.size {
    <p class="muted">"These are the latest {entries.size} of {total}."</p>
  }
  <ul class="entries">
    for i, entry in entries key i {
      <EntryCard entry={entry}>
        if entry.example.fault() is some(fault) { <span>{wording.fault_label(fault)}</span> }
        if is_for_tutor and wording.resemblance(entry.example) is some(hint) {
          <span class="warning">{hint}</span>
        }
      </EntryCard>
    }
  </ul>
}

view EntryCard(entry: Entry, children: view()) {
  <li class="entry">
    <Sum example={entry.example}/>
    <p>children()</p>
    <small class="muted"><RelativeTime at={entry.at} is_past={true}/></small>
  </li>
}
