// A dragon's notebook, as its child or a tutor reads it.
import widgets/tabs
import ../../share/levels { Level }
import ../../share/methods { Method }
import ../../src/account
import ../../src/classroom
import ../../src/homework { ListedSheet }
import ../../src/notebook { Notebook }
import ../../src/notes
import ./answers { Answers }
import ./dragon_picture { DragonPicture }
import ./entries { AcceptedEntries, SentBackEntries }
import ./layout { Shell, TutorShell }
import ./marks { Marks, all_problems }
import ./muddle_cards { MuddleBook }
import ./reader { Reader }
import ./trail { Trail, progress }
import ./tutor_note { NoteForm }
import ./wording

view MyNotebook(dragon: Int? = none) at "/notebook" in Shell {
  live book = await Server.notebook.read(none, dragon)
  live sheets = await Server.homework.list()

  // A child who's made a tutor keeps their dragons.
  live is_tutor = await Server.account.is_tutor()

  <Cover book={@book} child={@book.child_name} sheets={@sheets} address="/notebook"/>
  <Chapters book={@book} sheets={@sheets} reader={Reader.of_own(@book, @is_tutor)}/>
}

view ChildsNotebook(id: Text, dragon: Int? = none) at "/class/{id}" in TutorShell {
  live book = await Server.notebook.read(id, dragon)
  live sheets = await Server.homework.list()
  live note = await Server.notes.for_child(id)
  live email = await Server.classroom.namesake_email(id)
  live child = wording.child(@book.child_name, @email)

  <Cover book={@book} child={@child} sheets={@sheets} address="/class/{id}"/>
  <div class="advice">
    <Diagnosis method={@book.dragon.method} level={@book.dragon.level}/>
    <NoteForm child_id={id} child_name={@child} saved={@note}/>
  </div>
  <Chapters book={@book} sheets={@sheets} reader={:tutor}/>
}

view Diagnosis(method: Method, level: Level) {
  <div class="card diagnosis">
    if method.is_grown() {
      <h2>"Fully grown"</h2>
      <p>"It has no muddles left, and gets every problem right{wording.limit(level)}."</p>
    } else {
      <h2>"Its muddle now: {wording.title(method)}"</h2>
      <p>"“{wording.belief(method)}”"</p>
      <p class="muted">
        "The cure is {wording.remedy(method)}, such as " <b>{level.telltale(method).text()}</b> "."
      </p>
    }
  </div>
}

view Cover(book: Notebook, child: Str, sheets: List<ListedSheet>, address: Href) {
  live dragon = book.dragon
  live marks = Marks(@dragon, all_problems(sheets))

  <title>"{@dragon.name}'s notebook"</title>
  <div class="cover">
    <DragonPicture color={@dragon.color} method={@dragon.method} level={@dragon.level}/>
    <div class="stack">
      <hgroup>
        <h1>"{@dragon.name}'s notebook"</h1>
        <p>"Taught by {child}. Other children can't see this."</p>
      </hgroup>
      <div class="row">
        <span class="badge level">{@dragon.level.label}</span><Trail dragon={@dragon}/>
      </div>
    </div>
  </div>
  if book.family.size > 1 {
    <nav class="row" aria-label="Dragons">
      for relative in book.family key relative.number {
        <a
          class="button small"
          href="{address}?dragon={relative.number}"
          aria-current={if relative.number == @dragon.number { "page" }}
        >
          "{relative.number}. {relative.name}"
        </a>
      }
    </nav>
  }
  <dl class="stats">
    <div><dt>"Muddles beaten"</dt><dd>{progress(@dragon)}</dd></div>
    <div>
      <dt>"Homework right"</dt><dd>"{@marks.right} of {@marks.out_of}"</dd>
    </div>
    <div><dt>"Examples accepted"</dt><dd>"{@dragon.lesson_count}"</dd></div>
    <div><dt>"Examples sent back"</dt><dd>"{@dragon.slip_count}"</dd></div>
  </dl>
}

table Chapter | title: Str {
  accepted    | "Accepted"
  sent_back   | "Sent back"
  homework    | "Homework"
  muddles     | "Muddles"
}

view Chapters(book: Notebook, sheets: List<ListedSheet>, reader: Reader) {
  var chapter = Chapter.accepted

  <tabs.Tabs
    id="chapters"
    aria-label="Chapters"
    items={Chapter.all}
    selected={@chapter}
    on.select={@chapter = value}
  >
    view label(one) { <span class="chapter">{one.title}</span> }
  </tabs.Tabs>
  <tabs.Panel id="chapters" class="stack">
    match @chapter {
      :accepted => <AcceptedEntries
        key={book.dragon.number}
        dragon={book.dragon}
        entries={book.accepted}
        reader={reader}
      />
      :sent_back => <SentBackEntries
        entries={book.sent_back}
        total={book.dragon.slip_count}
        reader={reader}
      />
      :homework => <Answers key={book.dragon.number} dragon={book.dragon} sheets={sheets}/>
      :muddles => <MuddleBook dragon={book.dragon} reader={reader}/>
    }
  </tabs.Panel>
}
