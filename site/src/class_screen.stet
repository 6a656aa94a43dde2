// The tutor's first screen, which follows every dragon as it learns.
import ../../share/methods { Method }
import ../../src/classroom { Pupil }
import ../../src/homework
import ./class_table { ClassTable, is_stuck }
import ./dragon_picture { DragonPicture }
import ./layout { TutorShell }
import ./marks { all_problems }
import ./wording

view ClassScreen() at "/class" in TutorShell {
  live pupils = await Server.classroom.pupils()
  live sheets = await Server.homework.list()
  live dragons = @pupils.filter_map(pupil => pupil.dragon)

  <title>"Your class"</title>
  <h1>"Your class"</h1>
  if @sheets.is_empty() {
    <p class="alert">
      <span>
        "The dragons have nothing to do yet. " <a href="/homework/new">"Set some homework"</a>"."
      </span>
    </p>
  }
  if @pupils.is_empty() {
    <div class="empty">
      <p>
        "No children have joined yet. Invite each one by email, and they'll get a link to choose a password."
      </p>
      <a class="button" href="/people">"Invite a child"</a>
    </div>
  } else {
    <dl class="stats">
      <div><dt>"Eggs hatched"</dt><dd>"{@dragons.size} of {@pupils.size}"</dd></div>
      <div><dt>"Fully grown"</dt><dd>"{@dragons.count(it => it.method.is_grown())}"</dd></div>
      <div><dt>"May need help"</dt><dd>"{@dragons.count(is_stuck)}"</dd></div>
      <div><dt>"Examples accepted"</dt><dd>"{@dragons.sum(it => it.lesson_count)}"</dd></div>
    </dl>
    <ol class="ladder" aria-label="Dragons by method">
      for method in Method.all { <Rung method={method} pupils={@pupils}/> }
    </ol>
    <ClassTable pupils={@pupils} problems={all_problems(@sheets)}/>
  }
}

// The children whose dragons have this method.
view Rung(method: Method, pupils: List<Pupil>) {
  <li class="rung {method.name}">
    <a class="method" href="/muddles#about-{method.name}">{wording.title(method)}</a>
    <div class="flock">
      for pupil in pupils {
        if pupil.dragon is some(dragon) and dragon.method == method {
          <a
            class="pupil"
            href="/class/{pupil.id}"
            class.namesake={pupil.email is not none}
            aria-label="{wording.child(pupil.name, pupil.email)} and {dragon.name}"
          >
            <DragonPicture
              color={dragon.color}
              method={method}
              level={dragon.level}
              mood={if is_stuck(dragon) { :puzzled } else { :curious }}
            />
            <span>{pupil.name}</span>
            if pupil.email is some(email) { <small class="email">{email}</small> }
          </a>
        }
      }
    </div>
  </li>
}
