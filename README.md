# Teach the Little Dragon

A tutoring game in which children teach column subtraction to a dragon. The dragon adopts the first method on a short list that fits the worked examples it has been given. Seven of the eight are *muddles*, such as always taking the smaller digit from the larger. A 2-digit dragon only meets five of them.

- **A child** hatches a dragon, works examples for it on a slate, and watches it do the homework digit by digit. An example that it would have got wrong cures its muddle, and it grows. There are clues for a child who's stuck. They can rub out the notebook's "Nothing new" cards, though the dragon still remembers those examples.
- **A tutor** gives each child a level of 2, 3 or 4 digits, which their next dragon takes. They set homework, and are told what it gives each level and which muddles it catches. They see every dragon's progress as it happens, who may need help, and whether a child's own slips look like a muddle. They can leave a child a note.

## Starting it
It needs Node 22.15 or later.

    ADMIN_EMAIL=you@example.com ADMIN_PASSWORD='a long password' stet run --watch

Open http://127.0.0.1:8081, sign in as the tutor, and set some homework. To play, invite a child on the People screen. The mail that would be sent is printed, so open its link in a private window, choose a password and sign in. It also starts with no settings, but nobody can get in until you give those two. A built server also needs SMTP before anyone can be invited, and SMTP=log prints the mail.

Nobody can create their own account. Tutors invite children, and can disable them. Admins are tutors who also give roles, and can demote or disable each other.

A classroom's devices are shared, so every sign-in ends after two hours, and a child's screens ask "Not Ann? Sign out". A change of password ends every earlier sign-in, and begins a new one. Where children's names match, a tutor sees their email addresses too.

## What's proved
`stet prove` shows these, for every problem up to 9999 and any run of examples. They're about the server, and the arithmetic that the page uses. Which dragon, level and problem a screen picks, and what it draws and says, are only tested.

**Marking**
- Within a dragon's level, every wrong example is sent back and teaches nothing, and no right one is sent back. The marked column is the first that's wrong.
- The reason that's given is true of that column: it needed a borrow, didn't need one, or has the right borrow and the wrong digit.
- For an example that fits on the slate, the marked column is on the slate too, and a missing borrow has a Borrow button.

**Learning**
- A dragon's method reproduces every example that it has accepted, rubbed out or not, with each digit and borrow, and is the first on its level's list that does.
- A right example within the dragon's level is accepted, unless it's a repeat or the dragon already holds 200, counting those that are rubbed out. One that the dragon would have got wrong is always accepted, and always cures it.
- Each muddle makes the mistake that NOTES.md describes, and has a cure. A cured muddle never comes back, and the last method gets every problem right.
- A muddle's second clue names a kind of problem, and any problem of that kind cures it. That leaves out Plus Muddle's clue, "almost any subtraction".

**Levels**
- An example above a dragon's level is refused, right or wrong, and changes nothing that's saved.
- A dragon hatches with its child's level, and no call changes it afterwards. A child can hatch an egg just when they have no dragon, or their newest is grown or at another level, up to 25 in all.
- Any dragon can be fully grown within its level. Its last clue names a problem within that level, and teaching that always cures its muddle. That problem also fits the second clue, for all but Plus Muddle.
- A level's list leaves out only muddles that get every problem at that level right.
- When the server accepts a change of level, it saves that for the child, and changes no other child's level and no dragon. That an invitation saves its level is only tested.
- Given a level, the slate, the homework and "Suggest problems" keep within it, and the suggested problems together catch all of its muddles. A sheet may not have room for them all, and adding them is only tested.

**Rubbing out**
- A child can always rub out an example that their own dragon accepted and that cured nothing, even if it's gone already. Any other call to rub out, a tutor's too, is refused and changes nothing that's saved.
- Rubbing out takes just that example's card. It changes no other card or dragon, and not the method, the cures, the count of tries or when the dragon was last active.
- No call to the server rubs out a cure from a saved dragon.
- Teaching a rubbed-out example to the same dragon again brings its card back, in its place, and changes nothing else. But the page only lets a child teach their newest dragon, so they can't get an earlier one's card back.

**What people are shown**
- The steps that a child watches have the same digits and borrows as the answer that's marked. In the column that's marked wrong, the step shows the dragon's own muddle.
- Every example since the last cure counts as a try, unless it repeats an accepted one or is above the dragon's level.
- A muddle is listed as cured just when the dragon had it and an example ruled it out. The other beaten ones are skipped. The notebook has just the accepted examples that aren't rubbed out, in order, each with the muddle that it cured.
- A child and a tutor can always read that child's notebook. What they're sent has the saved dragon's level, method, examples and counts. The count of accepted examples leaves out those that are rubbed out, which are counted apart.
- A sheet's score counts just the problems that the dragon works rightly.
- The muddles that a problem catches are just those that get it wrong. The ones that a sheet misses at a level are just those on that level's list that would get full marks.

**What's saved**
- The server lets a child teach any dragon of their own, within its level. Its reply agrees with what it saves, so a child is only told of a cure that's saved.
- Hatching saves the dragon that was asked for, and changes no other.
- When the server accepts a change to a sheet or a note, it saves what it tells the tutor, and changes no other sheet or note.
- No call to the server changes someone else's dragon, or makes a dragon forget an example that it has accepted. A tutor can't change a dragon, and only a tutor can change homework, a note or a level.

**Who is who**
- A call to join is always refused, before it mails a code or adds anyone. The compiler checks that nothing else uses Stet's sign-up with a password, and that only a tutor's invitation or the first admin's setup adds such an account.
- Given a list of names, the server finds just those that match another. That matching ignores capitals and spaces at the ends, that the list has the right children, and that each gets the right address, are only tested.

**Privacy**
- Another child's name, level, note and dragons, and whether they have any or how many, make no difference to the reply or the refusal that a child gets. That covers reading a name, a level, a dragon, a notebook, a note and the homework, and hatching, teaching and rubbing out, so none of those tells a child of a namesake. src/privacy.stet has the proof.
- The one function that opens a saved dragon, note or level for a caller does so just for its own child and for tutors. The compiler checks that no other code that runs opens one, apart from the store's rules.

### Where the proofs stop
- They trust Stet's libraries to say who is calling, to refuse a child an export that takes `Staff`, to send a reply as it was returned, and to write a change to disk before replying. package.stet forbids the calls that would discard a change, or skip its proof.
- The privacy proof covers only the exports that it names, and not the ones for accounts. It says nothing of timing.
- They're about calls that return. Marking, working a problem, a dragon's lesson, its rubbing out and its summary are also proved not to panic, unless a count overflows 64 bits.
- They don't say that the server ever accepts a tutor's note, change of level, or edit or removal of a sheet. That's only tested.
- The claims on a dragon's steps and clues restate its words as arithmetic, and only a reader can tell that the two agree.
- The store's rules are about this build's changes, and not rows that another build saved.

## What's checked as it runs
- Only a tutor can set someone else's name. The store checks that at each change.
- A child's dragons are numbered from 1 with no gaps. That's proved of each change, and checked at a start on another build's rows.
- A sign-in is at most two hours old. Stet checks that at each call, even for one that an earlier build began.
- An account makes at most 20 calls a second, after a burst of 100.
- Numbers, names, notes and sheets are within their limits, and an accepted example is right and within its dragon's level. Each is checked as it's read.

## What's only tested
`stet test` covers the rest, mostly with scenes that open the real page against the real server. The ones on layout and double clicks need Chromium, and so does test/lost_script.py, which also needs Python.
- That the running server agrees with a plain model, and saves what a dragon was taught, once, through lost replies, crashes and several devices at a time.
- That no route at all gives away another child's work, name, level, note or number of dragons, or that a child has a namesake. These tests find each export by themselves.
- That only tutors see the class, who is listed in it and as what, and the names and the list of dragons in a notebook. That a visitor sees nothing, and the rest about accounts and invitations.
- That an open page hides its work, typing and notices when the two hours end, even offline, in the background or after a lost request, and gives them back only to the same person. That a page whose script is lost shows no work.
- That a marked column always has its advice, and that "Rub out" only promises a card back if the page can bring it back.
- That no earlier sign-in, or copy of one, works after a change of password, and that the page then keeps the new time.
- That children and dragons from before there were levels are at 4 digits, and have no card rubbed out.
- That a tutor's edit is saved as they typed it, and doesn't overwrite another's.
- All that the page draws and sends, including the marks, the count of muddles beaten, the offer of an egg, which cards have "Rub out" and the question that it asks, who may need help or is ready to move up, which muddles a slip looks like and the dragon's words.
- That unsaved work outlasts a link or a reload but not a sign-out, and that each screen and the top bar fit from 320 pixels up.
- That a dragon's sum, its latest words and the buttons are in sight together, in windows from 667 × 375 up.

## Finding your way
- share/ has the arithmetic, which the server and the page both use. Start with subtraction.stet, methods.stet and levels.stet.
- src/ is the server. dragon.stet is how a dragon learns, state.stet is what's saved and its rules, and access.stet says who may do what. privacy.stet is only a proof.
- site/ is the page, which starts in site/src/app.stet.
- NOTES.md has the rules, and any open question.

The page uses Stet's look, data table, dialogs, tabs, toasts, avatars and icons. It leaves out extra/sortable, since the order of a sheet's problems changes nothing, tooltips, which a child on a tablet can't hover for, and menus, since every choice fits on the screen or in a plain select. "Rub out" asks with an AlertDialog, since `dialog.confirm` complains if another device rubs out the card first. Sums are drawn by hand, since they aren't tables of records.

After you change a saved type, run `stet accept`.

## Putting it online
Stet's pages are experimental, and `stet doc KNOWN.pages` lists their known bugs.

For a hosting service, run `stet release --verify --target x86_64-linux-gnu` and then `stet deploy docker`, which adds a Dockerfile and out/backup. Ship everything in out/, and give it these settings. `stet doc DEPLOY BACKUPS` has the rest.
- HOST=0.0.0.0 serves other machines, and PORT is 8080 by default. HOSTS lists the names that people call it by, separated by commas, such as notes.example.com or a router's nas.lan or nas.fritz.box. The server refuses any other, apart from an address or a local name such as localhost.
- STET_BEHIND_PROXY=https says that a proxy in front of it handles TLS. With no proxy, as on a local network, set it to `none`. Passwords and cookies then travel unencrypted.
- DATA is the folder that it saves in, which has to be on a disk that lasts. After the first start, set DATA_THERE=1, so that it won't start empty if that disk is missing. Back it up with `out/backup --from FOLDER --to NEW_FOLDER`, and never with cp.
- ADMIN_EMAIL and ADMIN_PASSWORD add an admin, who is the first tutor. Use an address that's yours, since its mail can reset the password. If no admin can sign in, a new address adds another.
- SMTP is the mail relay's HOST:PORT, and SMTP_LOGIN is user:password@HOST if it needs a login. MAIL_FROM is the sender's address, and SITE_URL is where a mail's links lead.
