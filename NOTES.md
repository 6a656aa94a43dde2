# Notes

## Rules that always hold
Learning
- A dragon uses the first method on its level's list that reproduces every example that it has accepted, with each digit and each borrow. The last method gets every problem right.
- A dragon never accepts a wrong example. That comes back with the faulty column marked, and the method stays as it was. While the column is marked, the dragon gives advice that's true of it, and that can be followed on the slate.
- A dragon never forgets an example, so a muddle that's been cured or skipped never comes back. Rubbing out removes just the card that was chosen, and never a cure's.
- A dragon takes its child's level when it hatches, and keeps it for good. It never accepts, attempts or suggests a problem above that level.
- A dragon can always be fully grown within its level. Every muddle has a cure there, every clue can be followed there, and a right example that the dragon would have got wrong always cures it.
- The steps that a child watches are the working that's marked.
- A child is only told of a cure that has been saved, and the trail and the notebook name just those muddles as cured.
- A child is only told that a card can be brought back if they can do that from the page.

Who may do what
- Only a dragon's own child can teach it or rub out its cards. Not even a tutor can.
- Only that child and the tutors see a dragon, its examples and its homework answers.
- No child can tell another's name, address, level or note, whether they've hatched an egg or how many, or that they have a namesake.
- Only a tutor sees the class, sets a level, leaves a note, or sets, changes or removes homework. Everyone who is signed in can read the problems.
- Nobody gets an account unless a tutor invited them, apart from the admin that the server is started with. A visitor sees nothing but the way in.

Sign-ins
- Every sign-in ends two hours after it began, in use or not, or at a change of password if that's sooner. Neither it nor a copy of it can then see or change anything.
- By a minute after a sign-in ends, an open page shows nothing of anyone's name, work or typing, whatever the network has done. Only the server can tell a page that its sign-in was ended early, so until it hears, it goes by the two hours. Whoever signs in next sees only what's theirs to see.
- Someone who signs in again while the server can be reached gets a working page, and never a blank one.

## Other rules
Accounts
- A server is one class, and each of its tutors sees every dragon.
- Each child signs in with a password and an email address of their own, which may be a grown-up's. A tutor who could hand out passwords could also teach a child's dragon, so forgotten ones are reset by mail.
- The way in says that a tutor has to invite you. An invitation names Teach the Little Dragon, and says what it is. The class screen reads "Invited" for a child until they've chosen a password.
- Names may match, which they do if they're the same but for capitals and spaces at either end. A tutor then sees each namesake's whole address with the name: in the class table, among the dragons by method, on the notebook and on the note's form. Invited children count as namesakes, and tutors and disabled children don't.
- A child who is disabled or made a tutor leaves the class screen, and can't teach or rub out. Their dragons are kept.

Shared devices
- The screens for hatching and teaching say "Not Ann? Sign out" near the top, with the child's own name, which is cut short if it doesn't fit.
- Whoever changes their password carries on with a new sign-in, and a new two hours.
- A page shows no work until it has heard how long its sign-in has left. If it can't find out, it shows the way in with "This page can't reach the server.", and carries on by itself once it can. If its script is lost, it only offers a reload.
- When a sign-in ends, the page asks for another. It hides whichever screen was open, even one for an error or a forgotten password, and any notices.
- If the same person signs in again, there or in another tab, the page shows what belongs at its address, with no reload, wherever Back or Forward has taken it. Their slate, sheet or note is as they left it, and the page goes by the new sign-in's two hours.
- What's on the slate outlasts a link or a reload in that tab, though its mark doesn't. A tutor's unsaved sheet or note is kept on the device too. They're all erased by a sign-out, by someone else's sign-in, or by a reload once the sign-in has ended.

Levels and eggs
- Numbers are whole, and the bigger goes on top. They go from 0 to 99 at the level "2 digits", to 999 at "3 digits" and to 9999 at "4 digits". A dragon's screen and notebook show its level. For a number above it, the slate says how big numbers may be, and allows neither teaching nor letting the dragon try.
- A child's level is 4 digits unless a tutor chooses another, in the invitation or in the class table. They can do that before the child has accepted or hatched.
- The table's Level column sorts by the child's level, and also shows the dragon's where that differs. It reads "Ready to move up" for a child at 2 or 3 digits whose newest dragon is at that level and fully grown. Nobody moves up automatically.
- A child who may hatch a new egg may carry on with their dragon instead, at its own level, as one who has had all 25 must. The page only teaches a child's newest dragon, and the class screen shows that one. The notebook keeps the rest.

Teaching
- Borrows are part of the working. A right answer with a missing or needless borrow is wrong, whether a child or a dragon wrote it. Borrowing is by regrouping, where the top digit to the left goes down by one.
- Columns are marked from the ones, and the right digit isn't given away. Zeros at the front of an answer may be left blank.
- The mark and the advice stay until the child changes the problem or teaches it again. A clue that's asked for meanwhile shows in a bubble of its own, headed "A clue about my own muddle". After a change of problem the clue stays, and if there's none, the dragon sends them to the notebook instead. Teaching any example starts the clues again.
- The methods, in order: adds; takes the smaller digit from the larger; always borrows; stops when the bottom number runs out; borrows only once; gets 0 when it takes away 0; turns a 0 that lends into 9 without borrowing; and the right way.
- A 2-digit dragon's list leaves out One and Done (borrows only once) and Magic Nine (turns a 0 into 9). Progress, the trail, the dragon's size and the notebook go by its own list.
- A muddle that an earlier example rules out is skipped, and counts as beaten. Someone's own notebook only names the muddles that are beaten, but that's a game and not a secret.
- Letting a dragon try a problem teaches it nothing, and isn't saved. Nor is asking for a clue, or repeating an example that it has accepted.
- While a dragon works a problem in a short window, its words are beside the sum.
- A notebook keeps the latest 30 examples that were sent back, and counts them all.

Rubbing out
- In a child's own notebook, each "Nothing new" card has a "Rub out" button, which asks first and names the problem. For any dragon but the newest, the question says "Pip will still remember it, but you can't get this card back." The card then goes, for the tutors too.
- Every count of accepted examples leaves out those that are rubbed out, and the notebook says how many those are, as in "2 rubbed out", unless none is. They still take up room, and a dragon that's full says so.
- Teaching a rubbed-out example again, worked rightly, brings its card back in its old place and with its old time, even if the dragon is full. The dragon says so.

Homework
- A sheet has 1 to 20 problems, and is set for the whole class. It's never handed in, and has no due date. Every dragon's answers come from the method that it has now.
- A dragon does just the problems within its level, in their order, and only those are shown with it, watched and scored, for the child and the tutor alike. A sheet with none is left out for that dragon.
- The editor and the list of sheets say, for each level, how many problems it gets, and which of its muddles they fail to catch.
- "Suggest problems" adds those of the chosen level's suggestions that the sheet lacks, in a fixed order, until the sheet is full. So a sheet that runs out of room may still miss a muddle.
- A child may teach a homework problem itself, since they still have to work it out.

Following the class
- A child "may need help" after three tries with no cure since, unless their newest dragon is fully grown. An example counts as a try whether it's right or wrong, and even if there's no room for it.
- Repeating an accepted example, rubbing out a card and bringing one back aren't tries. They don't change "Last active", and nor does an example that there's no room for.
- A child has one note from the tutors at a time, which stays until a tutor changes or clears it.
