# Notes

## Open questions
- **Should unsaved work outlast a reload once its sign-in has ended?** Not today. It's kept for the same person on the page that stayed open, but a reload erases it, and a tablet may reload a tab by itself. One setting, `erase_unsent_at_sign_out` in site/src/app.stet, would keep it, but would also leave a tutor's unsaved note stored on a shared device after they've gone.
- **Does changing a password start the two hours again?** Not today, so the sign-in that changed it carries on, and the account's others end. The cost is that a stolen copy of that one sign-in's cookie also works until its two hours are up.

## Rules that always hold
Learning
- A dragon uses the first method on the list that reproduces every example that it has accepted, with each digit and each borrow.
- A dragon never accepts a wrong example. That comes back with the faulty column marked, and the dragon's method stays as it was. The advice is true of that column, and can be followed on the slate.
- A dragon never forgets an example, so a muddle that's been cured never comes back.
- Every muddle can be cured, and a right example that the dragon would have got wrong always cures it.
- The last method on the list gets every problem right.
- The steps that a child watches are the working that's marked.
- A child is only told of a cure that has been saved, and the trail and the notebook name just those muddles as cured.

Who may do what
- Only a dragon's own child can teach it. Not even a tutor can.
- Only that child and the tutors see a dragon, its examples and its homework answers. One child can't tell what another is called, or whether they've hatched an egg, or how many.
- Only a tutor can set, change or remove homework. Everyone who is signed in can read the problems.
- Only a tutor sees the class.
- Only a tutor can leave a note for a child, and no other child sees it.
- A visitor who isn't signed in sees nothing but the way in.
- Nobody gets an account unless a tutor invited them, apart from the admin that the server is started with.
- No child is ever shown another child's name or address, or can tell that they have a namesake.
- A sign-in that's more than two hours old can't see or change anything.

## Other rules
- A server is one class. An admin may add more tutors, and each of them sees every dragon.
- Each child signs in with an email address of their own, which may be a grown-up's, and a password. Brothers and sisters each need an address. A tutor who could hand out passwords could also teach a child's dragon, so forgotten ones are reset by mail.
- The way in says that a tutor has to invite you. A call to join is refused and mails nothing. Accounts from when anyone could join still work.
- An invitation names Teach the Little Dragon, and says what it is. The class screen reads "Invited" for a child until they've chosen a password.
- Two names match if they're the same, ignoring capitals and spaces at either end. Matching names are allowed.
- Where children on the class screen have matching names, a tutor sees each one's whole email address with the name: in the class table, among the dragons by method, on the notebook and on the note's form. Anyone else is shown by name alone. Invited children count as namesakes, and tutors and disabled children don't.
- Every sign-in, a tutor's too, ends two hours after it began, whether it's in use or not. A page that's open then hides the work within a minute, and asks for a sign-in. If the same person signs in there, their slate or unsaved sheet or note is as they left it. Anyone else sees none of it.
- The page keeps that time itself too, so it hides the work even if it's offline or in the background.
- At every width, the screens for hatching and teaching say "Not Ann? Sign out" near the top, with the child's own name. A name that doesn't fit there is cut short.
- Numbers are whole, from 0 to 9999, and the bigger goes on top.
- Borrows are part of the working. A right answer with a missing or needless borrow is wrong, whether a child or a dragon wrote it. Borrowing is by regrouping, where the top digit to the left goes down by one.
- Only the first faulty column is marked, counting from the ones, and the right digit isn't given away. Zeros at the front of an answer may be left blank.
- The mark and the advice stay until the child changes the problem or teaches it again. After a change of problem, the dragon sends them to the notebook instead.
- The methods, in order: adds; takes the smaller digit from the larger; always borrows; stops when the bottom number runs out; borrows only once; gets 0 when it takes away 0; turns a 0 that lends into 9 without borrowing; and the right way.
- A muddle that an earlier example rules out is skipped, and counts as beaten. A child's notebook only names the muddles that are beaten, but that's a game and not a secret.
- Homework is never handed in, and has no due date. Every dragon's answers to every sheet come from the method that it has now. A sheet has 1 to 20 problems.
- A child may teach a homework problem itself, since they still have to work it out.
- Letting a dragon try a problem teaches it nothing, and isn't saved. Nor is asking for a clue, or repeating an example that it has accepted.
- What's on the slate outlasts a link or a reload in that tab, though its mark doesn't. A tutor's unsaved sheet or note is kept on the device too. Signing out erases them all. So does someone else signing in, or a reload after the sign-in has ended.
- A dragon holds 200 examples, and after that only takes one that cures it. Its notebook keeps the latest 30 that were sent back, and counts them all.
- A child may hatch a new egg once their dragon is fully grown, up to 25 in all. The class screen shows each child's newest, and the notebook keeps the rest.
- A child "may need help" after three examples, right or wrong, with no cure since. Repeating an accepted one isn't being stuck, so it doesn't count. One that there's no room for does, though it doesn't change "Last active".
- A child has one note from the tutors at a time, which stays until a tutor changes or clears it.
- An account may make 20 calls a second, after a burst of 100. The rest are refused, and nothing is saved for them.
- A child who is disabled or made a tutor leaves the class screen and can't teach. Their dragons are kept.
