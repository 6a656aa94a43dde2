# Notes

## Open questions
None.

## Rules that always hold
Learning
- A dragon uses the first method on its level's list that reproduces every example that it has accepted, with each digit and each borrow.
- A dragon never accepts a wrong example. That comes back with the faulty column marked, and the dragon's method stays as it was. The advice is true of that column, and can be followed on the slate.
- While a column is marked on the slate, the advice on it is shown too.
- A dragon never forgets an example, even one whose card is rubbed out, so a muddle that's been cured or skipped never comes back.
- Rubbing out removes just the card that was chosen, and never a cure.
- A child is only told that a card can be brought back if they can do that from the page.
- Every muddle can be cured, and a right example within its level that the dragon would have got wrong always cures it.
- A dragon never accepts, attempts or suggests a problem above its level, and can always be fully grown within it. Every clue can be followed within the level.
- A dragon takes its child's level when it hatches, and keeps that for good. Changing a child's level changes no dragon.
- The last method on the list gets every problem right.
- The steps that a child watches are the working that's marked.
- A child is only told of a cure that has been saved, and the trail and the notebook name just those muddles as cured.

Who may do what
- Only a dragon's own child can teach it. Not even a tutor can.
- Only a dragon's own child can rub out its cards. Not even a tutor can.
- Only that child and the tutors see a dragon, its examples and its homework answers. One child can't tell what another is called, or whether they've hatched an egg, or how many.
- Only a tutor can set, change or remove homework. Everyone who is signed in can read the problems.
- Only a tutor sees the class.
- Only a tutor sets a level, and no child can tell another's.
- Only a tutor can leave a note for a child, and no other child sees it.
- A visitor who isn't signed in sees nothing but the way in.
- Nobody gets an account unless a tutor invited them, apart from the admin that the server is started with.
- No child is ever shown another child's name or address, or can tell that they have a namesake.
- A sign-in that's more than two hours old can't see or change anything.
- By a minute after a sign-in ends, an open page shows nothing of anyone's name, work or typing, whatever the network has done.
- No earlier sign-in, or copy of one, works after a change of password.

## Other rules
- A server is one class. An admin may add more tutors, and each of them sees every dragon.
- Each child signs in with an email address of their own, which may be a grown-up's, and a password. Brothers and sisters each need an address. A tutor who could hand out passwords could also teach a child's dragon, so forgotten ones are reset by mail.
- The way in says that a tutor has to invite you. A call to join is refused and mails nothing. Accounts from when anyone could join still work.
- An invitation names Teach the Little Dragon, and says what it is. The class screen reads "Invited" for a child until they've chosen a password.
- Two names match if they're the same, ignoring capitals and spaces at either end. Matching names are allowed.
- Where children on the class screen have matching names, a tutor sees each one's whole email address with the name: in the class table, among the dragons by method, on the notebook and on the note's form. Anyone else is shown by name alone. Invited children count as namesakes, and tutors and disabled children don't.
- Every sign-in, a tutor's too, ends two hours after it began, whether it's in use or not. A page that's open then hides the work within a minute, and asks for a sign-in. If the same person signs in there, their slate or unsaved sheet or note is as they left it. Anyone else sees none of it.
- Whoever changes their password carries on with a new sign-in, and a new two hours.
- The page keeps a sign-in's time itself too, so it hides the work even if it's offline or in the background. If a sign-in is ended early from elsewhere, as by a change of password, a page only learns that from the server, and until then goes by the two hours.
- Notices are hidden with the work, since they may quote what was typed, and come back with it. The screens for a forgotten password are hidden too, if they were opened with a sign-in.
- A page shows no work until it has heard how long its sign-in has left. If it can't find out, it shows the way in with "This page can't reach the server.", and carries on by itself once it can. If its script is lost, it only offers a reload.
- At every width, the screens for hatching and teaching say "Not Ann? Sign out" near the top, with the child's own name. A name that doesn't fit there is cut short.
- The top bar, with the whole of "Sign out", fits at every width from 320 pixels up. So do "Rub out" and its question.
- While a dragon works a problem, the whole sum, the latest words, Close and the button to go on are in sight together, in any window from 667 × 375 up. In a short one the words are beside the sum, and earlier ones may have to be scrolled back to.
- Numbers are whole, and the bigger goes on top. They go from 0 to 99 at the level "2 digits", to 999 at "3 digits" and to 9999 at "4 digits".
- A tutor chooses a child's level when inviting them, and can change it in the class table, even before they've accepted or hatched. It's 4 digits unless chosen, as it is for children and dragons from before there were levels. Inviting someone again gives them the level on the form, as it does the name.
- A dragon's screen and notebook show its level. For a number above that, the slate says how big numbers may be, and allows neither teaching nor letting it try. Such an example is refused, right or wrong, and nothing is saved or counted.
- Borrows are part of the working. A right answer with a missing or needless borrow is wrong, whether a child or a dragon wrote it. Borrowing is by regrouping, where the top digit to the left goes down by one.
- Only the first faulty column is marked, counting from the ones, and the right digit isn't given away. Zeros at the front of an answer may be left blank.
- The mark and the advice stay until the child changes the problem or teaches it again. A clue that's asked for meanwhile shows in a bubble of its own, headed "A clue about my own muddle". After a change of problem the clue stays, and if there's none, the dragon sends them to the notebook instead.
- The methods, in order: adds; takes the smaller digit from the larger; always borrows; stops when the bottom number runs out; borrows only once; gets 0 when it takes away 0; turns a 0 that lends into 9 without borrowing; and the right way.
- A 2-digit dragon's list leaves out One and Done (borrows only once) and Magic Nine (turns a 0 into 9), so it has five muddles. Progress, the trail, the dragon's size and the notebook go by its own list.
- A muddle that an earlier example rules out is skipped, and counts as beaten. A child's notebook only names the muddles that are beaten, but that's a game and not a secret.
- Homework is never handed in, and has no due date. Every dragon's answers come from the method that it has now. A sheet has 1 to 20 problems.
- A sheet is set for the whole class. A dragon does just the problems within its level, in their order, and only those are shown with it, watched and scored, for the child and the tutor alike. A sheet with none is left out for that dragon.
- The editor and the list of sheets say, for each level, how many problems it gets, and which of its muddles they fail to catch.
- "Suggest problems" has problems within the chosen level that between them catch all of its muddles. It adds those that the sheet lacks in a fixed order, until the sheet is full. So a sheet that runs out of room may still miss a muddle, and the editor then names it.
- A child may teach a homework problem itself, since they still have to work it out.
- Letting a dragon try a problem teaches it nothing, and isn't saved. Nor is asking for a clue, or repeating an example that it has accepted.
- What's on the slate outlasts a link or a reload in that tab, though its mark doesn't. A tutor's unsaved sheet or note is kept on the device too. Signing out erases them all, and so does someone else signing in.
- A reload erases unsaved work once the sign-in has ended, so that none stays on a shared device.
- A dragon holds 200 examples, counting those that are rubbed out, and after that only takes one that cures it. So rubbing out makes no room. If any are rubbed out, it then says that it still remembers them. Its notebook keeps the latest 30 that were sent back, and counts them all.
- In a child's own notebook, for any of their dragons, each "Nothing new" card has a "Rub out" button, which asks first and names the problem. The page only teaches their newest dragon, so for any other the question says "Pip will still remember it, but you can't get this card back." The card then goes, for the tutors too, and the others keep their order. The dragon's method and homework answers stay as they were.
- Every count of accepted examples leaves out those that are rubbed out. With the accepted cards, the notebook says how many those are, as in "2 rubbed out", unless none is.
- A call to rub out a cure, an example that was sent back or one that was never taught is refused. One for a card that's already gone changes nothing, and shows no error.
- Teaching the same dragon a rubbed-out example again, worked rightly, brings its card back in its old place and with its old time, even if the dragon holds 200. The dragon says so. Neither that nor rubbing out is a try, and neither changes "Stuck for" or "Last active".
- A child may hatch a new egg once their newest dragon is fully grown, or while its level differs from theirs, up to 25 in all. They may carry on with it instead. The class screen shows each child's newest, and the notebook keeps the rest, each with its own level.
- A child who has had 25 dragons gets no more eggs, even when their level changes. They go on with their last dragon, at its own level.
- The class table's Level column sorts by the child's level, and also shows the dragon's where that differs. It reads "Ready to move up" for a child at 2 or 3 digits whose newest dragon is at that level and fully grown. Nobody moves up automatically.
- A child "may need help" after three examples, right or wrong, with no cure since. Repeating an accepted one isn't being stuck, so it doesn't count. One that there's no room for does, though it doesn't change "Last active".
- A child whose newest dragon is fully grown is never "stuck", and isn't counted under "May need help".
- A child has one note from the tutors at a time, which stays until a tutor changes or clears it.
- An account may make 20 calls a second, after a burst of 100. The rest are refused, and nothing is saved for them.
- A child who is disabled or made a tutor leaves the class screen and can't teach or rub out. Their dragons are kept.
