# Reviews

Five of the six bugs below have since been fixed. The owner has ruled that the sixth, on "Suggest problems", stays as it is, and has settled the questions on room and on a grown dragon's child. NOTES.md has those rules.

## 2027-01-09, at 7ad9388

### What I tried
- **The built server,** with 36 children at once, across the three levels. Their 16,200 random lessons and rubbings out filled every dragon, and agreed with a model written apart from the code. Nothing was lost at a kill. Another child, a visitor and numbers out of range were refused. A second server waited for the data, and one whose log was cut short wouldn't start.
- **The page,** in scenes and in Chromium: double clicks, random steps, odd text, 100 full sheets, 25 dragons, two tutors on one sheet, late and lost replies, signing out offline or in another tab, and what the next person sees once a sign-in ends.

I found no wrong marking or learning, and no reply that gives away another child's work.

### Bugs, worst first
**1. "Rub out" promises a way back that an earlier dragon doesn't have.**
- Input: as in the ticket's case 6, Cy grows Pip with 6 − 2, 9 − 4, 52 − 17, 58 − 23, 47 − 5 and 57 − 20, hatches Zog, and teaches Zog 6 − 2 and 9 − 4. In Pip's notebook he presses "Rub out" on 9 − 4. It says "Pip will still remember it. Teach it again to bring the card back." He agrees, goes to Teach, and teaches 9 − 4 = 5.
- Right: he can get the card back, or isn't told that he can. NOTES.md lets him rub out for any of his dragons, and says that teaching the example again brings its card back.
- Seen: the only dragon that he can teach is Zog, who says "You've shown me that one before". Pip's notebook stays at "1 rubbed out", and no screen can restore the card. It's the same for an unfinished dragon that was left at a change of level. Only a hand-made call to teach dragon 1 brought it back.

**2. A page that loses the network just after it opens doesn't hide the work when the sign-in ends.**
- Input: a tutor loads /class, one request is lost, and the network drops before that's sent again. In a scene: `tab.set_network(:lost_request(1), only: "/_calls/account/time_left")`, `tab.visit("/class")`, `tab.set_network(:offline)`, and then wait.
- Right: only the sign-in shows by a minute after the two hours. NOTES.md says that the page "hides the work even if it's offline".
- Seen: after three hours the class was still on the screen, for whoever picks up the device. It went once the network was back. A child's Teach screen stays up in the same way.

**3. A child's name stays on the screen after a tutor's sign-in ends, if the server is out of reach.**
- Input: on People, a tutor types "Annabel Smith" and an address in the invitation, and reloads. A notice quotes the name, and they don't dismiss it. The device is offline, or the server is down, when their two hours end.
- Right: only the sign-in shows. NOTES.md says that a visitor sees nothing but the way in, and that no child is ever shown another's name.
- Seen: under the sign-in form, the notice still reads "You had typed: “Annabel Smith”". It does so even if the tutor had moved on to Class. It goes once the server is reached.

### For the owner to decide
- **Should a child with a grown dragon ever "need help"?** Ann grows Pip with 5403 − 107 alone, and then gets 52 − 17 wrong ten times. Her row has 10 sent back and no "Stuck for", and "May need help" is 0. A test expects that of grown dragons, but NOTES.md's rule of three tries has no such exception.
- **Should inviting a second child at one address ask first?** Invite Ann at 2 digits as parent@example.com, and then her brother Cy there before she accepts. Ann's name and level are replaced by Cy's with no warning, and she's off the list. NOTES.md allows it, but brothers and sisters make it an easy slip.
- **Should a grown 25th dragon still show "New egg"?** It does. The child chooses a color and a name, and only then hears that there are no eggs left.
- **Should an unsaved note outlast a tutor's role?** A tutor who is made a child while typing one is still shown "A note for ann" and their text, under "This page is only for tutors."
- **NOTES.md's open question on room** still stands. A dragon that holds 200 takes no new example but a cure, however many are rubbed out.

## 2027-01-09, a second look, at 3ca934f
The code hasn't changed since the review above, so its three bugs still stand.

### What I tried
- **Accounts and mail, on the built server:** odd addresses, inviting one that's taken or outranks the tutor, two admins demoting each other at once, a changed ADMIN_EMAIL, and a mail relay that refuses an address or is down across a kill.
- **Running it:** plain HTTP under a local name, and an upgrade from a real build of 53cb20b with a child's page open. Going back to that build was refused, since it would lose data. `stet release` passed, but this machine lacks the tools for `--verify` and `stet deploy docker`, so backups are untried.
- **The page, in Chromium:** sorting and searching a class of 30, three tutor's tabs while all 30 teach, Back after signing out, dark mode, short screens, and typing on the slate while a reply is slow.
- **The page, in scenes:** nearly full sheets, odd numbers, notes that are edited during a save, and changes of level that are late, lost or repeated.

I found no wrong marking, no saved work lost, and nothing more that gives away a child's work. The three new bugs are all small, and on the page.

### Bugs, worst first
**1. On a phone that's held sideways, a child can't see the sum that their dragon is working.**
- Input: in a window of 844 × 390 or 667 × 375, Ann types 52 − 17 and presses "Let Pip try it". Watching a homework problem opens the same dialog.
- Right: she sees the sum as it's worked. SPEC.md has the dragon do problems "digit by digit", and README.md says that each screen fits.
- Seen: the dialog opens scrolled to its foot, with one line of words, a blank space and "Next column". The sum, the dragon, the title and Close are all off the top. If she scrolls up to the sum, the button is out of sight. At 1024 × 500 the top of the sum is cut off. Upright phones are fine.

**2. "Suggest problems" can fill a sheet and leave a muddle uncaught, though there was room to catch it.**
- Input: a tutor edits a sheet of these 15: 95 − 41, 52 − 17, 58 − 23, 345 − 21, 432 − 156, 57 − 20, 64 − 38, 81 − 46, 97 − 52, 756 − 42, 843 − 267, 915 − 478, 689 − 340, 72 − 35 and 534 − 129. The editor says that at 4 digits only Magic Nine would get full marks. They press "Suggest problems" for 4 digits.
- Right: Magic Nine is then caught. NOTES.md says that the problems "catch all of its muddles, as far as the sheet has room". There was room for five, and adding 602 − 238 alone does it.
- Seen: it adds five problems, and none catches a 4-digit muddle that wasn't caught already. The sheet is full, and the warning about Magic Nine stays.

**3. Asking for a clue takes away the advice on a wrong example.**
- Input: Ann teaches a new dragon 52 − 17 = 45. The ones are marked, and Pip says "The ones column doesn't have enough on top. Try its Borrow button!" She presses "Clue".
- Right: the advice is still there. NOTES.md says "The mark and the advice stay until the child changes the problem or teaches it again."
- Seen: the ones stay red, but the advice is gone. Pip now says "Here's my way. When I see two digits in a column, I add them up.", which a stuck child could take as the reason for the mark.

### For the owner to decide
- **Should a tutor be told when an invitation can't work?** If the relay refuses the address, only the server's log says so. If an invited child is disabled and enabled again, their link is dead, and "Get a new link" mails nothing. Either way the row still reads "Invited". In the second case, inviting them again mends it.
- **Should the slate take typing while an example is on its way?** With a reply that takes 3 seconds, it looks frozen. A child who types 352 − 117 meanwhile is left with only the 117, and "The form was busy, so it didn't take what you typed: “352”". A press on Borrow is dropped with no notice. A digit that's put right meanwhile appears along with the mark that says it's wrong.
- **Should children whose names only look the same get an address too?** Among the dragons by method, Alexandra Smith and Alexandra Jones both read "Alexand…". "Sam Lee" with one space and with two look alike, and neither gets an address. NOTES.md's rule on matching names allows both.
- **Should the class table's Homework column sort by the share that's right?** It goes by the count, so with mixed levels "5 of 5" ranks below "6 of 11".
- **Should searching the class for a level find just that level?** "3 digits" also finds children at 2 and 4 digits who have a 3 elsewhere in their row.
