# Reviews

## 2027-01-09, at 7ad9388

### What I tried
- **The built server,** with 36 children at once, across the three levels. Their 16,200 random lessons and rubbings out filled every dragon, and agreed with a model written apart from the code. Nothing was lost at a kill. Another child, a visitor and numbers out of range were refused. A second server waited for the data, and one whose log was cut short wouldn't start.
- **The page,** in scenes and in Chromium: double clicks, random steps, odd text, 100 full sheets, 25 dragons, two tutors on one sheet, late and lost replies, signing out offline or in another tab, and what the next person sees once a sign-in ends.

I found no wrong marking or learning, and no reply that gives away another child's work.

### Bugs, worst first
**1. "Rub out" promises a way back that an earlier dragon doesn't have.**
- Input: as in the ticket's case 6, Cy grows Pip with 6 − 2, 9 − 4, 52 − 17, 58 − 23, 47 − 5 and 57 − 20, hatches Zog, and teaches Zog 6 − 2 and 9 − 4. In Pip's notebook he presses "Rub out" on 9 − 4. It says "Pip will still remember it. Teach it again to bring the card back." He agrees, goes to Teach, and teaches 9 − 4 = 5.
- Right: he can get the card back, or isn't told that he can. NOTES.md lets him rub out for any of his dragons, and says that teaching the example again brings its card back.
- Seen: the only dragon that he can teach is Zog, who says "You've shown me that one before". Pip's notebook stays at "1 rubbed out", and no screen can restore the card. It's the same for an unfinished dragon that was left at a change of level. Only a hand-made call to teach dragon 1 brought it back.

**2. A page that loses the network just after it opens doesn't hide the work when the sign-in ends.**
- Input: a tutor loads /class, one request is lost, and the network drops before that's sent again. In a scene: `tab.set_network(:lost_request(1), only: "/_calls/account/time_left")`, `tab.visit("/class")`, `tab.set_network(:offline)`, and then wait.
- Right: only the sign-in shows by a minute after the two hours. NOTES.md says that the page "hides the work even if it's offline".
- Seen: after three hours the class was still on the screen, for whoever picks up the device. It went once the network was back. A child's Teach screen stays up in the same way.

**3. A child's name stays on the screen after a tutor's sign-in ends, if the server is out of reach.**
- Input: on People, a tutor types "Annabel Smith" and an address in the invitation, and reloads. A notice quotes the name, and they don't dismiss it. The device is offline, or the server is down, when their two hours end.
- Right: only the sign-in shows. NOTES.md says that a visitor sees nothing but the way in, and that no child is ever shown another's name.
- Seen: under the sign-in form, the notice still reads "You had typed: “Annabel Smith”". It does so even if the tutor had moved on to Class. It goes once the server is reached.

### For the owner to decide
- **Should a child with a grown dragon ever "need help"?** Ann grows Pip with 5403 − 107 alone, and then gets 52 − 17 wrong ten times. Her row has 10 sent back and no "Stuck for", and "May need help" is 0. A test expects that of grown dragons, but NOTES.md's rule of three tries has no such exception.
- **Should inviting a second child at one address ask first?** Invite Ann at 2 digits as parent@example.com, and then her brother Cy there before she accepts. Ann's name and level are replaced by Cy's with no warning, and she's off the list. NOTES.md allows it, but brothers and sisters make it an easy slip.
- **Should a grown 25th dragon still show "New egg"?** It does. The child chooses a color and a name, and only then hears that there are no eggs left.
- **Should an unsaved note outlast a tutor's role?** A tutor who is made a child while typing one is still shown "A note for ann" and their text, under "This page is only for tutors."
- **NOTES.md's open question on room** still stands. A dragon that holds 200 takes no new example but a cure, however many are rubbed out.
