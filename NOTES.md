# Notes

## Open questions
- **Is there more than one class?** The brief says "the tutor", so a server is one class. An admin may add more tutors, and each of them sees every dragon.
- **How do children sign in?** With an email address, which may be a grown-up's, and a password. A tutor who could hand out passwords could also teach a child's dragon, so forgotten ones are reset by mail. Brothers and sisters each need an address.
- **May a child teach a homework problem itself?** Yes. They still have to work it out, and the brief doesn't forbid it.

## Rules that always hold
Learning
- A dragon uses the first method on the list that reproduces every example that it has accepted, with each digit and each borrow.
- A dragon never accepts a wrong example. That comes back with the faulty column marked, and the dragon's method stays as it was.
- A dragon never forgets an example, so a muddle that's been cured never comes back.
- Every muddle can be cured, and a right example that the dragon would have got wrong always cures it.
- The last method on the list gets every problem right.

Who may do what
- Only a dragon's own child can teach it. Not even a tutor can.
- Only that child and the tutors see a dragon, its examples and its homework answers.
- Only a tutor can set, change or remove homework. Everyone who is signed in can read the problems.
- Only a tutor sees the class.
- Only a tutor can leave a note for a child, and no other child sees it.
- A visitor who isn't signed in sees nothing but the way in.
