# Teach the Little Dragon

This is a web game in which children practice column subtraction by teaching it to a dragon, while their tutor follows along.

A dragon adopts the first method on a short list that fits the worked examples it has been given. Seven of the eight methods are *muddles*, such as always taking the smaller digit from the larger. The child watches the dragon do its homework digit by digit, and looks for an example that it would get wrong, since teaching it that one cures the muddle. There are clues for a child who's stuck. A dragon with no muddle left is fully grown.

Each example gets a card in the dragon's notebook, and the child can rub out the cards that taught it nothing new. The tutor sets the homework, sees who may need help, and can leave a child a note. They also give each child a level of 2, 3 or 4 digits. A 2-digit dragon only meets five of the muddles.

## Trying it
You need Stet, and Node 22.15 or later. Start the server in this folder, and it will save its data in data/.

    ADMIN_EMAIL=you@example.com ADMIN_PASSWORD='a long password' stet run

1. Open http://127.0.0.1:8080, and sign in with that address and password. You're the tutor.
2. Go to **Homework**, and press **Set homework**. Give it the title "Week 1", and press **Suggest problems** and then **Save**.
3. Go to **People**, enter the name "Ann" and the email "ann@example.com", and press **Invite**. The server prints the mail instead of sending it. Its link begins with `http://127.0.0.1:8080/reset#`.
4. Open that link in a private window, where you'll be Ann. Enter "another long one", and press **Set password** and then **Sign in with it**. Sign in as ann@example.com.
5. Name the dragon "Pip", and press **Hatch my egg**. Pip adds the digits in each column, so its homework reads "0 of 6 right".
6. Make up the problem 6 − 2, write 4 under the line, and press **Teach Pip**. Pip says "Oh! That little line means take away, not add!" That's Ann's first cure, and the homework now reads "3 of 6 right".
7. In the tutor's window, go to **Class**. Ann's row shows that Pip's method is now Flip-Flop, with "3 of 6" for homework and 1 example accepted. Press her name to open the notebook, which has the card "Cured Plus Muddle" and suggests 52 − 17 as the next cure.

Nobody can create their own account, so every child comes in as Ann did. Tutors can also disable a child. Admins, like the one you signed in as, are tutors who can also give roles, and demote or disable each other.

## Limits
A child can have 25 dragons. A dragon holds 200 examples, and after that only takes one that cures it. Every sign-in ends after two hours, since a classroom's devices are shared. An account can make 20 calls a second, after a burst of 100, and the rest are refused and save nothing.

You may also run into these:
- A second invitation to an address that hasn't accepted replaces the first one's name and level, with no warning. So brothers and sisters each need an address.
- An invited child who is disabled and then enabled has to be invited again.
- A grown 25th dragon still shows "New egg". The child only hears that there are none left when they try to hatch one.
- A tutor who is made a child still sees their own unsaved note.
- A tutor sees an address beside children's names that match, but not beside names that only look alike, such as "Sam Lee" with one space and with two.
- The class table's Homework column sorts by the count, so "5 of 5" ranks below "6 of 11". A search there for "3 digits" can find children at other levels.

## What's proved
`stet prove` shows the following of the server and the arithmetic, for every problem up to 9999 and any run of examples.

**Marking.** Within a dragon's level, every wrong example is sent back and teaches nothing, and no right one is sent back. The marked column is the first that's wrong, and the reason that's given is true of it. If the example fits on the slate, so do that column and any Borrow button that it needs.

**Learning.** A dragon's method is the first on its level's list that reproduces every example it has accepted, with each digit and borrow. A right example within its level that it would have got wrong always cures it. Any other right one there is accepted, unless it's a repeat or the dragon is full. Each muddle makes the mistake that NOTES.md describes, and never comes back once it's cured. The last method gets every problem right. The problem for a muddle's last clue is within the dragon's level and always cures it, so any dragon can be fully grown.

**Levels and eggs.** A child can hatch an egg just when they have no dragon, or their newest is grown or at another level, up to 25 in all. The dragon takes its child's level, and no call changes that afterwards. An example above it is refused, right or wrong, and nothing is saved or counted. A level's list leaves out only muddles that get all of its problems right.

**Rubbing out.** A child can always rub out an example that their own dragon accepted and that cured nothing, even if its card has gone already. Any other call to rub out is refused, and saves nothing. Rubbing out takes just that card, and teaching the same dragon the example again brings it back. Neither changes anything else about any dragon.

**Homework.** The steps of a dragon's working have the same digits and borrows as the answer that's marked, and show its own muddle in the column that's wrong. Given a level, the homework keeps to the problems within it, and a score counts just those that are worked rightly. The lists of muddles that problems catch and miss are exact. A level's suggested problems are within it, and together catch all of its muddles.

**What's saved and sent.** A child is only told of a cure that's saved. When the server accepts an egg, a level, a sheet or a note, it saves what was asked for or what it replies, and changes no other. A child and a tutor can always read that child's notebook, and are sent the saved dragon's level, method, cures, counts and remaining cards, in order. Every example since the last cure counts as a try, unless it repeats an accepted one or is above the level. Given a list of names, the server finds just those that match another.

**Who may do what.** A child can teach any dragon of their own, and nobody else can change it. No call makes a dragon forget an example, or rubs out a cure. Only a tutor can change homework, a note or a level. A call to join is always refused, and the compiler checks that only an invitation or the first admin's setup adds an account with a password.

**Privacy.** Another child's name, level, note and dragons make no difference to the reply or the refusal that a child gets. That covers reading a name, a level, a dragon, a notebook, a note and the homework, and hatching, teaching and rubbing out. One function opens a saved dragon, note or level for a caller, and does so just for its own child and for tutors. The compiler checks that no other code opens one, apart from the store's rules.

**On the page.** A few claims are in the page's own code, and need `stet prove site`. They show that the slate only reads a problem within its level, and that any problem of the kind that a second clue names cures that muddle, as the last clue's does. That leaves out Plus Muddle's second clue, "almost any subtraction".

### Where the proofs stop
The proofs trust Stet's libraries to say who is calling, to refuse a child an export that takes `Staff`, to send a reply as it was returned, and to write a change to disk before replying. They're about this build's changes, and not rows that another build saved. The privacy proof leaves out the calls for accounts, and says nothing of timing.

They're about calls that return, though marking, working a problem, and a dragon's lesson, rubbing out and summary are also proved not to panic, unless a count overflows 64 bits. The claims on a dragon's steps and clues restate its words as arithmetic, and only a reader can tell that the two agree.

Some rules are checked as the program runs instead. These are the age of a sign-in, the rate of calls, that only a tutor sets someone else's name, and the limits on numbers, names, notes and sheets. A saved example is checked to be right and within its level as it's read, and another build's dragons are checked to be numbered with no gaps.

## What's only tested
`stet test --thorough --scripts` covers the rest, mostly with scenes that open the real page against the real server. Some of them need Chromium, and the scripts in test/ need Python. Without `--thorough` the scripts get a development build, which prints its mail, so test/no_mail.py fails.

All that the page draws, says and sends is only tested, including which dragon, level and problem a screen picks. So are the keeping of unsaved work, the hiding of an open page when its sign-in ends, even offline, and its return at the next sign-in, after Back or Forward too. Tests also show that each screen, its top bar and its dialogs fit from 320 pixels wide. In windows from 667 × 375 up, they show that the sum that a dragon is working, its latest words and the buttons are in sight together, though earlier words may scroll away.

On the server, accounts, invitations, mail and changes of password are only tested. So are who sees the class and who is listed in it, which names count as matching and whose address goes with each, and the names and the list of dragons in a notebook. Only tests show that an invitation saves its level, and that a tutor's edits are accepted as they were typed and don't overwrite another's.

Other tests compare the running server with a plain model, and put it through lost replies, crashes and several devices at once. They try every route for a leak of another child's data. They also start it on what earlier builds saved, whose children and dragons are at 4 digits if they had no level.

## Finding your way
share/ has the arithmetic that the server and the page both use, beginning with subtraction.stet and methods.stet. The server is in src/, where dragon.stet and its parts in dragon/ say how a dragon learns, state.stet says what's saved, and access.stet says who may see it. The page starts in site/src/app.stet. NOTES.md has the rules, and AGENTS.md says how to make a change.

While you work, `stet run --watch` serves the page with each edit at port 8081. A printed link still has 8080, so change that before you open it.

The page uses Stet's look, data table, dialogs, tabs, toasts, avatars and icons. It leaves out extra/sortable, since the order of a sheet's problems changes nothing, tooltips, which a child on a tablet can't hover for, and menus, since every choice fits on the screen or in a plain select. Sums are drawn by hand, since they aren't tables of records.

## Putting it online
Stet's support for pages is experimental. Run `stet release`, copy everything in out/ to the server, and start out/main there with the settings below. If that's another kind of machine, add a target such as `--target x86_64-linux-gnu`. For a hosting service, add `--verify` and then run `stet deploy docker`, which writes a Dockerfile.

| Setting | What it does |
|-|-|
| ADMIN_EMAIL, ADMIN_PASSWORD | These add the first admin, and nobody can get in without them. Use your own address, since its mail can reset the password. If no admin can sign in, a new address adds another. |
| SMTP, SMTP_LOGIN | SMTP is the mail relay's HOST:PORT, or `log` to print each mail. SMTP_LOGIN is user:password@HOST, if the relay needs one. Without mail, nobody can be invited or reset a password. |
| MAIL_FROM, SITE_URL | These are the sender's address, and where a mail's link leads. |
| HOST, PORT | HOST=0.0.0.0 serves other machines. PORT is 8080 unless you set it. |
| HOSTS | This lists the names that people call the server by, separated by commas, such as dragon.example.com. It refuses any other, apart from an address or a local name such as localhost. |
| STET_BEHIND_PROXY | Set this to `https` if a proxy in front handles TLS. With no proxy, set it to `none`, and passwords and cookies then travel unencrypted. |
| DATA, DATA_THERE | DATA is the folder that it saves in, which has to be on a disk that lasts. After the first start, set DATA_THERE=1, so that it won't start empty if that disk is missing. |

Back the data up with `out/backup --from FOLDER --to NEW_FOLDER`, and never with cp. `stet deploy docker` and `stet deploy backup` both write that program.
