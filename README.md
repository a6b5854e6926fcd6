# A Key for Everyone

An a cappella group's song book. Arrangers write down each part's lowest and highest notes, singers find their own ranges on a piano that plays, and the director assigns the parts. Each song then shows the shifts that suit everyone, and suggests the smallest. If there's none, it names the parts that pull apart, and offers the director changes of cast that would help. On any song she can also have a whole cast proposed, keeping some parts as they are and leaving some singers out.

On a ready song, a director can choose any shift that suits everyone, and the group is then told that key in place of the suggestion. If it stops suiting someone, it's set aside until it does again, and every screen says so.

If an arranger rewrites a song higher or lower, its chosen shift moves the other way, so the group keeps the same notes. **Move all the parts in one correction,** each by the same amount. Any other correction leaves the shift alone, even if several add up to a rewrite, and a director then has to choose again.

    ADMIN_EMAIL=you@example.com ADMIN_PASSWORD=a-long-password stet run --watch

Open http://127.0.0.1:8081, sign in with those as the director, and invite the group under People. Until mail is set up, each invitation's link is printed in the terminal. The server also starts with no settings, but nobody can sign in until it has a director.

An invitation that the mail relay refuses is reported only in the server's log, by a line that says "the mail was refused" and doesn't give the address. People goes on showing that person as invited, so if her mail doesn't come, check the address there.

Any director can demote or disable another, and every director's invitation that's still waiting then becomes a singer's. People first names those invitations, and the directors who will remain. **Read that list.** If she has already opened a second account, it stays a director's, and you have to remove it by hand.

People's names have to differ, and so do those of a song's parts. Case, extra spaces and how an accented letter was typed don't count as differences. Other look-alikes aren't caught, such as a Cyrillic "а" for a Latin "a", or an invisible character. Case follows Unicode's default rules, so the Turkish "IŞIK" and "Işık" count as different.

`stet prove --thorough` and `stet test --thorough --scripts` check it. The tests and `--watch` need Node 22.15 or later, and some tests need Chromium.

## What's proved
The proofs take Stet's store at its word, and say nothing of a call that panics. They cover the server's answers and the functions in share/. What the page passes to those, and how it shows their answers, is only tested.

**Keys, from the saved data** (src/book.stet and src/book_spec.stet). These are about shifts. The name of a key, such as "B major", is only tested, and so is giving each song its title and each singer her name. The first three hold alike for a song's own screen, the table of contents and My parts.
- The suggested shift keeps in range every assigned singer who has saved a range. No smaller shift does, and nor does an equally small one that's lower. There's a suggestion whenever any shift works.
- A song is to be sung at its chosen shift if that keeps those singers in range, and otherwise at the suggested one. So the three screens are never given different shifts for the same saved data. The contents give none until one is chosen, or one of the song's singers has a range.
- A song has no key exactly when no shift works. Otherwise it needs singers if a part is empty, or else needs ranges if a singer has none, or else is ready. So each singer of a ready song is singing this year, and can reach every note of her part at the shift that she's told.
- A song's own screen gets every part, and each part has just its assigned singers, once each, with their saved ranges.
- The contents have every song, and My parts has just the reader's parts. The "Your part" column of the contents, and the nearest miss under My parts, are only tested.

**What's said about a song's parts and singers** (share/):
- The count of singers who are out of range at a shift is exact. The parts that are named as empty, and the singers who are named as having no range, are just the right ones. Listing any names in the contents is only tested, and so is naming whom a chosen key wouldn't suit.
- If there's no key, one part is found to pull up and another down, or else a part is found that no shift suits by itself. If there's a key, no part is blamed.
- At the nearest miss, no singer is out by more than it says, and no shift asks less. Any other that asks as little is further from the written key.
- Advice never empties a part, and only moves available singers who have a range, each once. It brings back a key or fills a part, and the song then has the status and the shift that it promised. That no helpful move is missed, and that the best come first, is only tested.

**A proposed cast** (share/proposal.stet and share/proposal_spec.stet). These hold for the singers and the choices that the page passes in. Gathering this year's singers, remembering the director's choices, and refusing her first press after a proposal has changed under her are only tested.
- A proposal respects those choices, leaves singers with no range as they are, fills every open part, and puts nobody out of range at the shift that it gives. No other such cast lets more people sing.
- The cast comes from a library that isn't proved, so the rule above is checked on every call. The page would show an error in place of a bad cast, and that this never happens is only tested.
- She's told that no cast works only if none does. She's told that the kept parts have no key only if no cast with those choices has one.
- When she's told how many open parts can be filled at best, no cast fills more. That some cast fills as many is only tested.
- A proposal gives the song's chosen shift exactly when its cast can sing that. Otherwise, that it gives the smallest shift is only tested.
- Which of the largest casts is proposed is only tested: that it moves the fewest singers, has the most even parts, is nearest the written key, and suits the voices best. So are the status that it shows, and its reasons why people wouldn't sing.

**Every change that the server can make** (src/state.stet):
- Nobody but a singer herself changes her range. That goes by who is signed in, so package.stet forbids the calls with which a director could set her password or her address.
- Nobody is given a name that another account has, and nobody but its owner changes an account's name to a different one. So inviting someone can't put her in another's place. Telling when two names are the same (src/naming.stet) is only tested.
- Only arrangers and directors change songs, and only a director or whoever added a song deletes it.
- Only a director chooses or clears a song's key, though it goes with the song if that's deleted. An arranger can only move a chosen shift by rewriting the song.
- Whoever rewrites a song, the parts that stay keep the notes that were chosen for them.
- Only a director says who sings this year, or changes who sings a part, except that removing a part frees its singers.
- Every assignment is always of one of this year's singers, to a part that exists. So nobody is left on a part that's removed, and a singer who leaves keeps no parts. Rows that another release saved are checked when the server starts.

**Particular changes:**
- Placing a singer is accepted exactly when a director asks, the singer is on this year's list, the song and the part exist, and she's where the director last saw her. It puts her on the part, and moves nobody else.
- Clearing a song's key is accepted exactly when a director asks, and the choice is still the one that she saw. To choose one, the song also has to be ready, and the shift has to suit everyone. The choice is then as she asked, and nothing else in the book changes, whether a cast, a range, the arrangement or another song.
- If the server accepts a rewrite, a choice of key from a screen that hasn't seen it is refused. Any other correction leaves the choice as it was. Refusing a rewrite just when the shift would pass six octaves is only tested.
- If the server accepts advice, it makes each of its moves, and moves nobody else.
- If the server accepts a proposal, a director sent it, and the song's parts, written key, chosen shift and cast were still those that she saw. The song then has exactly the proposed cast, and no other song's cast changes.
- After advice or a proposal, the song has the status and shift that were shown. That's checked on every call, and the change is refused otherwise.
- When a singer saves her range, the server answers with the one that the keys will be worked out from.
- Disabling an account, or withdrawing an invitation, takes that person off this year's list.

It's only tested that a range or a song is saved as it was entered. Apart from placing a singer and choosing or clearing a key, it's also only tested that a change which should be accepted is. So are signing in, giving roles, and what removing a director does to the waiting invitations.

**A secret** (src/privacy.stet): if someone isn't singing this year, her range makes no difference to what anyone else gets for a song, the contents, My parts, this year's list or their own range, refusals included. For the other routes, and the list of those who aren't singing, that's only tested. A director may put her back on the list without asking, and the group then sees her range.

## What isn't proved
- **Checked on every change:** no disabled or withdrawn account is on this year's list, and only a director sets someone else's name. A range that's upside down is refused as it comes in.
- **Tested:** that a visitor sees nothing, who can see email addresses, that a song's parts have different names, the question that People asks, which notes sound, the order of lists, and the screens' words, marks, figures and bars. So are unsaved drafts, using it with no mouse, old screens, lost replies, restarts and crashes.
  - src/season.tests makes random changes to songs, parts, people, casts and chosen keys, and rewrites songs. After each, it compares every song, and each singer's contents and parts, with a model that tries every shift.
  - share/advice.tests compares the advice for drawn casts with a model that tries every move and swap.
  - share/proposal.tests compares the proposals for drawn songs of up to three parts and six singers with a model that tries every cast. For groups of 16, it tries every move and swap.
  - src/proposing.tests keeps a proposal open through drawn choices and other people's changes, and presses Apply. It compares the dialog with the choices that haven't been taken back, and each press with a model of when one is refused.
  - test/large_cast.py has the built page propose casts for 60 singers and 24 parts in Chromium, and fails if one takes two seconds. It then chooses a key for each, and rewrites the song.
  - src/directors.tests has drawn directors make drawn changes to the accounts, and compares every role with a model. package.stet keeps the calls that can remove a director in src/people.stet.
  - src/naming.tests types people's and parts' names in drawn ways, and src/old_book.tests opens a book that has repeats, and was saved before keys could be chosen.
  - src/phone.tests fills every field with the longest word allowed, and measures the screens, menus and dialogs that show them at 320 pixels in Chromium.
  - src/sound.tests compares what each control sounds with the words on the screen, in drawn keys and shifts. test/sound.py measures the pitch of four notes that the built page plays in Chromium.
  - src/races.tests has twelve pairs of changes that arrive at once, and reads the lists of people during a change. `--thorough` runs each test in about 200 orders.
- **Neither:** how loud or pleasant the notes are, and sound in any browser but Chromium.

## Reading the code
NOTES.md has the rules. share/ has the music, as plain functions that both sides use, so start at share/fit.stet. A proposal is worked out on the page, by share/proposal.stet, search.stet and flows.stet. src/ is the server, where state.stet has the data and access.stet says who may do what. site/src/ is the page.

The page uses Stet's look, data_table, sortable, dialog, menus, combobox, toasts, list_keys, drafts, relative_time, avatar and icons. These parts might have fitted, and were left:
- **range_slider,** because a singer picks notes by name and by ear, and its thumbs only give numbers.
- **combobox's MultiSelect for a part's singers,** because each needs her own row in the chart, and not a chip. A menu adds her. It does pick whom a proposal leaves out.
- **data_table for a proposal,** because that's a few names under each part, with nothing to sort or filter.
- **data_table for the range charts,** because they're drawings whose rows have to line up under one keyboard.
- **calls.deciding_on for a proposal,** because it lets through a change that brings the Apply button, or that comes with the answer to another save.
- **tabs for the shifts,** because they wrap into a grid on a phone, and each is an answer to read as much as a choice.

## Putting it online
Stet's pages are experimental, and `stet doc KNOWN.pages` lists their known bugs.

For a hosting service, run `stet release --verify --target x86_64-linux-gnu` and then `stet deploy docker`, which adds a Dockerfile and out/backup. Ship everything in out/, and give it these settings. `stet doc DEPLOY BACKUPS` has the rest. Once a key has been chosen, a release from before that was possible won't start on the data (`stet doc STORE-MIGRATIONS.back`).
- HOST=0.0.0.0 serves other machines, and PORT is 8080 by default. HOSTS lists the names that people call it by, separated by commas, such as notes.example.com or a router's nas.lan or nas.fritz.box. The server refuses any other, apart from an address or a local name such as localhost.
- STET_BEHIND_PROXY=https says that a proxy in front of it handles TLS. With no proxy, as on a local network, set it to `none`. Passwords and cookies then travel unencrypted.
- DATA is the folder that it saves in, which has to be on a disk that lasts. After the first start, set DATA_THERE=1, so that it won't start empty if that disk is missing. Back it up with `out/backup --from FOLDER --to NEW_FOLDER`, and never with cp.
- ADMIN_EMAIL and ADMIN_PASSWORD add a director. Use an address that's yours, since its mail can reset the password. If no director can sign in, a new address adds another.
- SMTP is the mail relay's HOST:PORT, and SMTP_LOGIN is user:password@HOST if it needs a login. MAIL_FROM is the sender's address, and SITE_URL is where a mail's links lead.
