# A Key for Everyone

This is a song book for an a cappella group. It works out which keys this year's singers can manage.

Arrangers write down each part's lowest and highest notes, singers give their own ranges, and a director says who sings what. The app then tries shifting each song up and down by semitones, and suggests the smallest shift that keeps everyone in range. If no shift does, it names the parts that pull apart, and offers changes of cast that would help. A director can also have a whole cast proposed, or choose another key that suits everyone.

## Finding a song's key
To start the server with yourself as its director, run this in the project's folder. It saves the book in data/.

    ADMIN_EMAIL=you@example.com ADMIN_PASSWORD=a-long-password stet run

These steps then find a key for a duet, in which you sing the top line and Bob sings the bottom one.

1. Open http://127.0.0.1:8080, and sign in with that email address and password. Your name there is "Director".
2. Under **Singers**, press **Add to this year** beside your name.
3. Under **My voice**, choose G3 as your lowest note and F5 as your highest, and press **Save my range**.
4. Under **People**, invite Bob at bob@example.com. No mail is set up yet, so his link is printed in the terminal.
5. Open that link in a private window, choose a password, and sign in as Bob. Under **My voice**, save E2 to E4 as his range.
6. Back in your own window, go to **Songs** and press **Add a song**. Call it Shenandoah, and choose D major as its written key. With **Add a part**, add Soprano from D4 to G5, and Bass from G2 to B3. Press **Add to the book**.
7. On the song's screen, press **Singer** beside Soprano and pick Director. Then pick Bob for Bass.

As written, the Soprano part goes two semitones above your highest note. So the top of the screen now says this:

    Ready
    Sing it in C major, down 2 semitones
    Any shift from −3 to −2 keeps everyone in range.

## What's proved
The proofs cover the server's answers and the functions in share/. They take Stet's store at its word, and say nothing of a call that panics. To check them and run the tests, use `stet prove --thorough` and then `stet test --thorough --scripts`. The tests need Node 22.15 or later, and some need Chromium.

**A song's key is right for the saved data** (src/book.stet). The first three of these hold alike for its own screen, the song book and My parts.
- The suggested shift keeps in range every assigned singer who has saved a range. No smaller shift does, and nor does an equally small one that's lower. There's a suggestion whenever any shift works.
- A song is sung at its chosen shift if that keeps those singers in range, and otherwise at the suggested one. So the three screens are never given different shifts, though the song book gets none until one is chosen or one of the singers has a range.
- A song has no key exactly when no shift works. Otherwise it needs singers if a part is empty, or else needs ranges if a singer has none, or else is ready. Each singer of a ready song is singing this year, and can reach every note of her part.
- A song's screen gets every part, with just its assigned singers and their saved ranges. The song book has every song, and My parts has just the reader's parts.

**What's said about parts and singers is true** (share/).
- The count of singers who are out of range is exact, and so are the lists of empty parts and of singers with no range.
- If there's no key, one part is found to pull up and another down, or else one is found that no shift suits. If there's a key, no part is blamed.
- At the nearest miss, no singer is out by more than it says. No shift asks less, and any that asks as little is further from the written key.
- Advice never empties a part, and only moves available singers who have a range, each once. It brings back a key or fills a part, and the song then has the status and the shift that it promised.

**A proposed cast lets as many sing as can,** of the singers and within the choices that the page passes in (share/proposal.stet).
- It respects the director's choices, leaves singers with no range as they are, fills every open part, and puts nobody out of range. No other such cast is larger. The cast comes from a library that isn't proved, so this rule is checked on every call, and the page would show an error in place of a bad cast.
- She's told that no cast works, or that the kept parts have no key, only if that's so. No cast fills more open parts than she's told.
- A proposal gives the song's chosen shift exactly when its cast can sing that.

**Every change keeps these rules** (src/state.stet).
- Nobody but a singer herself changes her range. That goes by who is signed in, so package.stet forbids the calls with which a director could set her password or her address.
- Nobody is given a name that another account has, and only its owner changes an account's name to a different one.
- Only arrangers and directors change songs, and only a director or whoever added a song deletes it.
- Only a director chooses or clears a song's key. An arranger can only move a chosen shift by rewriting the song, and any rewrite keeps the notes that were chosen.
- Only a director says who sings this year or who sings a part, except that removing a part frees its singers.
- Every assignment is of one of this year's singers, to a part that exists. Rows that another release saved are checked for this when the server starts.

**These changes do just what was asked.**
- Placing a singer is accepted exactly when a director asks, the singer is on this year's list, the song and the part exist, and she's where the director last saw her. It puts her on the part, and moves nobody else.
- Clearing a key is accepted exactly when a director asks, and the choice is still the one that she saw. To choose one, the song also has to be ready, and the shift has to suit everyone. The choice is then as she asked, and nothing else changes.
- After a rewrite, a choice of key from a screen that hasn't seen it is refused. Any other correction leaves the choice as it was.
- Advice that's accepted makes each of its moves, and no others. A proposal is only accepted from a director, while the song's parts, written key, chosen shift and cast are those that she saw. The song then has exactly the proposed cast, and no other song's cast changes. Both leave the song with the status and the shift that were shown, which is checked on every call.
- When a singer saves her range, the server answers with the one that the keys will be worked out from.
- Disabling an account, or withdrawing an invitation, takes that person off this year's list.

**A resting singer's range is a secret** (src/privacy.stet). While she's off this year's list, it makes no difference to what anyone else gets for a song, the song book, My parts, that list or their own range.

## What's only tested
- The page's own code is only tested, including what it passes to the proved functions and how it shows their answers. That covers the notes that sound, unsaved drafts, and use on a phone or with no mouse. It also covers remembering a director's choices, and refusing her first press on a proposal that has changed.
- The proofs about keys speak of shifts, so a key's name, such as "B major", is only tested. So are titles, people's names, the order of lists, the parts and singers that the song book names, and the nearest miss under My parts.
- Tests check that advice misses no helpful move, and gives the best first. They check which of the largest casts is proposed, its status, its reasons for leaving people out, and that its shift is the smallest unless it's the chosen one. They also check that the library gives no bad cast, and that as many open parts can be filled as the director is told.
- Signing in, giving roles and what removing a director does to the waiting invitations are only tested. Tests also check that a visitor sees nothing, that only directors see email addresses, and that a resting singer's range stays secret on the other routes and in the list of those who aren't singing.
- Telling when two names are the same is only tested. So are keeping a song's part names different, and refusing a rewrite just when the shift would pass six octaves.
- It's only tested that a range or a song is saved as it was entered. Apart from placing a singer and choosing or clearing a key, it's also only tested that a change which should be accepted is. So are changes that arrive at once, lost replies, crashes and opening an old book.

Several of the tests make random changes and compare the answers with a slow, plain model. src/season.tests does that for the whole book. The scripts in test/ run the built server, with 200 songs, and with 60 singers on 24 parts.

Three rules aren't proved, but are checked on every change. No disabled or withdrawn account is on this year's list, only a director sets someone else's name, and no range is upside down. Nothing checks how loud or pleasant the notes are, or sound in any browser but Chromium.

## Before your group relies on it
- **To rewrite a song higher or lower, move all its parts in one correction,** each by the same amount. Its chosen shift then moves the other way, so the group keeps the same notes. Any other correction leaves the shift alone, even if several add up to a rewrite, and a director then has to choose again.
- **A chosen key is set aside while it doesn't suit someone.** Every screen says so, and gives the suggestion if there is one, until the chosen key fits again.
- **Before you remove a director, read the list that People shows.** Any director can demote or disable another, and every director's invitation that's still waiting then becomes a singer's. People first names those invitations, and the directors who will remain. If she has already opened a second account, it stays a director's, and you have to remove it by hand.
- **If an invitation doesn't arrive, check its address under People.** One that the mail relay refuses is still shown as invited. It's reported only in the server's log, by a line that says "the mail was refused" and doesn't give the address.
- **A director can put a resting singer back on this year's list without asking,** and the group then sees her range.
- **Two names can look alike and still be accepted.** Differences of case, spacing and how an accent was typed are caught, but a Cyrillic "а" for a Latin "a" isn't, and nor is an invisible character. Case follows Unicode's default rules, so the Turkish "IŞIK" and "Işık" count as different.

## Putting it online
Stet's pages are experimental, and `stet doc KNOWN.pages` lists their known bugs.

For a hosting service, run `stet release --verify --target x86_64-linux-gnu` and then `stet deploy docker`, which adds a Dockerfile and out/backup. Ship everything in out/, and give it these settings. `stet doc DEPLOY BACKUPS` has the rest. Once a key has been chosen, a release from before that was possible won't start on the data (`stet doc STORE-MIGRATIONS.back`).
- HOST=0.0.0.0 serves other machines, and PORT is 8080 by default. HOSTS lists the names that people call it by, separated by commas, such as notes.example.com or a router's nas.lan or nas.fritz.box. The server refuses any other, apart from an address or a local name such as localhost.
- STET_BEHIND_PROXY=https says that a proxy in front of it handles TLS. With no proxy, as on a local network, set it to `none`. Passwords and cookies then travel unencrypted.
- DATA is the folder that it saves in, which has to be on a disk that lasts. After the first start, set DATA_THERE=1, so that it won't start empty if that disk is missing. Back it up with `out/backup --from FOLDER --to NEW_FOLDER`, and never with cp.
- ADMIN_EMAIL and ADMIN_PASSWORD add a director. The server starts without them, but nobody can sign in until it has one. Use an address that's yours, since its mail can reset the password. If no director can sign in, a new address adds another.
- SMTP is the mail relay's HOST:PORT, and SMTP_LOGIN is user:password@HOST if it needs a login. MAIL_FROM is the sender's address, and SITE_URL is where a mail's links lead.

## Reading the code
NOTES.md has the rules. share/ has the music, as plain functions that both sides use, so start at share/fit.stet. src/ is the server, where state.stet has the data and access.stet says who may do what. site/src/ is the page, which works out a proposal by calling share/proposal.stet. While you edit, `stet run --watch` serves the app at http://127.0.0.1:8081. It needs Node too.

The page uses Stet's look, data_table, sortable, dialog, menus, combobox, toasts, list_keys, drafts, relative_time, avatar and icons. These parts might have fitted, and were left:
- **range_slider** only gives numbers, and a singer picks notes by name and by ear.
- **combobox's MultiSelect** picks whom a proposal leaves out, but not a part's singers, since each of those needs her own row in the chart.
- **data_table** isn't used for a proposal, which has nothing to sort or filter, or for the range charts, whose rows have to line up under one keyboard.
- **calls.deciding_on** isn't used for a proposal, since it lets through a change that brings the Apply button, or that comes with the answer to another save. site/src/apply_guard.stet does that job.
- **tabs** don't suit the shifts, which wrap into a grid on a phone, and are answers to read as much as choices.
