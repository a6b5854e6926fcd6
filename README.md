# A Key for Everyone

An a cappella group's song book. Arrangers write down each part's lowest and highest notes, singers find their own ranges on a piano that plays, and the director assigns the parts. Each song then shows the shifts that suit everyone, and suggests the smallest. If there's none, it names the parts that pull apart, and offers the director changes of cast that would help.

    ADMIN_EMAIL=you@example.com ADMIN_PASSWORD=a-long-password stet run --watch

Open http://127.0.0.1:8081, sign in with those as the director, and invite the group under People. Until mail is set up, each invitation's link is printed in the terminal. The server also starts with no settings, but nobody can sign in until it has a director. Any director can demote or disable another.

`stet prove --thorough` and `stet test --thorough --scripts` check it. The tests and `--watch` need Node 22.15 or later, and some tests need Chromium.

## What's proved
For any list of parts and singers (share/fit.stet and share/clash.stet):
- The suggested shift keeps in range every assigned singer whose range is known. No smaller shift does, and nor does an equally small one that's lower. There's a suggestion whenever any shift works.
- A song is ready exactly when it has parts, each has a singer, all their ranges are known, and some shift suits them all.
- If there's no key, one part is found to pull up and another down, or else a part is found that no shift suits by itself. If there's a key, no part is blamed.

Gathering that list from the saved data is only tested, and so is putting the answers on the screen.

For every change that the server can make (src/state.stet):
- Only a singer changes her own range.
- Only arrangers and directors change songs, and only a director or whoever added a song deletes it.
- Only a director says who sings this year, or changes who sings a part, except that removing a part frees its singers.
- A new assignment is of one of this year's singers, to a part that exists.

That the right people's changes go through is only tested, and so is signing in.

## What isn't proved
- **Checked on every change:** nobody is left on a part that's removed, a singer who leaves keeps no parts, and no range is upside down.
- **Tested:** who can see ranges and email addresses, the advice on casting, the nearest miss, the names of keys, and the screens' words, figures and bars. So are old screens, two people acting at once, lost replies, restarts and crashes. src/season.tests compares 600 random changes with a model that tries every shift.
- **Neither:** how the piano and the pitch pipe sound. Only the formula for a note's frequency is tested.

## Reading the code
NOTES.md has the rules. share/ has the music, as plain functions that both sides use, so start at share/fit.stet. src/ is the server, where state.stet has the data and access.stet says who may do what. site/src/ is the page.

The page uses Stet's look, data_table, sortable, dialog, menus, toasts, relative_time, avatar and icons. These parts might have fitted, and were left:
- **range_slider,** because a singer picks notes by name and by ear, and its thumbs only give numbers.
- **combobox's MultiSelect,** because each singer of a part needs her own row in the chart, and not a chip. A menu adds her.
- **data_table for the range charts,** because they're drawings whose rows have to line up under one keyboard.
- **tabs for the shifts,** because they wrap into a grid on a phone, and each is an answer to read as much as a choice.

## Putting it online
Stet's pages are experimental, and `stet doc KNOWN.pages` lists their known bugs.

For a hosting service, run `stet release --verify --target x86_64-linux-gnu` and then `stet deploy docker`, which adds a Dockerfile and out/backup. Ship everything in out/, and give it these settings. `stet doc DEPLOY BACKUPS` has the rest.
- HOST=0.0.0.0 serves other machines, and PORT is 8080 by default. HOSTS lists the names that people call it by, separated by commas, such as notes.example.com or a router's nas.lan or nas.fritz.box. The server refuses any other, apart from an address or a local name such as localhost.
- STET_BEHIND_PROXY=https says that a proxy in front of it handles TLS. With no proxy, as on a local network, set it to `none`. Passwords and cookies then travel unencrypted.
- DATA is the folder that it saves in, which has to be on a disk that lasts. After the first start, set DATA_THERE=1, so that it won't start empty if that disk is missing. Back it up with `out/backup --from FOLDER --to NEW_FOLDER`, and never with cp.
- ADMIN_EMAIL and ADMIN_PASSWORD add a director. Use an address that's yours, since its mail can reset the password. If no director can sign in, a new address adds another.
- SMTP is the mail relay's HOST:PORT, and SMTP_LOGIN is user:password@HOST if it needs a login. MAIL_FROM is the sender's address, and SITE_URL is where a mail's links lead.
