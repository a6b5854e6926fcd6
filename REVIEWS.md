# Reviews

## 2027-01-08, of c4d6085
One small bug was found. No wrong key, lost song, leak or panic was.

### Bug: a proposal forgets that a singer was left out
**Input.** Shenandoah has Soprano D4–G5, Alto A3–B4 and Bass G2–B3. Sue (G3–F5) and Tia (C4–A5) are on Soprano, Ali (F3–D5) is on Alto, Bob (E2–E4) is on Bass, and Viv (F3–D5) has no part. A director presses "Propose a cast", and without closing it:
1. leaves out Tia,
2. ticks Soprano under "Parts to keep as they are",
3. leaves out Viv,
4. unticks Soprano.

**The right answer.** Tia and Viv are both left out, and the cast is Sue, Ali and Bob. NOTES.md says that a proposal respects the director's choices (rule 15), that they go when it's closed, and that one is only "ignored while it doesn't apply", as when the singer is on a kept part. The director never took Tia's back. Without step 3, Tia is indeed left out again after step 4.

**What it did.** It says "This cast has 4 singers.", with Tia on Soprano and only Viv left out. Nothing says that a choice was dropped. Seen in a scene, and on the built page in Chromium.

### For the owner to decide
Each of these was tried. They look deliberate, but could hurt someone.
- **A removed director can come back and remove the rest.** Dee opens a second director's account, and is then disabled. That account still works, and it disabled the director who had removed her. The only guard is reading the list that People shows.
- **Rewriting a song in its chosen key moves the key again.** Down 2 (C major) is chosen for a song in D major. An arranger then rewrites it in C major, with every part 2 lower. If the singers can reach it, the group is told "Sing it in B♭ major", marked "Chosen key", which nobody chose. The ticket says that it's the shift that is chosen, but only speaks of correcting the written key alone.
- **One singer can move a key that the group has learned.** B major is chosen, and Bob raises his lowest note from E2 to F2. Everyone is told C major, marked "Not the chosen key". When he lowers it again, it's B major with no word of the change. This is the open question in NOTES.md.
- **A resting singer's range is only as private as a director allows.** A range that Sue saved while off the list was shown as soon as a director put her back.
- **Two people can have names that look the same.** "sue" with a zero-width space after it was accepted beside "sue".

Also noticed: a long link in a song's Credit makes its screen scroll sideways on a phone. In Remarks it wraps.

### What was tried
- 220 drawn songs on the built page in Chromium, with kept parts, missing ranges and shifts of over an octave. Each verdict, nearest miss, proposal and applied cast agreed with a separate model that tries every cast.
- 150 singers on 24 parts (a proposal in 0.5 s), and 506 songs (the contents in 0.1 s).
- A stranger, a singer on a director's routes, a call from another site, 17 choices of key at once, kills and restarts, a changed ADMIN_EMAIL, expired invitations, and a demoted director's spare invitation by way of a password reset.
- Two editors whose changes clash, drafts restored over newer saves, saving offline, double clicks, and a song deleted under an open screen.
- Markup and odd characters in titles and names, odd email addresses, and bad numbers in the page's address.
- Not tried: real mail, backups, and listening to the notes.
