# Reviews

## 2027-01-08, of c4d6085
One small bug was found. No wrong key, lost song, leak or panic was.

### Bug: a proposal forgets that a singer was left out
**Input.** Shenandoah has Soprano D4–G5, Alto A3–B4 and Bass G2–B3. Sue (G3–F5) and Tia (C4–A5) are on Soprano, Ali (F3–D5) is on Alto, Bob (E2–E4) is on Bass, and Viv (F3–D5) has no part. A director presses "Propose a cast", and without closing it:
1. leaves out Tia,
2. ticks Soprano under "Parts to keep as they are",
3. leaves out Viv,
4. unticks Soprano.

**The right answer.** Tia and Viv are both left out, and the cast is Sue, Ali and Bob. NOTES.md says that a proposal respects the director's choices (rule 15), that they go when it's closed, and that one is only "ignored while it doesn't apply", as when the singer is on a kept part. The director never took Tia's back. Without step 3, Tia is indeed left out again after step 4.

**What it did.** It says "This cast has 4 singers.", with Tia on Soprano and only Viv left out. Nothing says that a choice was dropped. Seen in a scene, and on the built page in Chromium.

### For the owner to decide
Each of these was tried. They look deliberate, but could hurt someone.
- **A removed director can come back and remove the rest.** Dee opens a second director's account, and is then disabled. That account still works, and it disabled the director who had removed her. The only guard is reading the list that People shows.
- **Rewriting a song in its chosen key moves the key again.** Down 2 (C major) is chosen for a song in D major. An arranger then rewrites it in C major, with every part 2 lower. If the singers can reach it, the group is told "Sing it in B♭ major", marked "Chosen key", which nobody chose. The ticket says that it's the shift that is chosen, but only speaks of correcting the written key alone.
- **One singer can move a key that the group has learned.** B major is chosen, and Bob raises his lowest note from E2 to F2. Everyone is told C major, marked "Not the chosen key". When he lowers it again, it's B major with no word of the change. This is the open question in NOTES.md.
- **A resting singer's range is only as private as a director allows.** A range that Sue saved while off the list was shown as soon as a director put her back.
- **Two people can have names that look the same.** "sue" with a zero-width space after it was accepted beside "sue".

Also noticed: a long link in a song's Credit makes its screen scroll sideways on a phone. In Remarks it wraps.

### What was tried
- 220 drawn songs on the built page in Chromium, with kept parts, missing ranges and shifts of over an octave. Each verdict, nearest miss, proposal and applied cast agreed with a separate model that tries every cast.
- 150 singers on 24 parts (a proposal in 0.5 s), and 506 songs (the contents in 0.1 s).
- A stranger, a singer on a director's routes, a call from another site, 17 choices of key at once, kills and restarts, a changed ADMIN_EMAIL, expired invitations, and a demoted director's spare invitation by way of a password reset.
- Two editors whose changes clash, drafts restored over newer saves, saving offline, double clicks, and a song deleted under an open screen.
- Markup and odd characters in titles and names, odd email addresses, and bad numbers in the page's address.
- Not tried: real mail, backups, and listening to the notes.

## 2027-01-08, of 130aca1
A second look at the same code, where the review above didn't look. One more small bug was found. The bug above is still open.

### Bug: a proposal that has changed under the director is applied at the first press
**Input.** Shenandoah is in D major, with Soprano D4–G5, Alto A3–B4 and Bass G2–B3. Sue (G3–F5) is on Soprano, Ali (F3–D5) on Alto and Bob (E2–E4) on Bass. Tia (C4–A5) has no part.
1. A director presses "Propose a cast", and leaves it open. It adds Tia to Soprano, moves nobody, and is in C major.
2. Bob saves E2–E3 by mistake. The proposal says "No cast works."
3. Bob saves A2–E4. The proposal now also moves Sue to Alto, and is in E major.
4. The director, who had looked away, presses "Apply this cast".

**The right answer.** Nobody is moved, and the page says so. NOTES.md says of other people's changes to an open proposal: "If one has altered it, the next press of Apply is refused in the same way, since the director may not have noticed." Without step 2, the same press on the same proposal is indeed refused.

**What it did.** It saved the new cast with no warning, so Sue is on Alto, and the group is told E major. That cast was on the screen, and puts nobody out of range, but it isn't the one that she read. Seen in a scene, and on the built page in Chromium.

It also happens by way of "there's nothing to apply". In place of steps 2 and 3, another director puts Tia on Soprano, and then takes Sue off the song. The first press puts Sue back in the song, on Alto. Seen in Chromium.

### For the owner to decide
Each of these was tried. They look deliberate, but could hurt someone.
- **A second person who is invited at the same address replaces the first.** Amy is invited at family@example.com, and put on Soprano before she accepts. Ben is then invited at that address. The page only says "The invitation is on its way." Amy is gone from People, and Ben has her part.
- **A director isn't told that an invitation couldn't be sent.** The mail relay refused an address as unknown. The page said that the invitation was on its way, and People goes on saying "Invited".
- **An arranger who may not delete a song can still wipe it.** She replaced another's title and all its parts in one correction. That dropped the cast too, and no screen offers the earlier version.

### What was tried
All of it was on the built server, and the screens were in Chromium.
- Mail through an SMTP relay on this machine: refused, slow and deferred addresses among good ones, a kill during a send, inviting again, withdrawing while the relay is down, and SITE_URL with a path.
- 40 drawn pairs of editors who add, remove, rename, move and correct parts at once, some with a reload in between. No change was lost without a message, and each singer kept a part that stayed.
- A session that ends, or a role that's lost, during an edit. Two accounts in one browser, new songs in two tabs, one range on two devices, and open screens through a restart.
- Dragging a part with the mouse, a held Enter, double clicks on rows that move, and Back and Forward between songs, with a dialog or a draft open.
- Six ways for another director's choice of key to arrive under an open screen. Each stopped the next press, except on a "Use the suggestion" that the choice itself had brought.
- Searching and sorting the song book, a 320-pixel screen in dark mode, and 60 singers on 24 parts with the processor slowed four times (a proposal in 1.1 s).
- A second server on the same data, and data that's missing, damaged or reached through a link. A log that's cut short starts with what's left, and says so in the server's log.
- Not tried: backups, since `stet deploy docker` couldn't write out/backup with this copy of the toolchain. Nor were mail over TLS, other browsers, or listening to the notes.
