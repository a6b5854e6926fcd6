# Notes

## Rules that must always hold
Who may do what. Each row also includes the rows above it.

| Who | May see | May do |
|-|-|-|
| A visitor | Nothing | Sign in, accept an invitation, or reset a password |
| A singer | Every song and its cast, and the ranges of this year's singers | Change her own range, name and password |
| An arranger | The same | Add a song, correct all of any song, and delete one that she added |
| A director | Email addresses too | Assign singers, get advice or a proposed cast and apply it, choose or clear a song's key, say who sings this year, delete any song, invite and disable people, and give roles |

Keys
1. The suggested shift keeps every assigned singer in range, and no shift that's nearer the written key does. A tie would go downward, but none arises, since if 2 down and 2 up both suit everyone, so does the written key.
2. A song is only said to have no key if no shift at all suits everyone. The parts that are to blame are then named.
3. A song with an empty part is never called ready. Nor is one with a singer whose range isn't known, though she can be assigned.
4. Everyone is told the same key for a song, on its own screen, in the song book and under My parts. It never puts one of the song's singers out of range, even if it was chosen.
5. Choosing or clearing a song's key changes no cast, range or other song.
6. Rewriting a song never changes the notes that a director chose for it. A correction is a *rewrite* if at least one part stays, and it moves both ends of every part that stays by the same number of semitones, other than 0. Added and removed parts, names and the written key make no difference. The chosen shift moves by the opposite amount in the same change, even if it's set aside, and the rewrite is refused if that would take it past six octaves. That's the only way that an arranger affects the choice. Even if nothing is chosen, a choice from a screen that hasn't seen the rewrite is refused, since the shift that it showed now means other notes.

Ranges and parts

7. Only a singer can change her own range. Not even a director can. It's shown only to her while she's off this year's list, though a director may put her back without asking, and the group then sees it.
8. No range has its lowest note above its highest.
9. Every assignment is of one of this year's singers, to a part that exists. She has at most one part in a song, so giving her another moves her. When a part or a song is removed, its assignments go with it. Someone who is taken off the list loses all her parts, and they don't return if she's put back.

Accounts

10. Nobody joins without a director's invitation. An account that's disabled or withdrawn is never on this year's list.
11. Once a director is removed, no invitation that was waiting lets anyone in as a director, unless a director gives that role again afterwards. Removing her means disabling her or giving her a lower role, while she can sign in. Every director's invitation that isn't yet accepted becomes a singer's in the same change, whoever sent it and whenever. Those people keep their links, their parts and their place on this year's list. Enabling her again doesn't undo it.
12. No change gives someone a name that another account has, even one that's invited, resting or disabled, or gives two of a song's parts one name. Two names are the same if they differ only in case, in spaces at either end, in how many spaces come in a row, or in how an accented letter was typed. A tab or a no-break space counts as a space. A repeat is refused at its name field, and nothing is saved or mailed. Nobody clashes with herself, and a withdrawn invitation frees its name. Repeats that an earlier release saved still open and work, and are refused when that name or that song is next saved, even unchanged.
13. Only its owner gives an account a different name, so an invitation never gives one person another's place or parts. Until an invitation is accepted or withdrawn, even once it has expired, inviting at its address under a different name is refused, and nothing is saved or mailed. That's at the email field, unless the name is another account's. Inviting her again under the same name replaces her link, her name's spelling and her role, and puts her back on this year's list. She keeps her parts.

Proposed casts

14. A proposal puts nobody out of her range, and respects every choice that the director hasn't taken back. Once applied, it leaves the song exactly as shown, and no other song is touched.
15. No working cast that respects her choices lets more people sing, and she's told that there's none only when there's none.
16. A proposal that has changed under her is never applied at the first press. An open one follows other people's changes. A press of Apply is refused once if the proposal isn't the one that was shown when she opened it, last changed her choices or was last refused. So is one on a proposal that offered another cast and then changed back, but not if there was only "No cast works" or nothing to apply in between. A double press counts as one.

Sound

17. Each control sounds the notes that it stands for, at the shift on the screen. "Give the pitch" sounds the home note of the key that's shown, from C4 to B4. A part sounds its lowest note and then its highest. A piano key always sounds the note that it's named for.

## Other rules that a user would notice
Notes and songs
- Notes run from C1 to C7, and C4 is middle C. A range includes both of its ends. A shift can be as large as those six octaves, and one of over an octave is suggested if it's the smallest that works.
- Notes are spelled C♯, E♭, F♯, A♭ and B♭ in every key, and a field for a note offers both spellings.
- A song has from 1 to 24 parts, and there's no cap on songs or calls. A part can have several singers, and keeps them when it's renamed, moved or corrected. No earlier version of a song is kept.
- The written key is optional. Without it, shifts are given only in semitones, and there's no pitch pipe.
- Saving a range unchanged records that it's still right. An old range still counts.

People
- Whoever is invited counts as one of this year's singers, and can be cast before she accepts. The first director doesn't, until she adds herself under Singers.
- A director who is added by the server's settings gets the first free name of "Director", "Director 2" and so on.
- The question that People asks before removing a director gives addresses as well as names. If she can still sign in as a director when the answer arrives, but the directors have changed, nothing is done, and the page says so.

How a song stands
- A song that has no key says so even while a part is empty, since more singers can't mend that. One that only lacks singers or ranges shows its key "so far". Until a key is chosen or one of its singers has a range, the top of its screen, the song book and a proposal give none, while My parts gives the written one.
- A part "pulls both ways" if no shift suits its own singers. It's "caught in between" if it's too low for one part's keys and too high for another's.
- The nearest miss is the shift that asks least of the singer who is worst off, and of two such, the one nearer the written key. It's never called a suggestion. A song with no key is drawn there, on its own screen and under My parts, and both say so.

Chosen keys
- A song has one chosen key at most, which may be the suggested one. A director can clear it whatever state the song is in. It's the shift that is saved, so the key's name follows the written key. Choosing doesn't count as changing the arrangement, and makes no difference to the song's status.
- The chart opens at the shift that's sung, and the star stays on the suggestion. A chosen key is given "so far" while singers or ranges are missing, even if the song has no singers at all.
- Choosing or clearing is refused if the choice has changed since it was shown, even if it has changed back. If an open screen has followed such a change, or a rewrite, the next press is refused once, since the director may not have noticed.
- Advice and proposals never change the choice. Each gives the key that the song would then be sung in, and says if that's the chosen one, or if the chosen one wouldn't fit. The choice makes no difference to which cast is proposed.

Advice and proposals
- Advice is one move or one swap. What gets the song ready comes first, and then what leaves no part empty. Among equals, what drops nobody comes first, then what suits the chosen key, and then the smaller shift.
- Before a cast is proposed, the director may keep any part that has singers. Nobody joins or leaves it, and its singers still limit the key. The other parts are open. A singer with no range stays as she is, and neither fills an open part nor counts below. The rest of this year's singers are free, and any of them may be left out.
- Those choices aren't saved. Each lasts until she takes it back or closes the proposal. It's only ignored while it doesn't apply: keeping a part that has no singers, or leaving out someone who isn't free, as when she's on a kept part or off this year's list.
- A cast works if every open part has a singer, and one shift keeps everyone in range. Of those, the proposal has the most singers, then the most who stay on their parts, then the least sum of the squares of the open parts' sizes, then the shift nearest the written key, the downward one first, and then the least sum of distances between the middles of voices and of their shifted parts. The same book and choices always give the same one.
- A proposal gives the song's key, shift and status, now and as they would be, each part's singers, and why each other singer wouldn't sing. Its first line counts its singers, and any who would lose a part. Moving to another isn't losing one. If the present cast is the best, it says below that line that there's nothing to apply. If no cast works, it says that the kept parts have no key, or else how many open parts can be filled at best. It comes within two seconds for 60 singers and 24 parts.
- The server refuses a proposal if the song's parts, written key, chosen key or cast have changed since it was shown, if someone in it has left this year's list, or if the song wouldn't have the status and shift shown. Any other change, such as to a range, a singer's name or the title, doesn't stop it. After any refusal the page says so, and proposes afresh.

The page
- An arrangement that was changed, or a range that was checked, under a minute ago says "just now".
- An unsaved song, correction or range stays on the device until it's saved, canceled or discarded. That lasts through a sign-out, but the page shows it only to the same account.
- Whatever people type wraps, so that no screen is wider than a phone of 320 pixels. On a wider screen, the top bar gives the user's own name one line, and cuts a long one short.
- A piano is one stop for Tab. The arrows, Home and End move along it, and Space or Enter plays.
