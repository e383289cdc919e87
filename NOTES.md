# Notes

## Open questions
There are none. The brief was silent on these, and the owner has settled them:

- **Can a species be scored again after a strike?** Yes, with another brood. A struck brood no longer counts as the one time.
- **Is "once" for a year, or for good?** For good. The standings can be narrowed to a year, but a new year frees no species.
- **Does a repeat brood earn its supplier a bonus?** No. A bonus only comes with a brood that scores.
- **Who may join?** Only people whom the keeper invites. Otherwise a breeder could open a second account and vouch for themselves.
- **Are keepers trusted not to cheat?** Yes. README.md says what one could do.
- **Can a keeper clear someone else's unconfirmed broods or stock?** No. A disabled member's stay on record, but nobody can vouch for those broods.
- **Is a breeder's word enough for the hatch date?** Yes, since the voucher sees the fry. So a brood that's dated 60 days back can score on the day that it's logged.
- **Does a member's new name need approval?** No, though a Cyrillic "о" or a right-to-left mark can make it look like another's.
- **What if an invitation went to the wrong address?** A keeper corrects the address, and the invitee keeps their name, role, bonuses and place on each line.
- **Are 200 broods a day, and 500 entries of a species, enough for one member?** Yes.

## Rules that must always hold
Who may see and do what:

- A **visitor** sees only the sign-in page.
- A **member** sees the whole board, but nobody else's email address. They log and look after their own broods, say which species they keep, and vouch for other people's broods.
- A **keeper** is a member who also strikes out broods, looks after the species list, invites and disables people, corrects an invitation's address, names other keepers, and runs the practice season. Every rule below binds a keeper too.

The rules:

1. Nobody can vouch for a brood that would earn them points, as its breeder or as its supplier.
2. Nobody can vouch in someone else's name, and vouching changes nothing that the breeder wrote.
3. Fry that are under 60 days old cannot score.
4. Each member scores a species once, even if two people vouch at the same moment.
5. A brood earns what its species is worth on the day that it's confirmed. Nobody is their own supplier.
6. Only the keeper can strike out a confirmed brood. Nothing else about a confirmed brood ever changes.
7. A strike removes that brood's points and its supplier's bonus, and nothing else.
8. Only its breeder can log, correct, count or delete a brood, and only you can say what's in your tanks.
9. Only the keeper changes the species list, and no change gives two species the same common name or the same Latin name. A pair that an earlier release saved stays, and can be scored separately, until the keeper edits one into another species.
10. A practice season starts only on a board with no broods and no entries of stock, so clearing it takes away nothing from before it began. Loading and clearing its made-up records are the only changes that rules 2, 6, 8, 11 and 15 let through. Neither changes a real profile or the species list, and no made-up record has a real member as its breeder, supplier, voucher or tank's owner.
11. Entering stock never removes or changes an earlier entry. Removing a mistaken entry removes that one alone.
12. Every entry of stock appears exactly once on the map and in the journey, with its own source and day. A map never loops.
13. Nobody takes a name that another member has, since suppliers are chosen by name, and nobody renames anyone else. Namesakes whom an earlier release saved stay until one of them changes their name.
14. Each member and species that a brood or a tank names exists. A species is never taken off the list.
15. A member can't log more than 200 broods in a day, or add to 500 entries of one species. Those that they've deleted don't count.
16. Only a keeper can correct an invitation's address, and never once it has been accepted. Doing so changes nobody's points.
17. No brood is confirmed while its breeder is disabled. Disabling or enabling someone changes nobody's points.
18. A board that the last release saved still opens, with the same standings and maps.

## Other rules that a user would notice
- Fry are aged in whole days from when they hatched or were born, by the club's calendar, which is London's.
- A hatch date can't be in the future, or more than 365 days before the brood was logged.
- A brood can't be vouched for until its breeder has come back and counted the fry. One surviving fry is enough.
- Correcting a brood's hatch date means counting its fry again.
- If a brood is corrected while someone is looking at it, their vouch is refused until they've seen the change.
- A member may log several broods of a species. Once one scores, the rest stay on record as repeats.
- A strike needs a reason, which every member can read, and it can't be undone.
- Points belong to the year in which the brood was confirmed. Members with equal points share a place.
- Logging a brood or entering stock marks a member as keeping that species, whatever its date, until they say that they've stopped. If they had stopped before, and take back all that they've added since, they count as stopped again.
- Stock can be dated any day from 1 January 1950 to today. An earlier entry that's already saved stays until its owner removes it.
- "Latest broods" has the five confirmed broods that were vouched for most recently, latest first. Made-up vouches, and those that an earlier release saved without their order, count as earlier than the rest. They go by their day, and then by which brood was logged last.
- Entering stock with the same source and day again adds no entry.
- A step is a line in a species' journey and a tank on its map. Every entry of stock is one. So is a brood, even a lost or a struck one, unless its breeder had a step from that supplier by its hatch date, or had any step by then and names no supplier.
- If members name each other as their source, so that README.md's rule for passed-on fish would make a loop, the loop's earliest step hangs from an undated tank of its supplier's.
- Being named as a supplier puts someone on the line, but doesn't count them as keeping it.
- Keeping goes by member and species, so all of a member's tanks on a map say the same, even one whose stock was lost.
- Someone whose account is disabled keeps their points and their place in each line, but no longer counts as keeping anything. They still earn a supplier's bonus.
- A disabled breeder's broods leave the Vouch list and its count until they're enabled, but stay in the record book and on the line. Any that would say "Growing", "Ready to count" or "Needs a vouch" says "Breeder has left".
- Names of members and of species are compared by their letters, digits and accents alone, whatever their capitals.
- A keeper from ADMIN_EMAIL, or a made-up member, gets a number if their name is taken, as in "Awards Keeper 2".
- An invitation can't be withdrawn while someone names its invitee as a supplier.
- An address can be invited again until its invitation is accepted, but only under the same name.
- Correcting an invitation's address mails a new link there, ends every earlier link at once, and frees the old address. Giving the present address just sends a new link.
- A correction is refused, and nothing is changed or mailed, if the address isn't valid or is someone else's, or while the invitee is disabled.
- A brood that's marked as lost can only be deleted.
- Ending a practice season clears every brood and tank, including real members'. Accounts and the species list stay.
