# Notes

## Open questions
None. The brief was silent on these four, and the owner has settled them:

- **Can a species be scored again after a strike?** Yes, with another brood. A struck brood no longer counts as the one time.
- **Is "once" for a year, or for good?** For good. The standings can be narrowed to a year, but a new year frees no species.
- **Does a repeat brood earn its supplier a bonus?** No. A bonus only comes with a brood that scores.
- **Who may join?** Only people whom the keeper invites. Otherwise a breeder could open a second account and vouch for themselves.

## Rules that must always hold
Who may see and do what:

- A **visitor** sees only the sign-in page.
- A **member** sees the whole board, but nobody else's email address. They log and look after their own broods, say which species they keep, and vouch for other people's broods.
- A **keeper** is a member who also strikes out broods, looks after the species list, invites and disables people, names other keepers, and runs the practice season. Every rule below binds a keeper too.

The rules:

1. Nobody can vouch for a brood that would earn them points, as its breeder or as its supplier.
2. Nobody can vouch in someone else's name, and vouching changes nothing that the breeder wrote.
3. Fry that are under 60 days old cannot score.
4. Each member scores a species once, even if two people vouch at the same moment.
5. A brood earns what its species is worth on the day that it's confirmed. Nobody is their own supplier.
6. Only the keeper can strike out a confirmed brood. Nothing else about a confirmed brood ever changes.
7. A strike removes that brood's points and its supplier's bonus, and nothing else.
8. Only its breeder can log, correct, count or delete a brood, and only you can say what's in your tanks.
9. Only the keeper changes the species list, and no species is on it twice.
10. A practice season starts only on an empty board, so clearing it never takes a real brood away. Loading and clearing its made-up records are the only changes that rules 2, 6, 8 and 11 let through. Neither changes a real profile or the species list, and no made-up record has a real member as its breeder, supplier, voucher or tank's owner.
11. Entering stock never removes or changes an earlier entry. Removing a mistaken entry removes that one alone.
12. Every entry of stock appears exactly once on the map and in the journey, with its own source and day. A map never loops.
13. Nobody takes a name that another member has, since suppliers are chosen by name. Namesakes whom an earlier release saved stay until one of them changes their name.
14. Each member and species that a brood or a tank names exists. A species is never taken off the list.

## Other rules that a user would notice
- Fry are aged in whole days from when they hatched or were born, by the club's calendar, which is London's.
- A hatch date can't be in the future, or more than 365 days before the brood was logged.
- A brood can't be vouched for until its breeder has come back and counted the fry. One surviving fry is enough.
- Correcting a brood's hatch date means counting its fry again.
- If a brood is corrected while someone is looking at it, their vouch is refused until they've seen the change.
- A member may log several broods of a species. Once one scores, the rest stay on record as repeats.
- A strike needs a reason, which every member can read, and it can't be undone.
- Points belong to the year in which the brood was confirmed. Members with equal points share a place.
- Logging a brood marks its breeder as keeping that species, until they say that they've stopped.
- Entering stock with the same source and day again adds no entry.
- A step is a line in a species' journey and a tank on its map. Every entry of stock is one. So is a brood, even a lost or a struck one, unless its breeder had a step from that supplier by its hatch date, or had any step by then and names no supplier.
- If members name each other as their source, so that README.md's rule for passed-on fish would make a loop, the loop's earliest step hangs from an undated tank of its supplier's.
- Being named as a supplier puts someone on the line, but doesn't count them as keeping it.
- Keeping goes by member and species, so all of a member's tanks on a map say the same, even one whose stock was lost.
- Someone whose account is disabled keeps their points and their place in each line, but no longer counts as keeping anything.
- Members' names, and species' Latin names, are compared without their capitals, spaces of any kind or invisible characters.
- A keeper from ADMIN_EMAIL, or a made-up member, gets a number if their name is taken, as in "Awards Keeper 2".
- An invitation can't be withdrawn while someone names its invitee as a supplier.
- A brood that's marked as lost can only be deleted.
- Ending a practice season clears every brood and tank, including real members'. Accounts and the species list stay.
