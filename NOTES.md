# Notes

No question about the spec is open.

## Rules that must always hold

### Who may do what
1. A **visitor** sees only the sign-in page. A **member** sees the whole board, but nobody else's email address. Only people whom a keeper invites become members, since a breeder could otherwise vouch from a second account.
2. Only a **keeper** strikes out a brood, adds a forgotten supplier, changes the species list, invites and disables people, corrects an invitation's address, names other keepers, or runs a practice season. A keeper is also a member, and every rule here binds them too.
3. Only its breeder logs, corrects, counts or deletes an unconfirmed brood, and only you say what's in your tanks. That holds even once you're disabled.

### Points
4. Nobody vouches for a brood that would earn them points, as its breeder or as its supplier, so its voucher can't be added as its supplier later. Nobody is their own supplier.
5. Nobody vouches in someone else's name, and a vouch changes nothing that the breeder wrote.
6. Fry that are under 60 days old cannot score, and no brood is confirmed while its breeder is disabled.
7. Each member scores a species once, even if two people vouch at the same moment. A new year frees no species, but a strike does.
8. A brood earns what its species is worth on the day that it's confirmed. Only a brood that scores earns a bonus.
9. A confirmed brood changes in just two ways, and a struck one never changes.
   - A strike removes its points and its supplier's bonus, and nothing else.
   - If it names no supplier, it can gain one, and only one, even if two keepers try at the same moment. They get the bonus that the species carried at the vouch, in the vouch's year, and nothing else on the board changes. The supplier, and the record of who added them and when, are never changed or removed.
10. Nobody's points change when a member is disabled or enabled, an address or a brood is corrected, or a step of a swap is taken.

### Stock and keeping
11. Entering stock never removes or changes an earlier entry. Removing a mistaken entry removes that one alone.
12. Every entry of stock appears exactly once on the map and in the journey, with its own source and day. A map never loops.
13. A corrected brood counts as if it had been logged as that species in the first place. So it overrides "I no longer keep it" only if it was logged after that was said, even on the same day, and correcting it and straight back leaves everyone keeping just what they kept before.

### Swaps
14. An offer's reserved, handed-over and received bags never exceed its number, even if people ask at the same moment. Nobody queues while a bag is free, or is overtaken by a later asker. Nobody gets two bags of one offer, or a bag of their own. A swap adds stock only once its giver has handed over and its asker has confirmed.
15. Only its giver makes or withdraws an offer, hands a bag over or turns a request down. Only its asker makes, cancels, answers or dismisses a request.
16. An offer that has closed stays closed, and has no reserved or queued requests. A hand-over stays until its asker answers, and a received bag is never freed.
17. Every open offer's giver keeps that species, and has no other open offer of it.
18. A member is asked first if removing an entry, "I no longer keep it", deleting a brood or correcting its species would close their offer. The step is refused if it would then end something other than what they were told, as when a request has come since, and they're asked afresh when they repeat it.

### The board as a whole
19. Nobody takes a name that another member has, since suppliers are chosen by name, and nobody renames anyone else. Namesakes whom an earlier release saved stay until one of them changes their name.
20. No change gives two species the same common name or the same Latin name. A pair that an earlier release saved stays, and can be scored separately, until a keeper edits one into another species.
21. Each member and species that a brood, a tank or an offer names exists. A species is never taken off the list.
22. A member can't log more than 200 broods in a day, or add to 500 entries of one species. Those that they've deleted don't count.
23. An invitation's address is never corrected once it has been accepted.
24. A practice season starts only on a board with no broods, no entries of stock and no unanswered hand-over. So clearing it takes away nothing from before it began but closed offers, with their finished requests and unread notices. Loading and clearing its made-up records are the only changes that rules 3, 5, 9, 11, 15, 16 and 22 let through. Neither changes a real profile or the species list, and no made-up record is loaded with a real member as its breeder, supplier, voucher, giver, asker or tank's owner.
25. A board that the last release saved still opens, with the same standings and maps, and with everyone keeping what they kept.

## Other rules that a user would notice

### Broods
- Fry are aged in whole days from when they hatched or were born, by the club's calendar, which is London's.
- A hatch date can't be in the future, or more than 365 days before the brood was logged. The breeder's word is enough for it.
- A brood can't be vouched for until its breeder has counted the fry, and one is enough. Correcting the hatch date means counting them again.
- A brood that's marked as lost can only be deleted.
- A member may log several broods of a species. Once one scores, the rest stay on record as repeats.
- A vouch or a strike is refused if the brood was corrected or gained a supplier while it was being looked at, until the change has been seen.
- A strike needs a reason, which every member can read, and it can't be undone.
- A keeper may add themselves as a supplier, add one to their own brood, or add one though they or the breeder are disabled. Every screen then shows the brood as if it had named them all along, and its story also says which keeper added them, and on which day, even after a strike.
- In the log form, the supplier starts as the source of the breeder's latest entry of that species dated on or before the hatch date, or of the one entered last if several share that day. Otherwise it's "My own". It follows the species and the date until the breeder picks one. Correcting a brood suggests nothing.

### Standings
- Points belong to the year in which the brood was confirmed. Members with equal points share a place.
- In "Latest broods", made-up vouches, and those that an earlier release saved without their order, count as earlier than the rest. They go by their day, and then by which brood was logged last.

### Stock, keeping and maps
- Stock can be dated any day from 1 January 1950 to today. An earlier entry that's already saved stays until its owner removes it. Entering the same source and day again adds no entry.
- Logging a brood or entering stock marks a member as keeping that species, whatever its date, until they say that they've stopped. If they had stopped before, and take back all that they've added since, they count as stopped again.
- Keeping goes by member and species, so all of a member's tanks on a map say the same, even one whose stock was lost. Being named as a supplier puts someone on the line, but doesn't count them as keeping it.
- A step is a line in a species' journey and a tank on its map. Every entry of stock is one. So is a brood, even a lost or a struck one, unless its breeder had a step from that supplier by its hatch date, or had any step by then and names no supplier.
- If members name each other as their source, so that README.md's rule for passed-on fish would make a loop, the loop's earliest step hangs from an undated tank of its supplier's.
- A map opens with its first tank in view and its names at least 10 pixels high, in any window from 360 pixels wide. One that would be smaller opens zoomed in, in a frame that has room for two rows if the line has two. It's panned by touch, mouse or keyboard, can be shown whole, and never makes the page scroll sideways.

### Swaps
- An offer has a note of up to 300 characters, and can't be edited. Swap lists first the offers of species that only one member keeps, and within each group the newest first.
- Asking reserves a free bag at once, or else joins the queue. A freed bag goes to whoever has waited longest. Asking again starts at the back, even after being turned down, and is refused while the earlier request stands.
- Until a bag is handed over, its asker can cancel and its giver can turn them down, whether they're queued or have it reserved.
- "Got them" enters stock from the giver, dated the club's day of the hand-over, as if the asker had typed it. If that's refused, the hand-over stays unanswered. "Didn't get them" ends the request and frees the bag. A second answer is refused.
- If a hand-over's asker has left, its bag stays taken until they're enabled and answer. The giver can withdraw the offer and make another.
- An offer closes when it's withdrawn, when every bag has been received, or when its giver stops counting as keeping the species.
- The question of rule 18 names the species, says that the offer closes for good, and counts the reserved and queued requests. For an entry, it says that entering the right one first keeps the offer. Deleting a brood asks just once.
- When a request ends without fish, and not by its asker's choice, Swap tells them why until they dismiss it, even if they've asked again. Nobody else is shown that.
- Swap's count is the reserved bags that you have to hand over, plus the hand-overs that you have to answer.
- The one-tank warning links to the last member's open offer. If there's none, it invites them to make one, and tells everyone else that there's none yet.

### Names and searches
- Names of members and of species are compared by their letters, digits and accents alone, whatever their capitals. A new name needs no approval, though a Cyrillic "о" can make it look like another's.
- A keeper from ADMIN_EMAIL, or a made-up member, gets a number if their name is taken, as in "Awards Keeper 2".
- A search finds a species if, without spaces, punctuation, capitals and accents, it's part of the common or the Latin name. If nothing is left of it, it finds them all. Its words may also run from the common name on to the Latin one. That goes for Species, the log and correction forms, and the record book, which searches its other columns too, and doesn't show the Latin name that it went by.

### People
- Keepers can demote or disable each other.
- Someone who is disabled keeps their points and their place in each line, and still earns a supplier's bonus, but no longer counts as keeping anything. Their reserved and queued requests end, and enabling them brings none back.
- A disabled breeder's broods leave the Vouch list and its count until they're enabled, but stay in the record book and on the line. Any that would say "Growing", "Ready to count" or "Needs a vouch" says "Breeder has left".
- An invitation can't be withdrawn while someone names its invitee as a supplier. An address can be invited again until its invitation is accepted, but only under the same name.
- Correcting an invitation's address mails a new link there, ends every earlier link at once, and frees the old address. The invitee keeps their name, role, bonuses and place on each line. Giving the present address just sends a new link.
- That correction is refused, and nothing is changed or mailed, if the address isn't valid or is someone else's, or while the invitee is disabled.

### Practice
- Ending a practice season clears every brood, entry of stock, offer and request, including real members', and its banner tells everyone so. Accounts and the species list stay.
- A real member may vouch for a made-up brood, or be added as its supplier. Made-up members never hand a bag over, so their offers can only be asked for and canceled.
