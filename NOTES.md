# Notes

## Open questions
The ticket about the map and closing offers was silent on these:

- **Does the record book's search count as searching for a species?** Yes, so it now finds a brood by its Latin name too. A short search such as "di" can therefore show a row in which those letters can't be seen.
- **What if someone asks for a bag while the giver is being asked about closing?** The step is refused, and the giver is asked again with the new number when they repeat it.

The ticket about forgotten suppliers was silent on these, and the owner has settled them:

- **What if the forgotten supplier is the member who vouched?** They can't be added, since their own vouch would then earn them points, which rule 1 forbids. Their bonus still takes a strike, a new log within 365 days of hatching, and someone else's vouch.
- **May a keeper add themselves, or add a supplier to their own brood?** Yes, since keepers are trusted, and the story says who did it.
- **May a real member be added to a made-up brood?** Yes, just as one may vouch for it, and the bonus goes when the practice season ends. Rule 10 is about the records as they're loaded, and now says so.

The swap ticket was silent on these, and the owner has settled them:

- **What if a hand-over's asker has left for good?** It stays unanswered, since nobody may answer for them. Its bag stays taken and no practice season can start, until they're enabled and answer. The giver can withdraw the offer and make another.
- **Should ending a practice season spare a notice from before it began?** It doesn't, since it clears "every offer and request". So a member who hadn't yet read why an older request ended never will.
- **Can someone who was turned down ask again?** Yes, at the back, and they get a bag at once if one is free.

The brief was silent on these, and the owner has settled them:

- **Can a species be scored again after a strike?** Yes, with another brood. A struck brood no longer counts as the one time.
- **Is "once" for a year, or for good?** For good. The standings can be narrowed to a year, but a new year frees no species.
- **Does a repeat brood earn its supplier a bonus?** No. A bonus only comes with a brood that scores.
- **Who may join?** Only people whom the keeper invites. Otherwise a breeder could open a second account and vouch for themselves.
- **Are keepers trusted not to cheat?** Yes. README.md says what one could do.
- **Can a keeper clear someone else's unconfirmed broods or stock?** No. A disabled member's stay on record, but nobody can vouch for those broods.
- **Is a breeder's word enough for the hatch date?** Yes, since the voucher sees the fry. So a brood that's dated 60 days back can score on the day that it's logged.
- **Does a member's new name need approval?** No, though a Cyrillic "о" or a right-to-left mark can make it look like another's.
- **What if an invitation went to the wrong address?** A keeper corrects the address, and the invitee keeps their name, role, bonuses and place on each line.
- **Are 200 broods a day, and 500 entries of a species, enough for one member?** Yes.

## Rules that must always hold
Who may see and do what:

- A **visitor** sees only the sign-in page.
- A **member** sees the whole board, but nobody else's email address. They log and look after their own broods, say which species they keep, vouch for other people's broods, and offer and ask for bags of fish.
- A **keeper** is a member who also strikes out broods, adds a forgotten supplier, looks after the species list, invites and disables people, corrects an invitation's address, names other keepers, and runs the practice season. Every rule below binds a keeper too.

The rules:

1. Nobody can vouch for a brood that would earn them points, as its breeder or as its supplier. So its voucher can't be added as its supplier later.
2. Nobody can vouch in someone else's name, and vouching changes nothing that the breeder wrote.
3. Fry that are under 60 days old cannot score.
4. Each member scores a species once, even if two people vouch at the same moment.
5. A brood earns what its species is worth on the day that it's confirmed. Nobody is their own supplier.
6. Only the keeper can strike out a confirmed brood. Apart from gaining a supplier by rule 24, nothing else about a confirmed brood ever changes.
7. A strike removes that brood's points and its supplier's bonus, and nothing else.
8. Only its breeder can log, correct, count or delete a brood, apart from rule 24, and only you can say what's in your tanks.
9. Only the keeper changes the species list, and no change gives two species the same common name or the same Latin name. A pair that an earlier release saved stays, and can be scored separately, until the keeper edits one into another species.
10. A practice season starts only on a board with no broods, no entries of stock and no unanswered hand-over, so clearing it takes away nothing from before it began but closed offers and their finished requests. Loading and clearing its made-up records are the only changes that rules 2, 6, 8, 11, 15, 22, 23 and 24 let through. Neither changes a real profile or the species list, and no made-up record is loaded with a real member as its breeder, supplier, voucher, giver, asker or tank's owner.
11. Entering stock never removes or changes an earlier entry. Removing a mistaken entry removes that one alone.
12. Every entry of stock appears exactly once on the map and in the journey, with its own source and day. A map never loops.
13. Nobody takes a name that another member has, since suppliers are chosen by name, and nobody renames anyone else. Namesakes whom an earlier release saved stay until one of them changes their name.
14. Each member and species that a brood, a tank or an offer names exists. A species is never taken off the list.
15. A member can't log more than 200 broods in a day, or add to 500 entries of one species. Those that they've deleted don't count.
16. Only a keeper can correct an invitation's address, and never once it has been accepted. Doing so changes nobody's points.
17. No brood is confirmed while its breeder is disabled. Disabling or enabling someone changes nobody's points.
18. A board that the last release saved still opens, with the same standings and maps, and with everyone keeping what they kept.
19. An offer's reserved, handed-over and received bags never exceed its number, even if people ask at the same moment. Nobody queues while a bag is free, or is overtaken by a later asker. Nobody gets two bags of one offer, or a bag of their own.
20. A swap adds stock only once its giver has handed over and its asker has confirmed. No step of it changes anyone's points.
21. Every open offer's giver keeps that species, and has no other open offer of it.
22. Only its giver makes or withdraws an offer, hands a bag over or turns a request down. Only its asker makes, cancels, answers or dismisses a request.
23. An offer that has closed stays closed, and has no reserved or queued requests. A hand-over stays until its asker answers, and a received bag is never freed.
24. Only a keeper adds a supplier, and only to a confirmed brood that names none. A brood gets one at most, even if two keepers try at the same moment. The supplier, and the record of who added them and when, are never changed or removed.
25. Adding a supplier changes nobody's points except by that one bonus, which is the one that the species carried at the vouch, in the vouch's year. The rest of the brood, the order of "Latest broods", everyone's stock and every offer stay as they were.
26. Correcting a brood to another species and straight back leaves everyone keeping just what they kept before, and changes nobody's points.
27. Members are asked before a step of their own closes their offer.

## Other rules that a user would notice
- Fry are aged in whole days from when they hatched or were born, by the club's calendar, which is London's.
- A hatch date can't be in the future, or more than 365 days before the brood was logged.
- A brood can't be vouched for until its breeder has come back and counted the fry. One surviving fry is enough.
- Correcting a brood's hatch date means counting its fry again.
- If a brood is corrected while someone is looking at it, their vouch is refused until they've seen the change.
- A member may log several broods of a species. Once one scores, the rest stay on record as repeats.
- A strike needs a reason, which every member can read, and it can't be undone.
- A supplier can be added even if they or the breeder are disabled. Every screen then shows the brood as if it had named them all along, and its story also says which keeper added them, and on which day, even after a strike.
- If a supplier is added while a keeper is being asked about a strike, the strike is refused until they've seen the change.
- Points belong to the year in which the brood was confirmed. Members with equal points share a place.
- Logging a brood or entering stock marks a member as keeping that species, whatever its date, until they say that they've stopped. If they had stopped before, and take back all that they've added since, they count as stopped again.
- A corrected brood counts as if it had been logged as that species in the first place. So it overrides "I no longer keep it" only if it was logged after that was said, even on the same day. README.md has the rule for older boards.
- Stock can be dated any day from 1 January 1950 to today. An earlier entry that's already saved stays until its owner removes it.
- "Latest broods" has the five confirmed broods that were vouched for most recently, latest first. Made-up vouches, and those that an earlier release saved without their order, count as earlier than the rest. They go by their day, and then by which brood was logged last.
- Entering stock with the same source and day again adds no entry.
- A step is a line in a species' journey and a tank on its map. Every entry of stock is one. So is a brood, even a lost or a struck one, unless its breeder had a step from that supplier by its hatch date, or had any step by then and names no supplier.
- A map opens with its first tank in view and its names at least 10 pixels high, in any window from 360 pixels wide. One that would be smaller opens zoomed in, in a frame that has room for two rows if the line has two. It's panned by touch, mouse or keyboard, can be shown whole, and never makes the page scroll sideways.
- If members name each other as their source, so that README.md's rule for passed-on fish would make a loop, the loop's earliest step hangs from an undated tank of its supplier's.
- Being named as a supplier puts someone on the line, but doesn't count them as keeping it.
- Keeping goes by member and species, so all of a member's tanks on a map say the same, even one whose stock was lost.
- Someone whose account is disabled keeps their points and their place in each line, but no longer counts as keeping anything. They still earn a supplier's bonus.
- A disabled breeder's broods leave the Vouch list and its count until they're enabled, but stay in the record book and on the line. Any that would say "Growing", "Ready to count" or "Needs a vouch" says "Breeder has left".
- Names of members and of species are compared by their letters, digits and accents alone, whatever their capitals.
- A search finds a species if, without spaces, punctuation, capitals and accents, it's part of the common or the Latin name. If nothing is left of it, it finds them all. Its words may also run from the common name on to the Latin one. That goes for Species, the log and correction forms, and the record book, which searches its other columns too.
- A keeper from ADMIN_EMAIL, or a made-up member, gets a number if their name is taken, as in "Awards Keeper 2".
- An invitation can't be withdrawn while someone names its invitee as a supplier.
- An address can be invited again until its invitation is accepted, but only under the same name.
- Correcting an invitation's address mails a new link there, ends every earlier link at once, and frees the old address. Giving the present address just sends a new link.
- A correction is refused, and nothing is changed or mailed, if the address isn't valid or is someone else's, or while the invitee is disabled.
- A brood that's marked as lost can only be deleted.
- Ending a practice season clears every brood, entry of stock, offer and request, including real members', and its banner tells everyone so. Accounts and the species list stay.
- An offer is of 1 to 50 bags, with a note of up to 300 characters, and can't be edited. Swap lists first the offers of species that only one member keeps, and within each group the newest first.
- Asking reserves a free bag at once, or else joins the queue. A freed bag goes to whoever has waited longest. Asking again starts at the back, and is refused while the earlier request stands.
- Until a bag is handed over, its asker can cancel and its giver can turn them down, whether they're queued or have it reserved.
- "Got them" enters stock from the giver, dated the club's day of the hand-over, as if the asker had typed it. If that's refused, the hand-over stays unanswered. "Didn't get them" ends the request and frees the bag. A second answer is refused.
- An offer closes when it's withdrawn, when every bag has been received, or when its giver stops counting as keeping the species. That includes removing their last entry, deleting or correcting their last brood, and being disabled.
- Removing an entry, "I no longer keep it", deleting a brood and correcting its species each ask first if they'd close the member's offer. The question names the species, says that the offer closes for good, and counts the reserved and queued requests. For an entry, it says that entering the right one first keeps the offer. Deleting a brood asks just once.
- Such a step is refused if it would end something other than what the member was told, as when the offer was made in another tab.
- Disabling a member ends their reserved and queued requests, and enabling them brings none back.
- When a request ends without fish, and not by its asker's choice, Swap tells them why until they dismiss it, even if they've asked again. Nobody else is shown that, and it isn't in the count.
- Swap's count is the reserved bags that you have to hand over, plus the hand-overs that you have to answer. Nothing about a swap is mailed.
- The one-tank warning links to the last member's open offer. If there's none, it invites them to make one, and tells everyone else that there's none yet.
- Made-up members never hand a bag over, so their offers can only be asked for and canceled.
- In the log form, the supplier starts as the source of the breeder's latest entry of that species dated on or before the hatch date, or of the one entered last if several share that day. Otherwise it's "My own". It follows the species and the date until the breeder picks one. Correcting a brood suggests nothing.
