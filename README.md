# Small Fry

The breeders' scoreboard of the Willowmere Aquarium Society. A member logs a spawning, says whose stock the parents were, and comes back to count the fry at 60 days. Another member vouches for them, and the species joins the breeder's shoal in the standings. Each species has a map of the tanks that its line has reached, and warns when only one is left.

| Grade | Easy | Moderate | Tricky | Expert |
|-|-:|-:|-:|-:|
| Breeder's points | 10 | 20 | 30 | 50 |
| Supplier's bonus | 5 | 10 | 15 | 25 |

Every entry of stock is a line in the species' journey and a tank on its map. The board can't know which stock someone passed on, so **the map can be wrong about a supplier who has had more than one.** Passed-on fish hang from the supplier's latest step dated before theirs, or from the supplier's first step if there's none before. A map that's too wide to read opens zoomed in on its first tank. Drag it or use the arrow keys, and its last button shows the whole line.

A member keeps a species from when they enter or breed it until they press **I no longer keep it**. A brood overrides that only if it was logged afterward, whichever species it was first logged as. Older boards didn't record which came first. **If both are from before the upgrade, "I no longer keep it" counts as the later,** unless that brood was already overriding it.

## Swapping fish
On **Swap**, a member offers 1 to 50 bags of a species that they keep. Anyone else can ask for one, and has it reserved at once or joins the queue. The giver marks it "Handed over", and the asker's "Got them" enters it in their tanks as stock from the giver. Species that are down to one tank come first, and their warning leads to the offer. Nothing is mailed, so watch the count beside Swap. An offer closes for good when its giver stops keeping the species, so they're asked before any step of theirs would do that.

When you log a spawning, the supplier starts as the source of your latest entry of that species by the hatch date. **That's only a guess,** since the board can't know which of your fish were the parents. The form says which entry it went by, and a supplier whom you pick always stands.

## A forgotten supplier
If a confirmed brood names no supplier, a keeper can press **Add the supplier** on its page. The supplier gets the bonus that the species carried at the vouch, in that year, and the brood's story says who added them and when. It can't be the breeder, or whoever vouched, and it can't be changed afterward. The only other way to name a supplier is to strike the brood and log it again, but **a struck brood can't be logged again more than 365 days after hatching,** so its points would be lost.

## Starting it
It's written in Stet, and needs Node 22.15 or later to develop, and Chromium to test.

    ADMIN_EMAIL=you@example.com ADMIN_PASSWORD=… stet run --watch

Open http://127.0.0.1:8081 and sign in with those, as the keeper. Press **Start a practice season** to fill the board with a made-up club, which you can clear again. Invite members from **People**, in the menu under your name. If you mistype an address, choose **Correct the address** in that person's menu there. `stet run` prints each invitation instead of mailing it. Keepers can name other keepers, and can demote or disable each other.

**Keepers are trusted not to cheat.** One could invite a second address of their own and vouch from it, redirect an invitation to themselves and take its bonuses, add themselves as a forgotten supplier, or edit a species into another and add the first again to be scored twice.

## What's proved
The proofs take Stet's store and its accounts on trust, and are about calls that don't panic. Wherever the rules below touch on these, that part is only tested:

- Who counts as a keeper, and which day it is at the club.
- That a brood's details, its count, a strike's reason and an offer's terms are saved as they were typed.
- What the screens show, including each brood's details in its story, the record book and the other lists.

**For every change that the server can make:**

- No account has vouched for a brood that earns it points or a bonus.
- No brood scores unless it was vouched for at least 60 days after its saved hatch date.
- No brood is confirmed while its breeder is marked as having left. That the mark always agrees with whether their account is disabled is only tested.
- A member has at most one scoring brood of each species on the list.
- Only a keeper changes the species list or someone else's profile.
- Nobody takes another member's name, and no species takes another's common or Latin name. Nobody renames another member. Which spellings are the same name is only tested.
- Each member and species that a brood or a tank names exists, as do an offer's giver, species and askers, and no species is taken off the list.
- No entry of stock is saved twice, as long as no earlier release did that.
- Only a keeper starts or ends a practice season. The board has no broods, entries of stock, open offers or unanswered hand-overs when one starts, and no broods, tanks or offers after it ends.
- Starting or ending one changes no real profile and no species. The breeders, suppliers, vouchers, givers and tanks that it loads are all made up, and its broods earn the usual points. That no account has a made-up member's id is only tested.
- An offer's requests stand in the order of their numbers. Nobody has two, the giver has none, and only as many as it has bags can be handed over or received. A closed offer has no reserved or queued request.
- A member can only offer a species that they keep, and have one open offer of it. The offer closes if they stop keeping it or are disabled. Keeping means the same here as in the warnings.

**For every change except starting and ending a practice season:**

- Only its breeder logs, changes or deletes a brood that nobody has vouched for.
- A vouch is in the voucher's own name, is for a counted brood, and awards what the species is worth. It changes nothing that the breeder wrote.
- Each new vouch is given a higher number than the last.
- A confirmed brood changes only when a keeper strikes it out or adds its supplier, and a struck one never changes.
- A supplier is only added to a confirmed brood if it names none, and is then never changed or removed. The brood records that keeper and that day, and the rest of it stays as it was.
- Only you change your tanks. Your entries of a species are never rewritten, and are only removed one at a time.
- No new entry of stock is dated before 1950.
- No change takes a member past the limit on a day's broods, or on their entries of a species. That those are 200 and 500 is only tested.
- Only you make your offers. An offer's terms never change, and once closed it stays closed. It closes only by its giver's own doing, their being disabled, or the receipt of every bag.
- Only you make your requests, and each new one has a higher number than any before it, so nobody is overtaken.
- Only the giver hands a bag over, dated that day. Only its asker then ends the request or marks it received, and if it's received their tank has that entry. A received bag is never freed.
- A reserved or queued request ends only by its asker, its giver, the offer's closing or its asker's being disabled. If someone else ended it, a notice stays until its asker dismisses it.

**For single actions:**

- Striking out a brood, deleting it or marking it lost does just that, and changes no other brood, tank, profile or species. The exception is that deleting one may change whether its breeder keeps that species, and closes their offer of it if they don't.
- Correcting a brood changes no other brood, no tank and nobody's points. Correcting it to another species and back leaves everyone keeping just what they kept before. That it's saved as the species that was chosen is only tested.
- Removing an entry, saying that you've stopped, and deleting or correcting a brood change no offer unless the call says that you agreed. That the page asks you first, that it asks only when an offer would close, and the number of requests that it gives are only tested.
- Adding a supplier saves the member who was chosen, and changes no other brood, and no tank, offer, profile or species. They gain the bonus that was saved with the vouch, in the vouch's year, and nobody's points change otherwise. The vouch keeps its number and its day, which "Latest broods" goes by. A refusal changes nothing.
- Entering stock saves the source and day that it's given, and leaves every other entry as it was. It's refused only for an unlisted species, a supplier who isn't another member, a day before 1950 or in the future, or a full tank. Removing an entry removes that one alone.
- Disabling someone marks them as having left, and enabling them clears the mark. Disabling also closes their offers and ends their reserved and queued requests, and spares every hand-over. Neither changes anything else on the board, so nobody's points change.
- No step of a swap changes a brood, so none changes anyone's points. Only "Got them" changes a tank. It needs a hand-over to the caller, and adds just their entry from the giver, with that hand-over's day.
- An offer of a listed species is refused only if its giver doesn't keep it, or already has an open offer of it.
- Correcting an address changes nothing on the board, and is never done to an account that has been accepted or is disabled. That only a keeper can do it, that the role stays, and which links then work are only tested.

**For who is given permission:**

- Anyone but its breeder and its supplier may vouch for a brood that's counted, old enough and not a repeat, unless its breeder has left.
- A keeper may strike out any confirmed brood. If it names no supplier, they may add any member but its breeder and its voucher.
- A breeder may delete their unconfirmed brood, or mark a living one as lost.
- Each step of a swap is allowed exactly when it's that member's to take.

It's only tested that these steps then succeed, that a vouch or a step of a swap acts on the brood or the request that was chosen, and that receiving the last bag closes an offer.

**For what members are sent:**

- In the standings, for a year or for all time, a member's points and bonus add up exactly the confirmed broods that they bred and supplied. So do the totals on their own page.
- The standings list everyone who is still in the club or has points, and nobody else. The highest total comes first, and a member's place is one more than the number of lines with a higher total.
- After a strike, each member who is still listed has lost just the points and the bonus that the brood gave them. After a supplier is added, each who was already listed has the same points, and only the supplier has gained that bonus.
- "Latest broods" has the five confirmed broods with the highest vouch numbers, highest first, or all of them if there are fewer. The order among vouches that were made up, or saved before there were numbers, is only tested.
- A species' map has each entry of stock exactly once, with its own source and day. Each dated tank on it is a saved entry or brood, and it has no loop. Which broods are drawn, and which of a supplier's tanks a step hangs from, are only tested.
- For every species, the warnings go by a list of exactly those members who have a brood or an entry of it, and haven't stopped or left. A map's "keeps it" agrees with that list. Recording which entries and broods came after "I no longer keep it", and reading that from an older board, are only tested.
- Swap lists every open offer, and no other. There and on a species' page, an offer's free, reserved, handed-over and received bags add up to its number. Nobody queues while a bag is free, or stands behind a later asker. The order of the offers, their one-tank marks, the notices that are shown and Swap's count are only tested.

The log form's guess is proved too: of the entries that it's given, it takes the species' latest by the hatch date, and the last of any that tie. Fetching them, and letting a pick stand, are only tested.

## What's checked at run time
The proofs need three facts, which are checked on every call that relies on them: that the caller has a profile, that the change which adds an ADMIN_EMAIL is made as a keeper, and that the standard species all have different names.

## What's only tested
- **Random seasons, against a paper model.** Members log, correct, count, lose, delete, vouch, add suppliers, strike and leave, while species are regraded and days and years pass. That checks which requests are accepted, the shoals, the club's totals, the list of years, the order of ties, the latest broods, the Vouch list and its count, who added each supplier and when, and that nobody is listed twice.
- **Random histories of a species.** These check which broods are steps, which of its supplier's tanks a step hangs from, and the undated tanks. They also read the screens: the journey, the map's days and captions, and the warnings on the species' page, the species list and the standings.
- **Random runs of mistakes and corrections.** These check who counts as keeping a species, on new boards and on upgraded ones, and which additions and edits the species list takes.
- **Random afternoons at the swap table, against a clipboard.** Members offer, ask, cancel, turn down, hand over, answer, dismiss, withdraw, stop keeping fish and leave. That checks which steps are accepted, each queue, the order of the offers, the stock that's added, the notices and the count.
- **Random steps that might close an offer,** taken on the page. These check that it warns just when the offer then closes, counts the requests that end, and changes nothing on Cancel.
- **Random lines and windows, in Chromium.** These measure the names and the frame, reach a tank by mouse, finger or keys, and show the whole line.
- **Random names and searches.** These check which species a search finds.
- **Every route.** The access test keeps visitors out, and members out of each other's broods and the keeper's work. Another test checks that no reply to a member or a visitor depends on someone's email address. A short search looks for a request that panics, though it gets only some routes to save. Random runs of chores and of swaps try the others, apart from choosing a password. No table is private, since every member may see the whole board. A notice is only sent to its asker.
- **Examples** cover the rest: the club's date, a brood's status, the members whom a keeper can choose as a supplier, invitations and their links, races (including sixty members rushing one offer on the built server), lost replies, crashes, restarts and the other screens.

## Finding your way
Start at src/brood.stet, src/state.stet, src/rules.stet and src/references.stet for the data and its rules, and src/access.stet for who may do what. src/lineage.stet traces a species' line. The swap table is in src/offer.stet, src/swap.stet and src/swap_rules.stet, and src/closing.stet says what a step would close. The screens are in site/src/. The club's name, age and points are in share/club.stet, and its time zone is in src/calendar.stet. Before you raise the age, move its rule from `State.invariants` to `State.rules`, or a board whose broods scored younger won't start. NOTES.md has the rules in plain words, and the questions that the owner has settled.

The page uses Stet's look, data_table, zoomable, combobox, dialog, menus, tabs, toasts, tooltips, avatar and icons. The standings aren't a data_table, since they're a list of aquariums in one fixed order. Nor are the offers, which are cards in one fixed order, each with its own queue. A line isn't a tree_view, since it's a picture to take in whole, with nothing to open or select.

## Putting it online
Stet's pages are experimental, and `stet doc KNOWN.pages` lists their known bugs.

For a hosting service, run `stet release --verify --target x86_64-linux-gnu` and then `stet deploy docker`, which adds a Dockerfile and out/backup. Ship everything in out/, and give it these settings. `stet doc DEPLOY BACKUPS` has the rest.
- HOST=0.0.0.0 serves other machines, and PORT is 8080 by default. HOSTS lists the names that people call it by, separated by commas, such as notes.example.com or a router's nas.lan or nas.fritz.box. The server refuses any other, apart from an address or a local name such as localhost.
- STET_BEHIND_PROXY=https says that a proxy in front of it handles TLS. With no proxy, as on a local network, set it to `none`. Passwords and cookies then travel unencrypted.
- DATA is the folder that it saves in, which has to be on a disk that lasts. After the first start, set DATA_THERE=1, so that it won't start empty if that disk is missing. Back it up with `out/backup --from FOLDER --to NEW_FOLDER`, and never with cp.
- ADMIN_EMAIL and ADMIN_PASSWORD add a keeper, and the first one brings the standard list of species. Use an address that's yours, since its mail can reset the password. If no keeper can sign in, a new address adds another.
- SMTP is the mail relay's HOST:PORT, and SMTP_LOGIN is user:password@HOST if it needs a login. MAIL_FROM is the sender's address, and SITE_URL is where a mail's links lead.
