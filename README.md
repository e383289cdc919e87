# Small Fry

Small Fry is the breeders' scoreboard of the Willowmere Aquarium Society. A member logs a spawning, says whose stock the parents were, and counts the fry at 60 days. Once another member vouches for them, the breeder earns points and the supplier earns a bonus.

| Grade | Easy | Moderate | Tricky | Expert |
|-|-:|-:|-:|-:|
| Breeder's points | 10 | 20 | 30 | 50 |
| Supplier's bonus | 5 | 10 | 15 | 25 |

Each species has a map of the tanks that its line has reached, and warns when only one member still keeps it. On **Swap**, members offer each other 1 to 50 bags of fish. The club's awards keeper invites members, strikes out broods and adds forgotten suppliers.

## Scoring a first brood
You need Stet, and Node 22.15 or later. Start the server from this folder:

    ADMIN_EMAIL=keeper@example.com ADMIN_PASSWORD=a-password stet run

1. Open http://127.0.0.1:8080, and sign in with that address and password. You are now "Awards Keeper".
2. Go to **My broods**, and press **Log a spawning**. Choose Guppy, set the hatch day to about three months ago, and press **Log it**.
3. The fry are already old enough, so type 12 in **Fry alive**, and press **Save count**.
4. Someone else has to vouch. Open **People** from the menu under your name, and press **Invite someone**. Enter Ann and ann@example.com, and press **Invite**.
5. The server prints Ann's invitation in your terminal instead of mailing it. Open its link, type a password, and press **Set password**. Press **Sign in with it**, and sign in as ann@example.com.
6. Go to **Vouch**, press the brood's **Vouch** button, and then press **I've seen them**.
7. Go to **Standings**. Awards Keeper is first, with 10 points and a guppy.

The board is saved in the folder data/. To look around a fuller one, start with no such folder, and press **Start a practice season**. That loads a made-up club, which you can clear again.

## Its limits
- **Keepers are trusted not to cheat.** One could invite a second address of their own and vouch from it, redirect an invitation to themselves and take its bonuses, add themselves as a forgotten supplier, or edit a species into another and add the first again to be scored twice.
- **The map can be wrong about a supplier who has had more than one stock,** since the board can't know which they passed on. Passed-on fish hang from the supplier's latest step dated before theirs, or else from the supplier's first step.
- **The supplier that the log form suggests is only a guess,** for the same reason. The form says which entry of stock it went by, and a supplier whom you pick always stands.
- **A struck brood can't be logged again more than 365 days after hatching.** Striking it and logging it again is the only way to change a confirmed brood's supplier, or to name its voucher as the supplier, so its points can be lost.
- **Nothing about a swap is mailed,** so members have to watch the count beside Swap.
- **Older boards didn't record whether a brood or "I no longer keep it" came first.** If both are from such a board, "I no longer keep it" counts as the later, unless that brood was already overriding it.

## What's proved, and what's only tested
`stet prove --thorough` runs the proofs, and `stet test --thorough --scripts` runs the tests, which need Chromium. NOTES.md has the rules in full.

The proofs take Stet's store and its accounts on trust, and are about calls that don't panic. Each listed rule is proved, but one marked † doesn't bind the starting or ending of a practice season. Throughout, it's only tested who counts as a keeper, which day it is at the club, what the screens show, and that what's typed about a brood, a strike or an offer is saved as typed. It's also only tested that an allowed step then succeeds, and that a vouch or a swap acts on the brood or request that was chosen.

Three facts are checked on every call that relies on them: the caller has a profile, the change that adds an ADMIN_EMAIL is made as a keeper, and the standard species have different names.

### Broods and vouches
- Only its breeder logs, changes or deletes a brood that nobody has vouched for.† They may delete it, or mark a living one as lost, and that changes no other brood, tank, profile or species.
- Correcting a brood changes no other brood, no tank and nobody's points.
- No account has vouched for a brood that earns it points or a bonus.
- No brood scores unless it was vouched for at least 60 days after its saved hatch date, and none is confirmed while its breeder is marked as having left.
- A member has at most one scoring brood of each species on the list.
- Anyone but its breeder and its supplier may vouch for a brood that's counted, old enough and not a repeat, unless its breeder has left.
- A vouch is in the voucher's own name, is for a counted brood, awards what the species is worth, and changes nothing that the breeder wrote.†

A brood's status, and that a correction saves the chosen species, are only tested.

### Strikes and forgotten suppliers
- A confirmed brood changes only when a keeper strikes it out or adds its supplier, and a struck one never changes.†
- A keeper may strike out any confirmed brood. Each member then loses just the points and the bonus that it gave them, and nothing else changes.
- If a confirmed brood names no supplier, a keeper may add any member but its breeder and its voucher. They gain the bonus that was saved with the vouch, in the vouch's year. The brood records the keeper and the day, and nothing else changes. A supplier is then never changed or removed.†

The list that a keeper chooses from is only tested.

### Standings
- A member's points and bonus add up exactly the confirmed broods that they bred and supplied, in the standings for a year or for all time, and on their own page.
- The standings list just those who are still in the club or have points. The highest total comes first, and a member's place is one more than the number with a higher total.
- Each new vouch gets a higher number than the last,† and "Latest broods" has up to five confirmed broods with the highest numbers, highest first.

The shoals, the club's totals, the years, the order of ties and of unnumbered vouches, the Vouch list, and that nobody is listed twice are only tested.

### Stock, keeping and maps
- Only you change your tanks. Your entries of stock are never rewritten, are only removed one at a time, and aren't newly dated before 1950.†
- Entering stock saves the source and day that it's given, and neither that nor removing an entry changes any other entry. Entering it is refused only for an unlisted species, a supplier who isn't another member, a day before 1950 or in the future, or a full tank. No entry is saved twice, as long as no earlier release did that.
- The warnings and the map's "keeps it" go by exactly those members who have a brood or an entry of the species, and haven't stopped or left.
- Correcting a brood to another species and back leaves everyone keeping what they kept before.
- A map has each entry exactly once, with its own source and day. Each dated tank on it is a saved entry or brood, and it has no loop.
- Of the entries that it's given, the log form's guess is the species' latest by the hatch date, and the last of any that tie.

It's only tested which entries and broods are recorded as coming after a stop, on new and older boards, which broods are drawn, and which of a supplier's tanks a step hangs from. So are the map's zooming, fetching the entries for the guess, and letting a pick stand.

### Swaps
- An offer of a listed species is refused just if its giver doesn't keep it, or already has it on offer. Every open offer's giver keeps that species, and has no other open offer of it.
- Only you make your offers and requests. An offer's terms never change. It closes for good, and only by its giver's doing, their being disabled, or the receipt of every bag.†
- Each step of a swap is allowed exactly when it's that member's to take, and none changes anyone's points.
- Nobody has two requests on an offer, or one on their own. No more bags are handed over than it has, and a closed offer has nobody waiting. Each new request goes to the back of the line.†
- Only the giver hands a bag over, dated that day, and only its asker then answers. A received bag is never freed.† Only "Got them" changes a tank, and it adds just the asker's entry from the giver, with that day.
- A waiting request ends only by its asker, its giver, the offer's closing or its asker's being disabled. If someone else ended it, a notice stays until its asker dismisses it.†
- Removing an entry, stopping, and deleting or correcting a brood change no offer unless the call says that you agreed.
- Swap lists just the open offers. Each one's bags add up, and nobody queues while a bag is free, or stands behind a later asker.

It's only tested that the page asks you just when an offer would close, that it counts the requests rightly, and that receiving the last bag closes an offer. So are the order of the offers, their one-tank marks, the notices that are shown and Swap's count.

### Members and species
- Only a keeper changes the species list or someone else's profile, and nobody renames another member.
- Nobody takes another member's name, and no species takes another's common or Latin name.
- Each member and species that a brood, a tank or an offer names exists, and no species is taken off the list.
- No change takes a member past the limit on a day's broods, or on their entries of a species.†
- Disabling someone marks them as having left, closes their offers, ends their waiting requests and spares every hand-over. Enabling them clears the mark. Neither changes anything else on the board.
- Correcting an address changes nothing on the board, and is never done to an account that has been accepted or is disabled.

It's only tested which spellings are the same name, what a search finds, that the limits are 200 and 500, and that the mark always agrees with the account. So are invitations, their links and who may correct one.

### Practice seasons
- Only a keeper starts or ends one, and neither changes a real profile or a species.
- The board has no broods, entries, open offers or unanswered hand-overs when one starts, and no broods, tanks or offers after it ends.
- The breeders, suppliers, vouchers, givers and tanks that it loads are all made up, and its broods earn the usual points.

That no account has a made-up member's id is only tested.

### How it's tested
Random seasons, swaps and histories of a species are compared with paper models, and random maps are measured in Chromium. An access test tries the routes as visitors and as other members, and another checks that no reply to them depends on an email address. A short search looks for a request that panics, though it gets only some routes to save. Examples cover the rest, including races, lost replies, crashes and restarts.

## Finding your way
| For | Start at |
|-|-|
| What's saved | src/state.stet, and its rows in brood, tank, offer, profile and species.stet |
| Which rules bind which changes | src/rulebook.stet |
| Who may do what | src/access.stet |
| Who keeps a species, and its map | src/keeping.stet and src/lines.stet |
| Swaps, and steps that close an offer | src/swap.stet and src/closing.stet |
| The screens | site/src/ |
| The club's name, age, points and time zone | share/club.stet and src/calendar.stet |

Before you raise the qualifying age, move its rule from `for_every_saved_row` to `for_every_change` in the rulebook, or a board whose broods scored younger won't start. AGENTS.md has the code's words and habits.

The page uses Stet's look, data_table, zoomable, combobox, dialog, menus, tabs, toasts, tooltips, avatar and icons. The standings aren't a data_table, since they're a list of aquariums in one fixed order. Nor are the offers, which are cards in one fixed order, each with its own queue. A line isn't a tree_view, since it's a picture to take in whole, with nothing to open or select.

## Putting it online
Stet's pages are experimental, and `stet doc KNOWN.pages` lists their known bugs.

For a hosting service, run `stet release --verify --target x86_64-linux-gnu` and then `stet deploy docker`, which adds a Dockerfile and out/backup. Ship everything in out/, and give it these settings. `stet doc DEPLOY BACKUPS` has the rest.
- HOST=0.0.0.0 serves other machines, and PORT is 8080 by default. HOSTS lists the names that people call it by, separated by commas, such as notes.example.com or a router's nas.lan or nas.fritz.box. The server refuses any other, apart from an address or a local name such as localhost.
- STET_BEHIND_PROXY=https says that a proxy in front of it handles TLS. With no proxy, as on a local network, set it to `none`. Passwords and cookies then travel unencrypted.
- DATA is the folder that it saves in, which has to be on a disk that lasts. After the first start, set DATA_THERE=1, so that it won't start empty if that disk is missing. Back it up with `out/backup --from FOLDER --to NEW_FOLDER`, and never with cp.
- ADMIN_EMAIL and ADMIN_PASSWORD add a keeper, and the first one brings the standard list of species. Use an address that's yours, since its mail can reset the password. If no keeper can sign in, a new address adds another.
- SMTP is the mail relay's HOST:PORT, and SMTP_LOGIN is user:password@HOST if it needs a login. MAIL_FROM is the sender's address, and SITE_URL is where a mail's links lead.
