# Small Fry

The breeders' scoreboard of the Willowmere Aquarium Society. A member logs a spawning, says whose stock the parents were, and comes back to count the fry at 60 days. Another member vouches for them, and the species joins the breeder's shoal in the standings. Each species has a map of the tanks that its line has reached, and warns when only one is left.

| Grade | Easy | Moderate | Tricky | Expert |
|-|-:|-:|-:|-:|
| Breeder's points | 10 | 20 | 30 | 50 |
| Supplier's bonus | 5 | 10 | 15 | 25 |

Every entry of stock is a line in the species' journey and a tank on its map. The board can't know which stock someone passed on, so **the map can be wrong about a supplier who has had more than one.** Passed-on fish hang from the supplier's latest step dated before theirs, or from the supplier's first step if there's none before.

## Starting it
It's written in Stet, and needs Node 22.15 or later to develop.

    ADMIN_EMAIL=you@example.com ADMIN_PASSWORD=… stet run --watch

Open http://127.0.0.1:8081 and sign in with those, as the keeper. Press **Start a practice season** to fill the board with a made-up club, which you can clear again. Invite members from **People**, in the menu under your name. `stet run` prints each invitation instead of mailing it. Keepers can name other keepers, and can demote or disable each other.

## What's proved
`stet prove` shows these for every change that the server can make, taking Stet's store on trust:

- Nobody has vouched for a brood that earns them points or a bonus.
- No brood scores unless it was vouched for at least 60 days after the hatch date that its breeder gave.
- A member has at most one scoring brood of each species. When a practice season is loaded, this holds only because the loader checks its own rows on every call.
- Only a keeper starts or ends a practice season. The board has no broods when one starts, or after it ends.

It shows these for every change except loading and clearing a practice season:

- Only its breeder logs, changes or deletes a brood that nobody has vouched for.
- A vouch is in the caller's own name, is for a counted brood as its breeder wrote it, and awards what the species is worth.
- A confirmed brood changes only when a keeper strikes it out, and a struck one never changes.
- A change that takes an entry out of a member's stock of a species takes out no other, and puts nothing in its place.

It also shows that a strike changes no other saved row and leaves the brood earning nothing, and that the check on a vouch passes any impartial member when the fry are counted, old enough and not a repeat.

Entering stock is proved to save the source and day that it's given, and to leave every other entry as it was. Removing an entry removes that one alone. The map that the server traces has no loop.

## What's only tested
`stet test` covers the rest: adding up the standings, which is compared with a paper model on random seasons; working out the club's date; that a repeated entry is saved once; which steps a line has, that each is drawn once, and which tank it hangs from, all on random histories; warning about lines; keeping visitors out and email addresses private; races, lost replies, crashes and restarts; and what the screens show. The rules about names, who says what's in a tank and who edits the species list are tested, and not proved. No table is private, since every member may see the whole board.

## Finding your way
Start at src/brood.stet, src/state.stet and src/rules.stet for the data and its rules, and src/access.stet for who may do what. src/lineage.stet traces a species' line. The screens are in site/src/. The club's name, age and points are in share/club.stet, and its time zone is in src/calendar.stet. NOTES.md has the rules in plain words, and the open questions.

The page uses Stet's look, data_table, zoomable, combobox, dialog, menus, tabs, toasts, tooltips and icons. The standings aren't a data_table, since they're a list of aquariums in one fixed order. A line isn't a tree_view, since it's a picture to take in whole, with nothing to open or select.

## Putting it online
Stet's pages are experimental, and `stet doc KNOWN.pages` lists their known bugs.

For a hosting service, run `stet release --verify --target x86_64-linux-gnu` and then `stet deploy docker`, which adds a Dockerfile and out/backup. Ship everything in out/, and give it these settings. `stet doc DEPLOY BACKUPS` has the rest.
- HOST=0.0.0.0 serves other machines, and PORT is 8080 by default. HOSTS lists the names that people call it by, separated by commas, such as notes.example.com or a router's nas.lan or nas.fritz.box. The server refuses any other, apart from an address or a local name such as localhost.
- STET_BEHIND_PROXY=https says that a proxy in front of it handles TLS. With no proxy, as on a local network, set it to `none`. Passwords and cookies then travel unencrypted.
- DATA is the folder that it saves in, which has to be on a disk that lasts. After the first start, set DATA_THERE=1, so that it won't start empty if that disk is missing. Back it up with `out/backup --from FOLDER --to NEW_FOLDER`, and never with cp.
- ADMIN_EMAIL and ADMIN_PASSWORD add a keeper, and the first one brings the standard list of species. Use an address that's yours, since its mail can reset the password. If no keeper can sign in, a new address adds another.
- SMTP is the mail relay's HOST:PORT, and SMTP_LOGIN is user:password@HOST if it needs a login. MAIL_FROM is the sender's address, and SITE_URL is where a mail's links lead.
