# Reviews

## 2027-01-08, after "Credit a forgotten supplier" (0642e7d)
Two small bugs. I found nothing wrong with points, permissions, adding a supplier or saved data.

### What I tried
- **On the built server:** strangers and members at keepers' routes; four vouches at once, and two suppliers racing a strike, for each of 22 species; two keepers demoting each other 300 times; a kill and a restart; a second server on the same data, and a journal cut short, which both refuse to start.
- **In scenes and in Chromium:** odd dates, counts, names and addresses; a page left open overnight; double clicks and taps; a reload and a lost reply in the log form; a rename, a vouch or an added supplier while someone else's form is open; the longest names at 360 and 1,280 pixels.
- **At size:** with 12,000 broods, each query that I timed took under a second. A map of 2,000 entries opened in about 4 s. The query for one of 30,000 (60 members at the limit) took 5.5 s.

### Bugs
1. **Undoing a correction makes someone keep fish that they've given up, which hides the one-tank warning.**
   - Input: Bo enters guppies. Ann logs a guppy brood, and later says "I no longer keep it", so only Bo keeps them. Ann corrects that brood to Platy by mistake, and then back to Guppy.
   - Right answer: only Bo keeps guppies, and the warning shows. Ann's records are just as they were. NOTES.md says that someone who had stopped, and takes back all that they've added since, counts as stopped again.
   - What it did: it lists Ann and Bo as keeping guppies, so there's no warning. (The model in src/tanks.tests expects this too.)
2. **A listed species is called missing if a space follows its Latin name.**
   - Input: type `Poecilia reticulata ` with the last space, as a paste or a phone's keyboard leaves it, in the log form's Species field or the search on Species.
   - Right answer: Guppy, as for `Poecilia reticulata` and for `guppy `.
   - What it did: the form says "That isn't listed. Ask the keeper to add it.", and Species says "No species matches that." `Endlers` gets the same answers, though NOTES.md says that names are compared without their punctuation.

### For the owner to decide
I saw each of these. They follow README.md and NOTES.md, but could hurt someone.

- **A forgotten supplier who vouched can't get their bonus,** except by the strike that the ticket wanted to avoid. This may be common, since "My own" is what lets the real supplier vouch. It's the first question in NOTES.md.
- **A keeper can add themselves as a supplier,** and gain the bonus on nobody else's word. Only a strike undoes that, or any wrong choice of supplier, and it costs the breeder their points.
- **The map can credit the wrong line.** Bo has discus from outside the club in 2025, and from Cy in September 2026. Once Bo is added to Ann's brood of October 2026, her fish are drawn as descended from Cy's, even if Bo gave her the parents a year before. The keeper can't say which stock it was.
- **A giver can't take back "Handed over",** which is one click with no question. If they press it for the wrong asker, the bag stays taken until that asker answers.
- **"I no longer keep it" closes an open offer and ends its queue,** also in one click with no question. "I still keep it" brings neither back.
- **The map cuts names by bytes.** "Александра Иванова" and "Александра Петрова" are both labeled "Александр…", though a plain English name of that length is shown whole.

### What's called proved
In a scratch copy I planted six slips together, and `stet prove` still passed all 218 claims. Every member counted as a keeper, a logged hatch date moved back 60 days, an offer lost its note, turning someone down ended the next request, a brood's card swapped its points and its bonus, and maps left out every brood. None of those is in the program. README.md now says that those jobs are only tested.

## 2027-01-08, a second look (de3d701)
One new bug, in the map. I looked where the review above didn't, and found nothing wrong with points, permissions or saved data. No code has changed since that review, so its two bugs are still open.

### What I tried
- **Upgrades:** boards saved by five earlier releases, from the first on, with and without a practice season. Each opened with the same standings, maps and people, and took a forgotten supplier. Each older release then refused the upgraded data, and said why.
- **Invitations and mail:** a relay that refuses, defers or hangs on one address among good ones; a restart with mail still unsent; missing mail settings; odd addresses; inviting again, disabling and withdrawing invitees; an ADMIN_EMAIL that a member already has; 1,200 invitees.
- **In scenes:** the record book's search and sorting; bad addresses of pages; a change of user, and a session that ends, with a form half filled; two tabs correcting one brood; an offer whose reply is lost; a practice season that ends under open pages; far time zones, other languages and dark mode.
- **In Chromium, on the built server:** nine tabs at once; maps after offers of 12, 25 and 50 bags; 50 members with 5,000 broods, where each of five screens opened in under a second.
- **Not tried:** backup and restore, since `stet deploy docker` needs a tool that this copy of Stet lacks. `stet release` passed, but `--verify` lacks its tool too.

### Bugs
1. **The map can't be read once a species has been passed to many members.**
   - Input: a member enters guppies and offers 50 bags, and 50 members each get one and press "Got them". Open Guppy in a window 390 pixels wide.
   - Right answer: a map whose tanks and names can be read, at least by zooming. SPEC.md says that opening a species shows how its line has traveled, and one offer may have 50 bags.
   - What it did: the whole map is 11 pixels tall. Pressing + until it stops leaves an empty frame, and the names are still only 4 pixels tall.
   - Smaller lines suffer too. With 12 bags at that width, or 25 at 1,280 pixels, the names start under 3 pixels tall. Zooming makes them readable, but the frame stays under 100 pixels tall, too short to show a tank with its supplier. "Its journey" can still be read.

### For the owner to decide
I saw each of these. They break no rule in README.md or NOTES.md, but could hurt someone.

- **"Strike it and log it again" loses the points for good once the brood is a year old.** Ann's discus hatched 366 days ago, and Bo, their real supplier, vouched. The keeper strikes them so that Bo can be named, as the first question in NOTES.md says. Ann's new log is refused: "A brood has to be logged within a year of hatching." She goes from 50 to 0, and the strike's dialog gave no warning of that.
- **The × beside an entry of stock can close an offer and end its queue,** in one click with no question. An entry can't be edited, so Ann removes her only one and enters it again with the right date. Her offer has closed, and both askers are told that she stopped keeping the species.
- **A struck brood can hide the one-tank warning.** Bo has discus, and Ann's only discus brood is struck as hybrids. The page still says "2 members keep this species". Only Ann can change that, unless a keeper disables her.
- **The keeper isn't told that an invitation bounced.** The page says "Their invitation is on its way", and People says "invited", even after the relay has refused the address for good. Only the server's log says so. The mail itself names neither the club nor the board, apart from its link.
- **An invitation that the wrong person accepts can't be put right.** The keeper can disable them, but can't correct or withdraw it, or invite the real Pat as "Pat". No member can change their own address either.
- **Inviting someone again can demote them.** People has no "send again", so the keeper fills in "Invite someone" afresh, where the role starts as member. An invited keeper then becomes a member, with no question.
- **A member can rename themselves "My own, or from outside the club".** The log form's list of suppliers then has that line twice, and the second one names them as the supplier. A name that shows as blank (U+3164) is accepted too.
