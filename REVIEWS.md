# Reviews

## 2027-01-08, after "Credit a forgotten supplier" (0642e7d)
Two small bugs. I found nothing wrong with points, permissions, adding a supplier or saved data.

### What I tried
- **On the built server:** strangers and members at keepers' routes; four vouches at once, and two suppliers racing a strike, for each of 22 species; two keepers demoting each other 300 times; a kill and a restart; a second server on the same data, and a journal cut short, which both refuse to start.
- **In scenes and in Chromium:** odd dates, counts, names and addresses; a page left open overnight; double clicks and taps; a reload and a lost reply in the log form; a rename, a vouch or an added supplier while someone else's form is open; the longest names at 360 and 1,280 pixels.
- **At size:** with 12,000 broods, each query that I timed took under a second. A map of 2,000 entries opened in about 4 s. The query for one of 30,000 (60 members at the limit) took 5.5 s.

### Bugs
1. **Undoing a correction makes someone keep fish that they've given up, which hides the one-tank warning.**
   - Input: Bo enters guppies. Ann logs a guppy brood, and later says "I no longer keep it", so only Bo keeps them. Ann corrects that brood to Platy by mistake, and then back to Guppy.
   - Right answer: only Bo keeps guppies, and the warning shows. Ann's records are just as they were. NOTES.md says that someone who had stopped, and takes back all that they've added since, counts as stopped again.
   - What it did: it lists Ann and Bo as keeping guppies, so there's no warning. (The model in src/tanks.tests expects this too.)
2. **A listed species is called missing if a space follows its Latin name.**
   - Input: type `Poecilia reticulata ` with the last space, as a paste or a phone's keyboard leaves it, in the log form's Species field or the search on Species.
   - Right answer: Guppy, as for `Poecilia reticulata` and for `guppy `.
   - What it did: the form says "That isn't listed. Ask the keeper to add it.", and Species says "No species matches that." `Endlers` gets the same answers, though NOTES.md says that names are compared without their punctuation.

### For the owner to decide
I saw each of these. They follow README.md and NOTES.md, but could hurt someone.

- **A forgotten supplier who vouched can't get their bonus,** except by the strike that the ticket wanted to avoid. This may be common, since "My own" is what lets the real supplier vouch. It's the first question in NOTES.md.
- **A keeper can add themselves as a supplier,** and gain the bonus on nobody else's word. Only a strike undoes that, or any wrong choice of supplier, and it costs the breeder their points.
- **The map can credit the wrong line.** Bo has discus from outside the club in 2025, and from Cy in September 2026. Once Bo is added to Ann's brood of October 2026, her fish are drawn as descended from Cy's, even if Bo gave her the parents a year before. The keeper can't say which stock it was.
- **A giver can't take back "Handed over",** which is one click with no question. If they press it for the wrong asker, the bag stays taken until that asker answers.
- **"I no longer keep it" closes an open offer and ends its queue,** also in one click with no question. "I still keep it" brings neither back.
- **The map cuts names by bytes.** "Александра Иванова" and "Александра Петрова" are both labeled "Александр…", though a plain English name of that length is shown whole.

### What's called proved
In a scratch copy I planted six slips together, and `stet prove` still passed all 218 claims. Every member counted as a keeper, a logged hatch date moved back 60 days, an offer lost its note, turning someone down ended the next request, a brood's card swapped its points and its bonus, and maps left out every brood. None of those is in the program. README.md now says that those jobs are only tested.
