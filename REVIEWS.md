# Reviews

## 2027-01-08, of 291ed0f
One small bug was found. No figure was wrong, no saved call was lost, and no note reached someone who may not read it.

### Bugs
**1. An agent can still make their calls read as a colleague's, or as the sample's, with a character that can't be seen.**
- *Input.* On a desk with an agent called Ann, Bo renames himself to `Ann` followed by U+2800, a blank. Cy renames herself to U+202E, the right-to-left override, followed by `nnA`. Di renames herself to `Sample` followed by U+2800. Each of the four logs a call.
- *Right answer.* All three names are refused, as `ANN` is. NOTES.md says that nobody is given a name that reads as someone else's or as "Sample", and that nobody can put a call in another's name. Its only exception is a lookalike letter, and these have none.
- *What it did.* It took all three. In Chromium, Calls shows #901, #902 and #903 as by "Ann", and #904 as by "Sample", with nothing to tell them apart. The download has the same names.
- *The lists have it too.* NOTES.md says that no two entries have the same name, whatever their invisible characters, and that no value is called "Unknown". But a lead can add `4.2` or `Unknown` followed by U+2800 to Software, and "Log a call" then offers each twice. U+2800 alone is taken as the name of a value or an issue, though a blank name should be refused.

### For the owner to decide
Each of these was seen, and may be as you want it.
- **Part of a note can become a formula where a spreadsheet splits at semicolons.** The note `x;=1+1;y` is written as it is, and splitting its row at semicolons gives the cell `=1+1`. Any agent can write such a note, and the engineers who open the file won't have seen README.md's warning. This is an open question in NOTES.md.
- **An agent's download has empty cells for everyone else's notes,** and neither the screen nor the file says so. The engineers may take it that those customers said nothing. This is the other open question.
- **A lookalike letter imitates a colleague.** `аnn`, with a Cyrillic а, is taken beside `ann`. A lead can't change the name of someone who has joined, so can't undo this or bug 1.
- **A half-entered call is erased if the session ends and the page is then reloaded.** Ann fills in a call, changes her password on her phone, reloads and signs in. The form is empty, with a notice that a change may not have been saved. Signing in without the reload keeps it. That suits a shared computer, but NOTES.md says that it stays until it's saved or discarded, or she signs out.
- **Known issues doesn't warn of made-up calls.** With the sample loaded, Power dip shows 44 of 66 and its weeks with no warning, though Findings and Compare have one. After the sample is removed, that issue still sets real calls aside and advises agents, as its ticket asks.
- **A deleted note stays on the server's disk.** After its call was deleted, its text could still be read in the data folder, as NOTES.md says.
- **A large desk loses its search, and then its first screen.** With ten traits, a search for a word in every note worked at 380,000 calls, and ran out of memory at 480,000. With twenty traits it did so at 240,000, and the findings did at 280,000, after taking 12 seconds at 240,000. A download of 10,000 calls with 24 traits and the longest names and notes did too. Each was an error, and never a short answer.

### What was tried
- **Figures.** The reports of 12 random desks matched a separate count in Python, with open, fixed and paused issues, retired traits, and the switch on and off. So did the download of each of their 538 findings.
- **Text.** Notes with quotes, line breaks, NUL, emoji and formulas were saved, searched and downloaded, and read back with Python's CSV reader. No real spreadsheet was at hand.
- **The server.** A visitor, an agent after another's call or note, a repeat under someone else's key, eight recordings of one finding at once, restarts with five different ADMIN_EMAILs, and a kill while calls were being logged.
- **The page.** Double presses, slow and lost replies, outages, Back, a closed tab, two devices on one call or issue, a trait added during a call, odd addresses, and every complaint retired.
- **Size, in Chromium.** 30 traits of 12 values, 8 traits of 60 values, a 40 MB download, and logging calls while 16 tabs followed the findings of 110,000 calls.

## 2027-01-08, of 892aca4
A second review of the same code, which looked where the one above didn't. Two bugs were found, both in what the page shows. No count was wrong, no saved call was lost, and no note leaked.

### Bugs
**1. A rare complaint's strong finding reads as 0% against 0%, with two empty bars.**
- *Input.* Start with the usual lists, and add the complaint "Burning smell". Log 2,500 calls about other complaints on each of the four Software versions, and 12 about Burning smell, all on 4.2. Open its findings.
- *Right answer.* Words and bars that show a difference, since it's about 0.5% with 4.2, and none without. SPEC.md says that the bars reveal where a complaint clusters. Rounding is deliberate, and NOTES.md lets a pair seem to tie with its trait, but here the headline denies its own finding.
- *What it did.* Under "These calls cluster under Software: 4.2", it says "“Burning smell” is 0% of the calls from those homes, and 0% of the rest." The card has "Strong evidence" beside "+0 points", and both bars are empty. Only the small counts, 12 of 2,512 and 0 of 7,500, show the contrast. Such a call's own screen has no counts, and says that it's "0% of calls, against 0% elsewhere".

**2. Discarding a draft can leave a trait with no answer marked.** This is only cosmetic.
- *Input.* On "Log a call", choose No heat, go to Findings, and come back. Choose Gas, and then "Discard" and "Discard them all".
- *Right answer.* Furnace has Unknown marked, like every other trait, and as it does after "Clear".
- *What it did.* Nothing is marked for Furnace, though the call is rightly saved with it unknown. The same happens when another tab takes the draft by "Continue here", and on a correction after "Use theirs".

### For the owner to decide
Each of these was seen, and may be as you want it.
- **With ten traits, nearly every complaint gets a headline by luck.** On five desks of 3,000 wholly random calls, with ten traits of six values, 29 of the 30 complaints had a headline, each rated "Worth watching". With five traits of three values, 8 of 30 did. None was rated strong, and such a headline only says "may cluster". But on the larger desk, "Nothing sets these calls apart yet" is hardly ever seen.
- **A disabled lead's invitations still work.** Di invites a spare address of her own as a lead, and is then disabled. She follows the link, and is a lead again. People lists that invitation beforehand, but not who sent it.
- **A lead isn't told when an invitation can't be sent.** If the relay refuses the address for good, only the server's log says so, and People goes on saying "Invited".
- **A search for a customer outlasts signing out.** It's in the address, so on a shared computer, Back shows the next person `/calls?search=` and the name. The calls and notes stay hidden.
- **On plain http, a second tab takes over a half-entered call.** With STET_BEHIND_PROXY=none, at a name such as nas.lan, opening "Log a call" in a new tab moves the draft there, and empties the first tab's form. Entering another call over it loses the first, and keeps any of its answers that weren't changed. At 127.0.0.1 each tab has its own draft.
- **Typing during a slow save goes into the next call's note.** The call is saved without it, and the fresh form starts with it.
- **A search matches a retired trait.** With Router retired, "mesh" still finds 173 sample calls, and no column says why.
- **"Compare these traits" may not show the pair's square.** With over 25 rows, the grid opens on its first page, even if the square is on the second. The panel beside it is right.

### What was tried
- **Forms, in Chromium.** About 3,400 random steps in two tabs, with reloads, drafts, conflicts, and lists that changed meanwhile. Each of the 394 saves had just what its form showed. Also the keyboard, a phone's screen, and notes at their limit.
- **Accounts.** Invitations that were repeated, withdrawn or disabled, old links, a demoted lead's open tabs, one person signing in over another's draft, and a request from another origin.
- **Mail.** A relay that was down across a kill, and refused or deferred addresses among good ones. The good ones arrived.
- **Data.** An upgrade from before known issues with tabs open, going back, two servers on one folder, a linked folder, a limit on file size, and each data file cut short, altered or removed. The server either had every saved call or refused to start.
- **The table.** Downloads just after typing, odd sorts, filters and pages, searches in other alphabets, and sorting and searching 150,000 calls, which took under a second.
- **Not tried.** `stet deploy docker` and out/backup, which need tools that weren't installed.
