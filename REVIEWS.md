# Reviews

## 2027-01-08, of 291ed0f
One small bug was found. No figure was wrong, no saved call was lost, and no note reached someone who may not read it.

### Bugs
**1. An agent can still make their calls read as a colleague's, or as the sample's, with a character that can't be seen.**
- *Input.* On a desk with an agent called Ann, Bo renames himself to `Ann` followed by U+2800, a blank. Cy renames herself to U+202E, the right-to-left override, followed by `nnA`. Di renames herself to `Sample` followed by U+2800. Each of the four logs a call.
- *Right answer.* All three names are refused, as `ANN` is. NOTES.md says that nobody is given a name that reads as someone else's or as "Sample", and that nobody can put a call in another's name. Its only exception is a lookalike letter, and these have none.
- *What it did.* It took all three. In Chromium, Calls shows #901, #902 and #903 as by "Ann", and #904 as by "Sample", with nothing to tell them apart. The download has the same names.
- *The lists have it too.* NOTES.md says that no two entries have the same name, whatever their invisible characters, and that no value is called "Unknown". But a lead can add `4.2` or `Unknown` followed by U+2800 to Software, and "Log a call" then offers each twice. U+2800 alone is taken as the name of a value or an issue, though a blank name should be refused.

### For the owner to decide
Each of these was seen, and may be as you want it.
- **Part of a note can become a formula where a spreadsheet splits at semicolons.** The note `x;=1+1;y` is written as it is, and splitting its row at semicolons gives the cell `=1+1`. Any agent can write such a note, and the engineers who open the file won't have seen README.md's warning. This is an open question in NOTES.md.
- **An agent's download has empty cells for everyone else's notes,** and neither the screen nor the file says so. The engineers may take it that those customers said nothing. This is the other open question.
- **A lookalike letter imitates a colleague.** `аnn`, with a Cyrillic а, is taken beside `ann`. A lead can't change the name of someone who has joined, so can't undo this or bug 1.
- **A half-entered call is erased if the session ends and the page is then reloaded.** Ann fills in a call, changes her password on her phone, reloads and signs in. The form is empty, with a notice that a change may not have been saved. Signing in without the reload keeps it. That suits a shared computer, but NOTES.md says that it stays until it's saved or discarded, or she signs out.
- **Known issues doesn't warn of made-up calls.** With the sample loaded, Power dip shows 44 of 66 and its weeks with no warning, though Findings and Compare have one. After the sample is removed, that issue still sets real calls aside and advises agents, as its ticket asks.
- **A deleted note stays on the server's disk.** After its call was deleted, its text could still be read in the data folder, as NOTES.md says.
- **A large desk loses its search, and then its first screen.** With ten traits, a search for a word in every note worked at 380,000 calls, and ran out of memory at 480,000. With twenty traits it did so at 240,000, and the findings did at 280,000, after taking 12 seconds at 240,000. A download of 10,000 calls with 24 traits and the longest names and notes did too. Each was an error, and never a short answer.

### What was tried
- **Figures.** The reports of 12 random desks matched a separate count in Python, with open, fixed and paused issues, retired traits, and the switch on and off. So did the download of each of their 538 findings.
- **Text.** Notes with quotes, line breaks, NUL, emoji and formulas were saved, searched and downloaded, and read back with Python's CSV reader. No real spreadsheet was at hand.
- **The server.** A visitor, an agent after another's call or note, a repeat under someone else's key, eight recordings of one finding at once, restarts with five different ADMIN_EMAILs, and a kill while calls were being logged.
- **The page.** Double presses, slow and lost replies, outages, Back, a closed tab, two devices on one call or issue, a trait added during a call, odd addresses, and every complaint retired.
- **Size, in Chromium.** 30 traits of 12 values, 8 traits of 60 values, a 40 MB download, and logging calls while 16 tabs followed the findings of 110,000 calls.
