# Notes

A *trait* is something to ask about an installation, such as its wiring. A *value* is one of its answers, such as "No C-wire". A *share* is the part of some calls that are about the chosen complaint. A *gap* is the share among the calls that have a value, or a pair of values, less the share among the rest.

An *issue* is a finding that a lead has recorded. A call *fits* one if it has its complaint and all its values. It's *clear* of one if, for one of the issue's traits, it has a known value other than the issue's.

## Open questions
There are none.

## Rules that always hold
Who may see and do what:
- A visitor sees nothing but the way to sign in. People join only when a lead invites them.
- Everyone on the team can log calls and download them, and can see every call's complaint and setup, the findings and the issues.
- Only the person who logged a call can edit or delete it, even after they've left. Nobody can put a call in another's name, or change when it was logged.
- A call's note may name a customer, so only its author and the leads can read it, search it or download it. Nobody else can tell whether there is one.
- Only a lead can add, rename, retire or restore a complaint, a trait or a value.
- Only a lead can record, change or delete an issue, and doing so changes no call.
- Only a lead can invite people, see their email addresses, change their names or roles, or disable them.
- Once someone is no longer a lead, or is disabled, no invitation that they were the last to send lets anyone in.
- Sample calls belong to nobody, and only a lead can add or remove them.

What's saved:
- A call has one listed complaint, and at most one listed value for each trait.
- Retiring something never erases it, from the lists or from a call.
- Nothing that's retired can be newly put on a call.
- No two entries in one list have the same name, whatever their capitals, spacing or invisible characters.
- Nobody is given a name that reads as someone else's, or as "Sample", whatever its capitals and spacing.
- No value is called "Unknown".
- No person, entry or issue is given a name that has a line break, a tab or another control character inside, a character that changes the text's direction, or a symbol that's drawn blank. The refusal says which. A name that's already saved keeps working, and can be saved again unchanged.
- A call is dated when it's logged, and can't be backdated. Only sample calls are spread over the past.
- A deleted call's number is never used again.
- An issue keeps its complaint and its one or two values for good, and no two issues have the same ones, even if one is fixed.
- An issue's name follows the lists' rules, and is unique among issues. Its advice is up to 1,000 characters.
- Downloading changes nothing that's saved.

What's shown:
- A call whose trait is unknown is left out of both sides of every comparison that involves that trait.
- A pair is listed only if it beats each of its traits alone.
- Rounding decides no count, rating or listed finding.
- An open issue sets aside every call that isn't clear of it, whatever the call's complaint. A fixed one sets aside only those that were already logged when it was marked, including those in doubt. Both go by each call's present answers.
- While one of its traits is retired, an issue is paused: it sets nothing aside, and gives no advice. A retired value or complaint doesn't affect it.
- Unless "Include known issues" is on, no call that's set aside counts in a finding, a grid or a known pattern, and every other call counts.
- With no issues, or with that switch on, every call counts. The switch doesn't apply to known patterns.
- A download has exactly the calls that the table counts, each once, in the table's order. It's never cut short: with more than 10,000, nothing is saved, and the screen says to narrow the search.

## Other rules
- To beat a trait, a pair needs a higher share and a wider gap than that value has, both over all the calls where its trait is known and over just those where both traits are. A tie doesn't count.
- "The rest" of a pair is every other call where both traits are known, including those with just one of the two values.
- Only a raised share is listed, and a single value needs five calls on each side, as a pair does.
- Findings are ordered by their evidence, then by their gap, and then by when their values were added. The headline is the first of them all, whether it's a pair or a single value, but only if it has strong evidence. Otherwise the panel says "Nothing sets these calls apart yet".
- A comparison's two shares get the fewest decimals, from none to four, at which unequal shares read differently, and neither reads as 0% unless it's exactly that. If four aren't enough, they get four. A share that stands alone, as in a square or beside a side with no calls, only avoids a false 0%. Halves round up, and trailing zeros are dropped.
- A gap is shown as the difference of the two shares shown. Each comparison is rounded by itself, so a pair can seem to tie with a trait that it just beats, or even to trail it.
- If every bar of a card or panel is under 2%, before rounding, its tracks end at 2% instead of 100%, and it says so. An issue's bars before and since its fix count together, and a side with no calls doesn't count. A share above zero always draws some of its bar.
- A retired trait is no longer compared. A retired value or complaint still is, and an edit may keep any of them.
- A search of the calls, with its filters, can be up to 16,000 bytes long.
- A period counts back from now, in days of 24 hours.
- A call fits a known pattern if it matches a finding that has strong evidence over all time. Half of a strong pair doesn't count.
- A call that fits open issues shows their names and advice, oldest first, in place of a known pattern, both when it's logged and on its own screen. A call that's set aside but fits no open issue can still fit a pattern of the other calls.
- What's entered for a call stays in that browser until it's saved or discarded, or the agent signs out. That includes its note. It's also erased if the page is reloaded after their session has ended, but signing in again without a reload keeps it.
- On a call's form, each trait always has exactly one answer marked, the one that would be saved.
- A trait that's added while an agent is filling in a call appears on their next one.
- A warning about made-up calls counts just those in the figures beside it. A period that has none has no warning, and no button to remove them.
- The usual lists and the sample can only be loaded while the lists are empty. Removing the sample leaves the lists, the issues and the team's own calls.
- Findings and Compare say how many of the period's calls are set aside, counting each once, and say so if that's all of the chosen complaint's. With the switch on, they say how many such calls they include.
- A retired complaint has no link on Findings once none of its calls in the period counts, even if they're only set aside.
- The switch is in the address. It's kept across complaints, periods and the links between Findings and Compare, including those in the bar at the top.
- "See the N calls" opens just those N, and that table says how many more match but are set aside. Otherwise Calls lists everything.
- "Download" saves calls.csv, and is disabled if no call matches. It has the calls that match when it's pressed, from every page.
- The file's columns are Call, Logged (UTC), Agent, Complaint, each trait that isn't retired, and Note, even if the table hides some. Names are today's, and a time drops its seconds. An unknown trait's cell is empty, and so is that of a note that the person may not read, so an agent's file has only their own notes.
- A cell or a heading gets a ' in front if it starts with =, +, - or @, in either width, or with a tab or a line break, unless it's a plain number such as -5. Nothing else is altered, so a formula in the middle of a cell isn't marked.
- With the switch off, "Nothing sets these calls apart yet" also names the complaint's open issues that aren't paused, oldest first, whatever the period. Each links to Known issues. A panel that has a headline names none.
- Known issues lists open issues and then fixed ones, each with the last to be recorded first. A paused issue keeps its place, its bars and its chart.
- An issue's own figures are over all time, and ignore other issues, so two issues may both count a call as set aside.
- An issue's chart has the calls that fit it in each of the last eight weeks. The latest week is the same as "Last 7 days".
- Reopening an issue forgets when it was fixed, so marking it again starts "since" afresh.
- A finding can be recorded from a card that has gone stale, even if it's no longer listed.
- There may be several leads, and any of them can demote or disable another. That withdraws each unaccepted invitation that the other was the last to send, for either role, and enabling or promoting them brings none back. People who have joined stay.
- A deleted note can't be read in the app, but the server's log of changes and its backups keep it for a time.
- With every complaint retired, the first screen shows a new desk's welcome, and the old findings are reached by their addresses.
- With ten traits, the findings stop between 400,000 and 500,000 calls in the period, or at about 330,000 if every trait is known on every call. Calls that are set aside count toward that. Known issues still opens on a larger desk.
