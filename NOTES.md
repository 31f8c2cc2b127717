# Notes

A *trait* is something to ask about an installation, such as its wiring. A *value* is one of its answers, such as "No C-wire". A *share* is the part of some calls that are about the chosen complaint. A *gap* is the share among the calls that have a value, or a pair of values, less the share among the rest.

## Open questions
- **May a lead correct an agent's call?** The brief only says that agents edit their own. For now nobody changes another's call, so the calls of someone who has left stay as they are.
- **What does it take for a pair to "beat" a trait?** We took the strictest reading. The pair needs a higher share and a wider gap than each of its values, both over all the calls where that value's trait is known and over just those where both traits are. A tie doesn't count.
- **Is there only one lead?** There may be several, so that one can go on holiday. Any of them can demote or disable another.
- **Is a share of calls the right measure?** It's what the brief asks for, but it isn't a failure rate. Where one complaint is common, every other's share is lower, so the others can seem to cluster elsewhere. Telling those apart would take a count of the installations that don't call.
- **How large will a desk get?** The findings count every call afresh, and send every finding, though the page shows three. With ten traits they stop between 400,000 and 500,000 calls in the period, and the first screen asks for all time. With 30 traits of 12 values, one report is 15 MB. A larger desk would need saved counts, or a cap on how many weak findings are listed.
- **Should people choose their own names?** They may, so an agent can still imitate a colleague's with a lookalike letter, or take one that has just been given up. The alternative is that only a lead sets names.
- **Must a deleted note be gone from the disk?** Nobody can read it in the app, but the server's log of changes and its backups keep it for a time.
- **What should the first screen show once every complaint is retired?** It shows a new desk's welcome, and the old findings are only reached by their addresses. It could show the last complaint that has calls.

## Rules that always hold
Who may see and do what:
- A visitor sees nothing but the way to sign in. People join only when a lead invites them.
- Everyone on the team can log calls, and can see every call's complaint and setup, and the findings.
- Only the person who logged a call can edit or delete it. Nobody can put a call in another's name, or change when it was logged.
- A call's note may name a customer, so only its author and the leads can read it or search it. Nobody else can tell whether there is one.
- Only a lead can add, rename, retire or restore a complaint, a trait or a value.
- Only a lead can invite people, see their email addresses, change their names or roles, or disable them.
- Sample calls belong to nobody, and only a lead can add or remove them.

What's saved:
- A call has one listed complaint, and at most one listed value for each trait.
- Retiring something never erases it, from the lists or from a call.
- Nothing that's retired can be newly put on a call.
- No two entries in one list have the same name, whatever their capitals, spacing or invisible characters.
- Nobody is given a name that reads as someone else's, or as "Sample", whatever its capitals and spacing.
- No value is called "Unknown".
- A call is dated when it's logged, and can't be backdated. Only sample calls are spread over the past.
- A deleted call's number is never used again.

What's shown:
- A call whose trait is unknown is left out of both sides of every comparison that involves that trait.
- A pair is listed only if it beats each of its traits alone.

## Other rules
- "The rest" of a pair is every other call where both traits are known, including those with just one of the two values.
- Only a raised share is listed, and a single value needs five calls on each side, as a pair does.
- Findings are ordered by their evidence, then by their gap, and then by when their values were added. The headline is the first of them all, whether it's a pair or a single value, unless that could be chance.
- A gap is shown as the difference of the two rounded shares. What's listed is decided on the exact ones, so a pair can seem to tie with a trait that it just beats.
- A retired trait is no longer compared. A retired value or complaint still is, and an edit may keep any of them.
- A search of the calls, with its filters, can be up to 16,000 bytes long.
- A period counts back from now, in days of 24 hours.
- A call fits a known pattern if it matches a finding that has strong evidence over all time. Half of a strong pair doesn't count.
- What's entered for a call stays in that browser until it's saved or discarded, or the agent signs out. That includes its note.
- A trait that's added while an agent is filling in a call appears on their next one.
- A warning about made-up calls counts just those in the figures beside it. A period that has none has no warning, and no button to remove them.
- The usual lists and the sample can only be loaded while the lists are empty. Removing the sample leaves the lists and the team's own calls.
