# Notes

A *trait* is something to ask about an installation, such as its wiring. A *value* is one of its answers, such as "No C-wire". A *share* is the part of some calls that are about the chosen complaint. A *gap* is the share among the calls that have a value, or a pair of values, less the share among the rest.

## Open questions
- **May a lead correct an agent's call?** The brief only says that agents edit their own. For now nobody changes another's call, so the calls of someone who has left stay as they are.
- **What does it take for a pair to "beat" a trait?** We took the strictest reading. The pair needs a higher share and a wider gap than each of its values, both over all the calls where that value's trait is known and over just those where both traits are. A tie doesn't count.
- **Is there only one lead?** There may be several, so that one can go on holiday. Any of them can demote or disable another.

## Rules that always hold
Who may see and do what:
- A visitor sees nothing but the way to sign in. People join only when a lead invites them.
- Everyone on the team can log calls, and can see every call's complaint and setup, and the findings.
- Only the person who logged a call can edit or delete it. Nobody can put a call in another's name, or change when it was logged.
- A call's note may name a customer, so only its author and the leads can read it or search it.
- Only a lead can add, rename, retire or restore a complaint, a trait or a value.
- Only a lead can invite people, see their email addresses, change their roles or disable them.
- Sample calls belong to nobody, and only a lead can add or remove them.

What's saved:
- A call has one listed complaint, and at most one listed value for each trait.
- Retiring something never erases it, from the lists or from a call.
- Nothing that's retired can be newly put on a call.
- No two entries in one list have the same name, whatever their capitals.

What's shown:
- A call whose trait is unknown is left out of both sides of every comparison that involves that trait.
- A pair is listed only if it beats each of its traits alone.
