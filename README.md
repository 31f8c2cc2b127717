# What the Failures Share

Thermostat support agents log the setup behind every call, and the app finds the pair of traits that sets one complaint apart. It's a page and its server, written in Stet.

- **Findings** draws a complaint's strongest contrasts as paired bars, and says which could be chance.
- **Compare** shows any two traits as a grid, and says why a pair is or isn't listed.
- **Log a call** takes a click for each trait that was learned, and says if the call fits a known pattern.
- **Calls** has the calls behind each figure. **Lists** and **People** are the lead's.

## Starting it

    ADMIN_EMAIL=you@example.com ADMIN_PASSWORD=a-long-password stet run --watch

That needs Node 22.15 or later. Open http://127.0.0.1:8081, sign in as that lead, and choose "Try it with sample calls". Invite agents under People. Until a mail relay is set, their links are printed.

Check a change with `stet prove --thorough` and `stet test --thorough --scripts`, which needs Python 3 and Chromium. After changing a saved type, run `stet accept`.

NOTES.md has the rules. Start reading at src/state.stet for the data, src/access.stet for who may do what, and share/contrast.stet and src/comparing.stet for the comparisons.

## What's proved
Of every change that the server can make:
- Nobody can edit or delete another person's call, change its note, or log a call in their name. Sample calls are nobody's, and only a lead can touch them.
- A call's author and time never change, and its note is deleted with it.
- Only a lead can add, rename or retire a complaint, a trait or a value, and none is ever erased.

Of the comparison, for whichever calls and traits it's given:
- The counts on both sides are right, and a call whose trait is unknown is on neither.
- A pair is listed only if it has five calls on each side, and a higher share and a wider gap than each of its traits alone.
- A pair is never listed unless each of its values has also been seen with a different partner.

Only one function can read a note, and it's proved to give one only to its owner or a lead.

## What's only tested
- That the comparison is given the right calls and traits, and that it misses nothing, for which there's a slow model.
- The order of the findings, their ratings and the headline. A rating is from Fisher's exact test, and "strong" allows for the number of comparisons.
- That only listed choices, and no retired ones, are newly put on a call, and that names are unique. The server checks those on every save.
- That no reply gives away a note or an email address, that visitors are refused, and all about accounts.
- Everything on the page, including stale screens, lost replies and restarts.

The findings are worked out afresh each time. With 20,000 calls and ten traits that took 0.2 seconds (test/busy_desk.py). The time grows with the calls, and with the square of the number of traits.

## Stet's parts
The page uses the starter's look, data_table, icons, avatar, dialog, toasts, menus and relative_time. It leaves out:
- combobox, since a row of radio buttons takes one click, and shows an agent what to ask.
- tabs, since each complaint is a link with an address of its own.
- tooltips, since every figure is printed beside its bar.
- shortcuts, since Tab and the arrow keys already work the form.

## Putting it online
Stet's pages are experimental, and `stet doc KNOWN.pages` lists their known bugs.

For a hosting service, run `stet release --verify --target x86_64-linux-gnu` and then `stet deploy docker`, which adds a Dockerfile and out/backup. Ship everything in out/, and give it these settings. `stet doc DEPLOY BACKUPS` has the rest.
- HOST=0.0.0.0 serves other machines, and PORT is 8080 by default. HOSTS lists the names that people call it by, separated by commas, such as notes.example.com or a router's nas.lan or nas.fritz.box. The server refuses any other, apart from an address or a local name such as localhost.
- STET_BEHIND_PROXY=https says that a proxy in front of it handles TLS. With no proxy, as on a local network, set it to `none`. Passwords and cookies then travel unencrypted.
- DATA is the folder that it saves in, which has to be on a disk that lasts. After the first start, set DATA_THERE=1, so that it won't start empty if that disk is missing. Back it up with `out/backup --from FOLDER --to NEW_FOLDER`, and never with cp.
- ADMIN_EMAIL and ADMIN_PASSWORD add a lead. Use an address that's yours, since its mail can reset the password. Leads can demote or disable each other. If no lead can sign in, a new address adds another.
- SMTP is the mail relay's HOST:PORT, and SMTP_LOGIN is user:password@HOST if it needs a login. MAIL_FROM is the sender's address, and SITE_URL is where a mail's links lead.
