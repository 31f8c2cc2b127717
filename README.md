# What the Failures Share

Thermostat support agents log the setup behind every call, and the app finds the pair of traits that sets one complaint apart. It's a page and its server, written in Stet.

- **Findings** draws a complaint's strongest contrasts as paired bars, and says which could be chance.
- **Compare** shows any two traits as a grid, and says why a pair is or isn't listed.
- **Known issues** has the findings that a lead has recorded, and shows whether each fix has worked. Findings and Compare set aside the calls that could be from one, unless "Include known issues" is on.
- **Log a call** takes a click for each trait that was learned. It then gives the advice of any known issue that the call fits, or else says if it fits a known pattern.
- **Calls** has the calls behind each figure, and downloads them. **Lists** and **People** are the lead's.

## Downloading calls
"Download" saves calls.csv, with every call that the table matches, up to 10,000. A lead's file has every note, and an agent's has only their own. Notes may name customers, so mind who it's sent to.

- **A spreadsheet may read version 4.10 as 4.1,** and change other cells that look like numbers or dates. The file has them as they are. To keep them so, import it with those columns set to text.
- A cell that could run as a formula has a ' in front, which Excel shows. Nothing else is altered.
- That only protects a spreadsheet that splits the file at its commas. Where Excel splits at semicolons, as in much of Europe, import the file and choose the comma. Otherwise part of a note could become a cell of its own, and run.

## Starting it

    ADMIN_EMAIL=you@example.com ADMIN_PASSWORD=a-long-password stet run --watch

That needs Node 22.15 or later. Open http://127.0.0.1:8081, sign in as that lead, and choose "Try it with sample calls". Invite agents under People. Until a mail relay is set, their links are printed.

Check a change with `stet prove --thorough` and `stet test --thorough --scripts`, which needs Python 3 and Chromium. After changing a saved type, run `stet accept`.

NOTES.md has the rules. Start reading at src/state.stet for the data, src/access.stet for who may do what, share/contrast.stet and src/comparing.stet for the comparisons, and src/setting_aside.stet for the calls that an issue keeps out of them.

## What's proved
Of every change that the server can make (src/state.stet):
- Nobody can edit or delete another person's call, change its note, or log a call under their account. Sample calls are nobody's, and only a lead can touch them.
- A call is dated when it's logged, and a sample call no later than when it's loaded. Its author and time never change, its note is deleted with it, and its number is never used again.
- Whatever is newly put on a call is on its list, and isn't retired.
- Only a lead can add, rename or retire a complaint, a trait or a value, and none is ever erased. No value is ever given the name "Unknown".
- Only a lead can set someone else's name. Nobody is given a name that matches another's, or "Sample". What counts as a match is only tested, and lookalike letters of two alphabets don't.
- Only a lead can record, change or delete an issue. No change touches both an issue and a call or a note, so removing the sample leaves the issues.
- An issue keeps its complaint and its values. No finding is recorded while another issue has it, and no issue is given a name that matches another's.

Those rules are also checked on every save. Of rows that another build saved, as in a backup, a start checks only that each call's answers and each issue's values are on their lists, that a call's note is its author's, and that its number can't be given out again.

Of particular saves:
- A call that's logged or corrected has just the complaint, the values and the note that were entered.
- Retiring or restoring an entry does just that to it.
- Logging, correcting or deleting a call changes no other call or note, and retiring something changes no call.
- Recording, editing, marking, reopening or deleting an issue does just that to it, and changes no other. A mark notes the time, and the newest call so far.

Of the report, the grid and the pattern that the server sends, for any saved rows (src/findings_spec.stet and src/comparing_spec.stet):
- They count just the period's calls, or all of them for a pattern, and compare just the traits that aren't retired.
- Of those calls, they count exactly the ones that no issue sets aside. With the switch on, a report or a grid counts them all, and so does everything if there are no issues.
- Each says how many of the calls that it counts are made up. A report or a grid also says how many are set aside, counting each once.
- The counts on both sides are right, and a call whose trait is unknown is on neither.
- A value is listed exactly when it has five calls on each side and a raised share. A pair is listed exactly when it has those, and a higher share and a wider gap than each of its traits alone.
- A pair is never listed unless each of its values has also been seen with a different partner.
- Findings are in the order of their ratings, and then of their gaps. None comes ahead of the headline, which is missing only if they could all be chance.
- A call is shown the strongest known pattern that it fits, and none only if it fits none. Half of a strong pair isn't one.
- A grid has a square for just those pairs that some call has, and counts the calls that it leaves out.
- Every listed complaint has a report, and a grid too if there are two traits to compare.

These take the ratings as they come. Each is proved to be worked out from its own finding's counts, but the statistics are only tested. On the page, only the rounding of a percentage is proved.

Of known issues, for any saved rows (src/setting_aside.stet, src/issues.stet and src/tracking.stet):
- While an issue is open and isn't paused, no call that could be from a home with its values counts, however little the agent learned, unless the switch is on.
- A call that's newer than every issue's fix always counts.
- The server offers a call the advice of exactly the open issues that it fits and that aren't paused, in the order that they're stored, which is oldest first.
- Findings is sent exactly the issues that are open and aren't paused, in that same order.
- The Known issues screen is sent every issue, with whether it's paused, and the right counts for its bars, its weeks and the calls that it sets aside.

Of the file that the server sends for a download, for any saved rows (src/call_sheet.stet and src/spreadsheet.stet):
- It has the headings, a row for each call that the table counts, and nothing else. No call is there twice. Which calls match, their order, and what's in each cell are only tested.
- It's refused exactly when more than 10,000 calls match, or when the table's own search would be.
- A cell is changed only by a ' in front, and none is left starting with =, @, + or -, unless it's a plain number. What counts as one, and the quoting, are only tested.

A download is a query, so the compiler doesn't let it change anything that's saved.

Of notes (src/privacy.stet):
- Writing, changing or erasing another person's note makes no difference to any reply or refusal that an agent gets about calls, lists, findings, issues or names, including a search's rows and total, and a download. Nor does it change what they save.
- Only one function can read a note, and it gives one to its author and the leads, and to nobody else. Only reading, correcting, deleting, searching and downloading calls may use it.

The first of those covers the exports that privacy.stet lists, which is all that an agent may use apart from signing in and passwords. It says nothing of how long a reply takes.

No proof covers a request that panics. They all trust Stet's libraries to store the rows and to say who is signed in.

## What's only tested
- The ratings, and the number of comparisons. A rating is from Fisher's exact test, and "strong" allows for that number. They're compared with an exact count, on drawn tables of up to 125 calls, and on one desk of 20,000.
- That nothing is listed twice, the order of ties, and which complaints and traits are offered or chosen by default. src/drawn_desks.tests compares whole reports, grids and patterns with a slow model, with issues and without.
- The order of the Known issues screen, which card or panel names an issue, and that advice takes a pattern's place.
- That a valid change is accepted.
- That the table of calls filters, sorts and searches rightly, has the calls that a finding counts, and says how many are set aside.
- That a download reads back as CSV with the right cells, in the order of the table's pages, and that the button saves it. No test opens it in a real spreadsheet.
- That a list's names are unique, and that the sample only loads while the lists are empty.
- That no reply gives away an email address, that visitors are refused, and all about accounts.
- The rest of the page, including the switch and its links, stale screens, lost replies, restarts, and that an interrupted call is kept.

The findings are worked out afresh each time. With 20,000 calls and ten traits that took 0.2 seconds (test/busy_desk.py). The time grows with the calls, and with the square of the number of traits. A request may hold 256 MB, which with ten traits is enough for a period of about 300,000 calls. Past that, a search and then the findings are refused, and only a shorter period works, as in /?period=quarter. Issues add nothing to what's held for each call. At 320,000 calls, 90 issues added half a second to a grid or a report, and their own screen took 1.6 seconds.

A download of 10,000 calls with ten traits, whose names and notes are all as long as they can be, is 67 MB and took half a second. Past about 90 MB, which takes over 20 such traits, a request may run out of memory, and then nothing is saved.

## Stet's parts
The page uses the starter's look, data_table, icons, avatar, dialog, drafts, toasts, menus and relative_time. It leaves out:
- combobox, since a row of radio buttons takes one click, and shows an agent what to ask.
- tabs, since each complaint is a link with an address of its own.
- tooltips, since every figure is printed beside its bar.
- shortcuts, since Tab and the arrow keys already work the form.

The download doesn't use server/sheets or `csv.Writer.for_people`, which would also put a ' inside a note, as before each "- " of a list.

There's no part for charts, so the bars and an issue's weeks are drawn in CSS.

## Putting it online
Stet's pages are experimental, and `stet doc KNOWN.pages` lists their known bugs.

For a hosting service, run `stet release --verify --target x86_64-linux-gnu` and then `stet deploy docker`, which adds a Dockerfile and out/backup. Ship everything in out/, and give it these settings. `stet doc DEPLOY BACKUPS` has the rest.
- HOST=0.0.0.0 serves other machines, and PORT is 8080 by default. HOSTS lists the names that people call it by, separated by commas, such as notes.example.com or a router's nas.lan or nas.fritz.box. The server refuses any other, apart from an address or a local name such as localhost.
- STET_BEHIND_PROXY=https says that a proxy in front of it handles TLS. With no proxy, as on a local network, set it to `none`. Passwords and cookies then travel unencrypted.
- DATA is the folder that it saves in, which has to be on a disk that lasts. After the first start, set DATA_THERE=1, so that it won't start empty if that disk is missing. Back it up with `out/backup --from FOLDER --to NEW_FOLDER`, and never with cp.
- A release from before known issues won't start on data that has one, unless it's told to drop them (`stet doc STORE-MIGRATIONS.back`).
- ADMIN_EMAIL and ADMIN_PASSWORD add a lead. Use an address that's yours, since its mail can reset the password. Leads can demote or disable each other. If no lead can sign in, a new address adds another.
- SMTP is the mail relay's HOST:PORT, and SMTP_LOGIN is user:password@HOST if it needs a login. MAIL_FROM is the sender's address, and SITE_URL is where a mail's links lead.
