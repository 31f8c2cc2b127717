# What the Failures Share

Thermostat support agents log the setup behind every call, and the app finds the pair of traits that sets one complaint apart. It's a page and its server, written in Stet.

- **Findings** draws a complaint's strongest contrasts as paired bars, and says which could be chance.
- **Compare** shows any two traits as a grid, and says why a pair is or isn't listed.
- **Known issues** has the findings that a lead has recorded, and shows whether each fix has worked. Findings and Compare set aside the calls that could be from one, unless "Include known issues" is on.
- **Log a call** takes a click for each trait that was learned. It then gives the advice of any known issue that the call fits, or else says if it fits a known pattern.
- **Calls** has the calls behind each figure, and downloads them. **Lists** and **People** are the lead's.

## Downloading calls
"Download" saves calls.csv, with every call that the table matches, up to 10,000. A lead's file has every note, and an agent's has only their own. Notes may name customers, so mind who it's sent to.

- **A spreadsheet may read version 4.10 as 4.1,** and change other cells that look like numbers or dates. The file has them as they are. To keep them so, import it with those columns set to text.
- A cell that could run as a formula has a ' in front, which Excel shows. Nothing else is altered.
- That only protects a spreadsheet that splits the file at its commas. Where Excel splits at semicolons, as in much of Europe, import the file and choose the comma. Otherwise part of a note could become a cell of its own, and run.

## Names
A new name, for a person, an entry or an issue, is refused if it has a line break or other control character inside, a character that changes the text's direction, or a symbol that's drawn blank, such as U+2800. Ordinary names in any alphabet are accepted, with their joiners. Two names can still look the same:
- **Lookalike letters aren't matched,** so "Аnn" with a Cyrillic А is accepted beside "Ann", as is "l" for "I". People choose their own names, so one can imitate a colleague's. A lead sees each person's address under People.
- The blank symbols are a list, in src/naming.stet. A font may draw some other character as nothing, or several as the same box.
- Names that were saved before this rule stay as they are, and "4.2" counts as different from a saved "4.2" with a blank after it. A lead can rename or retire such an entry, and rename an issue. Someone who has joined has to change their own name.

## Starting it

    ADMIN_EMAIL=you@example.com ADMIN_PASSWORD=a-long-password stet run --watch

That needs Node 22.15 or later. Open http://127.0.0.1:8081, sign in as that lead, and choose "Try it with sample calls". Invite agents under People. Until a mail relay is set, their links are printed.

Check a change with `stet prove --thorough` and `stet test --thorough --scripts`, which needs Python 3 and Chromium. After changing a saved type, run `stet accept`.

NOTES.md has the rules. Start reading at src/state.stet for the data, src/access.stet for who may do what, share/contrast.stet and src/comparing.stet for the comparisons, and src/setting_aside.stet for the calls that an issue keeps out of them.

## What's proved
These proofs are about what the server saves and sends. On the page, only the rounding of shares is proved. No proof covers a request that panics or runs out of memory, and they all trust Stet's libraries to store the rows and to say who is signed in.

Of every change that the server can make (src/state.stet):
- Nobody can edit or delete another person's call, change its note, or log a call under their account. Sample calls are nobody's, and only a lead can touch them.
- A call is dated when it's logged, and a sample call no later than when it's loaded. Its author and time never change, its note is deleted with it, and its number is never used again.
- Whatever is newly put on a call is on its list, and isn't retired.
- Only a lead can add, rename or retire a complaint, a trait or a value, and none is ever erased.
- Only a lead can record, change or delete an issue. No change touches both an issue and a call or a note, so removing the sample leaves the issues.
- An issue keeps its complaint and its values, and no two issues have the same ones.
- Only a lead can set someone else's name.
- No person is given a name that matches another's or "Sample", no issue one that matches another issue's, and no value one that matches "Unknown". Which names match is only tested, and two can still look the same (Names, above).
- No person, entry or issue is given a name that the test for refused characters rejects. Which characters it finds is only tested, and it allows a line break or a tab at either end.

Those rules are also checked on every save. Data from another build, as in a backup, gets fewer checks when the server starts: that the answers of calls and issues are on their lists, that each note belongs to its call's author, and that no call's number can be given out again.

Of particular saves:
- A call that's logged has just the complaint, the values and the note that were sent.
- Retiring or restoring an entry changes nothing else about it, no other entry, and no call.
- Logging, correcting or deleting a call changes no other call or note.
- Recording, editing, marking, reopening or deleting an issue does just that, and changes no other issue. Marking one fixed notes the time, and the newest call so far.
- Correcting a call or editing an issue saves the changes that were sent. That the rest of its answers and text stay as they were is only tested.

Of the findings, Compare's grid and a call's known pattern (src/findings_spec.stet and src/comparing_spec.stet):
- They count exactly the period's calls that no issue sets aside, and compare just the traits that aren't retired. A pattern's period is all time. With "Include known issues" on, the findings and the grid count all of the period's calls.
- Each says how many of the calls that it counts are made up. The findings and the grid also say how many are set aside, counting each once.
- The counts on both sides of a comparison are right, and a call whose trait is unknown is on neither.
- A value is listed exactly when each side has at least five calls, and the complaint's share is higher with the value than without. A pair needs the same, and also a higher share and a wider gap between its bars than each of its values alone.
- Two values are never listed as a pair unless each has also been seen without the other.
- Findings are ordered by their rating, such as "Strong evidence", and then by their gap. The headline is the strongest, and there is one exactly when some finding has strong evidence.
- A call's pattern is the strongest finding with strong evidence that it fits, and is missing only if it fits none. Half of a strong pair doesn't count.
- The grid has figures for just those pairs that some call has, and says how many calls it leaves out.
- Every listed complaint gets its findings, and a grid too if there are two traits to compare.

Each rating is worked out from its own finding's counts, but the statistics are only tested.

Of the shares on the page (site/src/shares.stet):
- Each is rounded to the nearest, and a half up. Unequal shares are only rounded to the same figure if four decimals can't tell them apart.
- A share above zero is never rounded to zero, unless its side has over two million calls, and always fills some of its track.
- Tracks end at 2% only if every bar on them is under that.

That no more decimals are used than are needed, how the figures are written out, that low bars do get such a track, and that each screen uses all this are only tested.

Of known issues (src/setting_aside.stet, src/issues.stet and src/tracking.stet):
- While an issue is open and isn't paused, no call that could be from a home with its values counts in the findings, however little the agent learned, unless "Include known issues" is on.
- Once every issue is marked fixed, each later call counts.
- A call gets advice from exactly those open issues that it fits and that aren't paused.
- The Findings screen is told exactly which issues are open and aren't paused.
- The Known issues screen is sent every issue, with whether it's paused, and the right counts for its bars, its weeks and the calls that it sets aside.

That each issue comes with the right name and advice, and that the oldest comes first, is only tested.

Of a download (src/call_sheet.stet and src/spreadsheet.stet):
- The file is made from the headings and each matching call, once, and nothing else. That's as many calls as the table counts for the same search. Which calls match, their order, and how each is written as a row are only tested.
- It's refused only if more than 10,000 calls match, or the search itself is refused, as a very long one is. With more than 10,000, it always is.
- The guard against formulas changes a cell only by a ' in front, and leaves none starting with =, @, + or -, apart from a plain number. That every cell goes through this guard, and what counts as a plain number, are only tested.
- It changes nothing that's saved. It's a query, so the compiler doesn't let it.

Of notes (src/privacy.stet):
- Another person's note makes no difference to any reply or refusal that an agent gets, including a search or a download, or to anything that they save. So they can't tell what it says, or that there is one. This covers all that an agent may use apart from signing in and passwords, but not how long a reply takes.
- A note can be read by its author and the leads, and by nobody else. It's only read to show, correct or delete its call, or to search or download calls.

## What's only tested
- The ratings, and the number of comparisons. A rating is from Fisher's exact test, and "strong" allows for that number. They're compared with an exact count, on drawn tables of up to 125 calls, and on one desk of 20,000.
- That luck seldom gets a headline. It still may, for up to one complaint in 20.
- That nothing is listed twice, the order of ties, and which complaints and traits are offered or chosen by default. src/drawn_desks.tests compares whole reports, grids and patterns with a slow model, with issues and without.
- The order of the Known issues screen, which card or panel names an issue, and that advice takes a pattern's place.
- That a valid change is accepted, and that a desk from an earlier release opens and keeps its names working.
- That the table of calls filters, sorts and searches rightly, has the calls that a finding counts, and says how many are set aside.
- That a download reads back as CSV with the right cells, in the order of the table's pages, and that the button saves it. No test opens it in a real spreadsheet.
- That a list's names are unique, and that the sample only loads while the lists are empty.
- That no reply gives away an email address, that visitors are refused, and all about accounts.
- That a lead's invitations go when they're disabled or demoted. src/invitations.tests compares drawn histories with a model, and every save checks that no invitation is left whose recorded sender isn't an enabled lead. That adds about a millisecond to a save for each thousand unaccepted invitations.
- The rest of the page, including the switch and its links, stale screens, lost replies, restarts, that an interrupted call is kept, and that a form marks just the answers that it would save.

The findings are worked out afresh each time. With 20,000 calls and ten traits that took 0.2 seconds (test/busy_desk.py). The time grows with the calls, and with the square of the number of traits. A request may hold 256 MB, which with ten traits is enough for a period of about 300,000 calls. Past that, a search and then the findings are refused, and only a shorter period works, as in /?period=quarter. Issues add nothing to what's held for each call. At 320,000 calls, 90 issues added half a second to a grid or a report, and their own screen took 1.6 seconds.

A download of 10,000 calls with ten traits, whose names and notes are all as long as they can be, is 67 MB and took half a second. Past about 90 MB, which takes over 20 such traits, a request may run out of memory, and then nothing is saved.

## Stet's parts
The page uses the starter's look, data_table, icons, avatar, dialog, drafts, toasts, menus and relative_time. It leaves out:
- combobox, since a row of radio buttons takes one click, and shows an agent what to ask.
- tabs, since each complaint is a link with an address of its own.
- tooltips, since every figure is printed beside its bar.
- shortcuts, since Tab and the arrow keys already work the form.

The download doesn't use server/sheets or `csv.Writer.for_people`, which would also put a ' inside a note, as before each "- " of a list.

There's no part for charts, so the bars and an issue's weeks are drawn in CSS.

## Putting it online
Stet's pages are experimental, and `stet doc KNOWN.pages` lists their known bugs.

For a hosting service, run `stet release --verify --target x86_64-linux-gnu` and then `stet deploy docker`, which adds a Dockerfile and out/backup. Ship everything in out/, and give it these settings. `stet doc DEPLOY BACKUPS` has the rest.
- HOST=0.0.0.0 serves other machines, and PORT is 8080 by default. HOSTS lists the names that people call it by, separated by commas, such as notes.example.com or a router's nas.lan or nas.fritz.box. The server refuses any other, apart from an address or a local name such as localhost.
- STET_BEHIND_PROXY=https says that a proxy in front of it handles TLS. With no proxy, as on a local network, set it to `none`. Passwords and cookies then travel unencrypted.
- DATA is the folder that it saves in, which has to be on a disk that lasts. After the first start, set DATA_THERE=1, so that it won't start empty if that disk is missing. Back it up with `out/backup --from FOLDER --to NEW_FOLDER`, and never with cp.
- An older release won't start on data that has something it lacks, such as a known issue or who sent an invitation, unless it's told to drop that (`stet doc STORE-MIGRATIONS.back`).
- Disabling or demoting a lead withdraws the unaccepted invitations that they were the last to send. Invitations from before that rule stay, since their senders weren't recorded. Under People, withdraw any that you don't expect, or send them again.
- ADMIN_EMAIL and ADMIN_PASSWORD add a lead. Use an address that's yours, since its mail can reset the password. Leads can demote or disable each other. If no lead can sign in, a new address adds another.
- SMTP is the mail relay's HOST:PORT, and SMTP_LOGIN is user:password@HOST if it needs a login. MAIL_FROM is the sender's address, and SITE_URL is where a mail's links lead.
