# The Sleeve Came Out Long

This is a correction desk for a knitwear factory. When a knitted sample comes out the wrong size, the desk turns its measurements into new stitch and row counts that still fit the pattern. It's a web app that several people sign in to. *Checkers* measure the samples, *programmers* decide the counts, and an *admin* can do both jobs.

## The desk's words
- A **panel** is one piece of a garment in one size, such as “Aran · Sleeve · M”. Those three parts are its style, its name and its size.
- A **version** is one set of counts for knitting a panel. Stitches make its width, and rows make its length. A panel's versions are numbered from 1, and the newest is *current*.
- A count is **workable** if it's one or more whole repeats of the pattern plus the fixed edge stitches or rows, up to 9,999.
- A **request** follows a panel from a checker's measurement to a sample that's right. A programmer answers it, usually with a *correction*, which is the panel's next version. A checker has that knitted, and either closes the request, which *passes* that version, or reopens it. Each of those is a *step* in its history. A checker can also withdraw a request, or pass a good sample straight away.
- **Grading** gives a panel's other sizes their next versions, worked out from the one size whose sample has passed.

## Correcting a sleeve
You need Stet, and Node 22.15 or later. Start the server from this folder:

    ADMIN_EMAIL=you@example.com ADMIN_PASSWORD=a-long-password stet run --watch

1. Open http://127.0.0.1:8081, and sign in with that address and password. You're the admin, so you can do all that follows alone.
2. Press **Add a panel**. Enter Aran as the style, Sleeve as the panel and M as the size. Give it 100 stitches, with a repeat of 8 and 4 edge stitches, and 212 rows, with a repeat of 12 and 20 edge rows. Press **Add panel**, and those counts become version 1.
3. Press **Report a sample**. Enter a measured width of 40.0 and length of 53.0, and an intended width of 40.0 and length of 49.0. Leave the tolerance at 1.0, and press **Send to the programmers**. That opens request 1.
4. The width is right, so it keeps its 100 stitches. For the length, the desk shows “212 rows × 49.0 ÷ 53.0 = 196.0”. That *scaled* count isn't workable, so it offers these:

   | Rows | Marked as | Should come out at |
   |-|-|-|
   | 188 | Nearest below | 47.0 cm |
   | 200 | Nearest above, Suggested | 50.0 cm |
   | 212 | No change | 53.0 cm |

   Only 200 is within tolerance, so it has a tick where the others have a cross. Press **Issue version 2: 100 × 200**.
5. Suppose that version 2 has now been knitted. Under “How did it come out?”, choose version 2, and enter a measured width of 40.0 and length of 49.8. Press **Close the request**, and the screen says “Version 2 was knitted and passed.”

To try grading, add another size from the panel's screen, and press **Grade the other sizes** on the closed request. To bring in checkers and programmers, invite them under **People**. `stet run` prints the invitations in place of mailing them, and so does a built server if you set SMTP=log. Any admin can demote or disable another.

NOTES.md has the desk's rules in full.

## Limits
- A request takes at most 200 comments. Once it has 200 steps, it can only be closed or withdrawn, by the usual rules, and a new one can then be reported. A request that was already past either limit keeps all that it has.
- A panel's versions, changes and requests have no cap, so they can grow until its screens won't load.
- A wide tolerance gets no warning, even if it's 10 cm that was typed for 1.0.
- A pass is only taken back by reopening its request and then withdrawing it. So it can't be taken back once that request can't be reopened.
- A change of a panel's yarn or title doesn't undo a pass.
- A disabled admin's invitations still work, even one for a new admin. Delete any that aren't wanted, under People.
- Edge stitches and rows are scaled at the pattern's tension, so a deep rib makes the expected length a little off. A graded size is taken to knit at the passed sample's tension, even if its edges differ.
- A long style with no spaces runs out of its ticket's frame on a phone.

## Invisible characters
*Invisible* means spacing, Unicode's control, format and default-ignorable characters, U+FFFC and U+2800.
- People's names, and panels' styles, names, sizes and yarns, are compared without them, and without their capitals.
- Text that has nothing else is *blank*. So it's refused as a name, a style, a size, a comment or a required reason.
- A new name or panel detail is refused if it has a right-to-left override, U+202E.
- What's already saved still opens and can be used.

Other text can still look alike. A Latin C and a Cyrillic С, for instance, count as different.

## What's proved
`stet prove` checks these for every possible input.

**The arithmetic is right.** The choices are exactly the nearest workable counts below and above the scaled one, and the count that's being replaced. The desk suggests keeping that count if it should come out within tolerance. Otherwise it suggests the nearest workable count, or the larger in a tie. So it never lengthens a panel that's too long, or shortens one twice from the same sample. Scaled counts and expected sizes are the exact figures rounded to a tenth, and a choice has a tick just when its expected size is within tolerance. The suggestion has a tick if any workable count would, except in an exact tie when grading a size whose edges differ from the sample's.

**No call can save a change that breaks one of these rules,** including any call that's added later. They're the rules in src/state.stet, and they're also checked on each write.
- Only a programmer or an admin changes a panel or answers a request. Only a checker or an admin enters a measurement or ends a request, and a visitor can't take a step or comment.
- A version has at most one successor, and is never changed or removed. A correction directly follows the version that was knitted, and uses counts that its sample offers.
- A size is only graded from a passed sample that still stands, of another panel with the same style, name, yarn and repeats, and to counts that are offered for it. Grading never replaces a version that has been passed, or whose panel has an open request. The yarn that's checked is the one that the request was reported in, and not that of a later sample.
- A panel isn't given a second open request. A request is only closed on a sample of the current version, which has to be within tolerance or come with a reason. It isn't reopened past a later request that wasn't withdrawn, or past a later grading.
- Every step, and every change to a panel's style, name, size or yarn, is recorded with its author and its time. No step, comment or recorded change is ever rewritten, and a request keeps to its limits of 200.
- Nobody is given someone else's name. No new name, comment or required reason is blank, and no new name or panel detail has a right-to-left override.

**Today's calls save what was sent, and only from a screen that's up to date.** Nobody decides on a request or grades a size from a screen that's out of date, and the second of two programmers who start from one version is refused. Counts, measurements and a step's note are saved as they were entered. A grading gives each picked size the counts that were chosen for it, and changes no other panel.

Two more rules aren't proved in that way, but are checked as the desk runs. A count that doesn't fit its pattern can't be made, sent or saved, and no panel is given another's name.

## Where the proofs stop
- “Within tolerance” goes by the intended size and the tolerance that the checker typed. Nothing holds those to the panel's earlier ones, and a tolerance can be as wide as 99.9 cm.
- Which characters are invisible, and so which text is blank and which names or yarns count as the same, is only tested. The test tries every character.
- The server can't tell whether a grading's intended size was typed. That the page only sends one that was typed, or that was the size's latest when it was shown, is only tested.
- The proofs don't show that a good call is accepted, or that a screen shows what was saved or worked out. So its warnings, a request's former title and the name beside a step are only tested. That name is the one that the account has now.
- A screen counts as out of date once its request has taken a step or its panel has a new version. An edit of a panel's details only counts for a grading, as does a step in another of its requests.
- The rules are about changes. They don't look at what was already saved, as by an earlier release.
- The proofs take the word of Stet's libraries for what a table does, that changes happen one at a time, that a refused one saves nothing, and who is calling.
- Nothing can check that a checker picked the version that was really knitted. So the page never guesses it when there's a choice, and each version has a ticket to print and pin to its sample.

## What's only tested
- The server accepts the steps, revisions and gradings that it should, and shows the results, the warnings and each panel's latest intended size. The tests compare most of that with plain models, on generated calls. A third model covers what a row of the grading screen keeps and forgets.
- Calls that arrive at once end as if they had taken turns. The tests run each of eleven races many times, with generated timing.
- A lost reply or a crash doesn't issue a version or pass a sample twice, or issue only part of a grading.
- A refusal gives the right reason, and a late edit of a panel's details is refused. A screen doesn't offer what a limit would refuse, and a form never mixes one sample's figures with another's.
- A visitor or someone who has left can see nothing, and only an admin manages people or sees email addresses. Everyone at the desk sees all of its other data.
- Data that an earlier release saved still opens and can be used.
- The page shows the proved figures in the right places, and sends what the person chose. Its drawings and searches are only tested too, and so is the example above.
- The rules themselves refuse a bad change. src/state.tests breaks each on purpose, and test/stale_decision.sh checks that a call which skips the test for an out-of-date screen can't be added.

## The code
The arithmetic is in share/, where scaling.stet is the place to start. The server is in src/, beside the tests, which play the real page against it. The page is in site/src/. AGENTS.md says where things are, and how to change them.

The page uses Stet's look, data_table, combobox, dialog, toasts, icons, avatar and relative_time. It leaves out diff_view, which compares text where versions differ by a few numbers and a panel's changes by a word or two, and zoomable, since a drawing has no detail that isn't also given in figures.

Before a change lands, run `stet prove --thorough` and `stet test --thorough --scripts`. Run `stet accept` if a saved type has changed.

## Putting it online
Stet's pages are experimental, and `stet doc KNOWN.pages` lists their known bugs.

For a hosting service, run `stet release --verify --target x86_64-linux-gnu` and then `stet deploy docker`, which adds a Dockerfile and out/backup. Ship everything in out/, and give it these settings. `stet doc DEPLOY BACKUPS` has the rest.
- HOST=0.0.0.0 serves other machines, and PORT is 8080 by default. HOSTS lists the names that people call it by, separated by commas, such as notes.example.com or a router's nas.lan or nas.fritz.box. The server refuses any other, apart from an address or a local name such as localhost.
- STET_BEHIND_PROXY=https says that a proxy in front of it handles TLS. With no proxy, as on a local network, set it to `none`. Passwords and cookies then travel unencrypted.
- DATA is the folder that it saves in, which has to be on a disk that lasts. After the first start, set DATA_THERE=1, so that it won't start empty if that disk is missing. Back it up with `out/backup --from FOLDER --to NEW_FOLDER`, and never with cp.
- ADMIN_EMAIL and ADMIN_PASSWORD add an admin. Use an address that's yours, since its mail can reset the password. If no admin can sign in, a new address adds another, who gets the first free name of “Admin”, “Admin 2” and so on.
- SMTP is the mail relay's HOST:PORT, and SMTP_LOGIN is user:password@HOST if it needs a login. MAIL_FROM is the sender's address, and SITE_URL is where a mail's links lead.
