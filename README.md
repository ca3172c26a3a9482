# The Sleeve Came Out Long

A correction desk for a knitwear factory. A checker reports that a sample panel came out the wrong size. The desk scales its counts from the version that was knitted, and offers the nearest that still fit the pattern. A programmer issues one as the next version, and a checker knits that and closes or reopens the request. A sample that's right first time can be passed straight away. Once a sample has passed, a programmer can grade the style's other sizes from it. NOTES.md has the rules.

    ADMIN_EMAIL=you@example.com ADMIN_PASSWORD=a-long-password stet run --watch

Open http://127.0.0.1:8081, sign in, and add a panel. An admin can do both jobs, and invites checkers and programmers under People. `stet run` prints the invitations in place of mailing them, and so does a built server if you set SMTP=log. Any admin can demote or disable another. You need Node 22.15 or later.

## Limits
- A request takes at most 200 comments. Once it has 200 steps, it can only be closed or withdrawn, by the usual rules, and a new one can then be reported. A request that was already past either limit keeps all that it has.
- A panel's versions, changes and requests have no cap, so they can grow until its screens won't load.
- A wide tolerance gets no warning, even if it's 10 cm that was typed for 1.0.
- A pass is only taken back by reopening its request and then withdrawing it. So it can't be taken back once that request can't be reopened.
- A change of a panel's yarn or title doesn't undo a pass.
- A disabled admin's invitations still work, even one for a new admin. Delete any that aren't wanted, under People.
- Edge stitches and rows are scaled at the pattern's tension, so a deep rib makes the expected length a little off. A graded size is taken to knit at the passed sample's tension, even if its edges differ.
- A long style with no spaces runs out of its ticket's frame on a phone.

## Invisible characters
*Invisible* means spacing, Unicode's control, format and default-ignorable characters, U+FFFC and U+2800.
- People's names, and panels' styles, names, sizes and yarns, are compared without them, and without their capitals.
- Text that has nothing else is *blank*. So it's refused as a name, a style, a size, a comment or a required reason.
- A new name or panel detail is refused if it has a right-to-left override, U+202E.
- What's already saved still opens and can be used.

Other text can still look alike. A Latin C and a Cyrillic С, for instance, count as different.

## What's proved
`stet prove` shows the rules below. A count is *workable* if it's one or more whole repeats plus its edge, up to 9,999. The *scaled* count is the knitted count × the intended size ÷ the measured size.

### The arithmetic
These hold for every input.
- Every count that's offered is workable.
- The choices are exactly the nearest workable counts below and above the scaled one, and the count that was knitted, or in a grading the size's current count. They come smallest first, and none comes twice.
- The suggestion keeps a count that's within tolerance. Otherwise it's the nearest workable one, and the larger in a tie. It never lengthens a panel that's too long or shortens one that's too short, and likewise for width.
- Once a size has been graded to the suggestion, the same sample and intended size suggest keeping it. So it isn't shortened twice.
- Scaled counts and expected sizes are the exact figures, rounded to the nearest tenth. A version that's sent to be knitted has an expected size just when it has the sample's pattern and different counts.
- A choice gets a tick just when its expected size is within tolerance. The suggestion has a tick if any workable count would. The one exception is an exact tie, in grading a size whose edges differ from the sample's.
- The grading screen's test for a mistyped size is true just when the current count's expected size differs from the intended size by more than a quarter of the intended size.

### Every change that's saved
These hold for every call that saves something, including any that's added later. They're also checked on each write.

Who may do what:
- Only a programmer or an admin changes a panel, issues a version or sends one to be knitted.
- Only a checker or an admin enters a measurement, passes a sample, or closes, reopens or withdraws a request.
- Only someone who is signed in takes a step or comments.
- Only an admin sets someone else's name. Nobody is given a name that someone else has, though they may respell their own.

Writing:
- A person's new name isn't blank, and nor is a panel's new style, name or size. None of those has a right-to-left override, and nor does a new yarn.
- A comment isn't blank.

Versions:
- A version has at most one successor, differs from the one before, and is never changed or removed.
- A correction directly follows the version that was knitted, keeps its pattern, and uses counts that the request's sample offers. It's always saved together with the step that says it was issued, and that step never without it.
- Only version 1 is recorded as a panel's first. A revision by hand has a note that isn't blank, and only has to fit its own pattern.

Grading:
- A graded version keeps its own panel's repeats and edges, and uses counts that are offered for its intended size. It truly records the request, the sample and the counts that it came from.
- A size is only graded from another panel that has its style, name, yarn and repeats.
- The request that it's graded from is closed, on a version that's still current, and its panel has no later request that wasn't withdrawn. By the record, that panel has the yarn that it had when the request was reported. The yarn of a later sample in that request isn't checked.
- Grading never replaces a version whose panel has an open request, or one that was passed by a request that's still closed. It adds no request and changes none.

Requests:
- A sample is of a version that its panel has. One that's exactly the intended size isn't sent for correction.
- A request isn't opened or reopened while its panel has another open. A closed one isn't reopened once its panel has a later one that wasn't withdrawn, or a graded version after the one that it passed. A withdrawn one never changes again.
- A request is only closed on a sample of the current version. Either it was sent for knitting first, or the sample is passed straight away.
- A sample is only passed straight away if both its width and its length are within tolerance, whatever its note says, and its panel has no open request.
- Closing or reopening keeps the intended size and the tolerance. Answering or withdrawing keeps the whole sample.
- It takes a note that isn't blank to close a request outside tolerance, to withdraw one, or to send one back with no correction.
- A request that has 200 comments takes no more. Once it has 200 steps, it can only be closed or withdrawn.

The record:
- Every change to a request adds the next step to its history, and nothing else adds one. The step has the account that took it, the time, the sample and the panel's current version.
- Every change to a panel's style, name, size or yarn adds a line to its record, and nothing else adds one. The line has the account that made it, the time, and the details before and after. A request remembers which lines came before its report.
- No step, comment or line is ever changed or removed.

### Today's calls
These hold whenever one of the calls that there are today succeeds.
- Nobody replaces a request's figures, answers it, or closes, reopens or withdraws it from a screen that's out of date. That means that the request has since taken a step, or its panel has a new version. A change of the panel's name or yarn doesn't count. A new call is held to this too, unless src/state.stet is given another way to save a step.
- A correction or a revision follows the very version that it started from, which was still current. So the second of two programmers is refused.
- A grading leaves every picked size with the counts that were chosen for it, and changes no other panel. Each new version names the request, and the intended size that was entered.
- Nothing is graded from a screen that's out of date. That means that the request's panel or a picked size has since had a new version, an edit of its details, or a step in any of its requests.
- A new panel's or version's counts, a sample's figures and a step's note are saved as they were sent.

### Where the proofs stop
- “Within tolerance” goes by the intended size and the tolerance that the checker typed. Nothing holds those to the panel's earlier ones, and a tolerance can be as wide as 99.9 cm.
- Which characters are invisible, and so which text is blank and which names or yarns count as the same, is only tested. The test tries every character.
- The server can't tell whether a grading's intended size was typed. That the page only sends one that was typed, or that was the size's latest when it was shown, is only tested.
- The proofs don't show that a good call is accepted, or that a screen shows what was saved or worked out. So its warnings, a request's former title and the name beside a step are only tested. That name is the one that the account has now.
- The rules are about changes. They don't look at what was already saved, as by an earlier release.
- They take the word of Stet's libraries for what a table does, that changes happen one at a time, that a refused one saves nothing, and who is calling.

## What's checked as it runs
- A count that doesn't fit its pattern can't be made, sent or saved, since that's a condition of its type.
- No panel is given another's name. A rule checks that on each write.

## What's only tested
- That the server accepts each step and revision that it should, and shows the result. src/model.tests compares it with a plain model, on generated calls.
- That the server accepts each grading that it should, lists the right sizes in order with the right reasons, and names what has changed in a refusal. Likewise a panel's latest intended size, a request's list of graded versions, and the warning that a sample has been overtaken. src/grading_model.tests compares most of that with a plain model.
- That a row of the grading screen keeps what was typed, follows the rest, forgets its chosen counts after a change, and takes any click on a count. src/grading_row.tests compares it with a plain model.
- That a correction warns just while its request is withdrawn and it's current and unpassed. src/model.tests has that too.
- That data which an earlier release saved still opens and can be used, with its blank or matching names. src/earlier_data.tests starts on some.
- That steps, revisions, gradings, edits, comments and new names which arrive at once end as if they had taken turns. The gate runs each of eleven races many times, with generated timing.
- That a refused reopening gives the right reason, that an admin from the settings gets the first free name, and that a screen doesn't offer what a limit would refuse.
- That a lost reply or a crash doesn't issue a version or pass a sample twice, or issue only part of a grading.
- That a late edit of a panel's details is refused, that a change stops the next press on a screen that was already open, that the grading screen sends what it showed, and that a form never mixes one sample's figures with another's.
- That a visitor or someone who has left can see nothing, and that only an admin manages people or sees email addresses. Everyone at the desk sees all of its other data, so no table is private.
- Everything on the page, including the drawings and the searches, that it shows the proved figures in the right places, and that it sends the version and the verdict that the checker chose.
- That the rules themselves refuse a bad change. src/state.tests breaks each on purpose, and test/stale_decision.sh checks that a mutation which goes round `steps.record` doesn't compile.

Nothing can check that a checker picked the version that was really knitted. So the page never guesses it when there's a choice, and each version has a ticket to print and pin to its sample.

## The code
- share/ has the arithmetic, which both sides use. Start at scaling.stet.
- src/ is the server. state.stet has the data, rules.stet what every change has to obey, workflow.stet a request's steps, grading.stet the other sizes, and access.stet who may do what. The .tests files beside them play the real page against the real server.
- site/src/ is the page, which starts in app.stet.

The page uses Stet's look, data_table, combobox, dialog, toasts, icons, avatar and relative_time. It leaves out diff_view, which compares text where versions differ by a few numbers and a panel's changes by a word or two, and zoomable, since a drawing has no detail that isn't also given in figures.

Before a change lands, run `stet prove --thorough` and `stet test --thorough --scripts`. Run `stet accept` if a saved type has changed.

## Putting it online
Stet's pages are experimental, and `stet doc KNOWN.pages` lists their known bugs.

For a hosting service, run `stet release --verify --target x86_64-linux-gnu` and then `stet deploy docker`, which adds a Dockerfile and out/backup. Ship everything in out/, and give it these settings. `stet doc DEPLOY BACKUPS` has the rest.
- HOST=0.0.0.0 serves other machines, and PORT is 8080 by default. HOSTS lists the names that people call it by, separated by commas, such as notes.example.com or a router's nas.lan or nas.fritz.box. The server refuses any other, apart from an address or a local name such as localhost.
- STET_BEHIND_PROXY=https says that a proxy in front of it handles TLS. With no proxy, as on a local network, set it to `none`. Passwords and cookies then travel unencrypted.
- DATA is the folder that it saves in, which has to be on a disk that lasts. After the first start, set DATA_THERE=1, so that it won't start empty if that disk is missing. Back it up with `out/backup --from FOLDER --to NEW_FOLDER`, and never with cp.
- ADMIN_EMAIL and ADMIN_PASSWORD add an admin. Use an address that's yours, since its mail can reset the password. If no admin can sign in, a new address adds another, who gets the first free name of “Admin”, “Admin 2” and so on.
- SMTP is the mail relay's HOST:PORT, and SMTP_LOGIN is user:password@HOST if it needs a login. MAIL_FROM is the sender's address, and SITE_URL is where a mail's links lead.
