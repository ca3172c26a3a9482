# The Sleeve Came Out Long

A correction desk for a knitwear factory. A checker reports that a sample panel came out the wrong size. The desk scales its counts from the version that was knitted, and offers the nearest that still fit the pattern. A programmer issues one as the next version, and a checker knits that and closes or reopens the request. A sample that's right first time can be passed straight away. Once a sample has passed, a programmer can grade the style's other sizes from it. NOTES.md has the rules.

    ADMIN_EMAIL=you@example.com ADMIN_PASSWORD=a-long-password stet run --watch

Open http://127.0.0.1:8081, sign in, and add a panel. An admin can do both jobs, and invites checkers and programmers under People. `stet run` prints the invitations in place of mailing them, and so does a built server if you set SMTP=log. Any admin can demote or disable another. You need Node 22.15 or later.

## Limits
- A request takes at most 200 comments. Once it has 200 steps, it can only be closed or withdrawn, by the usual rules, and a new one can then be reported. A request that was already past either limit keeps all that it has.
- A panel's versions and changes can still grow until its screens won't load.
- Edge stitches and rows are scaled at the pattern's tension, so a deep rib makes the expected length a little off. A graded size is taken to knit at the passed sample's tension, even if its edges differ.
- Names, of people and of panels, are compared without their capitals, spacing or invisible characters. Letters that only look alike, such as a Latin C and a Cyrillic С, count as different.

## What's proved
`stet prove` shows these of the arithmetic, for every input:
- Every count that's offered is one or more whole repeats plus its edge.
- The choices are exactly the nearest workable counts below and above the scaled one, and the count that was knitted, or in a grading the size's current count. They come smallest first, and none comes twice.
- The suggestion keeps a count that's within tolerance, and is otherwise the nearest workable one, and the larger in a tie. It never lengthens a panel that came out long, or would at the sample's tension, or shortens a short one, and likewise for width. Once it has been issued, the same sample and intended size suggest keeping it, so nothing is shortened twice.
- The scaled count, each choice's or graded version's expected size and the forecast for a new version are the exact figures, rounded to the nearest tenth. There's a forecast just when the counts are new and the pattern isn't.
- A choice gets a tick just when its expected size is within tolerance. A correction's suggestion never has a cross while another workable count would have a tick. A grading's only can in an exact tie, for a size whose edges differ from the sample's.
- A size's intended width or length is suspect just when its current count's expected size differs from it by more than a quarter of it. That the grading screen then warns is only tested.

It shows these for every mutation, including any that's added later, and they're also checked on each write:
- A correction has the pattern of the version that was knitted, uses counts that its request's sample offers, and directly follows that version. It's only saved together with its request's `issue` step, and that step only with a new correction.
- A graded version keeps its own panel's repeats and edges, and uses counts that are offered for its intended size. What it saves of its request, the sample and the version that was knitted is true. That request is closed, its passed version is current, its panel has no later request that wasn't withdrawn, and its yarn is the one that the record gives for its report.
- A size is only graded from another panel that has its style, name, yarn and repeats. Which names count as the same is only tested.
- Grading never replaces a version that a closed request passed, or one whose panel has an open request. It adds no request and changes none.
- Version 1 is its panel's first, and no other is. A revision by hand says why, and only has to fit its own pattern.
- A version has at most one successor, differs from the one before, and is never changed or removed.
- Only a programmer or an admin changes a panel, issues a version or sends one to be knitted. Only a checker or an admin enters a measurement, passes a sample, or closes, reopens or withdraws a request. Only someone who is signed in takes a step or comments. Only an admin sets someone else's name.
- Nobody is given a name that someone else has, though they may respell the one that they have. Which names count as the same is only tested.
- Every change to a panel's style, name, size or yarn adds one line to its record, with the caller, the time, and the details before and after. Nothing else adds one, and none is ever changed or removed. A request keeps count of the lines that came before its report. Finding its former title from that is only tested.
- A sample is of a version that its panel has, and one that's exactly the intended size isn't sent for correction. A request isn't opened or reopened while its panel has another open.
- A closed request isn't reopened once its panel has a higher-numbered one that wasn't withdrawn.
- A request is only closed on a sample of the current version, and either after it was sent for knitting or by its first step. A withdrawn one never changes again.
- A sample is only passed straight away if both its width and its length are within tolerance, whatever its note says, and its panel has no open request.
- No comment is added to a request that has 200. Once it has 200 steps, it only takes one that closes or withdraws it.
- Closing or reopening keeps the intended size and the tolerance. Answering or withdrawing keeps the whole sample.
- Closing an open request on a sample that's outside tolerance takes a note that isn't blank, and so do withdrawing and sending back.
- Every change to a request adds one step to its history, and nothing else adds one. The step has the next number, the caller's name, the time, the request's sample and the panel's current version. No step or comment is ever changed or removed.

It shows these of the mutations that there are today, whenever one succeeds:
- Nobody replaces the figures, issues, sends back, closes, reopens or withdraws if the request has taken a step, or its panel has a new version, since the screen that they sent. A new mutation is held to this too, since only `steps.record` can save a step, unless another way to write those tables is added to src/state.stet itself.
- A correction or a revision follows the very version that it started from, which was still current. So the second of two programmers is refused.
- A grading leaves every picked size with the counts that were chosen for it, and no other panel changed. Each new version names the request, and the intended size that was sent.
- Nothing is graded if the request has taken a step since the screen that was sent, or if its panel or a picked size has another version, other details, or more steps or recorded changes.
- A new panel's or version's counts, a sample's figures and a step's note are saved as they were sent.

The proofs stop here:
- They take the word of Stet's libraries for what a table does, that changes happen one at a time, that a refused one saves nothing, and who is calling.
- The rules are about changes. They don't look at rows that were already saved, as by an earlier release.
- They don't show that a good call is accepted, or that a query or the page shows what was saved or worked out.

## What's checked as it runs
- A count that doesn't fit its pattern can't be made, sent or saved, since that's a condition of its type.
- No panel is given another's name. A rule checks that on each write. Which names count as the same is only tested.

## What's only tested
- That the server accepts each step and revision that it should, and shows the result. src/model.tests compares it with a plain model, on generated calls.
- That the server accepts each grading that it should, lists the right sizes in order with the right reasons, and names what has changed in a refusal. Likewise a panel's latest intended size, a request's list of graded versions, and the warning that a sample has been overtaken. src/grading_model.tests compares most of that with a plain model.
- That steps, revisions, gradings, edits, comments and new names which arrive at once end as if they had taken turns. The gate runs each of ten races many times, with generated timing.
- That a refused reopening names the right request, that an admin from the settings gets the first free name, and that a screen doesn't offer what a limit would refuse.
- That a lost reply or a crash doesn't issue a version or pass a sample twice, or issue only part of a grading.
- That a late edit of a panel's details is refused, that a change stops the next press on a screen that was already open, that the grading screen sends what it showed, and that a form never mixes one sample's figures with another's.
- That a visitor or someone who has left can see nothing, and that only an admin manages people or sees email addresses. Everyone at the desk sees all of its other data, so no table is private.
- Everything on the page, including the drawings and the searches, that it shows the proved figures in the right places, and that it sends the version and the verdict that the checker chose.
- That the rules themselves refuse a bad change. src/state.tests breaks each on purpose, and test/stale_decision.sh checks that a mutation which goes round `steps.record` doesn't compile.

Nothing can check that a checker picked the version that was really knitted. So the page never guesses it when there's a choice, and each version has a ticket to print and pin to its sample.

## The code
- share/ has the arithmetic, which both sides use. Start at scaling.stet.
- src/ is the server. state.stet has the data, rules.stet what every change has to obey, workflow.stet a request's steps, grading.stet the other sizes, and access.stet who may do what. The .tests files beside them play the real page against the real server.
- site/src/ is the page, which starts in app.stet.

The page uses Stet's look, data_table, combobox, dialog, toasts, icons, avatar and relative_time. It leaves out diff_view, which compares text where versions differ by a few numbers and a panel's changes by a word or two, and zoomable, since a drawing has no detail that isn't also given in figures.

Before a change lands, run `stet prove --thorough` and `stet test --thorough --scripts`. Run `stet accept` if a saved type has changed.

## Putting it online
Stet's pages are experimental, and `stet doc KNOWN.pages` lists their known bugs.

For a hosting service, run `stet release --verify --target x86_64-linux-gnu` and then `stet deploy docker`, which adds a Dockerfile and out/backup. Ship everything in out/, and give it these settings. `stet doc DEPLOY BACKUPS` has the rest.
- HOST=0.0.0.0 serves other machines, and PORT is 8080 by default. HOSTS lists the names that people call it by, separated by commas, such as notes.example.com or a router's nas.lan or nas.fritz.box. The server refuses any other, apart from an address or a local name such as localhost.
- STET_BEHIND_PROXY=https says that a proxy in front of it handles TLS. With no proxy, as on a local network, set it to `none`. Passwords and cookies then travel unencrypted.
- DATA is the folder that it saves in, which has to be on a disk that lasts. After the first start, set DATA_THERE=1, so that it won't start empty if that disk is missing. Back it up with `out/backup --from FOLDER --to NEW_FOLDER`, and never with cp.
- ADMIN_EMAIL and ADMIN_PASSWORD add an admin. Use an address that's yours, since its mail can reset the password. If no admin can sign in, a new address adds another, who gets the first free name of “Admin”, “Admin 2” and so on.
- SMTP is the mail relay's HOST:PORT, and SMTP_LOGIN is user:password@HOST if it needs a login. MAIL_FROM is the sender's address, and SITE_URL is where a mail's links lead.
