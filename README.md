# The Sleeve Came Out Long

A correction desk for a knitwear factory. A checker reports that a sample panel came out the wrong size. The desk scales its counts from the version that was knitted, and offers the nearest that still fit the pattern. A programmer issues one as the next version, and a checker knits that and closes or reopens the request. NOTES.md has the rules.

    ADMIN_EMAIL=you@example.com ADMIN_PASSWORD=a-long-password stet run --watch

Open http://127.0.0.1:8081, sign in, and add a panel. An admin can do both jobs, and invites checkers and programmers under People. `stet run` prints the invitations in place of mailing them, and so does a built server if you set SMTP=log. Any admin can demote or disable another. You need Node 22.15 or later.

## What's proved
`stet prove` shows these for every input:
- Every count that's offered or saved is one or more whole repeats plus its edge.
- The choices are exactly the nearest workable counts below and above the scaled one, and the count that was knitted.
- The suggestion keeps a count that's within tolerance, and is otherwise the nearest workable one. It never lengthens a panel that came out long or shortens a short one, and likewise for width.

It shows these for every mutation, and they're also checked on each write:
- A version that's issued as a correction has the pattern of the version that was knitted, uses counts that its request's sample offers, and directly follows that version. A revision by hand only has to fit its own pattern.
- A version has at most one successor, and is never changed or removed.
- Only a programmer or an admin changes a panel or issues a version. Only a checker or an admin enters a measurement, or closes, reopens or withdraws a request.
- A sample is of a version that its panel has. A request is only closed after it was sent for knitting, on a sample of the current version.
- Every change to a request adds a step to its history in the caller's name, and no step or comment is ever changed or removed.

The proofs take the word of Stet's store for what its tables do.

## What's only tested
- That a mutation saves the figures that were sent, and accepts what it should.
- That someone whose screen is out of date is refused, including the second of two programmers, and that a lost reply or a crash doesn't issue a version twice.
- That a panel has one open request and a name of its own. The store's indexes check those on each write.
- That a visitor or someone who has left can see nothing, and that only an admin sees email addresses. Everyone at the desk sees all of its other data, so no table is private.
- Everything on the page, including the expected sizes, the drawings and the searches.

Nothing can check that a checker picked the version that was really knitted. So the page never guesses it when there's a choice, and each version has a ticket to print and pin to its sample.

## The code
- share/ has the arithmetic, which both sides use. Start at scaling.stet.
- src/ is the server. state.stet has the data, rules.stet what every change has to obey, workflow.stet a request's steps, and access.stet who may do what. The .tests files beside them play the real page against the real server.
- site/src/ is the page, which starts in app.stet.

The page uses Stet's look, data_table, combobox, dialog, toasts, icons, avatar and relative_time. It leaves out diff_view, which compares text where versions differ by a few numbers, and zoomable, since a drawing has no detail that isn't also given in figures.

Before a change lands, run `stet prove --thorough` and `stet test --thorough --scripts`. Run `stet accept` if a saved type has changed.

## Putting it online
Stet's pages are experimental, and `stet doc KNOWN.pages` lists their known bugs.

For a hosting service, run `stet release --verify --target x86_64-linux-gnu` and then `stet deploy docker`, which adds a Dockerfile and out/backup. Ship everything in out/, and give it these settings. `stet doc DEPLOY BACKUPS` has the rest.
- HOST=0.0.0.0 serves other machines, and PORT is 8080 by default. HOSTS lists the names that people call it by, separated by commas, such as notes.example.com or a router's nas.lan or nas.fritz.box. The server refuses any other, apart from an address or a local name such as localhost.
- STET_BEHIND_PROXY=https says that a proxy in front of it handles TLS. With no proxy, as on a local network, set it to `none`. Passwords and cookies then travel unencrypted.
- DATA is the folder that it saves in, which has to be on a disk that lasts. After the first start, set DATA_THERE=1, so that it won't start empty if that disk is missing. Back it up with `out/backup --from FOLDER --to NEW_FOLDER`, and never with cp.
- ADMIN_EMAIL and ADMIN_PASSWORD add an admin. Use an address that's yours, since its mail can reset the password. If no admin can sign in, a new address adds another.
- SMTP is the mail relay's HOST:PORT, and SMTP_LOGIN is user:password@HOST if it needs a login. MAIL_FROM is the sender's address, and SITE_URL is where a mail's links lead.
