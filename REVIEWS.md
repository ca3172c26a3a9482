# Reviews
Each describes the commit that it names. Their bugs have since been fixed and their questions answered, and README.md and NOTES.md say what holds today.

## 2027-01-09, at 8b87853
Two bugs, both about names. I found no wrong count, no lost data and no way round a role.

The people and panels are TICKET.md's: Pia is a programmer, Cy and Di are checkers, and “Aran · Sleeve” in Lambswool has an S of 92 × 200 and an M of 100 × 212. `<FFFC>` stands for the character U+FFFC, and so on.

### What I tried
- **The page:** 60 random corrections in Chromium, whose choices, expected sizes, ticks and suggestions all matched exact fractions worked out separately. The smallest and largest sizes, odd numerals, a German browser, odd addresses, searches, 61 sizes to grade, a phone's width and the ticket.
- **The report form:** Back, a reload and a closed tab, with and without a grading meanwhile. A double click, an outage, a lost reply, and a change of role while it was open.
- **The built server:** a stranger, a repeated call, figures and notes just past their limits, 12 revisions at once, and `kill -9` during a stream of passes, which kept all 4,622 that had been answered.
- **People:** inviting an address that's in use, two admins disabling each other at once, a disabled member's open screen, and a member's address as ADMIN_EMAIL.

### Bugs
**1. An invisible character lets someone take a colleague's name, or gives two panels one name.**
- Input: on her account's screen, Di pastes `cy<FFFC>` as her name. She then passes M at 40.0 × 53.0.
- Right answer: “Someone else already has that name”, as she gets for `cy<200B>`. NOTES.md says that nobody is given a name that someone else has, and README.md that names are compared without their invisible characters.
- What it did: it took the name. In Chromium the history reads “**cy** passed a sample of version 1 straight away”, and only the avatar's color differs from Cy's. `cy<FFF9>`, `cy<2800>` and `<202E>yc<202C>` are also accepted, and also show as “cy”.
- Panels go the same way, where it could be an accident, since U+FFFC can come with text that's copied from a document. “Add another size” takes `M<FFFC>`, and the list then has two of “Aran · Sleeve · M”, with different counts. An L whose style is `Aran<FFFC>` is missing from M's grading screen, with no reason given. An XL in `Lambswool<FFFC>` is refused there with “Its yarn differs from the sample's”.

**2. A name can be nothing but an invisible character, so the history doesn't say who passed a sample.**
- Input: Di changes her name to `<FFFC>` alone, and passes M.
- Right answer: the name is refused as blank, as `<200B>` is. TICKET.md says that the history has to say who passed a sample.
- What it did: the history reads “passed a sample of version 1 straight away”, with no name and an empty avatar. Since it shows today's names, this would also blank her earlier steps.
- A panel's size can be blank too, even by `<200B>`. “Add another size” takes that, and lists the panel as “Aran · Sleeve ·”.

### For the owner to decide
Each of these follows the rules as they're written, but could hurt someone. I saw each happen.

1. **Should an old request be reopened once its panel has been graded to another size?** S passes at 37.0 × 50.0 as request 1, is revised by hand, and is graded to 37.0 × 46.5 as version 3, with 188 rows. Di reopens request 1 with version 3 at 37.0 × 47.0, which is right for the new size. It's judged against 50.0, and Pia is offered “Issue version 4: 92 × 200” with no warning. That undoes the grading, as an old request once could undo a later request's correction.
2. **Should a very wide tolerance get a warning?** With 10 typed for 1.0, M at 40.0 × 62.0 against 40.0 × 53.0 gets “It's right”, with no warning or reason, and no programmer sees it. M's next report starts with 10.0. Grading S from it at 37.0 × 50.0 ticks and suggests the current 200 rows, which make 58.5 cm.
3. **Should a pass be easier to take back?** Cy passes M's sample on S's form by mistake, at 40.0 × 53.0. S now counts as passed, and can't be graded. The pass can't be withdrawn, or reopened with the same figures, so Cy has to make up a measurement, reopen it and then withdraw it. Even then S's intended size stays 40.0 × 53.0, so grading suggests M's own 100 × 212 for it, with ticks.
4. **Should a change of yarn count for more?** Today it only stops a grading, when the panel's yarn differs from the yarn at the request's report, or from the other size's.
   - M is reported in Lambswool and changed to Cotton. Its request is then headed Cotton, and offers counts from the Lambswool sample with no notice.
   - If that request is closed on a Cotton sample and M is changed back, the Lambswool sizes can be graded from the Cotton sample.
   - A graded S that's changed to Cotton has a ticket that says Cotton, beside the size that was expected in Lambswool.
   - An S that passed in Lambswool still counts as passed in Cotton, so it can't be graded from a Cotton M.
5. **Should a good sample of a replaced version be recorded somewhere?** This is NOTES.md's open question. Once M has a version 2, “It's right” is offered for version 1 at exactly the intended size, and refused. So is “Send to the programmers”, so that sample can't be entered at all.
6. **Are the limits that README.md names still acceptable?** Di can be “сy”, with a Cyrillic с. With 10,000 versions that have the longest note, a request of that panel loads 82 MB. With 20,000 it won't load, so it can't be ended on the page. That took a script 14 seconds. A panel's requests have no limit either, which README.md doesn't say: after about 55,000 passes, its screen and its report form each load 18 MB.

## 2027-01-09, a second look, at e29f469
Three more bugs, two of them on the grading screen. The code hasn't changed, so the two above still stand. I found no wrong arithmetic and no way round a role.

The people and panels are as above. Raj is another programmer, and there's an L of 108 × 224.

### What I tried
- **Upgrades:** data from the first release (7f68cdf), both straight to today's build and by way of two others. It had twin panels, namesakes, 210 comments, 211 steps, a request reopened past a later one, and an unused invitation. All of it was kept. An old page that was left open asked for a reload, and the old server refused the newer data.
- **The data folder:** its journal cut short, emptied, removed or with one bit changed, the folder reached through a link, and two servers on it. Damage stops the start, with one exception. A journal that's cut after a `kill -9` starts without its last writes, and the log only warns of an incomplete line. That's the store's own way.
- **A factory's size:** 5,400 panels and 21,000 requests. The trays, lists and searches each took under 20 ms, and paging in four orders lost or repeated no row.
- **Invitations and passwords:** a link that was replaced, used, deleted or disabled, a change of role before it's used, an invitee's address as ADMIN_EMAIL, sessions after a new password, and the link that `stet run` prints.
- **The page, in Chromium:** the correction, verdict, revision, details and grading forms, with a reload, Back or a colleague's change part way through. Two people at one browser, the panel picker on a slow line, a ticket printed from dark mode, and long names.
- **Not tried:** a backup and its restore. `stet deploy docker` needs a tool that this copy of Stet doesn't have, so I couldn't make out/backup.

### Bugs
In the first two, Cy has passed M at 40.0 × 53.0 as request 1. Withdrawn requests have left S with an intended size of 37.0 × 46.5, and L with 43.0 × 59.0. Pia has request 1's grading screen open.

**1. The grading screen can show a size's new version beside its old intended size, and suggest undoing a colleague's grading.**
- Input: Pia ticks S and unticks it, and types nothing. Raj grades S to 37.0 × 53.0, as version 2, with 212 rows. Pia then ticks S and presses “Issue the picked sizes”.
- Right answer: S's row shows 37.0 × 53.0, and S “stays at version 2”. That's what she gets if she hadn't touched the box. NOTES.md says that the screen follows other people's changes to a size that isn't picked, and that nothing is graded if a picked size has changed since the programmer saw it. She never saw its new intended size.
- What it did: the row changed to “v2: 92 × 212” with no notice, but kept 46.5. So Raj's 212 rows had a cross, and 188 had a tick and “Suggested”. Her press issued version 3, with 188 rows, which is 6 cm short. S's intended size went back to 46.5, so its next report would judge that sleeve to be right.
- If she leaves S ticked, she's told of a change. But “Show the latest” also keeps 46.5, which she didn't type, and her next press issues the same version 3.

**2. Choosing the suggested count doesn't pick its size, so that size is left out of the grading.**
- Input: Pia clicks S's 188 rows, which is the suggestion. She types 59.0 as L's length, and presses “Issue the picked sizes”.
- Right answer: S gets 92 × 188, and L gets 108 × 236. NOTES.md says of a size that “typing in it or choosing a count picks it”, and a click on S's 176 does.
- What it did: it only issued L, and S kept its 200 rows. S's 188 showed as selected throughout, though its box stayed empty and the summary didn't list it.
- Such a click doesn't replace an earlier choice either. She clicks 176, changes S's length to 47.5, clicks 188, and changes the length back to 46.5. The screen goes back to 176, which has a cross, and offers to issue that.

**3. A reason can be nothing but an invisible character.** This is the first review's bug 2, in notes.
- Input: Cy reports S at 37.0 × 60.0 against 37.0 × 46.5. Pia sends it back, and Cy closes it on the same figures, each with the note `<200E>`. I sent these as calls, and read the result on the page.
- Right answer: both are refused, as a no-break space is in sending back. NOTES.md says that each takes a reason.
- What it did: it took both, so the history shows a sleeve passed at 13.5 cm too long, with no reason to read.

### For the owner to decide
These follow the rules as they're written. I saw each happen, and they're numbered on from the six above.

7. **Should a correction warn once its request has been withdrawn?** Cy types 65.0 for 56.0, and Pia corrects 236 rows to 200. Cy withdraws the request, saying “I typed 65 for 56”. The 200 rows stay current, and their ticket has no warning and doesn't name the request. The good sample of version 1 can't be passed either, which is question 5.
8. **Should a change of style or name stop a grading, as one of yarn does?** “Aran · Sleeve · M” passes, and is renamed “Guernsey · Front · M”. The Guernsey's fronts can then be graded from the sleeve's sample, and the grading screen doesn't give the former title.
9. **Should disabling an admin end the invitations that they sent?** An admin invites a new admin, and is then disabled. The link still works, so someone who is about to leave could keep a way back in. The People screen lists the invitee, but not who invited them.
10. **Should the grading screen say when a size's edges differ from the sample's?** README.md names this limit. An XL with 80 edge rows, graded from M's 20, is promised 62.0 cm with a tick. The screen shows neither size's edges.
11. **Should a long style code wrap?** A style of 59 characters with underscores and no spaces runs out of its ticket's frame, and makes the panel's screen and the ticket over twice as wide as a phone.
