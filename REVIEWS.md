# Reviews

## 2027-01-09, at 8b87853
Two bugs, both about names. I found no wrong count, no lost data and no way round a role.

The people and panels are TICKET.md's: Pia is a programmer, Cy and Di are checkers, and “Aran · Sleeve” in Lambswool has an S of 92 × 200 and an M of 100 × 212. `<FFFC>` stands for the character U+FFFC, and so on.

### What I tried
- **The page:** 60 random corrections in Chromium, whose choices, expected sizes, ticks and suggestions all matched exact fractions worked out separately. The smallest and largest sizes, odd numerals, a German browser, odd addresses, searches, 61 sizes to grade, a phone's width and the ticket.
- **The report form:** Back, a reload and a closed tab, with and without a grading meanwhile. A double click, an outage, a lost reply, and a change of role while it was open.
- **The built server:** a stranger, a repeated call, figures and notes just past their limits, 12 revisions at once, and `kill -9` during a stream of passes, which kept all 4,622 that had been answered.
- **People:** inviting an address that's in use, two admins disabling each other at once, a disabled member's open screen, and a member's address as ADMIN_EMAIL.

### Bugs
**1. An invisible character lets someone take a colleague's name, or gives two panels one name.**
- Input: on her account's screen, Di pastes `cy<FFFC>` as her name. She then passes M at 40.0 × 53.0.
- Right answer: “Someone else already has that name”, as she gets for `cy<200B>`. NOTES.md says that nobody is given a name that someone else has, and README.md that names are compared without their invisible characters.
- What it did: it took the name. In Chromium the history reads “**cy** passed a sample of version 1 straight away”, and only the avatar's color differs from Cy's. `cy<FFF9>`, `cy<2800>` and `<202E>yc<202C>` are also accepted, and also show as “cy”.
- Panels go the same way, where it could be an accident, since U+FFFC can come with text that's copied from a document. “Add another size” takes `M<FFFC>`, and the list then has two of “Aran · Sleeve · M”, with different counts. An L whose style is `Aran<FFFC>` is missing from M's grading screen, with no reason given. An XL in `Lambswool<FFFC>` is refused there with “Its yarn differs from the sample's”.

**2. A name can be nothing but an invisible character, so the history doesn't say who passed a sample.**
- Input: Di changes her name to `<FFFC>` alone, and passes M.
- Right answer: the name is refused as blank, as `<200B>` is. TICKET.md says that the history has to say who passed a sample.
- What it did: the history reads “passed a sample of version 1 straight away”, with no name and an empty avatar. Since it shows today's names, this would also blank her earlier steps.
- A panel's size can be blank too, even by `<200B>`. “Add another size” takes that, and lists the panel as “Aran · Sleeve ·”.

### For the owner to decide
Each of these follows the rules as they're written, but could hurt someone. I saw each happen.

1. **Should an old request be reopened once its panel has been graded to another size?** S passes at 37.0 × 50.0 as request 1, is revised by hand, and is graded to 37.0 × 46.5 as version 3, with 188 rows. Di reopens request 1 with version 3 at 37.0 × 47.0, which is right for the new size. It's judged against 50.0, and Pia is offered “Issue version 4: 92 × 200” with no warning. That undoes the grading, as an old request once could undo a later request's correction.
2. **Should a very wide tolerance get a warning?** With 10 typed for 1.0, M at 40.0 × 62.0 against 40.0 × 53.0 gets “It's right”, with no warning or reason, and no programmer sees it. M's next report starts with 10.0. Grading S from it at 37.0 × 50.0 ticks and suggests the current 200 rows, which make 58.5 cm.
3. **Should a pass be easier to take back?** Cy passes M's sample on S's form by mistake, at 40.0 × 53.0. S now counts as passed, and can't be graded. The pass can't be withdrawn, or reopened with the same figures, so Cy has to make up a measurement, reopen it and then withdraw it. Even then S's intended size stays 40.0 × 53.0, so grading suggests M's own 100 × 212 for it, with ticks.
4. **Should a change of yarn count for more?** Today it only stops a grading, when the panel's yarn differs from the yarn at the request's report, or from the other size's.
   - M is reported in Lambswool and changed to Cotton. Its request is then headed Cotton, and offers counts from the Lambswool sample with no notice.
   - If that request is closed on a Cotton sample and M is changed back, the Lambswool sizes can be graded from the Cotton sample.
   - A graded S that's changed to Cotton has a ticket that says Cotton, beside the size that was expected in Lambswool.
   - An S that passed in Lambswool still counts as passed in Cotton, so it can't be graded from a Cotton M.
5. **Should a good sample of a replaced version be recorded somewhere?** This is NOTES.md's open question. Once M has a version 2, “It's right” is offered for version 1 at exactly the intended size, and refused. So is “Send to the programmers”, so that sample can't be entered at all.
6. **Are the limits that README.md names still acceptable?** Di can be “сy”, with a Cyrillic с. With 10,000 versions that have the longest note, a request of that panel loads 82 MB. With 20,000 it won't load, so it can't be ended on the page. That took a script 14 seconds. A panel's requests have no limit either, which README.md doesn't say: after about 55,000 passes, its screen and its report form each load 18 MB.
