# Notes

## Rules that always hold
### Who may do what
- Only people whom an admin has invited can see anything. They all see every panel and request, and
  may comment.
- Only a **checker** enters a measurement, passes a sample, or closes, reopens or withdraws a
  request. Any checker may, whoever reported it.
- Only a **programmer** adds or renames a panel, issues or grades a version, or sends one to be
  knitted.
- An **admin** may do both jobs. Only an admin invites people, gives roles, sets someone else's name
  or sees email addresses.

### Names and panels
- Nobody is given a name that someone else has, and no panel is given another's style, name and
  size.
- No new name, comment or required reason is blank, as README.md defines that. Nor is a panel's new
  style, name or size.
- No new name or panel detail has a right-to-left override.
- Every change to a panel's style, name, size or yarn is on record under whoever made it, and that
  record is never rewritten.

### Counts and versions
- Every count that's offered or saved is a whole number of its panel's repeats, at least one, plus
  the fixed edge stitches or rows.
- A measurement is always scaled from the version that was knitted.
- The choices are the nearest workable counts below and above the scaled one, and the count that's
  being replaced. A correction or a grading uses one of them, and keeps its panel's repeats and edges.
- No version ever gets two successors, so two programmers can't both issue one. If a sample's version
  already has one, the programmer sees its scaled counts, but can only send the current version to be
  knitted.
- A version differs from the one that it follows, and is never changed or removed.
- A version says truly why it was issued: as its panel's first, as a revision by hand with its reason,
  as the answer to a request, or graded from one. A graded version keeps its request, the sample that
  it came from, and its intended size.

### Grading
- A size is only graded from a passed sample of another panel that has its style, name, yarn and
  repeats.
- Nothing is graded from a request unless it's closed, its passed version is current, its panel has
  no later request that wasn't withdrawn, and the record shows the yarn that it was reported in.
- Grading never replaces a version that has been passed, or whose panel has an open request.
- A grading issues all of its versions or none. It opens no request, and isn't a step.
- Nothing is graded if the request, its panel or a picked size has changed since the programmer saw
  it.
- A grading only uses an intended size that the programmer typed, or that was the size's latest when
  they saw it.

### Requests
- Every step of a request is in its history, under the name of whoever took it. The history has no
  step that the request didn't take, and no step or comment is ever edited or removed.
- Nobody decides on a request, or replaces its figures, if it has changed since they saw it.
- A panel has at most one open request.
- A request is only closed on a sample of the panel's current version. Either it has been sent for
  knitting, or its first step passes that sample straight away.
- A sample is only passed straight away if both its width and its length are within tolerance, and
  its panel has no open request.
- A closed request is never reopened once its panel has a higher-numbered request that wasn't
  withdrawn, or has been given a graded version since, even one that has been replaced. Its screen
  gives each reason that applies, by naming the highest such request, and by saying to report the
  sample afresh. A refusal only gives the first. A withdrawn request is never reopened.
- A sample is always of a version that its panel has. One that's exactly the intended size isn't sent
  for correction.
- Closing or reopening a request keeps its intended size and tolerance. Answering or withdrawing it
  keeps its whole sample.
- It takes a reason to close an open request on a sample that's outside tolerance, to withdraw a
  request, or to send it for knitting with no correction.
- A request takes at most 200 comments. Once it has 200 steps, it can only be withdrawn, or closed if
  it's waiting to be knitted. Neither limit counts toward the other. Its screen says when it has
  reached one, and doesn't offer what would be refused, so a bad sample is then only passed by
  pressing “It's right” and giving a reason.

## Other rules
### Figures
- Sizes are in centimeters, to one decimal place, from 0.1 to 999.9. A repeat or an edge is at most
  999. Edge stitches are those of both sides together.
- An expected size is rounded to the nearest millimeter, and a half goes up. Its tick or cross goes
  by that rounded size.
- A size that's exactly at the limit of its tolerance is within it.
- In a correction or a grading, a click on a count replaces the earlier choice, even if that count
  already showed as selected.

### Reporting a sample
- A report starts with the panel's latest intended size and tolerance, or else with a tolerance of
  1 cm. A size that's more than a quarter out gets a warning, but is accepted.
- A panel's latest intended size is that of its last request, even a withdrawn one. Once it has a
  graded version, only requests that have taken a step since the last of those count. If none has,
  it's that version's, with the tolerance of the request that it was graded from.
- The version that was knitted is only filled in while its panel has no other. So a checker chooses
  it again when replacing a sample's figures.
- The report form offers “It's right” whenever both sizes are within tolerance, and its note is
  optional. Enter in a field sends the sample to the programmers.
- If “It's right” is pressed for a version that has been replaced, the refusal says who issued the
  newer one.
- A sample that's passed straight away is a new request with the next number, which is already
  closed and has one step. It's its panel's latest, even if an earlier one passed the same version.
- A checker can replace a sample's figures until a programmer has answered. If the request takes a
  step or its panel gets a new version meanwhile, they have to open the form again.
- The verdict on a later sample follows its figures, unless the checker has pressed the other one.

### Names and panels
- People can change their own names, and the history shows the name that they have now.
- Someone who is only invited, or has been disabled, still has their name, and withdrawing an
  invitation frees it. Anyone may respell their own, even if someone else's already matches it, and
  an invitation can be sent again.
- A name or a detail that an earlier release saved may stay as it is. So only the details that an
  edit changes are checked, but all of a new panel's are, even if they were copied from another size.
- A yarn or an optional note may be only invisible characters, and then counts as blank.
- In a search, a word that's a panel's size, such as “m”, only matches a whole word. Invisible
  characters are left out there, though spacing separates words.
- A panel's screen lists its changes, newest first, with who, when, and the old and new values. One
  edit is one change, and a respelling counts. A refused edit, or one of only the outline, is none.
- While a panel's style, name or size differs from what it was when a request was reported, that
  request's screen also gives the title that it had then.
- For a request that's older than the record of changes, the earliest title and yarn on record stand
  for those that it was reported with. Its screen says that the title is only the earliest known.

### Warnings
A panel's screen and its ticket warn of its current version in two cases, unless a request that's
closed now passed it. A warning refuses nothing.
- It's a correction whose request has been withdrawn. The warning names that request.
- It was graded, and its request has been reopened since, or that request's panel has a later one
  that wasn't withdrawn. Closing or withdrawing the reopened request doesn't clear that, and nor does
  grading again to the same counts.

### Grading
- Every closed request offers it to programmers and admins, and its screen says why if it's refused.
- The screen lists every other panel of the same style and name, by current stitches, then rows,
  then size. One that can't be graded gives the first reason of these: its yarn differs, a repeat
  differs, it has an open request, or a request that's closed now passed its current version. So
  a pass that was reopened and then withdrawn no longer counts.
- The scaled count is the passed version's count × the size's intended size ÷ the passed sample's
  measured size. The choices have the size's own edges, and their ticks go by the request's
  tolerance. A tie goes to the larger, even if rounding only ticks the smaller.
- A size that can be graded gets a warning for its width or length if its current count's expected
  size, as rounded, differs from the intended size by more than a quarter of the intended size. That
  shows once it has both intended figures, whether or not it's picked, and it can still be issued.
- Each size starts unpicked, with its latest intended size. Typing in it picks it, and so does a
  click on any of its counts. What's entered there isn't kept through a reload.
- A width or length that the programmer hasn't typed is the size's latest, as of the version that its
  row shows. What they typed stays, even while that size can't be graded. A row that takes in a new
  version or intended size forgets the counts that they chose, even if they typed both figures.
- A picked size whose counts stay the same gets no version, and its intended size isn't saved. If
  that's all of them, or a size is sent twice, the grading is refused.
- A panel has changed if it has a new version, if any request of its own has taken a step, or if its
  details were edited, even if that was then undone. A comment is no change. The refusal names all
  that have changed, as the programmer saw them.
- The screen follows other people's changes, until one touches the request, its panel or a picked
  size while something is picked. It then stays as it was, and says so, until the programmer asks for
  the latest.
- A graded version's row on its panel's screen, and its ticket, link to its request and give its
  intended and expected sizes. A request lists the latest version that it gave each size, whatever
  has become of either.
- A call of over 64 KiB is refused. Only a grading could reach that, at about 250 picked sizes, or
  fewer if their names are long.
