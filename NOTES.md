# Notes

## Open questions
None.

## Rules that always hold
Who may do what:
- Only people whom an admin has invited can see anything. They all see every panel and request.
- Only a **checker** enters a measurement, passes a sample, or closes, reopens or withdraws a request.
- Only a **programmer** adds or renames a panel, issues or grades a version, or sends one to be
  knitted.
- An **admin** may do both jobs. Only an admin invites people, gives roles or sees email addresses.
- Nobody is given a name that someone else has.

Writing:
- No new name, comment or required reason is made only of invisible characters, which README.md
  lists. Nor is a panel's new style, name or size.
- No new name or panel detail has a right-to-left override.

Counts and versions:
- Every count that's offered or saved is a whole number of pattern repeats, at least one, plus the
  fixed edge stitches or rows.
- The choices are the nearest workable counts below and above the scaled one, and the count that
  was knitted. A correction uses one of them, and keeps the repeats and the edges.
- A measurement is always scaled from the version that was knitted.
- Two programmers can't both issue a successor to one version.
- A sample of a version that has a successor can't lead to another. The programmer still sees its
  scaled counts, and sends the current version to be knitted.
- A version that has been issued is never changed or removed.
- A version says truly why it was issued: as its panel's first, as a revision, as the answer to a
  request, or graded from one.

Grading:
- Every graded count fits its own panel's pattern, and is one of the choices scaled from a passed
  sample and the version that was knitted for it.
- A size is only graded from another panel that has its style, name, yarn and repeats.
- Nothing is graded from a request unless it's closed, its passed version is current, its panel has
  no later request that wasn't withdrawn, and the record shows the yarn that it was reported in.
- Grading never replaces a version that has been passed, or whose panel has an open request.
- A grading issues all of its versions or none, and no version ever gets two successors.
- Nothing is graded if the request, its panel or a picked size has changed since the programmer saw
  it.
- A grading only uses an intended size that the programmer typed, or that was the size's latest when
  they saw it.
- Grading opens no request, and isn't a step.
- A graded version keeps its request, the sample that it came from, and its intended size.

Panels:
- Every change to a panel's style, name, size or yarn is on record under whoever made it, and that
  record is never rewritten.

Requests:
- A sample is always of a version that its panel has.
- A panel has at most one open request.
- A closed request is never reopened past a later one for its panel that wasn't withdrawn.
- A closed request is never reopened past a later grading of its panel.
- A request is only closed on a sample of the panel's current version. Either it has been sent for
  knitting, or its first step passes that sample straight away.
- A sample is only passed straight away if both its width and its length are within tolerance, and
  its panel has no open request.
- Every step of a request is in its history, under the name of whoever took it, and the history is
  never rewritten. It has no step that the request didn't take.
- A request takes at most 200 comments. Once it has 200 steps, it can only be closed or withdrawn.
- Closing or reopening a request keeps its intended size and tolerance.
- Nobody decides on a request, or replaces its figures, if it has changed since they saw it.

## Other rules
- Sizes are in centimeters, to one decimal place, from 0.1 to 999.9. A count is at most 9,999, and
  a repeat or an edge at most 999. Edge stitches are those of both sides together.
- The scaled count is the knitted count × the intended size ÷ the measured size. The edges are
  part of that count, so they're scaled at the pattern's tension.
- An expected size is rounded to the nearest millimeter, and a half goes up. Its tick or cross goes
  by that rounded size.
- The checker gives a tolerance with the intended size. A size exactly at its limit is within it.
- A report starts with the panel's latest intended size and tolerance, or else with a tolerance of
  1 cm. A size that's more than a quarter out gets a warning, but is accepted.
- A panel's latest intended size is that of its last request, even a withdrawn one. Once it has a
  graded version, only requests that have taken a step since the last of those count. If none has,
  it's that version's, with the tolerance of the request that it was graded from.
- The version that was knitted is only filled in while its panel has no other. So a checker chooses
  it again when replacing a sample's figures.
- The desk suggests keeping a count whose size is within tolerance. Otherwise it suggests the nearer
  choice, and the larger of two that are equally near.
- In a correction or a grading, a click on a count replaces the earlier choice, even if that count
  already showed as selected.
- A sample that's exactly the intended size can't be sent for correction.
- The report form offers “It's right” whenever both sizes are within tolerance, and its note is
  optional. Enter in a field still sends the sample to the programmers.
- “It's right” never passes a version that has been replaced. The press is refused, and says who
  issued the newer version.
- A sample that's passed straight away is a new request with the next number. It's already closed,
  has one step, and is from then on like any closed request. So it's its panel's latest, even if an
  earlier one passed the same version.
- A version has to differ from the one that it follows.
- A call of over 64 KiB is refused. Only a grading could reach that, at about 250 picked sizes, or
  fewer if their names are long.
- A programmer can also revise a panel by hand, as when its pattern changes, and has to say why.
- Any checker may close a request, whoever reported it.
- Closing an open request on a sample that's outside tolerance takes a reason. So does withdrawing a
  request, or sending it for knitting with no correction.
- The verdict on a new sample follows its figures, unless the checker has pressed the other one.
- A checker can replace a sample's figures until a programmer has answered. If the request takes a
  step or its panel gets a new version meanwhile, they have to open the form again.
- People can change their own names, and the history shows the name that they have now.
- People's names are compared as panels' are. Someone who is only invited, or has been disabled,
  still has theirs, and withdrawing an invitation frees it. Anyone may respell their own, and an
  invitation can be sent again. That goes for two people who already match, too.
- A name or a detail that an earlier release saved may stay as it is, even if it's blank or has a
  right-to-left override. So only the details that an edit changes are checked, but all of a new
  panel's are, even if they were copied from another size.
- A yarn or an optional note may be only invisible characters, and then counts as blank.
- An admin who's added from the server's settings gets the first free name of “Admin”, “Admin 2”
  and so on.
- Anyone can comment on any request that has room. A comment can't be edited or removed.
- A request that has reached a limit says so, and its screen doesn't offer what would be refused.
  Full comments never stop a step, nor full steps a comment. One that an earlier release let past a
  limit keeps all that it has.
- A request with 200 steps ends by the usual rules. So if it's with the programmers it can only be
  withdrawn, and a bad sample is only passed by pressing “It's right” and giving a reason.
- A closed request can be reopened, until its panel has a higher-numbered one that wasn't withdrawn.
  The refusal and its screen then name the highest. One that's already open goes on as usual, and a
  withdrawn one can't be reopened.
- Nor can a closed request be reopened once its panel has been given a graded version since, even if
  that has been replaced. The refusal and its screen say to report the sample afresh. If there's a
  later request too, the screen gives both reasons, and the refusal names that request.
- While a panel's current version is a correction whose request has been withdrawn, and no request
  that's closed now passed it, its panel's screen and its ticket warn, and name that request. It
  stays current, and nothing is refused for it.
- In a search, a word that's a panel's size, such as “m”, only matches a whole word. Invisible
  characters are left out there too, though spacing still separates words.
- A panel can't be given another's style, name and size, whatever their capitals, spacing or
  invisible characters. Two that already match can still be used, until someone renames one.
- A panel's screen lists its changes, newest first, with who, when, and the old and new values. One
  edit is one change, and a respelling counts. A refused edit, or one of only the outline, is none.
- While a panel's style, name or size differs from what it was when a request was reported, that
  request's screen also gives the title that it had then. For a request that's older than the record
  of changes, it gives the earliest title on record, and says that that's all it is.

Grading:
- Every closed request offers it to programmers and admins, and its screen says why if it's refused.
  A request's 200 steps don't stop it.
- Style, name and yarn are compared as names are. For a request that's older than the record of
  changes, the earliest yarn on record stands for the one that it was reported in.
- The screen lists every other panel of the same style and name, by current stitches, then rows,
  then size. One that can't be graded gives the first reason of these: its yarn differs, a repeat
  differs, it has an open request, or a request that's closed now passed its current version. So
  a pass that was reopened and then withdrawn no longer counts.
- The scaled count is the passed version's count × the size's intended size ÷ the passed sample's
  measured size. The choices are the nearest workable counts below and above that, with the size's
  own edges, and its current count. Their ticks go by the request's tolerance.
- The current count is suggested if it has a tick. Otherwise it's the nearer choice, and the larger
  of two that are equally near, even if rounding only ticks the smaller.
- A size that can be graded gets a warning for its width or length if its current count's expected
  size, as rounded, differs from the intended size by more than a quarter of the intended size. That
  shows once it has both intended figures, whether or not it's picked, and it can still be issued.
- Each size starts unpicked, with its latest intended size. Typing in it picks it, and so does a
  click on any of its counts. What's entered there isn't kept through a reload.
- A width or length that the programmer hasn't typed is the size's latest, as of the version that its
  row shows. What they typed stays, even while that size can't be graded. A row that takes in a new
  version or intended size forgets the counts that they chose, even if they typed both figures.
- A picked size whose counts stay the same gets no version, and its intended size isn't saved. If
  that's all of them, or a size is sent twice, the grading is refused.
- A panel has changed if it has a new version, if any request of its own has taken a step, or if its
  details were edited, even if that was then undone. A comment is no change. The refusal names all
  that have changed, as the programmer saw them.
- The screen follows other people's changes, until one touches the request, its panel or a picked
  size while something is picked. It then stays as it was, and says so, until the programmer asks for
  the latest.
- A graded version's row on its panel's screen, and its ticket, link to its request and give its
  intended and expected sizes. A request lists the latest version that it gave each size, whatever
  has become of either.
- A graded version that's current and hasn't been passed warns, on its panel's screen and its ticket,
  if its request has been reopened since, or that request's panel has a later one that wasn't
  withdrawn. Closing or withdrawing the reopened request doesn't clear that, and nor does grading
  again to the same counts.
