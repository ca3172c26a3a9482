# Notes

## Open questions
- **Does any saved request already have thousands of long comments or steps?** The limits only stop
  more being added, and nothing is removed or hidden. So a screen that wouldn't load before still
  won't. If there's such a request, its history could be loaded a page at a time.

## Rules that always hold
Who may do what:
- Only people whom an admin has invited can see anything. They all see every panel and request.
- Only a **checker** enters a measurement, or closes, reopens or withdraws a request.
- Only a **programmer** adds or renames a panel, issues a version, or sends one to be knitted.
- An **admin** may do both jobs. Only an admin invites people, gives roles or sees email addresses.
- Nobody is given a name that someone else has.

Counts and versions:
- Every count that's offered or saved is a whole number of pattern repeats, at least one, plus the
  fixed edge stitches or rows.
- The choices are the nearest workable counts below and above the scaled one, and the count that
  was knitted. A correction uses one of them, and keeps the repeats and the edges.
- A measurement is always scaled from the version that was knitted.
- Two programmers can't both issue a successor to one version.
- A sample of a version that has a successor can't lead to another. The programmer still sees its
  scaled counts, and sends the current version to be knitted.
- A version that has been issued is never changed or removed.
- A version says truly why it was issued: as its panel's first, as a revision, or as the answer to a
  request.

Panels:
- Every change to a panel's style, name, size or yarn is on record under whoever made it, and that
  record is never rewritten.

Requests:
- A sample is always of a version that its panel has.
- A panel has at most one open request.
- A closed request is never reopened past a later one for its panel that wasn't withdrawn.
- A request is only closed after it has been sent for knitting, on a sample of the panel's current
  version.
- Every step of a request is in its history, under the name of whoever took it, and the history is
  never rewritten. It has no step that the request didn't take.
- A request takes at most 200 comments. Once it has 200 steps, it can only be closed or withdrawn.
- Closing or reopening a request keeps its intended size and tolerance.
- Nobody decides on a request, or replaces its figures, if it has changed since they saw it.

## Other rules
- Sizes are in centimeters, to one decimal place, from 0.1 to 999.9. A count is at most 9,999, and
  a repeat or an edge at most 999. Edge stitches are those of both sides together.
- The scaled count is the knitted count × the intended size ÷ the measured size. The edges are
  part of that count, so they're scaled at the pattern's tension.
- An expected size is rounded to the nearest millimeter, and a half goes up. Its tick or cross goes
  by that rounded size.
- The checker gives a tolerance with the intended size. A size exactly at its limit is within it.
- A report starts with the intended size and tolerance of the panel's last request, or else with a
  tolerance of 1 cm. A size that's more than a quarter out gets a warning, but is accepted.
- The version that was knitted is only filled in while its panel has no other. So a checker chooses
  it again when replacing a sample's figures.
- The desk suggests keeping a count whose size is within tolerance. Otherwise it suggests the nearer
  choice, and the larger of two that are equally near.
- A sample that's exactly the intended size can't be sent for correction.
- A version has to differ from the one that it follows.
- A call of over 64 KiB is refused. No form comes near that.
- A programmer can also revise a panel by hand, as when its pattern changes, and has to say why.
- Any checker may close a request, whoever reported it.
- Closing on a sample that's outside tolerance takes a reason. So does withdrawing a request, or
  sending it for knitting with no correction.
- The verdict on a new sample follows its figures, unless the checker has pressed the other one.
- A checker can replace a sample's figures until a programmer has answered. If the request takes a
  step or its panel gets a new version meanwhile, they have to open the form again.
- People can change their own names, and the history shows the name that they have now.
- People's names are compared as panels' are. Someone who is only invited, or has been disabled,
  still has theirs, and withdrawing an invitation frees it. Anyone may respell their own, and an
  invitation can be sent again. That goes for two people who already match, too.
- An admin who's added from the server's settings gets the first free name of “Admin”, “Admin 2”
  and so on.
- Anyone can comment on any request that has room. A comment can't be edited or removed.
- A request that has reached a limit says so, and its screen doesn't offer what would be refused.
  Full comments never stop a step, nor full steps a comment. One that an earlier release let past a
  limit keeps all that it has.
- A request with 200 steps ends by the usual rules. So if it's with the programmers it can only be
  withdrawn, and a bad sample is only passed by pressing “It's right” and giving a reason.
- A closed request can be reopened, until its panel has a higher-numbered one that wasn't withdrawn.
  The refusal and its screen then name the highest. One that's already open goes on as usual, and a
  withdrawn one can't be reopened.
- In a search, a word that's a panel's size, such as “m”, only matches a whole word.
- A panel can't be given another's style, name and size, whatever their capitals, spacing or
  invisible characters. Two that already match can still be used, until someone renames one.
- A panel's screen lists its changes, newest first, with who, when, and the old and new values. One
  edit is one change, and a respelling counts. A refused edit, or one of only the outline, is none.
- While a panel's style, name or size differs from what it was when a request was reported, that
  request's screen also gives the title that it had then. For a request that's older than the record
  of changes, it gives the earliest title on record, and says that that's all it is.
