// The calls that the page would make. Each is only built here, so that a test can send it late, or
// twice, or as someone else. A client's `send` returns the result, or fails as it would on the
// page, and `post_call` returns the whole reply.
import calls { ExportCall, Seen }
import server/scenarios { TestClient }
import ../../share/counts { Total }
import ../../share/samples { Dimensions, Measurement, Sample, Span, VersionNumber }
import ../checking
import ../correcting
import ../grading { Pick, SeenRequest, Sheet }
import ../requests
import ../steps { Standing }
import ../versions
import ./sleeves { sample_of, sleeve_counts, spot_on }

pub fn revising(
  panel_id: Str,
  follows: Int,
  rows: Int,
  stitches: Int = 100,
  edge_rows: Int = 20,
  note: Str = "A new spec sheet",
) -> ExportCall<VersionNumber> {
  Server.versions.revise(panel_id, follows, sleeve_counts(stitches, rows, edge_rows), note)
}

pub fn reporting(panel_id: Str, sample: Sample = sample_of(1), note: Str = "") -> ExportCall<Int> {
  Server.checking.report(panel_id, sample, note)
}

pub fn passing(panel_id: Str, sample: Sample = spot_on(1), note: Str = "") -> ExportCall<Int> {
  Server.checking.pass(panel_id, sample, note)
}

// ## A request's later steps
// Each is for `request`, as this person would see it now.

pub fn as_seen(by: TestClient, request: Int = 1) -> Seen<Standing> {
  Seen.of(by.send(Server.requests.one(request)).standing)
}

pub fn remeasuring(by: TestClient, sample: Sample, request: Int = 1) -> ExportCall<()> {
  Server.checking.remeasure(as_seen(by, request), sample, "")
}

pub fn issuing(
  by: TestClient,
  rows: Int,
  stitches: Int = 100,
  note: Str = "",
  request: Int = 1,
) -> ExportCall<VersionNumber> {
  Server.correcting.issue(as_seen(by, request), stitches, rows, note)
}

pub fn sending_back(by: TestClient, note: Str, request: Int = 1) -> ExportCall<()> {
  Server.correcting.send_back(as_seen(by, request), note)
}

pub fn closing(
  by: TestClient,
  version: Int,
  length: Span,
  width: Span = 40.0,
  note: Str = "",
  request: Int = 1,
) -> ExportCall<()> {
  knitted = Measurement { version, measured: Dimensions { width, length } }
  Server.checking.close(as_seen(by, request), knitted, note)
}

pub fn reopening(
  by: TestClient,
  version: Int,
  length: Span,
  width: Span = 40.0,
  request: Int = 1,
) -> ExportCall<()> {
  knitted = Measurement { version, measured: Dimensions { width, length } }
  Server.checking.reopen(as_seen(by, request), knitted, "")
}

pub fn withdrawing(by: TestClient, note: Str, request: Int = 1) -> ExportCall<()> {
  Server.checking.withdraw(as_seen(by, request), note)
}

// ## Grading

pub fn grading_from(sheet: Sheet, picks: List<Pick>, note: Str = "") -> ExportCall<Int> {
  seen = SeenRequest {
    number: sheet.basis.request,
    revision: sheet.basis.revision,
    panel: sheet.sampled,
  }

  Server.grading.issue(seen, picks, note)
}

pub fn grading_both(sheet: Sheet) -> ExportCall<Int> {
  grading_from(sheet, [for_small(sheet), for_large(sheet)])
}

pub fn for_size(
  sheet: Sheet,
  size: Str,
  width: Span,
  length: Span,
  stitches: Total,
  rows: Total,
) -> Pick {
  found =
    sheet.sizes.first_where(it => it.standing.details.size == size) else panic("it isn't listed")
  Pick { seen: found.standing, intended: Dimensions { width, length }, stitches, rows }
}

// These two are the suggestions for their intended sizes, on `desk_with_closed_request`.
pub fn for_small(sheet: Sheet, rows: Total = 188) -> Pick {
  for_size(sheet, "S", 37.0, 46.5, 92, rows)
}

pub fn for_large(sheet: Sheet, rows: Total = 216) -> Pick {
  for_size(sheet, "L", 46.0, 52.5, 116, rows)
}
