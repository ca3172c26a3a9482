// The sleeve that tests use, and its samples.
import calls { Edit }
import server/scenarios { TestClient }
import ../../share/counts { Edge, Repeat, Total }
import ../../share/panel_details { Details }
import ../../share/samples { Dimensions, Sample, Span, Tolerance }
import ../../share/typed_counts { TypedCount, TypedProgram }
import ../panels { NewPanel }
import ../requests

pub fn sleeve(size: Str = "M") -> Details {
  Details { style: "Aran", name: "Sleeve", size, yarn: "Lambswool", outline: :sleeve }
}

// Its stitches have a repeat of 8 and an edge of 4.
pub fn sleeve_counts(
  stitches: Total = 100,
  rows: Total = 212,
  edge_rows: Edge = 20,
  row_repeat: Repeat = 12,
) -> TypedProgram {
  TypedProgram {
    stitches: TypedCount { total: stitches, repeat: 8, edge: 4 },
    rows: TypedCount { total: rows, repeat: row_repeat, edge: edge_rows },
  }
}

// Returns the new panel's id.
pub fn add_sleeve(
  by: TestClient,
  details: Details = sleeve(),
  program: TypedProgram = sleeve_counts(),
) -> Text {
  by.send(Server.panels.add(NewPanel { details, program }))
}

pub fn edit_details(by: TestClient, id: Str, details: Details) {
  saved = by.send(Server.panels.one(id)).details
  _ = by.send(Server.panels.update(id, Edit.of(saved, details)))
}

// Gives each version's rows, newest first.
pub fn row_counts(by: TestClient, panel_id: Str) -> List<Int> {
  by.send(Server.panels.one(panel_id)).versions.map(version => Int(version.program.rows.total))
}

// This sample is meant to be 40 by 49 cm. By default it's the right width, and 4 cm too long.
pub fn sample_of(
  version: Int,
  length: Span = 53.0,
  width: Span = 40.0,
  intended: Dimensions = Dimensions { width: 40.0, length: 49.0 },
  tolerance: Tolerance = 1.0,
) -> Sample {
  Sample { version, measured: Dimensions { width, length }, intended, tolerance }
}

// This one is just the size that it's meant to be.
pub fn spot_on(version: Int, length: Span = 53.0, width: Span = 40.0) -> Sample {
  sample_of(version, length, width, intended: Dimensions { width, length })
}

// Gives a line such as "cy pass" for each of a request's steps.
pub fn steps_of(by: TestClient, request: Int = 1) -> List<Text> {
  by.send(Server.requests.one(request)).history.map(it => "{it.author} {it.step.name}")
}
