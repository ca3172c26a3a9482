import ../../src/panels { ShownPanel }

// Gives any reason to doubt a panel's current version, for its screen and its ticket alike.
pub view VersionWarnings(panel: ShownPanel) {
  if panel.is_overtaken {
    <p class="alert warning">
      "The size that this version was graded from has been sampled again since."
    </p>
  }
  if panel.withdrawn_request is some(number) {
    <p class="alert warning">
      <span>
        "This version is a correction for "
        <a href="/requests/{number}">"request {number}"</a>
        ", which has been withdrawn. Check it before knitting."
      </span>
    </p>
  }
}
