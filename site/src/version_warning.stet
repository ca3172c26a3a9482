import ../../src/warnings { Warning }

// Gives any reason to doubt a panel's current version, for its screen and its ticket alike.
pub view VersionWarning(warning: Warning?) {
  doubt = warning else return

  match doubt {
    :source_sampled_again => <p class="alert warning">
      "The size that this version was graded from has been sampled again since."
    </p>
    :request_withdrawn(number) => <p class="alert warning">
      <span>
        "This version is a correction for "
        <a href="/requests/{number}">"request {number}"</a>
        ", which has been withdrawn. Check it before knitting."
      </span>
    </p>
  }
}
