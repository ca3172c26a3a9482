import ../../share/samples { Dimensions, Sample }

test "a step that enters a sample shows any figure that differs" (sample: Sample, other: Sample) {
  entry = ShownEntry {
    step: each(:report, :pass, :remeasure, :close, :reopen),
    sample,
    current: 1,
    note: "",
    author: "cy",
    at: Moment.epoch(),
    comments: [],
  }

  Sample { version, measured, intended, tolerance } = other  // A new figure has to be listed here.
  for changed in [
    Sample { ..sample, version },
    Sample { ..sample, measured: Dimensions { ..sample.measured, width: measured.width } },
    Sample { ..sample, measured: Dimensions { ..sample.measured, length: measured.length } },
    Sample { ..sample, intended: Dimensions { ..sample.intended, width: intended.width } },
    Sample { ..sample, intended: Dimensions { ..sample.intended, length: intended.length } },
    Sample { ..sample, tolerance },
  ] {
    later = ShownEntry { ..entry, sample: changed }
    looks_the_same = deed(later) == deed(entry) and figures(later, []) == figures(entry, [])
    expect looks_the_same == (changed == sample)
  }
}
