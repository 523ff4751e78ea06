import ./jobs { Job }

// What the tape reads from the left box to the right one, and then to each other landmark.
fn readings(job: Job) -> Text {
  sheet = job.sheet(1)
  spans = List.filled_by(sheet.landmarks.size + 1, i => Span { from: 0, to: i + 1 })
  inches.plain(spans.filter_map(span => measure(sheet, span)?.summary()).join("; "))
}

// The worked answers start from these figures, so a point that moved would make them wrong.
test readings {
  :stub           => `12" down, 36" across`
  :offset         => `6" up, 54" across; 3" up, 24" across`
  :back_to_back   => `4" up, 40" across; 13" up, 6" across`
  :saddle         => `54" across; 24" across, 2 1/4" out`
  :wide_saddle    => `60" across; 24" across, 3" out; 34" across, 3" out`
  :kick           => `18" down, 40" across, 5" out; 8" down, 36" across, 4" out`
  :rolling_offset => `8" up, 51" across, 6" out; 37" across, 5" out`
  :home_run       => `4" down, 52" across; 16" down, 26" across, 2 1/4" out; 12" down, 33" across`
}
