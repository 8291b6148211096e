// How the jobs of one promise hang together. A promise is known by the id of its first job.
part of state

// A promise that an earlier release saved has no row, and is for once.
pub fn State.series_at(self, first_id: Text) -> Series {
  @series.get(first_id) else Series { frequency: :once, latest_id: first_id }
}
