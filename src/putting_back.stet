// Putting the figures beneath a total back to their saved values.
part of plan

// Gives each free figure beneath a total its saved value.
pub fn Plan.put_back(edit self, scope: Scope, saved: [Units]) {
  proved require saved.size == @places.size

  is_free = @free_figures(scope)
  units = List.filled_by(@places.size, i => if is_free[i] { saved[i] } else { @units[i] })

  // Other figures may have grown since the save, into the room that these gave up.
  if not fits(units) { fail Refusal.too_large }
  @units = Frozen.of(units)
}
