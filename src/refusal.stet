// Why a line was refused. The client is sent `ERR` and the case's name, and nothing changes.
pub type Refusal =
  | syntax          // The line isn't a command.
  | taken           // Another connection is that station, or there are too many operators.
  | not_allowed     // The command belongs to the other role.
  | occupied        // The platen at the dock already has a shirt.
  | not_at_dock     // That shirt isn't at the dock.
  | spoiled         // That shirt is spoiled.
  | unfinished      // That shirt has steps left.
  | turn_requested  // A turn is pending, so the dock and the stations it awaits are out of bounds.
  | unreported      // The carousel would wait for this station's report, so it can't quit.
  | stale           // That rotation is over.
  | early           // That rotation hasn't begun.
