// Why a line was refused. The client is sent `ERR` and the case's name, and nothing changes.
pub type Refusal =
  | syntax       // The line isn't a command.
  | occupied     // The platen at the dock already has a shirt.
  | not_at_dock  // That shirt isn't at the dock.
