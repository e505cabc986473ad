// The refusals that several files expect. They're typed out, so that a slip in the server's shows.

pub const note_changed = "The note has changed since you saw it. Please look again."
pub const plan_changed = "The plan has changed since you saw it. Please look again."
pub const offcuts_changed = "Your offcuts for this list have changed. Please look again."
pub const at_the_limit = "You can hold 10 offcuts at a time. Collect or release one first."
