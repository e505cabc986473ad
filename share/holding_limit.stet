// The most offcuts that someone may reserve and not yet have collected. It's shared because
// the page names it, as a reason why a plan is missing a piece.
pub const max_held = 10
