// How using a cost in other deals is refused if that's more than one change may write.

// This is the store's own status for that. `check_size` in src/repricing_size.stet gives it too, so
// the dialog has the same words whichever of them refused.
pub const status = 413

pub const advice = "This change is too large to save at once, so no deal was changed. Set the cost in some of these deals by hand, and then try again."
