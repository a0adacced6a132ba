// Nearly every record says who made it, and when.

// `by` is the id of their account.
pub data Stamp { by: Text, at: Moment }
