// How a check stands, as both the server and the page know it.

// The checklist shows its groups in this order.
pub type Status = failed | reopened | untested | passed
