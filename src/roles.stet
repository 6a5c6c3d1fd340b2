// How the server tells its two kinds of caller apart.

// The role of the marketplace's own backend.
pub const marketplace_role = 1
pub const member_role = 0

// A member's caller id starts with this, so that it's never the marketplace's.
pub const member_prefix = "member:"
