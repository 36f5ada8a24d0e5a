// Whether people can create their own accounts. The desk's prices are confidential, so a desk
// head invites each of them.
pub const anyone_may_join = false
