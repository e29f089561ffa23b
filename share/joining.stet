// Whether people can create their own accounts. The club invites its members instead, so that
// nobody can pose as an owner.
pub const anyone_may_join = false
