// How many dragons a child may have in all. This keeps one child from filling the server.
pub const max_dragons = 25
