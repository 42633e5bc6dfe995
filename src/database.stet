// The database checks its rules before each commit, whoever made the change. database/today.sql
// shows the tables and rules as they are today, and database/migrations.stet how they got there.
part database/migrations

// A write that keeps conflicting is run alone while the others wait, but only if a try takes less
// than this. They can spare half of their own 30 s.
pub const longest_try = 15s

// The time limit for a write that grows with the data. It takes about five tries to get that turn.
pub const long_write_limit = 2m
