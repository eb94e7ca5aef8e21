// How long a client may send nothing. People think, and wait for each other, so a client is warned
// before it's hung up on. talk.stet keeps these times, and guide.stet tells players of them.

pub const before_warning = 25m
pub const after_warning = 5m
pub const limit = before_warning + after_warning
