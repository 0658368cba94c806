// How long a session that hasn't been confirmed keeps its pack open.
pub const hours_to_check = 72
