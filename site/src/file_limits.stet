// The limits on a moon's file that belong to no one part of a moon. Each part has its own beside
// its `is_sound`.

// With every grain in flight, a file has under 12 million bytes.
pub const most_bytes = 16_000_000

// No play comes near this number, so it's the limit for those that have none of their own.
pub const vast = 1e9

// These leave a little room around the views that play gives. Those start at 56 cells, and draw
// back to at most 154, which takes in the farthest pile that the grid can hold.
pub const least_view_radius = 50.0
pub const most_view_radius = 160.0
