// Drives, cards and clips are named by their positions in lists.

// Returns 0, 1 and so on, up to but not including `count`.
pub fn indexes(count: Size) -> List<Size> { List<Size>.filled_by(count, index => index) }
