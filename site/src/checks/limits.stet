// How many pictures a lookup shows, and each side of a comparison.
pub const most_drawn = 12
pub const most_drawn_in_words = "Twelve"
