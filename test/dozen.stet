// The names that `invent` gives its first dozen copies.
pub const names: List<Str> = ["A", "B", "C", "D", "E", "F", "G", "H", "I", "J", "K", "L"]
