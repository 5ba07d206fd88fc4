// A number of bins or pixels. The limit keeps the size of any buffer within an Int.
pub type Count = Int where 1 <= it < 1 << 31
