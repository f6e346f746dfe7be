// The percentage of demand to serve. `f` asks it of the whole history, and `r` of every period.
pub type Goal = Int where 1 <= it <= 100
