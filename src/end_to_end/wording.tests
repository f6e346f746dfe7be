// What the tests expect a recommendation to say. It's spelled out here, apart from the code.
pub const meets = "This pair meets the goal in every period."
pub const closest = "No pair up to the limit meets the goal in every period. This is the closest."

// The words of a recommendation's table. Each side has one figure for each of these titles.
pub fn results(before: Str, after: Str) -> Text {
  titles =
    "Demand served,Worst period,Missed sales,Average stock,Spoilage,Orders placed".split(',').list()
  (was, now) = (before.words().list(), after.words().list())
  "Old Recommended " + List.filled_by(titles.size, i => "{titles[i]} {was[i]} {now[i]}").join(" ")
}

// The sample's figures under its old settings, for `results`.
pub const old_yogurt = "~86.0% ~73.3% ~160 31.1 91 13"
