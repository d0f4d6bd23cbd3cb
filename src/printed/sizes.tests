// The sizes of globe that several files of these tests generate.

// A diameter is in millimeters. On A4, these make gores that are whole, or in two or three parts.
pub type WholeOrCutDiameter = Int where 100 <= it <= 450

// Eight are the fewest that fit A4 at 450 mm. Of the rest, 11, 13 and 14 have unequal widths.
pub type GoresThatFitA4 = Int where 8 <= it <= 14

// These go from a single page with rows of strips that are narrower than their captions, to many
// pages with one strip each. At 450 mm, eight gores are the fewest that fit A4.
pub type GoresToPack = Int where 8 <= it <= 30
pub type DiameterToPack = Int where 5 <= it <= 450
