// The maps that the tests of the command share.

pub const earth: [u8] = embed "../../samples/earth.txt"

pub const coast =
  "# A bay across longitude 30, and an islet\n0 20\n20, 40\n40 20  # a cape\n\n-5.25 -365\n"

pub const triangle = "0 0\n0 20\n20 20\n0 0\n"

pub const island = "-40 -50\n-40 50\n40 50\n40 -50\n-40 -50\n"

// This has no blank line before it, so it runs on from the map that it's put after.
pub const my_island = "# My island\n-30 -120\n-30 -110\n-40 -115\n-30 -120\n"

// A dot, a river, and an island that doesn't quite close.
pub const rivers =
  "19.6 -155.5\n\n# A river.\n0 10\n20 40\n\n-10 100\n-10 130\n-40 130\n-10 100.001\n"
