// How the panels show the desert's figures, which it keeps in units of its own.
import ../rules/door { meeting }
import ../rules/forager { ration }

// The bars and her chart are tall enough for the highest threshold that a colony hands out.
pub const tallest_count = 2200

fn in_meetings(count: Int) -> Text { (F64(count) / meeting).to_fixed(1) }

pub fn count_of(count: Int, threshold: Int) -> Text {
  "{in_meetings(count)} of {in_meetings(threshold)}"
}

pub fn in_rations(drops: Int) -> Text { (F64(drops) / ration).to_fixed(2) }

// The code counts nests from 0 everywhere, and the viewer reads them from 1.
pub fn nest_label(nest: Size) -> Text { "nest {nest + 1}" }

expect count_of(1799, 1500) == "1.8 of 1.5" and count_of(1860, 1940) == "1.9 of 1.9"
expect in_rations(1300) == "1.30" and nest_label(0) == "nest 1"
