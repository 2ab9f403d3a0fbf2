// How many of some cattle had grazed on cleared land, and what we may call that link.
import fields

pub type Bounds { pub readonly least: Int, pub readonly most: Int, pub readonly head: Int }
  claim 0 <= @least <= @most <= @head

pub fn Bounds.new(least: Int, most: Int, head: Int) -> Bounds {
  proved require 0 <= least <= most <= head

  Bounds { least, most, head }
}

pub table Link | label: Str {
  certain      | "Certain"
  possible     | "Possible"
  unlinked     | "No link"
}

pub Link is fields.Fields

pub fn Bounds.link(self) -> Link {
  claim (result == :certain) == (every count in @least..=@most { count > 0 })
  claim (result == :unlinked) == (every count in @least..=@most { count == 0 })

  if @least > 0 { :certain } else if @most > 0 { :possible } else { :unlinked }
}

// As in "40–130", or just "40" if the number is known.
pub fn Bounds.span(self) -> Text {
  if @least == @most { @most.with_commas() } else { "{@least.with_commas()}–{@most.with_commas()}" }
}

// As in "40–130 of 130".
pub fn Bounds.share(self) -> Text { "{@span()} of {@head.with_commas()}" }
