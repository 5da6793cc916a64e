// Picks the lettering out of a printed chart: its labels, and the lines that tie them to places.
import ./printed { Label, Spot, between, each_between, spots }

pub const black = "#1d1a17"
pub const blue = "#17455f"
pub const red = "#c0281c"
pub const violet = "#5a1e9e"

pub fn svg(page: Str) -> Str { between(page, "<g id='emblems'>", "<g id='marks'>") }

// Each is printed twice, and the first time is its halo.
pub fn labels_in(lettering: Str) -> List<Label> {
  var found = printed.labels(lettering)
  found.dedup()
  found
}

pub fn labels(page: Str) -> List<Label> { labels_in(svg(page)) }

pub fn in_color(page: Str, color: Str) -> List<Label> {
  labels(page).filter(label => label.color == color)
}

// Finds these words on the chart, where some names are in capitals.
pub fn label(page: Str, words: Str) -> Label {
  labels(page).first_where(found => found.words.upper_ascii() == words.upper_ascii())
    else panic("the chart has no {words}")
}

// A thin line from what a label names, as far as the label.
pub data Leader { from: Spot, to: Spot }

pub fn Leader.reaches(self, label: Label) -> Bool { label.ink().gap(@to) < 3.0 }

pub fn leaders_in(lettering: Str) -> List<Leader> {
  each_between(lettering, "<path d='", "'")
    .map(path => Leader { from: spots(path)[0], to: spots(path)[1] })
}

pub fn leaders(page: Str) -> List<Leader> { leaders_in(svg(page)) }

// The label's line, if it has one.
pub fn leader_of(page: Str, label: Label) -> Leader? {
  leaders(page).first_where(line => line.reaches(label))
}
