// The sheet that both pages are printed on. From the top, each has a masthead, a banner, some news,
// the chart with its captions, a rule and a foot.
import markup
import ./map
import ./masthead { Dateline, Nameplate }
import ./plane { point }
import ./scale
import ./svg
import ./typeset { Style }

const width = 1200.0
const height = 1697.0                                     // The shape of an A4 sheet.
pub const measure = scale.width + 2.0 * map.border_width  // The width between the margins.
pub const margin = (width - measure) / 2.0
pub const middle = width / 2.0
pub const bottom = height - margin
const caption_style = Style { size: 15.5, face: :italic }

// How far down the sheet a page has each of the parts that they share.
pub data Layout {
  banner_size: F64,
  banner_baseline: F64,  // This one is measured from the top of the masthead.
  chart_top: F64,
  caption_baseline: F64,
  note_baseline: F64,
  rule: F64,
}

// `news` and `foot` are already in their places on the sheet.
pub data Page {
  title: Text,
  pictures: Html = "",  // Definitions that only this page needs.
  nameplate: Nameplate,
  dateline: Dateline,
  banner: Text,
  news: Html,
  chart: Html,
  caption: Text,
  foot: Html,
}

pub fn print(page: Page, layout: Layout) -> Text {
  corner = point(margin, margin)
  banner = Style { size: layout.banner_size, face: :bold }.centered(
    page.banner,
    point(measure / 2.0, layout.banner_baseline),
    measure,
  )
  head = [
    svg.moved(corner, masthead.draw(page.nameplate, page.dateline, measure)),
    svg.moved(corner, banner),
  ]

  chart = [
    svg.moved(point(margin + map.border_width, layout.chart_top + map.border_width), page.chart),
    caption_style.centered(page.caption, point(middle, layout.caption_baseline), measure),
    caption_style.centered(map.note_on_rows(), point(middle, layout.note_baseline), measure),
    svg.stroke("M{margin} {layout.rule}h{measure}", svg.black, 2.0),
  ]

  sheet: Html = """
    <svg xmlns='http://www.w3.org/2000/svg' viewBox='0 0 {width} {height}' font-family='{typeset.font_family}' stroke-linecap='round' stroke-linejoin='round'>
    <title>{page.title}</title>
    <defs>
    {svg.symbols}</defs>
    <rect width='{width}' height='{height}' fill='{svg.paper}'/>
    {page.pictures}{head}{page.news}{chart}{page.foot}</svg>

    """
  sheet.xml()
}
