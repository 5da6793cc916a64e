// Makes up the morning after's page, which has the worked solution.
import ./broadsheet { Layout, Page, margin, measure }
import ./contents { Contents }
import ./course
import ./diary
import ./lettering
import ./map
import ./masthead { Dateline }
import ./plane { point }
import ./sequel
import ./svg

const news_top = 224.0
const news_depth = 98.0
const days_top = 1180.0
const caption = "OUR CHART: red, the track to press time. Violet, the rest of the voyage, with a ring for each night, a star where a cliff wasted a hop, and a diamond at the end."

const layout = Layout {
  banner_size: 72.0,
  banner_baseline: 182.0,
  chart_top: 330.0,
  caption_baseline: days_top - 30.0,
  note_baseline: days_top - 13.0,
  rule: days_top - 5.0,
}

pub fn print(number: u64) -> Text uses nothing {
  Contents { issue, survey, nameplate, .. } = Contents(number)
  news = sequel.draw(issue, measure, news_depth).placed(point(margin, news_top))
  answer = course.draw(issue.puzzle.answer, survey.coast)
  days = diary.draw(issue, survey.coast, point(measure, broadsheet.bottom - days_top))
  page = Page {
    title: "Coconut Still at Sea, No. {number}: Solution",
    pictures: "<defs>\n{svg.pictures}</defs>\n",
    nameplate,
    dateline: Dateline {
      number,
      date: issue.coming_date(issue.ending_day() + 1),
      notice: "SOLUTION",
      small_print: "Every hop shown. Was your pencil right?",
    },
    banner: sequel.report(issue.fate()).banner,
    news: "<g id='news'>\n{news}</g>\n",
    chart: map.draw(issue, survey, lettering.lay_out_solution(issue, survey), answer),
    caption,
    foot: svg.moved(point(margin, days_top), days),
  }

  broadsheet.print(page, layout)
}
