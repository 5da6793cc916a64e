// Makes up the morning after's page, which has the worked solution.
import markup
import ./contents { Contents }
import ./course
import ./diary
import ./lettering
import ./map
import ./masthead { Dateline }
import ./page { caption_style, margin, measure }
import ./plane { point }
import ./sequel
import ./svg

const news_top = 224.0
const news_depth = 98.0
const map_top = 330.0
const days_top = 1180.0
const caption = "OUR CHART: red, the track to press time. Violet, the rest of the voyage, with a ring for each night, a star where a cliff wasted a hop, and a diamond at the end."

pub fn print(number: u64) -> Text uses nothing { make_up(Contents(number)) }

fn make_up(contents: Contents) -> Text {
  (issue, survey) = (contents.issue, contents.survey)
  dateline = Dateline {
    number: issue.number,
    date: issue.coming_date(issue.ending_day() + 1),
    notice: "SOLUTION",
    small_print: "Every hop shown. Was your pencil right?",
  }

  news = sequel.draw(issue, measure, news_depth).placed(point(margin, news_top))
  labels = lettering.lay_out_solution(issue, survey)
  answer = course.draw(issue.puzzle.answer, survey.coast)
  chart = map.draw(issue, survey, labels, answer)
  days = diary.draw(issue, survey.coast, point(measure, page.height - margin - days_top))
  middle = margin + measure / 2.0
  parts: List<Html> = [
    "<defs>\n{svg.pictures}</defs>\n",
    svg.moved(point(margin, margin), masthead.draw(contents.nameplate, dateline, measure)),
    page.banner(sequel.report(issue.fate()).banner, 72.0, baseline: 182.0),
    "<g id='news'>\n{news}</g>\n",
    svg.moved(point(margin + map.border_width, map_top + map.border_width), chart),
    caption_style.centered(caption, point(middle, days_top - 30.0), measure),
    caption_style.centered(map.note_on_rows(), point(middle, days_top - 13.0), measure),
    svg.stroke("M{margin} {days_top - 5.0}h{measure}", svg.black, 2.0),
    svg.moved(point(margin, days_top), days),
  ]

  page.sheet("Coconut Still at Sea, No. {issue.number}: Solution", parts)
}
