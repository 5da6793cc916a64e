// All that an edition's number decides. Both of its pages are made from this.
import random
import ./advertisements { Advertisement }
import ./edition { Edition }
import ./map { Survey }
import ./masthead { Nameplate }
import ./reporter { Story }
import ./stop_press

// Both pages use the issue, the survey and the nameplate. The rest is the front page's wording.
pub data Contents {
  issue: Edition,
  survey: Survey,
  lead: Story,
  analysis: Story,
  epitaph: Text,
  sold: List<Advertisement>,
  nameplate: Nameplate,
  deck: Text,
}

// It can't read a clock, a file or the system's random numbers, so the number decides it all.
//
// The choices come from one stream of random numbers, so their order has to stay. The nameplate is
// chosen after most of the front page's wording, which is why a solution needs that chosen too.
pub fn Contents.new(number: u64) -> Contents uses nothing {
  var rng = random.new(number)
  issue = Edition(number, edit rng)
  survey = Survey(issue, edit rng)
  lead = reporter.lead(issue, edit rng)
  analysis = reporter.analysis(issue, edit rng)
  epitaph = stop_press.epitaph(issue, edit rng)
  sold = rng.sample(Advertisement.all, 6)
  nameplate = Nameplate(edit rng)
  deck = reporter.deck(issue, edit rng)
  Contents { issue, survey, lead, analysis, epitaph, sold, nameplate, deck }
}
