// What a night has changed, which the player is told in the morning.
import ./depot { Bunch }
import ./ripening { Stage }

// What became of a bunch that was set aside for an order.
pub type Ending = collected(order: Int) | left(order: Int) | spoiled(order: Int)

pub data News {
  // The new stage of each bunch that reached one.
  new_stages: List<Stage> = [],
  // The arrangements that ended in the night, or as the morning opened.
  endings: List<Ending> = [],
}

// `morning` begins with the same bunches as `evening`, in the same order.
pub fn between(evening: [Bunch], morning: [Bunch]) -> News {
  require evening.size <= morning.size

  var news = News {}
  for id, before in evening {
    after = morning[id]
    if after.stage() != before.stage() { news.new_stages.push(after.stage()) }
    if before.set_aside_for is some(order) and after.set_aside_for is none {
      news.endings.push(ending_of(after, order))
    }
  }

  news
}

fn ending_of(bunch: Bunch, order: Int) -> Ending {
  if bunch.is_sold_to(order) { return :collected(order) }
  if bunch.fate == :spoiled { :spoiled(order) } else { :left(order) }
}
