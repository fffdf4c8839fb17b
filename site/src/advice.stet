// The line under the picture, which says what has happened or what can be done next.
import ./game
import ./hand
import ./night
import ./rules/depot { Bunch }
import ./rules/market { Order, last_day }
import ./rules/news { Ending, News }
import ./rules/outlook
import ./rules/ripening { Stage }
import ./words

live is_night_ahead = game.depot.hours_left() > 0

pub live line: Text = match hand.contents {
  :covers => "Choose spots to cover or uncover. Covers side by side make one airtight tent."
  :bunch(id) => about(game.depot.bunches[id])
  :empty => if night.is_showing {
    "The depot is closed, and the fruit ripens…"
  } else {
    next_step()
  }
}

fn about(bunch: Bunch) -> Text {
  spot = bunch.spot()
    else return "Choose an empty spot to buy this bunch for {words.francs(bunch.offer.cost)}."
  gas = if @is_night_ahead { ", with {words.gas(game.tonight.air[spot])} tonight" } else { "" }
  "This bunch is at {game.depot.warmth_at(spot)}°{gas}. {choices(bunch)}"
}

fn choices(bunch: Bunch) -> Text {
  if bunch.set_aside_for is some(order) {
    return "It's set aside for {words.visit(game.depot.orders[order])}. That slip can release it."
  }

  if game.depot.day() == last_day { return "Choose a spot to move it, or an order to sell it." }
  "Choose a spot to move it, or an order to sell it or set it aside."
}

fn next_step() -> Text {
  if not game.can_undo {
    is_first_morning = game.depot.day() == 0 and game.season.earlier.is_empty()
    return if is_first_morning { welcome } else { morning_news(game.week.news) }
  }

  if outlook.shop_to_serve(game.depot) is some(shop) {
    return "{shop.label} is waiting, and you have fruit that they'd take."
  }

  if not @is_night_ahead {
    return "There's nothing more to sell. End the week, and see how it went."
  }

  if game.depot.day() == last_day {
    return "There's nothing more to sell. Arrange the room for tonight, and then end the week."
  }

  "Each tag shows a bunch now, then on the next three mornings. Close up when you like what you see."
}

const welcome = "Ripe bananas give off a gas that ripens their neighbors."
  + " Take a bunch off a bicycle, and shelve it beside the yellow one."

fn morning_news(news: News) -> Text {
  var sentences: List<Text> = [news_of_fruit(news.new_stages)]
  for index, order in game.depot.orders {
    sentences.append(news_of_order(order, index, news.endings))
  }

  sentences.join(" ")
}

fn news_of_fruit(changes: [Stage]) -> Text {
  var parts = List<Text>()
  for stage in Stage.all {
    count = changes.count(change => change == stage)
    if count > 0 { parts.push("{bunches(count)} {reached(stage)}") }
  }

  "Mwaramutse! Overnight, {if parts.is_empty() { "no bunch changed its stage" } else { parts.join(", ") }}."
}

fn news_of_order(order: Order, index: Int, endings: [Ending]) -> List<Text> {
  collected = endings.count(ending => ending == :collected(index))
  left = endings.count(ending => ending == :left(index))
  spoiled = endings.count(ending => ending == :spoiled(index))
  shop = order.shop.label
  var sentences = List<Text>()
  if collected > 0 {
    sentences.push(
      "{shop} collected {bunches(collected)} for {words.francs(collected * order.price)}."
    )
  }

  if left > 0 {
    sentences.push(
      "{shop} left {bunches(left)}, as it takes only {words.wishes(order.shop)} fruit."
    )
  }

  if spoiled > 0 {
    sentences.push("{bunches(spoiled)} set aside for {shop} spoiled.")
  }

  sentences
}

fn bunches(count: Int) -> Text { count.with_noun("bunch", "bunches") }

table reached(stage: Stage) -> Str {
  :green or :turning => "began to turn"
  :yellow            => "went yellow"
  :spotted           => "got spots"
  :spoiled           => "spoiled"
}
