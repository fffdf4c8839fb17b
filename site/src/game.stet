// The game in progress, which is saved in the browser after every move.
import ./night
import ./rules/accounts
import ./rules/film
import ./rules/market { Plan, preview_day }
import ./rules/outlook
import ./rules/room { Shutter, Spot }
import ./rules/season { Season }
import ./rules/week { Move }
import ./saving

// What the player has picked up. It decides what choosing a spot does.
pub type Hand = empty | bunch(id: Int) | covers

pub var hand = Hand.empty

pub live week_number = saving.diary.number

// A move leaves these two as they were, and so doesn't play the earlier weeks again.
live first_week = saving.diary.first_week()
live earlier = saving.diary.earlier

pub live season = Season(@first_week, @earlier)
pub live week = saving.diary.replay(@season)
pub live depot = night.evening else @week.depot
pub live figures = accounts.of(@depot, is_over: @week.is_over)
pub live stars = accounts.stars(@depot.orders, @figures.earnings())
pub live tonight = outlook.tonight(@depot)
pub live time_lapse = film.of_week(saving.diary, @season)
pub live can_undo = saving.diary.can_undo()
pub live held: Int? = if @hand is :bunch(id) { id } else { none }

pub live is_season_over = @week.is_over and @depot.weeks_left == 0
pub live season_scores = @season.scores_through(@week)
pub live season_earnings = @season_scores.sum(score => score.earnings)

live is_next_week_known = @depot.weeks_left > 0 and @depot.day() >= preview_day

pub live next_week: Plan? = if @is_next_week_known { @season.plan_next_week() } else { none }

pub live mornings = match @next_week {
  some(plan) => outlook.mornings_into(@depot, plan)
  none => outlook.mornings(@depot)
}

fn play(move: Move) -> ignorable Bool {
  so_far = @season
  not night.is_showing and saving.save(saving.diary, it => it.record(move, so_far))
}

pub fn let_go() { @hand = :empty }

pub fn pick_up(id: Int) {
  if not night.is_showing { @hand = :bunch(id) }
}

// Picks a thing up, or puts it back if it's already in hand.
pub fn toggle_hand(hand: Hand) {
  @hand = if @hand == hand or night.is_showing { :empty } else { hand }
}

pub fn choose_spot(spot: Spot) {
  match @hand {
    :empty => if @depot.id_at(spot) is some(id) { pick_up(id) }
    :bunch(id) => put_down(id, spot)
    :covers => play(:toggle_cover(spot))
  }
}

// A bunch from a bicycle is paid for as it's put on the shelf.
fn put_down(id: Int, spot: Spot) {
  bunch = @depot.bunches[id]
  move: Move = if bunch.fate == :unbought { :buy(id, spot) } else { :move(id, spot) }
  if bunch.spot() == spot or play(move) { let_go() }
}

pub fn toggle_shutter(shutter: Shutter) { play(:toggle_shutter(shutter)) }

pub fn undo() {
  let_go()
  saving.save(saving.diary, it => it.undo())
}

pub fn sell_held_to(order: Int) {
  if @held is some(id) and play(:sell(id, order)) { let_go() }
}

// Sells the ripest bunch that the shop would take. One from a bicycle stays in hand, to be bought.
pub fn sell_one_to(order: Int) {
  id = outlook.fitting(@depot, @depot.orders[order].shop).first() else return
  if play(:sell(id, order)) and @hand == :covers { let_go() }
}

// Sets aside the bunch that's in hand. If it's already for this order, it's just put back.
pub fn set_aside_for(order: Int) {
  id = @held else return
  if @depot.bunches[id].set_aside_for == order or play(:set_aside(id, order)) { let_go() }
}

pub fn release() {
  if @held is some(id) and play(:release(id)) { let_go() }
}

pub fn start_next_week() {
  if not @week.is_over { panic("the week isn't over") }
  saving.save(saving.diary, it => it.start_next_week())
}
