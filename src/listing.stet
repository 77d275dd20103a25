// What's said about the best orders: the list's lines, its remarks, and why there may be none.
import unicode
import ./plan { Plan }
import ./recipe { max_chambers, max_steps }
import ./report { wafers_per_cycle }
import ./review { Review }
import ./search { Offer, Shortlist }

const headings: List<Text> = ["Wafers/hour", "Cycle ms", "Travel ms", "Wafers", "Round"]
const blank_remark = "Orders that need a blank travel time were left out."

pub type Finding = found(Shortlist) | nothing_to_list(why: Text)

// This takes seconds for the largest tools.
pub fn find(plan: Plan) -> Finding {
  best = search.best_orders(plan) catch reason {
    return :nothing_to_list(match reason {
      :missing_step(step) => "No chamber does step {step}."
      :too_large => "Orders can be found for up to {max_steps} steps and {max_chambers} chambers."
    })
  }

  if not best.offers.is_empty() { return :found(best) }
  :nothing_to_list("No order was found.{if best.has_blanks { " {blank_remark}" } else { "" }}")
}

// The headings come first, and then a line for each offer.
pub fn lines(best: Shortlist) -> List<Text> {
  cells = [headings] + best.offers.map(offer => cells_of(offer))
  unicode.format_table(cells, [:right, :right, :right, :right]).lines().map(line => copy line)
}

fn cells_of(offer: Offer) -> List<Text> {
  [
    report.wafers_per_hour(offer.moves, offer.cycle),
    offer.cycle.with_commas(),
    offer.travel.with_commas(),
    "{held_after_first_move(offer)}",
    offer.order.round.map(step => if step == 0 { "In" } else { "{step}" }).join(" "),
  ]
}

fn held_after_first_move(offer: Offer) -> Int {
  offer.order.start.sum() + if offer.moves[0].to == :output { 0 } else { 1 }
}

pub fn remarks(best: Shortlist, yours: Review) -> List<Text> {
  var all: List<Text> = [comparison(best, yours)]
  if best.has_blanks { all.push(blank_remark) }
  all
}

fn comparison(best: Shortlist, yours: Review) -> Text {
  (:timed(times), none) = (yours.outcome, yours.problem()) else return "Yours: ✗"
  output = "Yours: {report.wafers_per_hour(yours.plan.moves, times.cycle)} wafers/hour"
  is_beaten = best.offers.any(offer => {
    wafers_per_cycle(offer.moves) * times.cycle > wafers_per_cycle(yours.plan.moves) * offer.cycle
  })

  if is_beaten { output } else { "{output} · None of these beats yours." }
}
