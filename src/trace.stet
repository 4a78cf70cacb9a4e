// Tells the story of a run, an event to a line.
import ./greenhouse { Greenhouse }
import ./network { Event }
import ./readings { Round }

pub fn line(greenhouse: Greenhouse, round: Round, event: Event) -> Text {
  what: Text = match event.change {
    :stood => "becomes a collector"
    :attached(to) => "attaches to {greenhouse.sensors[to].name}"
    :began_resigning(reason) => "wants to resign: {reason.text}"
    :took_over(from) => "takes the job from {greenhouse.sensors[from].name}"
    :handed_over(to, readings) =>
      "hands over to {greenhouse.sensors[to].name}, with {backlog(readings)}"
    :stayed_on => "gets no answer, and stays on"
    :had_no_successor(readings, was_heard) => {
      ending = if was_heard { "" } else { ", but the house doesn't hear" }
      "reports that it has no successor, with {backlog(readings)}{ending}"
    }
    :went_flat => "goes flat"
    :broke => "breaks"
    :got_battery(left) => "gets a new battery, with {left.with_commas()} left in the old one"
    :resumed => "takes up the job again"
    :kept_battery => "keeps its battery, as a spare is too small"
    :stayed_member => "stays a member, as a spare is too small"
  }

  "  round {round}: {greenhouse.sensors[event.sensor].name} {what}\n"
}

fn backlog(readings: Int) -> Text { readings.with_noun("unsent reading", "unsent readings") }
