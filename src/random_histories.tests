// Random histories, for tests that check an answer against what a later replay shows.
import random { Rng }
import time { Date }
import ./agreement { Agreement }
import ./fixtures { day }
import ./model
import ./roster { Action, Event, Roster, replay }
import ./worker { ClockNumber }

// What has been recorded under an agreement, up to `today`.
pub data History { terms: Agreement, events: List<Event>, today: Date }

pub fn History.roster(self) -> Roster { @roster_on(@today) }

pub fn History.roster_on(self, date: Date) -> Roster { replay(@terms, @events, date) }

// Adds an event that happens today.
pub fn History.record(edit self, worker: ClockNumber, action: Action) {
  @events.push(Event { date: @today, worker, action })
}

// Histories of one worker each, under the same random agreement.
pub fn random_careers(edit rng: Rng, count: Size, today: Date) -> List<History> {
  terms = model.random_terms(edit rng)
  List.filled_by(count, number => {
    History { terms, events: model.random_career(edit rng, terms, number, today).events, today }
  })
}

// One history of a plant that has hired 30 workers.
pub fn random_workforce(edit rng: Rng) -> History {
  careers = random_careers(edit rng, 30, day("2024-12-01"))
  History { ..careers[0], events: careers.flat_map(career => career.events) }
}
